// Rules on a youth parliament's motions under its standing orders. This is what callers import.
pub module

import ./src/attendance
import ./src/ballots
import ./src/casting
import ./src/counts
import ./src/motions
import ./src/reports
import ./src/reversals
import ./src/rolls
import ./src/rulings
import ./src/seats
import ./src/shares
import ./src/sheet/mistakes
import ./src/sheet/orders
import ./src/sheets
import ./src/sittings

// The roll.
pub type Roll = rolls.Roll
pub type Entry = rolls.Entry
pub type Member = rolls.Member
pub type RollError = rolls.RollError
pub type RegionError = rolls.RegionError

// The standing orders.
pub type Requirements = counts.Requirements
pub type Quorum = counts.Quorum
pub type Majority = counts.Majority
pub type RegionalSupport = counts.RegionalSupport
pub type ProxyRules = attendance.ProxyRules
pub type Base = seats.Base
pub type Minimum = shares.Minimum
pub type Share = shares.Share
pub type Comparison = shares.Comparison
pub type Positive = shares.Positive
pub type MixedNumber = shares.MixedNumber

// A motion's papers.
pub type Papers = rulings.Papers
pub type Proxy = attendance.Proxy
pub type Ballot = ballots.Ballot
pub type Vote = seats.Vote
pub type CastingVote = casting.CastingVote
pub type Side = casting.Side

// Its ruling.
pub type Ruling = rulings.Ruling
pub type Verdict = counts.Verdict
pub type Count = counts.Count
pub type Hurdle = counts.Hurdle
pub type RegionalCount = counts.RegionalCount
pub type RegionCount = counts.RegionCount
pub type Tally = seats.Tally
pub type Reversal = reversals.Reversal
pub type Seat = seats.Seat
pub type Presence = seats.Presence
pub type Stance = seats.Stance
pub type VoidProxy = attendance.VoidProxy
pub type ProxyFault = attendance.ProxyFault
pub type RejectedBallot = ballots.RejectedBallot
pub type BallotFault = ballots.BallotFault
pub type CastingOutcome = casting.CastingOutcome
pub type CastingFault = casting.CastingFault

// A whole sitting, read from JSON.
pub type Sitting = sittings.Sitting
pub type RuledMotion = motions.RuledMotion
pub type UnknownKind = sittings.UnknownKind

// A whole sitting, read from the clerk's spreadsheet.
pub type SheetSitting = sheets.SheetSitting
pub type SheetMotion = motions.SheetMotion
pub type SheetError = mistakes.SheetError
pub type Mistake = mistakes.Mistake
pub type ExtraFields = orders.ExtraFields

// Whatever is invalid in the papers is set aside and listed, so this always gives a ruling.
pub fn rule(roll: Roll, requirements: Requirements, papers: Papers) -> Ruling {
  // So all that's proved of that function holds for callers of this one.
  claim result == rulings.rule(roll, requirements, papers)

  rulings.rule(roll, requirements, papers)
}

// Writes a ruling out with its arithmetic. `roll` has to be the one that it was ruled on with.
pub fn report(roll: Roll, motion: RuledMotion, has_roll_call: Bool) -> Text {
  reports.report(roll, motion, has_roll_call)
}

// Like `report`, but a motion that's not yet put gets one line that says so.
pub fn report_sheet_motion(roll: Roll, motion: SheetMotion, has_roll_call: Bool) -> Text {
  reports.report_sheet_motion(roll, motion, has_roll_call)
}
