// Decides whether the chair's casting vote counts.
import json { Json }
import ./counts { Quorum, has_quorum, yes_votes }
import ./rolls { Roll }
import ./seats { Seat, Tally, Vote }

// A casting vote can't be an abstention.
pub table Side | vote: Vote {
  yes          | :yes
  no           | :no
}

pub data CastingVote is Json { chair: Text, vote: Side }

pub table CastingFault | reason: Str {
  unknown_chair        | "the chair isn't on the roll"
  not_present          | "the chair isn't present in person"
  no_quorum            | "the motion has no quorum"
  not_tied             | "the vote wasn't tied"
  already_voted        | "the chair has already voted"
}

// `chair` is a position on the roll, and `tied_at` is how many votes each side had before theirs.
pub type CastingOutcome =
  | counted(chair: Size, vote: Side, tied_at: Size)
  | set_aside(casting_vote: CastingVote, fault: CastingFault)

// The seats as the ballots left them, before any casting vote.
pub spec fn before_casting(seats: [Seat], outcome: CastingOutcome?) -> [Seat] {
  if outcome is some(:counted(chair, _, _)) and chair < seats.size {
    seats.with_item_at(chair, Seat { ..seats[chair], vote: none })
  } else {
    seats
  }
}

// Why a casting vote is set aside, given the seats without it, or none if it counts.
spec fn fault_of(given: CastingVote, roll: Roll, quorum: Quorum, seats: [Seat]) -> CastingFault? {
  chair = roll.find(given.chair) else return :unknown_chair
  seat = seats.get(chair) else return :unknown_chair
  if seat.presence != :in_person { return :not_present }
  if not has_quorum(quorum, seats) { return :no_quorum }
  if yes_votes(seats) != seats.count(each => each.vote == :no) { return :not_tied }
  if seat.vote is none { none } else { :already_voted }
}

// Whether this is what has to become of the casting vote, given the seats without it.
pub spec fn is_outcome_of(
  outcome: CastingOutcome,
  given: CastingVote,
  roll: Roll,
  quorum: Quorum,
  seats: [Seat],
) -> Bool {
  match outcome {
    :counted(chair, vote, tied_at) => fault_of(given, roll, quorum, seats) is none
      and roll.find(given.chair) == chair
      and vote == given.vote
      and tied_at == yes_votes(seats)
    :set_aside(listed, fault) => listed == given and fault_of(given, roll, quorum, seats) == fault
  }
}

// `seats` has the votes from the ballots. A casting vote that counts becomes the vote in the
// chair's seat, so the count and the reversal treat it like any other.
pub fn cast(
  casting_vote: CastingVote,
  roll: Roll,
  quorum: Quorum,
  edit seats: List<Seat>,
) -> CastingOutcome {
  require seats.size == roll.members.size
  claim is_outcome_of(result, casting_vote, roll, quorum, old seats)
  claim before_casting(seats, result) == old seats

  // One that counts puts its side ahead by exactly one.
  claim if result is :counted(chair, vote, tied_at) {
    yes = seats.count(seat => seat.stance() == :yes)
    no = seats.count(seat => seat.stance() == :no)
    has_quorum(quorum, seats) and match vote {
      :yes => seats[chair].vote == :yes and yes == tied_at + 1 and no == tied_at
      :no => seats[chair].vote == :no and no == tied_at + 1 and yes == tied_at
    }
  }

  chair = roll.find(casting_vote.chair) else return :set_aside(casting_vote, :unknown_chair)
  if seats[chair].presence != :in_person { return :set_aside(casting_vote, :not_present) }
  if not quorum.hurdle(seats).is_cleared() { return :set_aside(casting_vote, :no_quorum) }
  tally = Tally.of(seats)
  if tally.yes != tally.no { return :set_aside(casting_vote, :not_tied) }

  // Nobody votes twice, and a ballot is counted as it was cast, even if it's an abstention.
  if seats[chair].vote is not none { return :set_aside(casting_vote, :already_voted) }

  side = casting_vote.vote
  seats[chair] = Seat { ..seats[chair], vote: side.vote }
  :counted(chair, side, tally.yes)
}
