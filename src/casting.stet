// Decides whether the chair's casting vote counts.
import json { Json }
import ./counts { Quorum }
import ./rolls { Roll }
import ./seats { Seat, Tally, Vote }

// A casting vote can't be an abstention.
pub table Side | vote: Vote {
  yes          | :yes
  no           | :no
}

pub data CastingVote is Json { chair: Text, vote: Side }

pub table CastingFault | reason: Str {
  unknown_chair        | "the chair isn't on the roll"
  not_present          | "the chair isn't present in person"
  no_quorum            | "the motion has no quorum"
  not_tied             | "the vote wasn't tied"
  already_voted        | "the chair has already voted"
}

// `chair` is a position on the roll, and `tied_at` is how many votes each side had before theirs.
pub type CastingOutcome =
  | counted(chair: Size, vote: Side, tied_at: Size)
  | set_aside(casting_vote: CastingVote, fault: CastingFault)

// `seats` has the votes from the ballots. A casting vote that counts becomes the vote in the
// chair's seat, so the count and the reversal treat it like any other.
pub fn cast(
  casting_vote: CastingVote,
  roll: Roll,
  quorum: Quorum,
  edit seats: List<Seat>,
) -> CastingOutcome {
  require seats.size == roll.members.size

  chair = roll.find(casting_vote.chair) else return :set_aside(casting_vote, :unknown_chair)
  if seats[chair].presence != :in_person { return :set_aside(casting_vote, :not_present) }
  if not quorum.hurdle(seats).is_cleared() { return :set_aside(casting_vote, :no_quorum) }
  tally = Tally.of(seats)
  if tally.yes != tally.no { return :set_aside(casting_vote, :not_tied) }

  // Nobody votes twice, and a ballot is counted as it was cast, even if it's an abstention.
  if seats[chair].vote is not none { return :set_aside(casting_vote, :already_voted) }

  seats[chair] = Seat { ..seats[chair], vote: casting_vote.vote.vote }
  :counted(chair, casting_vote.vote, tally.yes)
}
