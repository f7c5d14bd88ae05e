// Validates ballots, and gives each member at most one vote.
import json { Json }
import ./rolls { Roll }
import ./seats { Presence, Seat, Vote }

// A ballot for `member`'s vote. They cast it themselves, unless `cast_by` names somebody else.
pub data Ballot is Json { member: Text, vote: Vote, cast_by: Text? = none }

pub table BallotFault | reason: Str {
  unknown_member      | "the member isn't on the roll"
  not_present         | "the member isn't present in person"
  no_proxy            | "whoever cast it holds no valid proxy for the member"
  repeated            | "the member's vote is already counted"
  conflicting         | "the member's ballots disagree, so none of them counts"
}

pub data RejectedBallot { ballot: Ballot, fault: BallotFault }

// Each ballot is either the vote in a seat, or rejected.
pub data Poll { seats: List<Seat>, rejected: List<RejectedBallot> }

// Whether this ballot is for the member's vote, and came from the one person who may cast it.
pub spec fn speaks_for(ballot: Ballot, member: Int, presence: Presence, roll: Roll) -> Bool {
  caster = if ballot.cast_by is some(name) { roll.find(name) } else { roll.find(ballot.member) }
  roll.find(ballot.member) is some(owner) and owner == member and match presence {
    :in_person => caster == owner
    :by_proxy(holder) => caster == holder
    :absent => false
  }
}

// Whether the member has a proper ballot with this vote, and no proper ballot with another.
pub spec fn chose(
  vote: Vote,
  member: Int,
  presence: Presence,
  roll: Roll,
  ballots: [Ballot],
) -> Bool {
  (any ballot in ballots {
    speaks_for(ballot, member, presence, roll) and ballot.vote == vote
  })
    and every ballot in ballots {
      if speaks_for(ballot, member, presence, roll) { ballot.vote == vote }
    }
}

// What a member's proper ballots say.
type Marks = blank | agreed(Vote) | conflicting

pub fn Poll.of(roll: Roll, presences: [Presence], ballots: [Ballot]) -> Poll {
  require presences.size == roll.members.size
  claim result.seats.size == roll.members.size
  claim every member, seat in result.seats {
    seat.region == roll.members[member].region and seat.presence == presences[member]
  }

  claim every member, seat in result.seats {
    every vote in Vote.all {
      (seat.vote == vote) == chose(vote, member, seat.presence, roll, ballots)
    }
  }

  marks = gather_marks(roll, presences, ballots)
  seats = List.filled_by(roll.members.size, member => Seat {
    region: roll.members[member].region,
    presence: presences[member],
    vote: if marks[member] is :agreed(vote) { vote } else { none },
  })

  Poll { seats, rejected: list_rejected(roll, presences, ballots, marks) }
}

// Only proper ballots are gathered, so a forged one can't spoil a member's own.
fn gather_marks(roll: Roll, presences: [Presence], ballots: [Ballot]) -> List<Marks> {
  require presences.size == roll.members.size
  claim result.size == presences.size
  claim every member, mark in result { describes(mark, member, presences[member], roll, ballots) }

  var marks = List.filled(presences.size, Marks.blank)
  for at, ballot in ballots {
    invariant every member, mark in marks {
      describes(mark, member, presences[member], roll, ballots[..at])
    }

    member = validate(ballot, roll, presences) catch _ { continue }
    agrees = marks[member] == :blank or marks[member] == :agreed(ballot.vote)
    marks[member] = if agrees { :agreed(ballot.vote) } else { :conflicting }
  }

  marks
}

spec fn describes(
  marks: Marks,
  member: Int,
  presence: Presence,
  roll: Roll,
  ballots: [Ballot],
) -> Bool {
  match marks {
    :blank => every ballot in ballots { not speaks_for(ballot, member, presence, roll) }
    :agreed(vote) => chose(vote, member, presence, roll, ballots)
    :conflicting => every vote in Vote.all {
      any ballot in ballots {
        speaks_for(ballot, member, presence, roll) and ballot.vote != vote
      }
    }
  }
}

fn list_rejected(
  roll: Roll,
  presences: [Presence],
  ballots: [Ballot],
  marks: [Marks],
) -> List<RejectedBallot> {
  var rejected = List<RejectedBallot>(), counted = Set<Size>()
  for ballot in ballots {
    member = validate(ballot, roll, presences) catch fault {
      rejected.push(RejectedBallot { ballot, fault })
      continue
    }

    if marks[member] == :conflicting {
      rejected.push(RejectedBallot { ballot, fault: :conflicting })
    } else if not counted.add(member) {
      rejected.push(RejectedBallot { ballot, fault: :repeated })
    }
  }

  rejected
}

// Returns the position of the member whose vote this is.
fn validate(ballot: Ballot, roll: Roll, presences: [Presence]) -> Size {
  member = roll.find(ballot.member) else fail BallotFault.unknown_member
  caster = if ballot.cast_by is some(name) {
    roll.find(name) else fail BallotFault.no_proxy
  } else {
    member
  }

  may_cast = match presences[member] {
    :in_person => caster == member
    :by_proxy(holder) => caster == holder
    :absent => false
  }

  if not may_cast {
    fail if caster == member { BallotFault.not_present } else { BallotFault.no_proxy }
  }

  member
}
