// Validates ballots, and gives each member at most one vote.
import json { Json }
import ./names { is_blank, name_key }
import ./rolls { Roll }
import ./seats { Presence, Seat, Vote }

// A ballot for `member`'s vote. They cast it themselves, unless `cast_by` names somebody else.
pub data Ballot is Json { member: Text, vote: Vote, cast_by: Text? = none }

// A form may export a blank where nobody was named, so code reads `cast_by` through this.
fn Ballot.named_caster(self) -> Str? {
  claim result == as_meant(self).cast_by

  name = try @cast_by
  if is_blank(name) { none } else { name }
}

pub table BallotFault | reason: Str {
  unknown_member      | "the member isn't on the roll"
  not_present         | "the member isn't present in person"
  no_proxy            | "whoever cast it holds no valid proxy for the member"
  repeated            | "the member's vote is already counted"
  conflicting         | "the member's ballots disagree, so none of them counts"
}

pub data RejectedBallot { ballot: Ballot, fault: BallotFault }

fn Ballot.rejected_for(self, fault: BallotFault) -> RejectedBallot {
  claim result == RejectedBallot { ballot: as_meant(self), fault }

  RejectedBallot { ballot: Ballot { ..self, cast_by: @named_caster() }, fault }
}

// Each ballot is either the vote in a seat, or rejected.
pub data Poll { seats: List<Seat>, rejected: List<RejectedBallot> }

// The ballot that was meant, since a `cast_by` with nothing to see names nobody.
spec fn as_meant(ballot: Ballot) -> Ballot {
  opaque
  if ballot.cast_by is some(name) and name_key(name).is_empty() {
    Ballot { ..ballot, cast_by: none }
  } else {
    ballot
  }
}

// Whether this ballot is for the member's vote, and came from the one person who may cast it.
pub spec fn speaks_for(ballot: Ballot, member: Int, presence: Presence, roll: Roll) -> Bool {
  caster = if as_meant(ballot).cast_by is some(name) {
    roll.find(name)
  } else {
    roll.find(ballot.member)
  }

  roll.find(ballot.member) is some(owner) and owner == member and match presence {
    :in_person => caster == owner
    :by_proxy(holder) => caster == holder
    :absent => false
  }
}

// Whether the member has a proper ballot with this vote, and no proper ballot with another.
pub spec fn chose(
  vote: Vote,
  member: Int,
  presence: Presence,
  roll: Roll,
  ballots: [Ballot],
) -> Bool {
  (any ballot in ballots {
    speaks_for(ballot, member, presence, roll) and ballot.vote == vote
  })
    and every ballot in ballots {
      if speaks_for(ballot, member, presence, roll) { ballot.vote == vote }
    }
}

// Why a ballot is set aside, or none if it's the one that counts for its member.
spec fn fault_of(ballot: Ballot, earlier: [Ballot], roll: Roll, seats: [Seat]) -> BallotFault? {
  member = roll.find(ballot.member) else return :unknown_member
  seat = seats.get(member) else return :unknown_member
  if not speaks_for(ballot, member, seat.presence, roll) {
    is_own = if as_meant(ballot).cast_by is some(name) { roll.find(name) == member } else { true }
    return if is_own { :not_present } else { :no_proxy }
  }

  if seat.vote != ballot.vote { return :conflicting }
  if has_spoken(member, seat.presence, roll, earlier) { :repeated } else { none }
}

spec fn has_spoken(member: Int, presence: Presence, roll: Roll, ballots: [Ballot]) -> Bool {
  any ballot in ballots { speaks_for(ballot, member, presence, roll) }
}

// The ballots that aren't the vote in a seat, in their order and with the reasons.
pub spec fn uncounted(ballots: [Ballot], roll: Roll, seats: [Seat]) -> [RejectedBallot] {
  ballot = ballots.last() else return []
  earlier = ballots[..ballots.size - 1]
  fault = fault_of(ballot, earlier, roll, seats) else return uncounted(earlier, roll, seats)
  uncounted(earlier, roll, seats) + [RejectedBallot { ballot: as_meant(ballot), fault }]
}

// What a member's proper ballots say.
type Choice = no_ballot | agreed(Vote) | conflicting

pub fn Poll.of(roll: Roll, presences: [Presence], ballots: [Ballot]) -> Poll {
  require presences.size == roll.members.size
  claim result.seats.size == roll.members.size
  claim every member, seat in result.seats {
    seat.region == roll.members[member].region and seat.presence == presences[member]
  }

  claim every member, seat in result.seats {
    every vote in Vote.all {
      (seat.vote == vote) == chose(vote, member, seat.presence, roll, ballots)
    }
  }

  claim result.rejected == uncounted(ballots, roll, result.seats)

  // No ballot is lost, and none is both counted and set aside.
  claim result.seats.count(seat => seat.vote is not none) + result.rejected.size == ballots.size

  choices = gather_choices(roll, presences, ballots)
  seats = List.filled_by(roll.members.size, member => Seat {
    region: roll.members[member].region,
    presence: presences[member],
    vote: if choices[member] is :agreed(vote) { vote } else { none },
  })

  Poll { seats, rejected: list_rejected(roll, presences, ballots, seats) }
}

// Only proper ballots are gathered, so a forged one can't spoil a member's own.
fn gather_choices(roll: Roll, presences: [Presence], ballots: [Ballot]) -> List<Choice> {
  require presences.size == roll.members.size
  claim result.size == presences.size
  claim every member, choice in result {
    describes(choice, member, presences[member], roll, ballots)
  }

  var choices = List.filled(presences.size, Choice.no_ballot)
  for at, ballot in ballots {
    invariant every member, choice in choices {
      describes(choice, member, presences[member], roll, ballots[..at])
    }

    member = validate(ballot, roll, presences) catch _ { continue }
    agrees = choices[member] == :no_ballot or choices[member] == :agreed(ballot.vote)
    choices[member] = if agrees { :agreed(ballot.vote) } else { :conflicting }
  }

  choices
}

spec fn describes(
  choice: Choice,
  member: Int,
  presence: Presence,
  roll: Roll,
  ballots: [Ballot],
) -> Bool {
  match choice {
    :no_ballot => every ballot in ballots { not speaks_for(ballot, member, presence, roll) }
    :agreed(vote) => chose(vote, member, presence, roll, ballots)
    :conflicting => every vote in Vote.all {
      any ballot in ballots {
        speaks_for(ballot, member, presence, roll) and ballot.vote != vote
      }
    }
  }
}

fn list_rejected(
  roll: Roll,
  presences: [Presence],
  ballots: [Ballot],
  seats: [Seat],
) -> List<RejectedBallot> {
  proved require seats.size == roll.members.size and presences.size == seats.size
  proved require every member, seat in seats {
    seat.presence == presences[member]
      and if seat.vote is some(vote) {
        chose(vote, member, seat.presence, roll, ballots)
      } else {
        true
      }
  }

  claim result == uncounted(ballots, roll, seats)
  claim seats.count(seat => seat.vote is not none) + result.size == ballots.size

  var rejected = List<RejectedBallot>(), is_counted = List.filled(seats.size, false)
  for at, ballot in ballots {
    invariant rejected == uncounted(ballots[..at], roll, seats)
    invariant is_counted.count(each => each) + rejected.size == at
    invariant every member, seat in seats {
      is_counted[member]
        == (seat.vote is not none and has_spoken(member, seat.presence, roll, ballots[..at]))
    }

    member = validate(ballot, roll, presences) catch fault {
      rejected.push(ballot.rejected_for(fault))
      continue
    }

    // A member with a proper ballot has no vote only if their ballots disagree.
    if seats[member].vote is none {
      rejected.push(ballot.rejected_for(:conflicting))
    } else if is_counted[member] {
      rejected.push(ballot.rejected_for(:repeated))
    } else {
      is_counted[member] = true
    }
  }

  prove is_counted == seats.map(seat => seat.vote is not none)
  rejected
}

// Returns the position of the member whose vote this is.
fn validate(ballot: Ballot, roll: Roll, presences: [Presence]) -> Size {
  member = roll.find(ballot.member) else fail BallotFault.unknown_member
  caster = if ballot.named_caster() is some(name) {
    roll.find(name) else fail BallotFault.no_proxy
  } else {
    member
  }

  may_cast = match presences[member] {
    :in_person => caster == member
    :by_proxy(holder) => caster == holder
    :absent => false
  }

  if not may_cast {
    fail if caster == member { BallotFault.not_present } else { BallotFault.no_proxy }
  }

  member
}
