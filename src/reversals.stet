// The vote changes that would reverse a verdict. The searches only propose them, and a recount
// here decides whether they do. That no fewer would do is proved of the searches, in proofs/.
import ./changes { changed_seats, differs_only_in_votes, full_support_carries }
import ./counts { Count, Requirements, carries, follows_from_hurdles, is_count_of }
import ./defeat { fewest_to_defeat, no_fewer_defeat }
import ./rescue { fewest_to_carry, no_fewer_carry }
import ./seats { Seat, Vote, can_change_to, is_in_roll_order }

// If `members` had all voted `vote`, the count would have been `recount`.
pub data Reversal { members: List<Size>, vote: Vote, recount: Count }

// The seats if these members had voted this way. An absent member still has no vote.
pub spec fn revoted(seats: [Seat], members: [Size], vote: Vote) -> [Seat] {
  range_list(0, seats.size).map(member => {
    seat = seats[member]
    is_changed = seat.presence != :absent and any named in members { named == member }
    Seat {
      region: seat.region,
      presence: seat.presence,
      vote: if is_changed { vote } else { seat.vote },
    }
  })
}

// Whether each named member really could have changed their vote, and the recount is what would
// have come of it: a carried motion fails by changes to no, and a failed one carries by changes to
// yes.
pub spec fn is_reversal_of(
  reversal: Reversal,
  requirements: Requirements,
  seats: [Seat],
  region_count: Size,
) -> Bool {
  changed = revoted(seats, reversal.members, reversal.vote)
  is_in_roll_order(reversal.members)
    and can_change_to(reversal.vote, reversal.members, seats)
    and is_count_of(reversal.recount, requirements, changed, region_count)
    and follows_from_hurdles(reversal.recount)
    and if carries(requirements, seats, region_count) {
      reversal.vote == :no and reversal.recount.verdict == :failed
    } else {
      reversal.vote == :yes and reversal.recount.verdict == :carried
    }
}

// Whether the motion would be lost however those present or represented had voted.
pub spec fn is_out_of_reach(requirements: Requirements, seats: [Seat], region_count: Size) -> Bool {
  every other: List<Seat> {
    if differs_only_in_votes(seats, other) { not carries(requirements, other, region_count) }
  }
}

// Whether the outcome stands if fewer than `changes` members vote differently, in whatever way.
pub spec fn takes_at_least(
  changes: Int,
  requirements: Requirements,
  seats: [Seat],
  region_count: Size,
) -> Bool {
  every other: List<Seat> {
    if differs_only_in_votes(seats, other) and changed_seats(seats, other).size < changes {
      carries(requirements, other, region_count) == carries(requirements, seats, region_count)
    }
  }
}

fn revote(seats: [Seat], members: [Size], vote: Vote) -> List<Seat> {
  claim result == revoted(seats, members, vote)

  named = Set.of(members)
  List.filled_by(seats.size, member => {
    seat = seats[member]
    if named.has(member) and seat.presence != :absent { Seat { ..seat, vote } } else { seat }
  })
}

fn with_full_support(seats: [Seat]) -> List<Seat> {
  claim result.size == seats.size
  claim every member, seat in result {
    seat.region == seats[member].region
      and seat.presence == seats[member].presence
      and (seat.presence == :absent or seat.vote == :yes)
  }

  seats.map(seat => if seat.presence == :absent { seat } else { Seat { ..seat, vote: :yes } })
}

// Returns a smallest set of changes, or none if no change of votes would reverse the verdict.
internal fn Reversal.find(
  requirements: Requirements,
  seats: [Seat],
  region_count: Size,
) -> Reversal? {
  claim if result is some(reversal) { is_reversal_of(reversal, requirements, seats, region_count) }
  claim (result is none) == is_out_of_reach(requirements, seats, region_count)
  claim if result is some(reversal) {
    takes_at_least(reversal.members.size, requirements, seats, region_count)
  }

  count = requirements.count(seats, region_count)
  carried = count.verdict == :carried
  if not carried
      and requirements.count(with_full_support(seats), region_count).verdict != :carried {
    prove every other: List<Seat> {
      if differs_only_in_votes(seats, other) { not carries(requirements, other, region_count) }
    } by {
      full_support_carries(requirements, other, with_full_support(seats), region_count)
    }

    return none
  }

  vote: Vote = if carried { :no } else { :yes }
  members = if carried {
    fewest_to_defeat(seats, count)
  } else {
    fewest_to_carry(requirements, seats, count) else panic("full support would carry it")
  }

  prove every other: List<Seat> {
    if carried
        and differs_only_in_votes(seats, other)
        and changed_seats(seats, other).size < members.size {
      carries(requirements, other, region_count)
    }
  } by {
    no_fewer_defeat(requirements, count, seats, other, region_count, members.size)
  }

  prove every other: List<Seat> {
    if not carried
        and differs_only_in_votes(seats, other)
        and changed_seats(seats, other).size < members.size {
      not carries(requirements, other, region_count)
    }
  } by {
    no_fewer_carry(requirements, count, seats, other, region_count, members.size)
  }

  recount = requirements.count(revote(seats, members, vote), region_count)
  if (recount.verdict == :carried) == carried { panic("the changes don't reverse the verdict") }
  Reversal { members, vote, recount }
}
