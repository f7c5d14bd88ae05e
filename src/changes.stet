// Compares a vote with any other way that it could have gone. Only claims and proofs use this.
import ./counts {
  Majority, Quorum, Requirements, base_size, carries, has_majority, has_quorum, regions_won,
  yes_votes,
}
import ./seats { Base, Seat, in_region }

// Whether the same members were there, though each may have voted in any way, or not at all.
pub spec fn differs_only_in_votes(seats: [Seat], other: [Seat]) -> Bool {
  other.size == seats.size and every member, seat in seats {
    other[member].region == seat.region and other[member].presence == seat.presence
  }
}

// The seats of the members who voted differently in `other`, as they were in `seats`.
pub spec fn changed_seats(seats: [Seat], other: [Seat]) -> [Seat] {
  claim if seats.size == other.size {
    result.size == range_list(0, seats.size).count(at => seats[at].vote != other[at].vote)
  }

  seat = seats.last() else return []
  changed = other.last() else return []
  earlier = changed_seats(seats[..seats.size - 1], other[..other.size - 1])
  if seat.vote != changed.vote { earlier + [seat] } else { earlier }
}

pub spec fn has_full_support(seats: [Seat]) -> Bool {
  every seat in seats { seat.presence == :absent or seat.vote == :yes }
}

// Those who are in the base and didn't vote yes.
pub spec fn opposition(base: Base, seats: [Seat]) -> Int {
  base_size(base, seats) - yes_votes(seats)
}

pub proof fn quorum_ignores_votes(quorum: Quorum, seats: [Seat], other: [Seat]) {
  require differs_only_in_votes(seats, other)
  claim has_quorum(quorum, seats) == has_quorum(quorum, other)
}

pub proof fn regions_differ_only_in_votes(seats: [Seat], other: [Seat], region: Int) {
  require differs_only_in_votes(seats, other)
  claim differs_only_in_votes(in_region(seats, region), in_region(other, region))

  if seats.size > 0 {
    last = seats.size - 1
    regions_differ_only_in_votes(seats[..last], other[..last], region)
  }
}

pub proof fn changes_split_by_region(seats: [Seat], other: [Seat], region: Int) {
  require differs_only_in_votes(seats, other)
  claim changed_seats(in_region(seats, region), in_region(other, region))
    == in_region(changed_seats(seats, other), region)

  if seats.size > 0 {
    last = seats.size - 1
    changes_split_by_region(seats[..last], other[..last], region)
  }
}

pub proof fn full_support_does_best(majority: Majority, seats: [Seat], full: [Seat]) {
  require differs_only_in_votes(seats, full), has_full_support(full)
  claim if has_majority(majority, seats) { has_majority(majority, full) }

  // No yes is lost.
  prove yes_votes(full) >= yes_votes(seats)

  // The base may grow, but only by members who vote yes.
  prove opposition(majority.base, full) <= opposition(majority.base, seats)
}

// If any votes would carry a motion, then a yes from everybody present or represented would.
pub proof fn full_support_carries(
  requirements: Requirements,
  seats: [Seat],
  full: [Seat],
  region_count: Size,
) {
  require differs_only_in_votes(seats, full), has_full_support(full)
  claim if carries(requirements, seats, region_count) { carries(requirements, full, region_count) }

  if requirements.regional is some(support) {
    prove every region in 0..region_count {
      if has_majority(support.majority, in_region(seats, region)) {
        has_majority(support.majority, in_region(full, region))
      }
    } by {
      regions_differ_only_in_votes(seats, full, region)
      full_support_does_best(support.majority, in_region(seats, region), in_region(full, region))
    }

    // No region is lost, so at least as many are won.
    prove regions_won(support.majority, seats, region_count)
      <= regions_won(support.majority, full, region_count)
  }
}
