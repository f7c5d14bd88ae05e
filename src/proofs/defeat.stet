// Why no smaller set of changes, of any kind, defeats a motion.
part of defeat

proof fn cheapest_cost(ranked: [(Size, Size)], turned: Int, price: Int) {
  require 0 <= turned <= ranked.size
  require every at, (votes, _) in ranked {
    if at < turned { votes <= price } else { votes >= price }
  }

  claim ranked[..turned].sum(((votes, _)) => votes)
    == turned * price - ranked.sum(((votes, _)) => max(price - votes, 0))

  if ranked.size > 0 {
    cheapest_cost(ranked[..ranked.size - 1], min(turned, ranked.size - 1), price)
  }
}

// Each change takes away at most one yes, and adds at most one opponent.
proof fn each_change_costs_one(base: Base, seats: [Seat], other: [Seat]) {
  require differs_only_in_votes(seats, other)
  claim yes_votes(other) >= yes_votes(seats) - changed_seats(seats, other).size
  claim opposition(base, other) <= opposition(base, seats) + changed_seats(seats, other).size

  if seats.size > 0 {
    last = seats.size - 1
    each_change_costs_one(base, seats[..last], other[..last])
  }
}

proof fn majority_survives(majority: Majority, hurdle: Hurdle, seats: [Seat], other: [Seat]) {
  require differs_only_in_votes(seats, other), shows_majority(hurdle, majority, seats)
  claim if changed_seats(seats, other).size < margin(hurdle) { has_majority(majority, other) }

  each_change_costs_one(majority.base, seats, other)
}

// Each of the first `count` regions that turns takes `price` changes, less its saving.
proof fn turned_regions_cost(
  majority: Majority,
  regions: [RegionCount],
  seats: [Seat],
  other: [Seat],
  price: Size,
  count: Size,
) {
  require differs_only_in_votes(seats, other), count <= regions.size
  require every region, each in regions {
    shows_majority(each.majority, majority, in_region(seats, region))
  }

  claim changed_seats(seats, other).count(seat => seat.region < count)
    >= (regions_won(majority, seats, count) - regions_won(majority, other, count)) * price
      - regions[..count].sum(region => saving(price, region))

  if count > 0 {
    last = count - 1
    changed = changed_seats(seats, other)
    turned_regions_cost(majority, regions, seats, other, price, last)
    regions_differ_only_in_votes(seats, other, last)
    changes_split_by_region(seats, other, last)
    majority_survives(
      majority,
      regions[last].majority,
      in_region(seats, last),
      in_region(other, last),
    )
    prove regions[last].majority.is_cleared() == has_majority(majority, in_region(seats, last))
    prove changed.count(seat => seat.region < count)
      == changed.count(seat => seat.region < last) + in_region(changed, last).size
  }
}

proof fn regions_survive(
  support: RegionalSupport,
  regional: RegionalCount,
  seats: [Seat],
  other: [Seat],
  region_count: Size,
  price: Size,
) {
  require differs_only_in_votes(seats, other), shows_regions(regional, support, seats, region_count)
  claim if changed_seats(seats, other).size < cost_at(price, regional) {
    has_regional_support(support, other, region_count)
  }

  turned_regions_cost(support.majority, regional.regions, seats, other, price, region_count)
}

pub proof fn no_fewer_defeat(
  requirements: Requirements,
  count: Count,
  seats: [Seat],
  other: [Seat],
  region_count: Size,
  changes: Int,
) {
  require differs_only_in_votes(seats, other), is_count_of(count, requirements, seats, region_count)
  require count.verdict == :carried, is_needed_to_defeat(changes, count)
  claim if changed_seats(seats, other).size < changes { carries(requirements, other, region_count) }

  quorum_ignores_votes(requirements.quorum, seats, other)
  majority_survives(requirements.majority, count.majority, seats, other)
  if requirements.regional is some(support) and count.regional is some(regional) {
    prove every price: Size {
      if changed_seats(seats, other).size < cost_at(price, regional) {
        has_regional_support(support, other, region_count)
      }
    } by {
      regions_survive(support, regional, seats, other, region_count, price)
    }
  }
}
