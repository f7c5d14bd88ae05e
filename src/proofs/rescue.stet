// The second half of why no smaller set of changes carries a motion: every way to carry it, by
// changes of any kind, is one that the count's figures allow.
part of rescue

// How many of the members who changed could have become a new yes.
spec fn gains(changed: [Seat]) -> Int { changed.count(seat => seat.vote != :yes) }

// How many of them were outside the base.
spec fn newcomers(base: Base, changed: [Seat]) -> Int {
  changed.count(seat => not is_in_base(base, seat.stance()))
}

// At best, each member who changes becomes a yes, and is one opponent less if they were in the
// base.
proof fn each_change_gains_one(base: Base, seats: [Seat], other: [Seat]) {
  require differs_only_in_votes(seats, other)

  spec changed = changed_seats(seats, other)
  claim yes_votes(other) <= yes_votes(seats) + gains(changed)
  claim opposition(base, other)
    >= opposition(base, seats) - (gains(changed) - newcomers(base, changed))
  claim gains(changed) <= seats.count(seat => seat.presence != :absent and seat.vote != :yes)
  claim gains(changed) - newcomers(base, changed) <= seats.count(
    seat => seat.presence != :absent and seat.vote != :yes and is_in_base(base, seat.stance())
  )

  if seats.size > 0 {
    last = seats.size - 1
    each_change_gains_one(base, seats[..last], other[..last])
  }
}

proof fn tally_counts(base: Base, tally: Tally, seats: [Seat]) {
  require is_tally_of(tally, seats)
  claim tally.yes == yes_votes(seats)
  claim switchable(tally) == seats.count(seat => seat.presence != :absent and seat.vote != :yes)
  claim switchable_in(base, tally) == seats.count(
    seat => seat.presence != :absent and seat.vote != :yes and is_in_base(base, seat.stance())
  )
  claim opposition(base, seats)
    == switchable_in(base, tally) + if base == :membership { tally.absent } else { 0 }
}

proof fn base_grows(base: Base, tally: Tally, seats: [Seat], other: [Seat]) {
  require differs_only_in_votes(seats, other), is_tally_of(tally, seats)

  spec changed = changed_seats(seats, other)
  claim newcomers(base, changed) >= least_growth(base, tally, gains(changed))

  each_change_gains_one(base, seats, other)
  tally_counts(base, tally, seats)
}

proof fn changes_to_yes_win(majority: Majority, tally: Tally, seats: [Seat], other: [Seat]) {
  require differs_only_in_votes(seats, other),
    is_tally_of(tally, seats),
    has_majority(majority, other)

  spec changed = changed_seats(seats, other)
  claim wins_with(majority, tally, gains(changed), newcomers(majority.base, changed))
  claim can_win_with(majority, tally, gains(changed))

  each_change_gains_one(majority.base, seats, other)
  tally_counts(majority.base, tally, seats)
}

proof fn wider_limits_win(
  regions: [RegionCount],
  within: Majority,
  base: Base,
  wanted: Int,
  switches: Int,
  growth: Int,
  fewer_wanted: Int,
  more_switches: Int,
  more_growth: Int,
) {
  require fewer_wanted <= wanted, more_switches >= switches, more_growth >= growth
  claim if can_win(regions, within, base, wanted, switches, growth) {
    can_win(regions, within, base, fewer_wanted, more_switches, more_growth)
  }

  if regions.last() is some(region) {
    earlier = regions[..regions.size - 1]
    wider_limits_win(
      earlier, within, base, wanted, switches, growth, fewer_wanted, more_switches, more_growth,
    )
    if fewest_switches(within, region.tally) is some(cost) {
      grown = least_growth(base, region.tally, cost)
      wider_limits_win(
        earlier,
        within,
        base,
        wanted - 1,
        switches - cost,
        growth - grown,
        fewer_wanted - 1,
        more_switches - cost,
        more_growth - grown,
      )
    }
  }
}

spec fn gains_before(count: Int, changed: [Seat]) -> Int {
  changed.count(seat => seat.region < count and seat.vote != :yes)
}

spec fn newcomers_before(count: Int, base: Base, changed: [Seat]) -> Int {
  changed.count(seat => seat.region < count and not is_in_base(base, seat.stance()))
}

proof fn one_more_region(region: Int, base: Base, changed: [Seat]) {
  claim gains_before(region + 1, changed)
    == gains_before(region, changed) + gains(in_region(changed, region))
  claim newcomers_before(region + 1, base, changed)
    == newcomers_before(region, base, changed) + newcomers(base, in_region(changed, region))
}

// Among the first `count` regions, those that the changes win are one of the choices in `can_win`.
proof fn won_regions_cost(
  within: Majority,
  base: Base,
  regions: [RegionCount],
  seats: [Seat],
  other: [Seat],
  count: Size,
) {
  require differs_only_in_votes(seats, other), count <= regions.size
  require every region, each in regions {
    is_tally_of(each.tally, in_region(seats, region))
      and shows_majority(each.majority, within, in_region(seats, region))
  }

  spec changed = changed_seats(seats, other)
  spec wanted = regions_won(within, other, count) - regions_won(within, seats, count)
  spec switches = gains_before(count, changed)
  spec growth = newcomers_before(count, base, changed)
  claim can_win(regions[..count], within, base, wanted, switches, growth)

  if count > 0 {
    last = count - 1
    region = regions[last]
    before = in_region(seats, last)
    since = in_region(other, last)
    earlier_wanted = regions_won(within, other, last) - regions_won(within, seats, last)
    earlier_switches = gains_before(last, changed)
    earlier_growth = newcomers_before(last, base, changed)
    won_regions_cost(within, base, regions, seats, other, last)
    regions_differ_only_in_votes(seats, other, last)
    changes_split_by_region(seats, other, last)
    one_more_region(last, base, changed)
    prove region.majority.is_cleared() == has_majority(within, before)
    if has_majority(within, since) and not has_majority(within, before) {
      changes_to_yes_win(within, region.tally, before, since)
      base_grows(base, region.tally, before, since)
      prove fewest_switches(within, region.tally) is some(cost)
        and cost <= gains(in_region(changed, last))
      if fewest_switches(within, region.tally) is some(cost) {
        wider_limits_win(
          regions[..last],
          within,
          base,
          earlier_wanted,
          earlier_switches,
          earlier_growth,
          wanted - 1,
          switches - cost,
          growth - least_growth(base, region.tally, cost),
        )
      }
    } else {
      wider_limits_win(
        regions[..last],
        within,
        base,
        earlier_wanted,
        earlier_switches,
        earlier_growth,
        wanted,
        switches,
        growth,
      )
    }
  }
}

pub proof fn no_fewer_carry(
  requirements: Requirements,
  count: Count,
  seats: [Seat],
  other: [Seat],
  region_count: Size,
  changes: Size,
) {
  require differs_only_in_votes(seats, other), is_count_of(count, requirements, seats, region_count)
  require is_needed_to_carry(changes, requirements, count)
  claim if changed_seats(seats, other).size < changes {
    not carries(requirements, other, region_count)
  }

  changed = changed_seats(seats, other)
  if changed.size < changes and carries(requirements, other, region_count) {
    base = requirements.majority.base
    changes_to_yes_win(requirements.majority, count.tally, seats, other)
    base_grows(base, count.tally, seats, other)
    if requirements.regional is some(support) and count.regional is some(regional) {
      won_regions_cost(support.majority, base, regional.regions, seats, other, region_count)
      wider_limits_win(
        regional.regions,
        support.majority,
        base,
        regions_won(support.majority, other, region_count) - regional.support.count,
        gains_before(region_count, changed),
        newcomers_before(region_count, base, changed),
        regional.support.needed - regional.support.count,
        gains(changed),
        newcomers(base, changed),
      )
    }

    prove might_carry(requirements, count, gains(changed), newcomers(base, changed))
  }
}
