// The first half of why no smaller set of changes carries a motion: the search misses nothing that
// the count's figures allow. A change to yes is a switch, and `growth` is how many of the switches
// come from outside a base, and so make it larger.
part of rescue

spec fn switches_in(chain: Chain) -> Int {
  claim result >= 0

  match chain {
    :end => 0
    :link(_, switches, rest) => switches + switches_in(rest)
  }
}

// How many of a tally's members could change to yes.
spec fn switchable(tally: Tally) -> Int { tally.no + tally.abstain + tally.silent }

// How many of those are in the base already.
spec fn switchable_in(base: Base, tally: Tally) -> Int {
  tally.no
    + (if is_in_base(base, :abstain) { tally.abstain } else { 0 })
    + (if is_in_base(base, :silent) { tally.silent } else { 0 })
}

spec fn size_in(base: Base, tally: Tally) -> Int {
  tally.yes + switchable_in(base, tally) + if base == :membership { tally.absent } else { 0 }
}

// The least that the base can grow if this many change to yes.
spec fn least_growth(base: Base, tally: Tally, switches: Int) -> Int {
  max(switches - switchable_in(base, tally), 0)
}

// Whether it's enough that this many change to yes, and make the base this much larger.
spec fn wins_with(majority: Majority, tally: Tally, switches: Int, growth: Int) -> Bool {
  0 <= switches <= switchable(tally)
    and reaches(majority.share, tally.yes + switches, size_in(majority.base, tally) + growth)
}

spec fn can_win_with(majority: Majority, tally: Tally, switches: Int) -> Bool {
  wins_with(majority, tally, switches, least_growth(majority.base, tally, switches))
}

spec fn fewest_switches(majority: Majority, tally: Tally) -> Int? {
  opaque

  claim if result is some(fewest) { can_win_with(majority, tally, fewest) }
  claim every switches in 0..=switchable(tally) {
    if can_win_with(majority, tally, switches) { result is some(fewest) and fewest <= switches }
  }

  range_list(0, switchable(tally) + 1)
    .find_where(switches => can_win_with(majority, tally, switches))
}

// Whether some choice of `wanted` lost regions can be won within these limits on the changes, and
// on the growth of the overall base.
spec fn can_win(
  regions: [RegionCount],
  within: Majority,
  base: Base,
  wanted: Int,
  switches: Int,
  growth: Int,
) -> Bool {
  claim if result { switches >= 0 and growth >= 0 and wanted <= regions.size }

  if wanted <= 0 { return switches >= 0 and growth >= 0 }
  region = regions.last() else return false
  earlier = regions[..regions.size - 1]
  if can_win(earlier, within, base, wanted, switches, growth) { return true }
  if region.majority.is_cleared() { return false }
  cost = fewest_switches(within, region.tally) else return false
  can_win(
    earlier,
    within,
    base,
    wanted - 1,
    switches - cost,
    growth - least_growth(base, region.tally, cost),
  )
}

spec fn fits(plan: Plan, base: Base, switches: Int, growth: Int) -> Bool {
  switchable(plan.switched) <= switches and growth_of(plan, base) <= growth
}

spec fn has_fit(plans: [Plan], base: Base, switches: Int, growth: Int) -> Bool {
  any plan in plans { fits(plan, base, switches, growth) }
}

// Whether one of the plans does as well as each way to win `wanted` of these regions.
spec fn covers(
  plans: [Plan],
  regions: [RegionCount],
  within: Majority,
  base: Base,
  wanted: Int,
) -> Bool {
  every switches: Size {
    every growth: Size {
      if can_win(regions, within, base, wanted, switches, growth) {
        has_fit(plans, base, switches, growth)
      }
    }
  }
}

// Whether the figures leave it open that the motion carries with this many changes to yes, which
// make the overall base this much larger. The lemma `no_fewer_carry` says that every real way does.
pub spec fn might_carry(
  requirements: Requirements,
  count: Count,
  switches: Int,
  growth: Int,
) -> Bool {
  overall = requirements.majority
  might_win(overall, count.tally, switches, growth)
    and if requirements.regional is some(support) and count.regional is some(regional) {
      wanted = regional.support.needed - regional.support.count
      can_win(regional.regions, support.majority, overall.base, wanted, switches, growth)
    } else {
      true
    }
}

pub spec fn is_needed_to_carry(changes: Int, requirements: Requirements, count: Count) -> Bool {
  every switches: Size {
    every growth: Size {
      if might_carry(requirements, count, switches, growth) { changes <= switches }
    }
  }
}

// Whether these members come from the tally in the order of `persuadable`.
spec fn is_most_useful(switched: Tally, tally: Tally) -> Bool {
  switched.yes == 0
    and switched.absent == 0
    and switched.no <= tally.no
    and switched.abstain <= tally.abstain
    and switched.silent <= tally.silent
    and (switched.abstain == 0 or switched.no == tally.no)
    and (switched.silent == 0 or (switched.no == tally.no and switched.abstain == tally.abstain))
}

spec fn growth_of(plan: Plan, base: Base) -> Int {
  switchable(plan.switched) - switchable_in(base, plan.switched)
}

spec fn is_matched(plan: Plan, plans: [Plan], base: Base) -> Bool {
  has_fit(plans, base, switchable(plan.switched), growth_of(plan, base))
}

spec fn is_extension(extended: Plan, plan: Plan, switched: Tally) -> Bool {
  extended.switched.no == plan.switched.no + switched.no
    and extended.switched.abstain == plan.switched.abstain + switched.abstain
    and extended.switched.silent == plan.switched.silent + switched.silent
}

spec fn might_win(majority: Majority, tally: Tally, switches: Int, growth: Int) -> Bool {
  growth >= least_growth(majority.base, tally, switches)
    and wins_with(majority, tally, switches, growth)
}

// A way to win n + 1 regions either skips the last one, or wins it and n of the earlier ones.
proof fn one_more_choice(
  regions: [RegionCount],
  within: Majority,
  base: Base,
  n: Size,
  switched: Tally,
  fewer: [Plan],
  skipping: [Plan],
  plans: [Plan],
) {
  require regions.size > 0

  spec earlier = regions[..regions.size - 1]
  spec tally = regions[regions.size - 1].tally

  require is_most_useful(switched, tally), fewest_switches(within, tally) == switchable(switched)
  require covers(fewer, earlier, within, base, n), covers(skipping, earlier, within, base, n + 1)
  require plans.size == skipping.size + fewer.size, plans[..skipping.size] == skipping
  require every at, plan in fewer { is_extension(plans[skipping.size + at], plan, switched) }

  claim covers(plans, regions, within, base, n + 1)

  cost = switchable(switched)
  grown = least_growth(base, tally, cost)
  prove every switches: Size {
    every growth: Size {
      if can_win(regions, within, base, n + 1, switches, growth) {
        has_fit(plans, base, switches, growth)
      }
    }
  } by {
    if not can_win(earlier, within, base, n + 1, switches, growth) {
      prove has_fit(fewer, base, switches - cost, growth - grown)
    }
  }
}

proof fn matched_plans_cover(
  plans: [Plan],
  kept: [Plan],
  regions: [RegionCount],
  within: Majority,
  base: Base,
  wanted: Int,
) {
  require covers(plans, regions, within, base, wanted),
    every plan in plans { is_matched(plan, kept, base) }
  claim covers(kept, regions, within, base, wanted)
}
