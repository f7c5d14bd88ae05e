// Finds the fewest members who could have carried a motion that failed.
//
// Only a change to yes is considered, since no other helps a motion more. Changes that win a region
// count toward the overall majority too, but not equally: one from a member who was outside its
// base also makes that base larger. So the regions that are cheapest to win aren't always the best,
// and the search keeps every choice of regions that could turn out to be.
part proofs/plans, proofs/rescue

import ./changes {
  changed_seats, changes_split_by_region, differs_only_in_votes, opposition, quorum_ignores_votes,
  regions_differ_only_in_votes,
}
import ./counts {
  Count, Majority, RegionCount, RegionalCount, Requirements, base_size, carries, has_majority,
  is_count_of, regions_won, shows_majority, yes_votes,
}
import ./shares { reaches }
import ./seats {
  Base, Seat, Stance, Tally, can_change_to, fill_quotas, in_region, is_in_base, is_in_roll_order,
  is_tally_of, members_with,
}

// Who can change to yes, most useful first. A base that has one of these has all the earlier ones.
const persuadable: List<Stance> = [:no, :abstain, :silent]

// A choice of regions to win. `switched` counts the members who change to yes, by their old stance.
type Plan { switched: Tally = Tally {}, regions: Frozen<Chain> = Frozen.of(:end) }
  claim @switched.yes == 0 and @switched.absent == 0
  claim switches_in(@regions) == switchable(@switched)

// Plans share their earlier regions, so that extending one doesn't copy them.
type Chain = end | link(region: Size, switches: Size, rest: Frozen<Chain>)

// Returns the members in the roll's order, or none if those who have a vote can't carry it. `count`
// is the count of these seats.
pub fn fewest_to_carry(requirements: Requirements, seats: [Seat], count: Count) -> List<Size>? {
  require count.verdict == :failed
  claim if result is some(members) {
    is_in_roll_order(members) and can_change_to(:yes, members, seats)
  }

  claim if result is some(members) { is_needed_to_carry(members.size, requirements, count) }

  var plans: List<Plan> = [Plan {}]
  if requirements.regional is some(support) and count.regional is some(regional) {
    plans = plans_to_win(regional, support.majority, requirements.majority.base)
  }

  prove every switches: Size {
    every growth: Size {
      if might_carry(requirements, count, switches, growth) {
        has_fit(plans, requirements.majority.base, switches, growth)
      }
    }
  }

  (plan, extra) = try cheapest_to_finish(plans, requirements.majority, count.tally)

  candidates = persuadable.flat_map(stance => members_with(seats, stance))
  var chosen = Set<Size>()
  if count.regional is some(regional) {
    chosen.extend(fill_quotas(seats, candidates, plan.quotas(regional.regions.size)))
  }

  others = candidates.filter(member => not chosen.has(member))
  chosen.extend(others[..extra])
  prove chosen.size <= switchable(plan.switched) + extra
  chosen.keys().sorted()
}

// Returns the plan that takes the fewest changes in all, and how many more the overall majority
// needs.
fn cheapest_to_finish(plans: [Plan], overall: Majority, tally: Tally) -> (Plan, Size)? {
  claim every switches: Size {
    every growth: Size {
      if has_fit(plans, overall.base, switches, growth)
          and might_win(overall, tally, switches, growth) {
        result is some((plan, extra)) and switchable(plan.switched) + extra <= switches
      }
    }
  }

  finished = plans.filter_map(plan => {
    extra = try switches_to_finish(plan, overall, tally)
    (plan, extra)
  })

  finished.min_by(((plan, extra)) => plan.switched.total() + extra)
}

fn switches_to_finish(plan: Plan, overall: Majority, tally: Tally) -> Size? {
  claim every switches: Size {
    every growth: Size {
      if fits(plan, overall.base, switches, growth)
          and might_win(overall, tally, switches, growth) {
        result is some(extra) and switchable(plan.switched) + extra <= switches
      }
    }
  }

  switches_to_win(overall, after(tally, plan.switched))?.total()
}

// Returns the ways to win just enough more regions, apart from those that another way beats.
fn plans_to_win(regional: RegionalCount, within: Majority, overall_base: Base) -> List<Plan> {
  claim covers(
    result,
    regional.regions,
    within,
    overall_base,
    regional.support.needed - regional.support.count,
  )

  if regional.support.is_cleared() { return [Plan {}] }
  wanted = regional.support.needed - regional.support.count
  if wanted > regional.regions.size { return [] }

  // best[n] has the plans that win n of the regions seen so far.
  var best = List.filled(wanted + 1, List<Plan>())
  best[0].push(Plan {})
  for region, count in regional.regions {
    // No way to win n of the regions seen so far beats every plan in best[n].
    invariant every n, plans in best {
      covers(plans, regional.regions[..region], within, overall_base, n)
    }

    if count.majority.is_cleared() { continue }
    switched = switches_to_win(within, count.tally) else continue
    for n in reverse 0..wanted {
      invariant every m, plans in best {
        if m > n {
          covers(plans, regional.regions[..region + 1], within, overall_base, m)
        } else {
          covers(plans, regional.regions[..region], within, overall_base, m)
        }
      }

      spec fewer = best[n]
      spec skipping = best[n + 1]
      extended = best[n].map(plan => plan.with_region(region, switched))
      edit plans = best[n + 1]
      plans.append(extended)
      spec candidates = plans
      proof one_more_choice(
        regional.regions[..region + 1],
        within,
        overall_base,
        n,
        switched,
        fewer,
        skipping,
        candidates,
      )
      drop_beaten(edit plans, overall_base)
      proof matched_plans_cover(
        candidates,
        plans,
        regional.regions[..region + 1],
        within,
        overall_base,
        n + 1,
      )
    }
  }

  best[wanted]
}

// Keeps a plan only if no other does as well on both its changes and its growth of the base.
fn drop_beaten(edit plans: List<Plan>, base: Base) {
  claim every plan in old plans { is_matched(plan, plans, base) }

  plans.sort_by(plan => (plan.switched.total(), plan.growth(base)))
  var lowest_growth = Int.max_value()
  var kept = List<Plan>()
  for at, plan in plans {
    invariant every earlier in plans[..at] { is_matched(earlier, kept, base) }
    invariant if at == 0 {
      lowest_growth == Int.max_value()
    } else {
      has_fit(kept, base, switchable(plans[at - 1].switched), lowest_growth)
    }

    if plan.growth(base) < lowest_growth {
      lowest_growth = plan.growth(base)
      kept.push(plan)
    }
  }

  plans = kept
}

fn Plan.growth(self, base: Base) -> Size {
  claim result == growth_of(self, base)

  @switched.total() - @switched.size_of(base)
}

fn Plan.with_region(self, region: Size, switched: Tally) -> Plan {
  proved require switched.yes == 0 and switched.absent == 0
  claim is_extension(result, self, switched)

  Plan {
    switched: Tally {
      no: @switched.no + switched.no,
      abstain: @switched.abstain + switched.abstain,
      silent: @switched.silent + switched.silent,
    },
    regions: Frozen.of(:link(region, switched.total(), @regions)),
  }
}

// Returns how many members change in each region.
fn Plan.quotas(self, region_count: Size) -> List<Size> {
  claim result.sum() <= switchable(@switched)

  var quotas = List.filled(region_count, Size(0)), chain = @regions
  while chain is :link(region, switches, rest) {
    invariant quotas.sum() + switches_in(chain) <= switchable(@switched)

    quotas[region] = switches
    chain = rest
  }

  quotas
}

// Returns the fewest members who have to change to yes, by their old stance.
fn switches_to_win(majority: Majority, tally: Tally) -> Tally? {
  claim (result is none) == (fewest_switches(majority, tally) is none)
  claim if result is some(switched) {
    is_most_useful(switched, tally) and fewest_switches(majority, tally) == switchable(switched)
  }

  var switched = Tally {}
  while not majority.hurdle(after(tally, switched)).is_cleared() {
    invariant is_most_useful(switched, tally)

    // Each smaller number has been tried with the most useful members, and wasn't enough.
    invariant every fewer in 0..switchable(switched) { not can_win_with(majority, tally, fewer) }

    switched.add(
      try persuadable.first_where(stance => switched.count(stance) < tally.count(stance))
    )
  }

  switched
}

fn after(tally: Tally, switched: Tally) -> Tally {
  Tally {
    yes: tally.yes + switched.total(),
    no: tally.no - switched.no,
    abstain: tally.abstain - switched.abstain,
    silent: tally.silent - switched.silent,
    absent: tally.absent,
  }
}
