// Finds the fewest members who could have carried a motion that failed.
//
// Only a change to yes is considered, since no other helps a motion more. Changes that win a region
// count toward the overall majority too, but not equally: one from a member who was outside its
// base also makes that base larger. So the regions that are cheapest to win aren't always the best,
// and the search keeps every choice of regions that could turn out to be.
import ./counts { Count, Majority, RegionalCount, Requirements }
import ./seats {
  Base, Seat, Stance, Tally, can_change_to, fill_quotas, is_in_roll_order, members_with,
}

// Who can change to yes, most useful first. A base that has one of these has all the earlier ones.
const persuadable: List<Stance> = [:no, :abstain, :silent]

// A choice of regions to win. `switched` counts the members who change to yes, by their old stance.
type Plan { switched: Tally = Tally {}, regions: Frozen<Chain> = Frozen.of(:end) }

// Plans share their earlier regions, so that extending one doesn't copy them.
type Chain = end | link(region: Size, switches: Size, rest: Frozen<Chain>)

// Returns the members in the roll's order, or none if those who have a vote can't carry it. `count`
// is the count of these seats.
pub fn fewest_to_carry(requirements: Requirements, seats: [Seat], count: Count) -> List<Size>? {
  require count.verdict == :failed
  claim if result is some(members) {
    is_in_roll_order(members) and can_change_to(:yes, members, seats)
  }

  var plans: List<Plan> = [Plan {}]
  if requirements.regional is some(support) and count.regional is some(regional) {
    plans = plans_to_win(regional, support.majority, requirements.majority.base)
  }

  finished = plans.filter_map(plan => {
    extra = try switches_to_win(requirements.majority, after(count.tally, plan.switched))
    (plan, extra.total())
  })

  (plan, extra) = try finished.min_by(((plan, extra)) => plan.switched.total() + extra)

  candidates = persuadable.flat_map(stance => members_with(seats, stance))
  var chosen = Set<Size>()
  if count.regional is some(regional) {
    chosen.extend(fill_quotas(seats, candidates, plan.quotas(regional.regions.size)))
  }

  others = candidates.filter(member => not chosen.has(member))
  chosen.extend(others[..extra])
  chosen.keys().sorted()
}

// Returns the ways to win just enough more regions, apart from those that another way beats.
fn plans_to_win(regional: RegionalCount, within: Majority, overall_base: Base) -> List<Plan> {
  if regional.support.is_cleared() { return [Plan {}] }
  wanted = regional.support.needed - regional.support.count
  if wanted > regional.regions.size { return [] }

  // best[n] has the plans that win n of the regions seen so far.
  var best = List.filled(wanted + 1, List<Plan>())
  best[0].push(Plan {})
  for region, count in regional.regions {
    if count.majority.is_cleared() { continue }
    switched = switches_to_win(within, count.tally) else continue
    for n in reverse 0..wanted {
      extended = best[n].map(plan => plan.with_region(region, switched))
      edit plans = best[n + 1]
      plans.append(extended)
      drop_beaten(edit plans, overall_base)
    }
  }

  best[wanted]
}

// Keeps a plan only if no other does as well on both its changes and its growth of the base.
fn drop_beaten(edit plans: List<Plan>, base: Base) {
  plans.sort_by(plan => (plan.switched.total(), plan.growth(base)))
  var least_growth = Int.max_value()
  plans.retain(plan => {
    is_better = plan.growth(base) < least_growth
    if is_better { least_growth = plan.growth(base) }
    is_better
  })
}

fn Plan.growth(self, base: Base) -> Size { @switched.total() - @switched.size_of(base) }

fn Plan.with_region(self, region: Size, switched: Tally) -> Plan {
  Plan {
    switched: Tally {
      no: @switched.no + switched.no,
      abstain: @switched.abstain + switched.abstain,
      silent: @switched.silent + switched.silent,
    },
    regions: Frozen.of(:link(region, switched.total(), @regions)),
  }
}

// Returns how many members change in each region.
fn Plan.quotas(self, region_count: Size) -> List<Size> {
  var quotas = List.filled(region_count, Size(0)), chain = @regions
  while chain is :link(region, switches, rest) {
    quotas[region] = switches
    chain = rest
  }

  quotas
}

// Returns the fewest members who have to change to yes, by their old stance.
fn switches_to_win(majority: Majority, tally: Tally) -> Tally? {
  var switched = Tally {}
  while not majority.hurdle(after(tally, switched)).is_cleared() {
    switched.add(
      try persuadable.first_where(stance => switched.count(stance) < tally.count(stance))
    )
  }

  switched
}

fn after(tally: Tally, switched: Tally) -> Tally {
  Tally {
    yes: tally.yes + switched.total(),
    no: tally.no - switched.no,
    abstain: tally.abstain - switched.abstain,
    silent: tally.silent - switched.silent,
    absent: tally.absent,
  }
}
