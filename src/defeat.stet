// Finds the fewest members who could have defeated a motion that carried.
//
// Only a change from yes to no is considered. It takes away a yes and leaves every base as it was,
// so no other change costs a motion more.
part proofs/defeat

import ./changes {
  changed_seats, changes_split_by_region, differs_only_in_votes, opposition, quorum_ignores_votes,
  regions_differ_only_in_votes,
}
import ./counts {
  Count, Hurdle, Majority, RegionCount, RegionalCount, RegionalSupport, Requirements, base_size,
  carries, has_majority, has_regional_support, is_count_of, regions_won, shows_majority,
  shows_regions, yes_votes,
}
import ./seats { Base, Seat, can_change_to, fill_quotas, in_region, is_in_roll_order, members_with }

// Whether the figures show that a motion survives any smaller number of changes. The lemma
// `no_fewer_defeat` says why they do.
pub spec fn is_needed_to_defeat(changes: Int, count: Count) -> Bool {
  changes <= margin(count.majority)
    and if count.regional is some(regional) {
      any price: Size { changes <= cost_at(price, regional) }
    } else {
      true
    }
}

spec fn margin(hurdle: Hurdle) -> Int { hurdle.count - hurdle.needed + 1 }

// What turning enough regions would cost if each took `price` votes, less every saving that's on
// offer. Whatever the price, no choice of regions costs less than this.
spec fn cost_at(price: Int, regional: RegionalCount) -> Int {
  margin(regional.support) * price - regional.regions.sum(region => saving(price, region))
}

spec fn saving(price: Int, region: RegionCount) -> Int {
  if region.majority.is_cleared() { max(price - margin(region.majority), 0) } else { 0 }
}

// Returns the members, in the roll's order. `count` is the count of these seats.
pub fn fewest_to_defeat(seats: [Seat], count: Count) -> List<Size> {
  require count.verdict == :carried
  claim is_in_roll_order(result) and can_change_to(:no, result, seats)
  claim is_needed_to_defeat(result.size, count)

  supporters = members_with(seats, :yes)
  overall = losses_to_miss(count.majority)
  if count.regional is some(regional) {
    losses = losses_by_region(regional)
    if losses.sum() < overall { return fill_quotas(seats, supporters, losses) }
  }

  copy supporters[..overall]
}

// Returns how many votes each region has to lose, if the most closely won regions are the ones that
// turn.
fn losses_by_region(regional: RegionalCount) -> List<Size> {
  claim any price: Size { result.sum() <= cost_at(price, regional) }

  var won = List<(Size, Size)>()
  for region, count in regional.regions {
    invariant every price: Size {
      won.sum(((votes, _)) => max(price - votes, 0))
        == regional.regions[..region].sum(each => saving(price, each))
    }

    if count.majority.is_cleared() { won.push((losses_to_miss(count.majority), region)) }
  }

  var losses = List.filled(regional.regions.size, Size(0))
  spec unranked = won
  ranked = won.sorted()
  turned = ranked[..losses_to_miss(regional.support)]
  for at, (votes, region) in turned {
    invariant losses.sum() <= turned[..at].sum(((each, _)) => each)

    losses[region] = votes
  }

  // The bound is exact at the price of the last region that turns.
  spec price = turned[turned.size - 1].0
  proof cheapest_cost(ranked, turned.size, price)
  prove ranked.sum(((votes, _)) => max(price - votes, 0))
    == unranked.sum(((votes, _)) => max(price - votes, 0))
  prove losses.sum() <= cost_at(price, regional)
  losses
}

fn losses_to_miss(hurdle: Hurdle) -> Size {
  require hurdle.is_cleared()

  hurdle.count - hurdle.needed + 1
}
