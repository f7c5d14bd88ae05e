// Finds the fewest members who could have defeated a motion that carried.
//
// Only a change from yes to no is considered. It takes away a yes and leaves every base as it was,
// so no other change costs a motion more.
import ./counts { Count, Hurdle, RegionalCount }
import ./seats { Seat, can_change_to, fill_quotas, is_in_roll_order, members_with }

// Returns the members, in the roll's order. `count` is the count of these seats.
pub fn fewest_to_defeat(seats: [Seat], count: Count) -> List<Size> {
  require count.verdict == :carried
  claim is_in_roll_order(result) and can_change_to(:no, result, seats)

  supporters = members_with(seats, :yes)
  overall = losses_to_miss(count.majority)
  if count.regional is some(regional) {
    losses = losses_by_region(regional)
    if losses.sum() < overall { return fill_quotas(seats, supporters, losses) }
  }

  copy supporters[..overall]
}

// Returns how many votes each region has to lose, if the most closely won regions are the ones that
// turn.
fn losses_by_region(regional: RegionalCount) -> List<Size> {
  var won = List<(Size, Size)>()
  for region, count in regional.regions {
    if count.majority.is_cleared() { won.push((losses_to_miss(count.majority), region)) }
  }

  var losses = List.filled(regional.regions.size, Size(0))
  for (votes, region) in won.sorted()[..losses_to_miss(regional.support)] { losses[region] = votes }
  losses
}

fn losses_to_miss(hurdle: Hurdle) -> Size {
  require hurdle.is_cleared()

  hurdle.count - hurdle.needed + 1
}
