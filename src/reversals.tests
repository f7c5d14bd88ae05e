import random
import ./counts { Majority }
import ./fixtures { majority, needing, seats_from, with_regional_test }
import ./seats { Base, Tally }
import ./shares { Minimum, Positive, Share }

test "a reversal comes with its recount" {
  reversal =
    Reversal.find(needing("more than 1/2"), seats_from("yypna"), 1) else panic("it carried")
  expect reversal.members == [0] and reversal.vote == :no
  expect reversal.recount.verdict == :failed
  expect reversal.recount.tally == Tally { yes: 2, no: 2, abstain: 1 }
}

test "no change of votes makes a quorum" {
  expect Reversal.find(needing("more than 1/2", quorum: "at least 3"), seats_from("yn-"), 1) is none
}

// The model below shares no code with the count or the searches.

fn model_wins(rule: Majority, seats: [Seat]) -> Bool {
  yes = seats.count(seat => seat.vote == :yes)
  base = match rule.base {
    :yes_and_no => yes + seats.count(seat => seat.vote == :no)
    :yes_no_and_abstain => seats.count(seat => seat.vote is not none)
    :present => seats.count(seat => seat.presence != :absent)
    :membership => seats.size
  }

  model_reaches(rule.share, yes, base)
}

fn model_reaches(share: Share, count: Int, base: Int) -> Bool {
  lead = count * share.denominator - base * share.numerator
  count > 0 and (lead > 0 or (lead == 0 and share.comparison == :at_least))
}

// These worlds all have a quorum.
data World {
  overall: Majority,
  within: Majority,
  regions_needed: Minimum?,
  region_count: Size,
  seats: List<Seat>,
}

fn World.carries(self) -> Bool {
  var won = 0
  for region in 0..@region_count {
    if model_wins(@within, @seats.filter(seat => seat.region == region)) { won += 1 }
  }

  model_wins(@overall, @seats) and match @regions_needed {
    some(:share(share)) => model_reaches(share, won, @region_count)
    some(:number(number)) => won >= number
    none => true
  }
}

// Whether changing at most `budget` of the members from `first` on, each to any of `options`, can
// give the wanted result.
fn World.can_reach(edit self, wanted: Bool, options: [Vote?], budget: Int, first: Int = 0) -> Bool {
  if @carries() == wanted { return true }
  if budget == 0 { return false }
  for member in first..@seats.size {
    original = @seats[member].vote
    for vote in options {
      if @seats[member].presence == :absent or vote == original { continue }
      @seats[member].vote = vote
      is_reached = @can_reach(wanted, options, budget - 1, member + 1)
      @seats[member].vote = original
      if is_reached { return true }
    }
  }

  false
}

fn World.reversal(self) -> Reversal? {
  var requirements = Requirements { ..needing("more than 1/2"), majority: @overall }
  if @regions_needed is some(regions) {
    requirements = with_regional_test(requirements, "{regions}", @within)
  }

  Reversal.find(requirements, @seats, @region_count)
}

fn World.check_reversal(take self, tries_every_vote: Bool) {
  carried = @carries()
  options: List<Vote?> = if tries_every_vote {
    [:yes, :no, :abstain, none]
  } else if carried {
    [:no]
  } else {
    [:yes]
  }

  reversal = @reversal() else {
    expect not @can_reach(not carried, options, @seats.size)
    return
  }

  expect not @can_reach(not carried, options, reversal.members.size - 1)
  for member in reversal.members { @seats[member].vote = reversal.vote }
  expect @carries() != carried
}

fn random_majority(edit rng: random.Rng) -> Majority {
  shares = [
    "more than 1/2", "more than 1/2", "at least 1/2", "at least 1/3", "at least 2/3",
    "at least 1/1",
  ]
  majority(shares[rng.below(shares.size)], Base.all[rng.below(4)])
}

// Each region draws its members from one mix, so that some are hostile and some indifferent.
fn random_world(seed: u64, max_regions: Int, max_region_size: Int) -> World {
  var rng = random.new(seed)
  mixes = ["ynas-", "ypn", "ynnn", "n", "a", "aasy", "y"]
  region_count = Size(1 + rng.below(max_regions))
  var letters = "s"  // This member makes the quorum.
  for region in 0..region_count {
    mix = mixes[rng.below(mixes.size)]
    for _ in 0..1 + rng.below(max_region_size) {
      letters.push_char(Char(mix.bytes[rng.below(mix.size)]))
    }

    letters.push(' ')
  }

  World {
    overall: random_majority(edit rng),
    within: random_majority(edit rng),
    regions_needed: Positive.of(rng.below(region_count + 1)).map(number => Minimum.number(number)),
    region_count,
    seats: seats_from(letters),
  }
}

fn World.needing_a_share(self, seed: u64) -> World {
  var rng = random.new(~seed)
  World { ..self, regions_needed: :share(random_majority(edit rng).share) }
}

// Adds one to three regions with no members, anywhere among the others.
fn World.with_empty_regions(take self, seed: u64) -> World {
  var rng = random.new(seed +% 1)
  for _ in 0..1 + rng.below(3) {
    @region_count += 1
    empty = rng.below(@region_count)
    for edit seat in @seats {
      if seat.region >= empty { seat.region += 1 }
    }
  }

  self
}

test "in a tiny parliament, no smaller set of any changes reverses the verdict" {
  set_time_limit(120s)
  for seed in 0..10_000 {
    random_world(u64(seed), 3, 2).check_reversal(tries_every_vote: true)
  }
}

test "in a larger one, no smaller set of members could reverse it by changing sides" {
  set_time_limit(120s)
  for seed in 0..50_000 {
    random_world(u64(seed), 4, 3).check_reversal(tries_every_vote: false)
  }
}

test "with a share of the regions needed, no smaller set of any changes reverses it" {
  set_time_limit(120s)
  for seed in 0..3_000 {
    random_world(u64(seed), 3, 2).needing_a_share(u64(seed)).check_reversal(tries_every_vote: true)
  }
}

test "with up to eight regions, no smaller set of members could reverse it by changing sides" {
  set_time_limit(120s)
  for seed in 0..3_000 {
    world = random_world(u64(seed), 8, 2)
    world.check_reversal(tries_every_vote: false)
    world.needing_a_share(u64(seed)).check_reversal(tries_every_vote: false)
  }
}

test "when some regions have no members, no smaller set of any changes reverses it" {
  set_time_limit(120s)
  for seed in 0..3_000 {
    world = random_world(u64(seed), 3, 2).with_empty_regions(u64(seed))
    world.check_reversal(tries_every_vote: true)
    world.needing_a_share(u64(seed)).check_reversal(tries_every_vote: true)
  }
}

test "with up to eight regions and some empty ones, no fewer could reverse it by changing sides" {
  set_time_limit(120s)
  for seed in 0..3_000 {
    world = random_world(u64(seed), 8, 2).with_empty_regions(u64(seed))
    world.check_reversal(tries_every_vote: false)
    world.needing_a_share(u64(seed)).check_reversal(tries_every_vote: false)
  }
}

// The proofs are about calls that return, so this looks for a search whose answer fails its
// recount.
test "with dozens of regions, a reversal is found whenever full support would carry it" {
  set_time_limit(120s)
  has_empty_regions = each(false, true)
  for seed in 0..1_000 {
    var world = random_world(u64(seed), 60, 12)
    if has_empty_regions { world = world.with_empty_regions(u64(seed)) }
    if seed % 2 == 0 { world = world.needing_a_share(u64(seed)) }
    carried = world.carries()
    if world.reversal() is some(reversal) {
      for member in reversal.members { world.seats[member].vote = reversal.vote }
      expect world.carries() != carried
    } else {
      for edit seat in world.seats {
        if seat.presence != :absent { seat.vote = :yes }
      }

      expect not world.carries()
    }
  }
}

test "within a region, a reversal names noes, abstainers and the silent in turn, by the roll" {
  set_time_limit(120s)
  for seed in 0..3_000 {
    world = random_world(u64(seed), 5, 8)
    reversal = world.reversal() else continue
    for named in reversal.members {
      for other, seat in world.seats {
        if seat.region != world.seats[named].region or seat.vote == reversal.vote { continue }
        is_ahead = (turn(seat), other) < (turn(world.seats[named]), named)
        expect not is_ahead or reversal.members.has(other)
      }
    }
  }
}

fn turn(seat: Seat) -> Int {
  match seat.stance() {
    :yes | :no => 0
    :abstain => 1
    :silent => 2
    :absent => 3
  }
}
