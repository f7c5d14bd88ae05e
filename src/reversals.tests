import random
import ./counts { Majority }
import ./fixtures { majority, needing, seats_from, with_regions }
import ./seats { Base, Tally }

test "a reversal comes with its recount" {
  reversal =
    Reversal.find(needing("more than 1/2"), seats_from("yypna"), 1) else panic("it carried")
  expect reversal.members == [0] and reversal.vote == :no
  expect reversal.recount.verdict == :failed
  expect reversal.recount.tally == Tally { yes: 2, no: 2, abstain: 1 }
}

test "no change of votes makes a quorum" {
  expect Reversal.find(needing("more than 1/2", quorum: "at least 3"), seats_from("yn-"), 1) is none
}

// The model below shares no code with the count or the searches.

fn model_wins(rule: Majority, seats: [Seat]) -> Bool {
  yes = seats.count(seat => seat.vote == :yes)
  base = match rule.base {
    :yes_and_no => yes + seats.count(seat => seat.vote == :no)
    :yes_no_and_abstain => seats.count(seat => seat.vote is not none)
    :present => seats.count(seat => seat.presence != :absent)
    :membership => seats.size
  }

  lead = yes * rule.share.denominator - base * rule.share.numerator
  yes > 0 and (lead > 0 or (lead == 0 and rule.share.comparison == :at_least))
}

// These worlds all have a quorum, and give their regions as a number.
data World {
  overall: Majority,
  within: Majority,
  regions_needed: Int,
  region_count: Size,
  seats: List<Seat>,
}

fn World.carries(self) -> Bool {
  var won = 0
  for region in 0..@region_count {
    if model_wins(@within, @seats.filter(seat => seat.region == region)) { won += 1 }
  }

  model_wins(@overall, @seats) and won >= @regions_needed
}

// Whether changing at most `budget` of the members from `first` on, each to any of `options`, can
// give the wanted result.
fn World.can_reach(edit self, wanted: Bool, options: [Vote?], budget: Int, first: Int = 0) -> Bool {
  if @carries() == wanted { return true }
  if budget == 0 { return false }
  for member in first..@seats.size {
    original = @seats[member].vote
    for vote in options {
      if @seats[member].presence == :absent or vote == original { continue }
      @seats[member].vote = vote
      is_reached = @can_reach(wanted, options, budget - 1, member + 1)
      @seats[member].vote = original
      if is_reached { return true }
    }
  }

  false
}

fn World.check_reversal(take self, tries_every_vote: Bool) {
  var requirements = Requirements { ..needing("more than 1/2"), majority: @overall }
  if @regions_needed > 0 {
    requirements = with_regions(requirements, "at least {@regions_needed}", @within)
  }

  carried = @carries()
  options: List<Vote?> = if tries_every_vote {
    [:yes, :no, :abstain, none]
  } else if carried {
    [:no]
  } else {
    [:yes]
  }

  reversal = Reversal.find(requirements, @seats, @region_count) else {
    expect not @can_reach(not carried, options, @seats.size)
    return
  }

  expect not @can_reach(not carried, options, reversal.members.size - 1)
  for member in reversal.members { @seats[member].vote = reversal.vote }
  expect @carries() != carried
}

fn random_majority(edit rng: random.Rng) -> Majority {
  shares = [
    "more than 1/2", "more than 1/2", "at least 1/2", "at least 1/3", "at least 2/3",
    "at least 1/1",
  ]
  majority(shares[rng.below(shares.size)], Base.all[rng.below(4)])
}

// Each region draws its members from one mix, so that some are hostile and some indifferent.
fn random_world(seed: u64, max_regions: Int, max_region_size: Int) -> World {
  var rng = random.new(seed)
  mixes = ["ynas-", "ypn", "ynnn", "n", "a", "aasy", "y"]
  region_count = Size(1 + rng.below(max_regions))
  var letters = "s"  // This member makes the quorum.
  for region in 0..region_count {
    mix = mixes[rng.below(mixes.size)]
    for _ in 0..1 + rng.below(max_region_size) {
      letters.push_char(Char(mix.bytes[rng.below(mix.size)]))
    }

    letters.push(' ')
  }

  World {
    overall: random_majority(edit rng),
    within: random_majority(edit rng),
    regions_needed: rng.below(region_count + 1),
    region_count,
    seats: seats_from(letters),
  }
}

test "in a tiny parliament, no smaller set of any changes reverses the verdict" {
  set_time_limit(120s)
  for seed in 0..10_000 {
    random_world(u64(seed), 3, 2).check_reversal(tries_every_vote: true)
  }
}

test "in a larger one, no smaller set of members could reverse it by changing sides" {
  set_time_limit(120s)
  for seed in 0..50_000 {
    random_world(u64(seed), 4, 3).check_reversal(tries_every_vote: false)
  }
}
