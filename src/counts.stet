// Decides a motion from its seats, and keeps the arithmetic.
import json { Json }
import ./attendance { ProxyRules }
import ./seats { Base, Seat, Tally, by_region, in_region, is_in_base }
import ./shares { Minimum, Positive, Share, meets, reaches }

// The quorum's share is of the whole roll.
pub data Quorum { minimum: Minimum, counts_proxies: Bool }

pub data Majority { share: Share, base: Base }

// A motion needs `majority` within each of `regions` regions. That's a share of all the regions,
// or a number of them.
pub data RegionalSupport { regions: Minimum, majority: Majority }

// What the standing orders ask of one kind of motion.
pub data Requirements is Json {
  quorum: Quorum,
  majority: Majority,
  regional: RegionalSupport? = none,
  proxies: ProxyRules = ProxyRules { max_held: 0 },
}

pub type Verdict = carried | failed | without_quorum

// One test of a motion: it had `count` out of `base`, and needed `needed`.
pub data Hurdle { count: Size, base: Size, needed: Positive }

pub fn Hurdle.is_cleared(self) -> Bool { @count >= @needed }

pub data RegionCount { tally: Tally, majority: Hurdle }

// `support` counts the regions that gave the motion their majority.
pub data RegionalCount { regions: List<RegionCount>, support: Hurdle }

// Every test is worked out, even if an earlier one has settled the verdict.
pub data Count {
  verdict: Verdict,
  tally: Tally,
  quorum: Hurdle,
  majority: Hurdle,
  regional: RegionalCount?,
}

pub spec fn has_quorum(quorum: Quorum, seats: [Seat]) -> Bool {
  in_person = seats.count(seat => seat.presence == :in_person)
  represented = seats.count(seat => seat.presence != :absent)
  meets(quorum.minimum, if quorum.counts_proxies { represented } else { in_person }, seats.size)
}

pub spec fn has_majority(majority: Majority, seats: [Seat]) -> Bool {
  base = seats.count(seat => is_in_base(majority.base, seat.stance()))
  reaches(majority.share, seats.count(seat => seat.vote == :yes), base)
}

pub spec fn has_regions(support: RegionalSupport, seats: [Seat], region_count: Size) -> Bool {
  won = range_list(0, region_count)
    .count(region => has_majority(support.majority, in_region(seats, region)))
  meets(support.regions, won, region_count)
}

pub spec fn carries(requirements: Requirements, seats: [Seat], region_count: Size) -> Bool {
  has_quorum(requirements.quorum, seats)
    and has_majority(requirements.majority, seats)
    and if requirements.regional is some(support) {
      has_regions(support, seats, region_count)
    } else {
      true
    }
}

fn Quorum.hurdle(self, seats: [Seat]) -> Hurdle {
  claim result.is_cleared() == has_quorum(self, seats)

  count = if @counts_proxies {
    seats.count(seat => seat.presence != :absent)
  } else {
    seats.count(seat => seat.presence == :in_person)
  }

  Hurdle { count, base: seats.size, needed: @minimum.needed(seats.size) }
}

pub fn Majority.hurdle(self, tally: Tally) -> Hurdle {
  claim result.is_cleared() == reaches(@share, tally.yes, tally.size_of(@base))

  base = tally.size_of(@base)
  Hurdle { count: tally.yes, base, needed: @share.needed(base) }
}

fn Majority.count_region(self, members: [Seat]) -> RegionCount {
  claim result.majority.is_cleared() == has_majority(self, members)

  tally = Tally.of(members)
  RegionCount { tally, majority: @hurdle(tally) }
}

fn RegionalSupport.count(self, seats: [Seat], region_count: Size) -> RegionalCount {
  claim result.support.is_cleared() == has_regions(self, seats, region_count)

  regions = by_region(seats, region_count).map(members => @majority.count_region(members))
  won = regions.count(region => region.majority.is_cleared())
  support = Hurdle { count: won, base: region_count, needed: @regions.needed(region_count) }
  RegionalCount { regions, support }
}

pub fn Requirements.count(self, seats: [Seat], region_count: Size) -> Count {
  claim (result.verdict == :without_quorum) == not has_quorum(@quorum, seats)
  claim (result.verdict == :carried) == carries(self, seats, region_count)

  // Whatever the standing orders say, nothing carries without a vote in its favor.
  claim if result.verdict == :carried { seats.any(seat => seat.vote == :yes) }

  // If the share is one that a tie wouldn't reach, nothing carries unless yes outnumbers no.
  claim if result.verdict == :carried and not reaches(@majority.share, 1, 2) {
    seats.count(seat => seat.vote == :yes) > seats.count(seat => seat.vote == :no)
  }

  tally = Tally.of(seats)
  quorum = @quorum.hurdle(seats)
  majority = @majority.hurdle(tally)
  regional = @regional.map(support => support.count(seats, region_count))
  has_support = regional?.support.is_cleared() else true
  verdict: Verdict = if not quorum.is_cleared() {
    :without_quorum
  } else if majority.is_cleared() and has_support {
    :carried
  } else {
    :failed
  }

  Count { verdict, tally, quorum, majority, regional }
}
