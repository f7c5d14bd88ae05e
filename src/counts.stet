// Decides a motion from its seats, and keeps the arithmetic.
import json { Json }
import ./attendance { ProxyRules }
import ./seats { Base, Seat, Tally, by_region, in_region, is_in_base, is_tally_of }
import ./shares { Minimum, Positive, Share, meets, reaches }

// The quorum's share is of the whole roll.
pub data Quorum { minimum: Minimum, counts_proxies: Bool }

pub data Majority { share: Share, base: Base }

// A motion needs `majority` within each of `regions` regions. That's a share of all the regions,
// or a number of them.
pub data RegionalSupport { regions: Minimum, majority: Majority }

// What the standing orders ask of one kind of motion.
pub data Requirements is Json {
  quorum: Quorum,
  majority: Majority,
  regional: RegionalSupport? = none,
  proxies: ProxyRules = ProxyRules { max_held: 0 },
}

pub type Verdict = carried | failed | without_quorum

// One test of a motion: it had `count` out of `base`, and needed `needed`.
pub data Hurdle { count: Size, base: Size, needed: Positive }

pub fn Hurdle.is_cleared(self) -> Bool { @count >= @needed }

pub data RegionCount { tally: Tally, majority: Hurdle }

// `support` counts the regions that gave the motion their majority.
pub data RegionalCount { regions: List<RegionCount>, support: Hurdle }

// Every test is worked out, even if an earlier one has settled the verdict.
pub data Count {
  verdict: Verdict,
  tally: Tally,
  quorum: Hurdle,
  majority: Hurdle,
  regional: RegionalCount?,
}

pub spec fn attending(quorum: Quorum, seats: [Seat]) -> Int {
  in_person = seats.count(seat => seat.presence == :in_person)
  represented = seats.count(seat => seat.presence != :absent)
  if quorum.counts_proxies { represented } else { in_person }
}

pub spec fn yes_votes(seats: [Seat]) -> Int { seats.count(seat => seat.vote == :yes) }

pub spec fn base_size(base: Base, seats: [Seat]) -> Int {
  seats.count(seat => is_in_base(base, seat.stance()))
}

pub spec fn has_quorum(quorum: Quorum, seats: [Seat]) -> Bool {
  meets(quorum.minimum, attending(quorum, seats), seats.size)
}

pub spec fn has_majority(majority: Majority, seats: [Seat]) -> Bool {
  reaches(majority.share, yes_votes(seats), base_size(majority.base, seats))
}

pub spec fn regions_won(majority: Majority, seats: [Seat], region_count: Size) -> Int {
  range_list(0, region_count).count(region => has_majority(majority, in_region(seats, region)))
}

pub spec fn has_regional_support(
  support: RegionalSupport,
  seats: [Seat],
  region_count: Size,
) -> Bool {
  meets(support.regions, regions_won(support.majority, seats, region_count), region_count)
}

pub spec fn carries(requirements: Requirements, seats: [Seat], region_count: Size) -> Bool {
  has_quorum(requirements.quorum, seats)
    and has_majority(requirements.majority, seats)
    and if requirements.regional is some(support) {
      has_regional_support(support, seats, region_count)
    } else {
      true
    }
}

// Whether the hurdle shows this count and base, and the least count that would meet the minimum.
pub spec fn shows(hurdle: Hurdle, minimum: Minimum, count: Int, base: Int) -> Bool {
  hurdle.count == count
    and hurdle.base == base
    and meets(minimum, hurdle.needed, base)
    and not meets(minimum, hurdle.needed - 1, base)
}

pub spec fn shows_majority(hurdle: Hurdle, majority: Majority, seats: [Seat]) -> Bool {
  shows(hurdle, :share(majority.share), yes_votes(seats), base_size(majority.base, seats))
}

pub spec fn shows_regions(
  regional: RegionalCount,
  support: RegionalSupport,
  seats: [Seat],
  region_count: Size,
) -> Bool {
  won = regions_won(support.majority, seats, region_count)
  shows(regional.support, support.regions, won, region_count)
    and regional.regions.size == region_count
    and every region, count in regional.regions {
      is_tally_of(count.tally, in_region(seats, region))
        and shows_majority(count.majority, support.majority, in_region(seats, region))
    }
}

// Whether the verdict, and every figure that a delegate can check, is right for these seats.
pub spec fn is_count_of(
  count: Count,
  requirements: Requirements,
  seats: [Seat],
  region_count: Size,
) -> Bool {
  quorum = requirements.quorum
  (count.verdict == :without_quorum) == not has_quorum(quorum, seats)
    and (count.verdict == :carried) == carries(requirements, seats, region_count)
    and is_tally_of(count.tally, seats)
    and shows(count.quorum, quorum.minimum, attending(quorum, seats), seats.size)
    and shows_majority(count.majority, requirements.majority, seats)
    and if requirements.regional is some(support) {
      count.regional is some(regional) and shows_regions(regional, support, seats, region_count)
    } else {
      count.regional is none
    }
}

// Whether the verdict is the one that a reader would reach from each "met" and "short by".
pub spec fn follows_from_hurdles(count: Count) -> Bool {
  has_support = if count.regional is some(regional) { regional.support.is_cleared() } else { true }

  (count.verdict == :without_quorum) == not count.quorum.is_cleared()
    and (count.verdict == :carried)
      == (count.quorum.is_cleared() and count.majority.is_cleared() and has_support)
}

// A region with no members has a row of zeros and needs 1, in the count of any votes at all. So it
// never gives its support, in a ruling or in a recount.
pub proof fn empty_region_gives_no_support(
  count: Count,
  requirements: Requirements,
  seats: [Seat],
  region_count: Size,
  region: Size,
) {
  require is_count_of(count, requirements, seats, region_count)
  require region < region_count, every seat in seats { seat.region != region }
  claim if count.regional is some(regional) {
    row = regional.regions[region]
    row.tally == Tally {} and row.majority == Hurdle { count: 0, base: 0, needed: 1 }
  }

  prove in_region(seats, region).is_empty()
}

internal fn Quorum.hurdle(self, seats: [Seat]) -> Hurdle {
  claim shows(result, @minimum, attending(self, seats), seats.size)
  claim result.is_cleared() == has_quorum(self, seats)

  count = if @counts_proxies {
    seats.count(seat => seat.presence != :absent)
  } else {
    seats.count(seat => seat.presence == :in_person)
  }

  Hurdle { count, base: seats.size, needed: @minimum.needed(seats.size) }
}

internal fn Majority.hurdle(self, tally: Tally) -> Hurdle {
  claim shows(result, :share(@share), tally.yes, tally.size_of(@base))
  claim result.is_cleared() == reaches(@share, tally.yes, tally.size_of(@base))

  base = tally.size_of(@base)
  Hurdle { count: tally.yes, base, needed: @share.needed(base) }
}

fn Majority.count_region(self, members: [Seat]) -> RegionCount {
  claim is_tally_of(result.tally, members) and shows_majority(result.majority, self, members)
  claim result.majority.is_cleared() == has_majority(self, members)

  tally = Tally.of(members)
  RegionCount { tally, majority: @hurdle(tally) }
}

fn RegionalSupport.count(self, seats: [Seat], region_count: Size) -> RegionalCount {
  claim shows_regions(result, self, seats, region_count)
  claim result.support.is_cleared() == has_regional_support(self, seats, region_count)

  regions = by_region(seats, region_count).map(members => @majority.count_region(members))
  won = regions.count(region => region.majority.is_cleared())
  support = Hurdle { count: won, base: region_count, needed: @regions.needed(region_count) }
  RegionalCount { regions, support }
}

internal fn Requirements.count(self, seats: [Seat], region_count: Size) -> Count {
  claim is_count_of(result, self, seats, region_count)
  claim follows_from_hurdles(result)

  // Whatever the standing orders say, nothing carries without a vote in its favor.
  claim if result.verdict == :carried { seats.any(seat => seat.vote == :yes) }

  // If the share is one that a tie wouldn't reach, nothing carries unless yes outnumbers no.
  claim if result.verdict == :carried and not reaches(@majority.share, 1, 2) {
    seats.count(seat => seat.vote == :yes) > seats.count(seat => seat.vote == :no)
  }

  tally = Tally.of(seats)
  quorum = @quorum.hurdle(seats)
  majority = @majority.hurdle(tally)
  regional = @regional.map(support => support.count(seats, region_count))
  has_support = regional?.support.is_cleared() else true
  verdict: Verdict = if not quorum.is_cleared() {
    :without_quorum
  } else if majority.is_cleared() and has_support {
    :carried
  } else {
    :failed
  }

  Count { verdict, tally, quorum, majority, regional }
}
