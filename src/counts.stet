// Decides a motion from its seats, and keeps the arithmetic.
import ./seats { Base, Seat, Tally, is_in_base }
import ./shares { Minimum, Positive, Share, meets, reaches }

// The quorum's share is of the whole roll.
pub data Quorum { minimum: Minimum, counts_proxies: Bool }

pub data Majority { share: Share, base: Base }

// What the standing orders ask of one kind of motion.
pub data Requirements { quorum: Quorum, majority: Majority }

pub type Verdict = carried | failed | without_quorum

// One test of a motion: it had `count` out of `base`, and needed `needed`.
pub data Hurdle { count: Size, base: Size, needed: Positive }

pub fn Hurdle.is_cleared(self) -> Bool { @count >= @needed }

pub data Count { verdict: Verdict, tally: Tally, quorum: Hurdle, majority: Hurdle }

pub spec fn has_quorum(quorum: Quorum, seats: [Seat]) -> Bool {
  in_person = seats.count(seat => seat.presence == :in_person)
  represented = seats.count(seat => seat.presence != :absent)
  meets(quorum.minimum, if quorum.counts_proxies { represented } else { in_person }, seats.size)
}

pub spec fn has_majority(majority: Majority, seats: [Seat]) -> Bool {
  base = seats.count(seat => is_in_base(majority.base, seat.stance()))
  reaches(majority.share, seats.count(seat => seat.vote == :yes), base)
}

pub spec fn carries(requirements: Requirements, seats: [Seat]) -> Bool {
  has_quorum(requirements.quorum, seats) and has_majority(requirements.majority, seats)
}

fn Quorum.hurdle(self, seats: [Seat]) -> Hurdle {
  claim result.is_cleared() == has_quorum(self, seats)

  count = if @counts_proxies {
    seats.count(seat => seat.presence != :absent)
  } else {
    seats.count(seat => seat.presence == :in_person)
  }

  Hurdle { count, base: seats.size, needed: @minimum.needed(seats.size) }
}

pub fn Majority.hurdle(self, tally: Tally) -> Hurdle {
  claim result.is_cleared() == reaches(@share, tally.yes, tally.size_of(@base))

  base = tally.size_of(@base)
  Hurdle { count: tally.yes, base, needed: @share.needed(base) }
}

pub fn Requirements.count(self, seats: [Seat]) -> Count {
  claim (result.verdict == :without_quorum) == not has_quorum(@quorum, seats)
  claim (result.verdict == :carried) == carries(self, seats)

  // Whatever the standing orders say, nothing carries without a vote in its favor.
  claim if result.verdict == :carried { seats.any(seat => seat.vote == :yes) }

  // If the share is one that a tie wouldn't reach, nothing carries unless yes outnumbers no.
  claim if result.verdict == :carried and not reaches(@majority.share, 1, 2) {
    seats.count(seat => seat.vote == :yes) > seats.count(seat => seat.vote == :no)
  }

  tally = Tally.of(seats)
  quorum = @quorum.hurdle(seats)
  majority = @majority.hurdle(tally)
  verdict: Verdict = if not quorum.is_cleared() {
    :without_quorum
  } else if majority.is_cleared() {
    :carried
  } else {
    :failed
  }

  Count { verdict, tally, quorum, majority }
}
