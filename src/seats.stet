// Where each member stood on a motion, and the totals of that. A list of seats has one for each
// member, in the roll's order, and a seat has room for one vote.

pub type Vote = yes | no | abstain

// A proxy's holder is a position on the roll.
pub type Presence = in_person | by_proxy(holder: Size) | absent

pub data Seat { region: Size, presence: Presence, vote: Vote? = none }
  where presence != :absent or vote is none

pub spec fn presences_in(seats: [Seat]) -> [Presence] { seats.map(seat => seat.presence) }

// A silent member was there, in person or by proxy, but has no valid ballot.
pub type Stance = yes | no | abstain | silent | absent

pub fn Seat.stance(self) -> Stance {
  claim (result == :yes) == (@vote == :yes)
  claim (result == :no) == (@vote == :no)
  claim (result == :abstain) == (@vote == :abstain)
  claim (result == :absent) == (@presence == :absent)

  match @vote {
    some(:yes) => :yes
    some(:no) => :no
    some(:abstain) => :abstain
    none => if @presence == :absent { :absent } else { :silent }
  }
}

// What a majority is a share of. This is how standing orders say what an abstention does.
pub type Base = yes_and_no | yes_no_and_abstain | present | membership

pub table is_in_base(base: Base, stance: Stance) -> Bool {
  _                   | :yes or :no         => true
  :yes_no_and_abstain | :abstain            => true
  :present            | :abstain or :silent => true
  :membership         | _                   => true
  _                   | _                   => false
}

pub data Tally {
  yes: Size = 0,
  no: Size = 0,
  abstain: Size = 0,
  silent: Size = 0,
  absent: Size = 0,
}

pub fn Tally.count(self, stance: Stance) -> Size {
  match stance {
    :yes => @yes
    :no => @no
    :abstain => @abstain
    :silent => @silent
    :absent => @absent
  }
}

internal fn Tally.add(edit self, stance: Stance) {
  match stance {
    :yes => @yes += 1
    :no => @no += 1
    :abstain => @abstain += 1
    :silent => @silent += 1
    :absent => @absent += 1
  }
}

pub fn Tally.size_of(self, base: Base) -> Size {
  match base {
    :yes_and_no => @yes + @no
    :yes_no_and_abstain => @yes + @no + @abstain
    :present => @yes + @no + @abstain + @silent
    :membership => @yes + @no + @abstain + @silent + @absent
  }
}

pub fn Tally.total(self) -> Size { @size_of(:membership) }

pub spec fn is_tally_of(tally: Tally, seats: [Seat]) -> Bool {
  tally.yes == seats.count(seat => seat.stance() == :yes)
    and tally.no == seats.count(seat => seat.stance() == :no)
    and tally.abstain == seats.count(seat => seat.stance() == :abstain)
    and tally.silent == seats.count(seat => seat.stance() == :silent)
    and tally.absent == seats.count(seat => seat.stance() == :absent)
}

internal fn Tally.of(seats: [Seat]) -> Tally {
  // Every member is counted once, under their own stance.
  claim result.total() == seats.size
  claim is_tally_of(result, seats)
  claim every stance in Stance.all {
    result.count(stance) == seats.count(seat => seat.stance() == stance)
  }

  claim every base in Base.all {
    result.size_of(base) == seats.count(seat => is_in_base(base, seat.stance()))
  }

  var tally = Tally {}
  for seat in seats { tally.add(seat.stance()) }
  tally
}

pub spec fn in_region(seats: [Seat], region: Int) -> [Seat] {
  seats.filter(seat => seat.region == region)
}

// Sorts the seats into their regions, which are numbered from 0.
pub fn by_region(seats: [Seat], region_count: Size) -> List<List<Seat>> {
  require every seat in seats { seat.region < region_count }
  claim result.size == region_count
  claim every region, members in result { members == in_region(seats, region) }

  var regions = List.filled(region_count, List<Seat>())
  for at, seat in seats {
    invariant every region, members in regions { members == in_region(seats[..at], region) }

    regions[seat.region].push(seat)
  }

  regions
}

// Whether these members are in the roll's order, with nobody named twice.
pub spec fn is_in_roll_order(members: [Size]) -> Bool {
  every later in 0..members.size {
    every earlier in 0..later { members[earlier] < members[later] }
  }
}

// Whether each of these members was present or represented, and didn't already vote this way.
pub spec fn can_change_to(vote: Vote, members: [Size], seats: [Seat]) -> Bool {
  every member in members {
    member < seats.size and seats[member].presence != :absent and seats[member].vote != vote
  }
}

// Returns the members who took this stance, in the roll's order.
pub fn members_with(seats: [Seat], stance: Stance) -> List<Size> {
  claim is_in_roll_order(result)
  claim every member in result { member < seats.size and seats[member].stance() == stance }

  var members = List<Size>()
  for member, seat in seats {
    if seat.stance() == stance { members.push(member) }
  }

  members
}

// Returns the first candidates from each region, as many as that region's quota.
pub fn fill_quotas(seats: [Seat], candidates: [Size], take quotas: List<Size>) -> List<Size> {
  claim every member in result { candidates.has(member) }
  claim if is_in_roll_order(candidates) { is_in_roll_order(result) }
  claim result.size <= (old quotas).sum()

  var chosen = List<Size>()
  for member in candidates {
    invariant chosen.size + quotas.sum() == (old quotas).sum()

    edit left = quotas[seats[member].region]
    if left > 0 {
      chosen.push(member)
      left -= 1
    }
  }

  chosen
}
