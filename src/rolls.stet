// The membership roll. Other modules know a member or a region by its position here.
import json { Json }
import unicode
import ./names { name_key }

// One line of the roll, as the organizers write it.
pub data Entry is Json { name: Text, region: Text }

pub data Member { name: Text, region: Size }

pub type RollError =
  | blank_name(position: Size)
  | blank_region(name: Text)
  | listed_twice(name: Text)

pub RollError is Shown {
  fn text(self) -> Text {
    match self {
      :blank_name(position) => "member {position + 1} of the roll has no name"
      :blank_region(name) => "{name} has no region"
      :listed_twice(name) => "{name} is on the roll twice"
    }
  }
}

// Names are typed by hand, so they're compared by `name_key`. Otherwise "north" would be a region
// beside "North", and "ann" a second vote for Ann.
pub type Roll {
  pub readonly members: List<Member> = [],
  pub readonly regions: List<Text> = [],
  positions: Map<Text, Size> = Map(),
}
  claim every member in @members { member.region < @regions.size }
  // The index has each member's name, and nothing else. So nobody has two places on the roll.
  claim every at, member in @members { @positions.get(name_key(member.name)) == at }
  claim every key, at in @positions { at < @members.size and name_key(@members[at].name) == key }
  // A region that was doubled, or had no members, would change how many regions a motion needs.
  claim every later in 0..@regions.size {
    every earlier in 0..later { name_key(@regions[earlier]) != name_key(@regions[later]) }
  }
  claim every region in 0..@regions.size {
    any member in @members { member.region == region }
  }

spec fn is_blank(typed: Str) -> Bool { name_key(unicode.trim(typed)).is_empty() }

spec fn is_same_name(a: Str, b: Str) -> Bool {
  name_key(unicode.trim(a)) == name_key(unicode.trim(b))
}

// The regions are those that the entries name, in the order that they first appear.
pub fn Roll.new(entries: [Entry]) -> Roll fails RollError {
  // Only a blank or a repeated name is refused.
  claim succeeds == every at, entry in entries {
    not is_blank(entry.name)
      and not is_blank(entry.region)
      and every earlier in entries[..at] { not is_same_name(earlier.name, entry.name) }
  }

  claim if succeeds { result.members.size == entries.size }
  claim if succeeds {
    every at, member in result.members {
      member.name == unicode.trim(entries[at].name)
        and name_key(result.regions[member.region]) == name_key(unicode.trim(entries[at].region))
    }
  }

  // Two members are counted together exactly when their entries name the same region.
  claim if succeeds {
    every a, first in result.members {
      every b, second in result.members {
        (first.region == second.region) == is_same_name(entries[a].region, entries[b].region)
      }
    }
  }

  var roll = Roll {}, region_positions = Map<Text, Size>()
  for at, entry in entries {
    invariant roll.members.size == at
    invariant every region, name in roll.regions { region_positions.get(name_key(name)) == region }
    invariant every key, region in region_positions {
      region < roll.regions.size and name_key(roll.regions[region]) == key
    }

    invariant every done, member in roll.members {
      member.name == unicode.trim(entries[done].name)
        and name_key(roll.regions[member.region]) == name_key(unicode.trim(entries[done].region))
    }

    name = unicode.trim(entry.name)
    region_name = unicode.trim(entry.region)
    if name_key(name).is_empty() { fail RollError.blank_name(at) }
    if name_key(region_name).is_empty() { fail RollError.blank_region(name) }
    if roll.find(name) is not none { fail RollError.listed_twice(name) }

    region = region_positions.get_or_insert(name_key(region_name), roll.regions.size)
    if region == roll.regions.size { roll.regions.push(region_name) }
    roll.positions[name_key(name)] = at
    roll.members.push(Member { name, region })
  }

  roll
}

pub fn Roll.find(self, name: Str) -> Size? {
  claim if result is some(at) { at < @members.size }
  claim every at, member in @members { (result == at) == (name_key(member.name) == name_key(name)) }

  @positions.get(name_key(name))
}
