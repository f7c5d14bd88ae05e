// The membership roll. Other modules know a member or a region by its position here.
import json { Json }
import unicode { name_key }

// One line of the roll, as the organizers write it.
pub data Entry is Json { name: Text, region: Text }

pub data Member { name: Text, region: Size }

pub type RollError =
  | blank_name(position: Size)
  | blank_region(name: Text)
  | listed_twice(name: Text)

pub RollError is Shown {
  fn text(self) -> Text {
    match self {
      :blank_name(position) => "member {position + 1} of the roll has no name"
      :blank_region(name) => "{name} has no region"
      :listed_twice(name) => "{name} is on the roll twice"
    }
  }
}

// Names are typed by hand, so they're compared by `name_key`. Otherwise "north" would be a region
// beside "North", and "ann" a second vote for Ann.
pub type Roll {
  pub readonly members: List<Member> = [],
  pub readonly regions: List<Text> = [],
  positions: Map<Text, Size> = Map(),
}
  claim every member in @members { member.region < @regions.size }
  // The index has each member's name, and nothing else. So nobody has two places on the roll.
  claim every at, member in @members { @positions.get(name_key(member.name)) == at }
  claim every key, at in @positions { at < @members.size and name_key(@members[at].name) == key }

// The regions are those that the entries name, in the order that they first appear.
pub fn Roll.new(entries: [Entry]) -> Roll {
  claim if succeeds { result.members.size == entries.size }

  var roll = Roll {}, region_positions = Map<Text, Size>()
  for at, entry in entries {
    name = unicode.trim(entry.name)
    region_name = unicode.trim(entry.region)
    if name.is_empty() { fail RollError.blank_name(at) }
    if region_name.is_empty() { fail RollError.blank_region(name) }
    if roll.find(name) is not none { fail RollError.listed_twice(name) }

    region = region_positions.get_or_insert(name_key(region_name), roll.regions.size)
    if region == roll.regions.size { roll.regions.push(region_name) }
    roll.positions[name_key(name)] = at
    roll.members.push(Member { name, region })
  }

  roll
}

pub fn Roll.find(self, name: Str) -> Size? {
  claim if result is some(at) { at < @members.size }
  claim every at, member in @members { (result == at) == (name_key(member.name) == name_key(name)) }

  @positions.get(name_key(name))
}
