// The membership roll. Other modules know a member or a region by its position here.
import json { Json }
import unicode
import ./names { is_blank, name_key }

// One line of the roll, as the organizers write it.
pub data Entry is Json { name: Text, region: Text }

pub data Member { name: Text, region: Size }

pub type RollError =
  | blank_name(position: Size)
  | blank_region(name: Text)
  | listed_twice(name: Text)

pub RollError is Shown {
  fn text(self) -> Text {
    match self {
      :blank_name(position) => "member {position + 1} of the roll has no name"
      :blank_region(name) => "{name} has no region"
      :listed_twice(name) => "{name} is on the roll twice"
    }
  }
}

// These aren't cases of RollError, so that a caller who has no list needn't handle them.
pub type RegionError =
  | blank(position: Size)
  | listed_twice(region: Text)
  | not_listed(member: Text, region: Text)

pub RegionError is Shown {
  fn text(self) -> Text {
    match self {
      :blank(position) => "region {position + 1} of the list of regions has no name"
      :listed_twice(region) => "{region} is on the list of regions twice"
      :not_listed(member, region) => "{member}'s region, \"{region}\", isn't on the list of regions"
    }
  }
}

// Names are typed by hand, so they're compared by `name_key`. Otherwise "north" would be a region
// beside "North", and "ann" a second vote for Ann.
pub type Roll {
  pub readonly members: List<Member> = [],
  pub readonly regions: List<Text> = [],
  positions: Map<Text, Size> = Map(),
  region_positions: Map<Text, Size> = Map(),
}
  claim every member in @members { member.region < @regions.size }
  // A blank, such as an empty `cast_by`, is nobody's name.
  claim not @positions.has("")
  // The index has each member's name, and nothing else. So nobody has two places on the roll.
  claim every at, member in @members { @positions.get(name_key(member.name)) == at }
  claim every key, at in @positions { at < @members.size and name_key(@members[at].name) == key }
  // A region that was doubled would change how many regions a motion has, and how many it needs.
  claim every later in 0..@regions.size {
    every earlier in 0..later { name_key(@regions[earlier]) != name_key(@regions[later]) }
  }
  claim every at, region in @regions { @region_positions.get(name_key(region)) == at }
  claim every key, at in @region_positions { at < @regions.size and name_key(@regions[at]) == key }

spec fn is_nameless(typed: Str) -> Bool { name_key(unicode.trim(typed)).is_empty() }

spec fn is_same_name(a: Str, b: Str) -> Bool {
  name_key(unicode.trim(a)) == name_key(unicode.trim(b))
}

// Whether every entry has a name and a region, and nobody is there twice.
spec fn are_sound(entries: [Entry]) -> Bool {
  every at, entry in entries {
    not is_nameless(entry.name)
      and not is_nameless(entry.region)
      and every earlier in entries[..at] { not is_same_name(earlier.name, entry.name) }
  }
}

// Whether the roll has just these members, each in the region that their entry names.
spec fn has_members(roll: Roll, entries: [Entry]) -> Bool {
  roll.members.size == entries.size and every at, member in roll.members {
    member.name == unicode.trim(entries[at].name)
      and name_key(roll.regions[member.region]) == name_key(unicode.trim(entries[at].region))
  }
}

// Whether two members are counted together exactly when their entries name the same region.
spec fn groups_by_region(roll: Roll, entries: [Entry]) -> Bool {
  every a, first in roll.members {
    every b, second in roll.members {
      (first.region == second.region) == is_same_name(entries[a].region, entries[b].region)
    }
  }
}

// Whether every region has a name, and none is there twice.
spec fn is_sound_list(regions: [Text]) -> Bool {
  every at, region in regions {
    not is_nameless(region) and every earlier in regions[..at] { not is_same_name(earlier, region) }
  }
}

spec fn are_all_listed(entries: [Entry], regions: [Text]) -> Bool {
  every entry in entries {
    any region in regions { is_same_name(region, entry.region) }
  }
}

// Whether the roll has just these regions, in this order and spelling.
spec fn has_listed_regions(roll: Roll, regions: [Text]) -> Bool {
  roll.regions.size == regions.size
    and every at, region in roll.regions { region == unicode.trim(regions[at]) }
}

// The regions are those that the entries name, in the order that they first appear. So a misspelled
// one is a region of its own, which can change a verdict. `Roll.with_regions` refuses it.
pub fn Roll.new(entries: [Entry]) -> Roll fails RollError {
  // Only a blank or a repeated name is refused.
  claim succeeds == are_sound(entries)
  claim if succeeds {
    has_members(result, entries) and groups_by_region(result, entries)
  }

  claim if succeeds {
    every region in 0..result.regions.size {
      any member in result.members { member.region == region }
    }
  }

  var roll = Roll {}
  for at, entry in entries {
    invariant has_members(roll, entries[..at])
    invariant every region in 0..roll.regions.size {
      any member in roll.members { member.region == region }
    }

    roll.enroll(entry)
  }

  roll
}

// The regions are exactly those listed, in the list's order, whether or not they have members.
pub fn Roll.with_regions(entries: [Entry], regions: [Text]) -> Roll fails RollError | RegionError {
  claim succeeds
    == (is_sound_list(regions) and are_sound(entries) and are_all_listed(entries, regions))
  claim if succeeds { has_listed_regions(result, regions) }
  claim if succeeds {
    has_members(result, entries) and groups_by_region(result, entries)
  }

  var roll = Roll {}
  for at, region in regions {
    invariant roll.members.is_empty() and has_listed_regions(roll, regions[..at])
    invariant is_sound_list(regions[..at])

    name = unicode.trim(region)
    if is_blank(name) { fail RegionError.blank(at) }
    if roll.find_or_add_region(name) < at { fail RegionError.listed_twice(name) }
  }

  for at, entry in entries {
    invariant has_listed_regions(roll, regions) and has_members(roll, entries[..at])
    invariant are_sound(entries[..at])

    roll.enroll(entry)
    if roll.regions.size > regions.size {
      fail RegionError.not_listed(roll.members[at].name, entry.region)
    }
  }

  roll
}

// The roll of a sitting, which may or may not list its regions.
internal fn Roll.of(entries: [Entry], regions: List<Text>?) -> Roll fails RollError | RegionError {
  if regions is some(listed) { Roll.with_regions(entries, listed) } else { Roll.new(entries) }
}

// Adds a member, and their region too if it's new.
fn Roll.enroll(edit self, entry: Entry) fails RollError {
  name = unicode.trim(entry.name)
  region_name = unicode.trim(entry.region)
  if is_blank(name) { fail RollError.blank_name(@members.size) }
  if is_blank(region_name) { fail RollError.blank_region(name) }
  if @find(name) is not none { fail RollError.listed_twice(name) }

  region = @find_or_add_region(region_name)
  @positions[name_key(name)] = @members.size
  @members.push(Member { name, region })
}

fn Roll.find_or_add_region(edit self, name: Str) -> Size {
  region = @region_positions.get_or_insert(name_key(name), @regions.size)
  if region == @regions.size { @regions.push(name) }
  region
}

pub fn Roll.find(self, name: Str) -> Size? {
  claim if result is some(at) { at < @members.size and not name_key(name).is_empty() }
  claim every at, member in @members { (result == at) == (name_key(member.name) == name_key(name)) }

  @positions.get(name_key(name))
}
