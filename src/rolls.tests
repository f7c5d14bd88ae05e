pub fn roll_of(lines: [(Str, Str)]) -> Roll {
  Roll.new(lines.map(((name, region)) => Entry { name, region }))
}

pub fn listed_roll(regions: [Text], lines: [(Str, Str)]) -> Roll {
  Roll.with_regions(lines.map(((name, region)) => Entry { name, region }), regions)
}

test "a name is found however it's capitalized, spaced or accented" {
  roll = roll_of([("Ann", "North"), ("Zoë", "South")])
  expect roll.find(each("Zoë", " ZOË ", "zoe\u{308}")) == 1
  expect roll.find(each("Zoe", "", "North")) is none
}

test "a region is the same however it's capitalized" {
  roll = roll_of([("Ann", "North"), ("Bo", "South"), (" Cy", "north ")])
  expect roll.regions == ["North", "South"]
  expect roll.members == [
    Member { name: "Ann", region: 0 },
    Member { name: "Bo", region: 1 },
    Member { name: "Cy", region: 0 },
  ]
}

test "a region is the same however it's spaced or accented, and keeps its first spelling" {
  other = each("Île", "ÎLE", "\u{a0}île\t", "I\u{302}le")
  roll = roll_of([("Ann", " Île "), ("Bo", "Ile"), ("Cy", other)])
  expect roll.regions == ["Île", "Ile"]
  expect roll.members.map(member => member.region) == [0, 1, 0]
}

test "a roll with a repeat or a blank is refused" {
  expect roll_of([("Ann", "North"), ("ann", "South")]) fails :listed_twice("ann")
  expect roll_of([("Ann", "North"), (" ", "South")]) fails :blank_name(1)
  expect roll_of([("Ann", "")]) fails :blank_region("Ann")
  expect roll_of([("Ann", "\u{a0}")]) fails :blank_region("Ann")
  expect roll_of([("Zoë", "North"), (" zoe\u{308}", "North")]) fails :listed_twice("zoe\u{308}")
}

test "what a reader can't see doesn't make a second region or a second member" {
  other = each("North East\u{200e}", "\u{feff}North East", "North\u{a0}East", "North  East")
  expect roll_of([("Ann", "North East"), ("Bo", other)]).regions == ["North East"]
  expect roll_of([("North East", "A"), (other, "B")]) fails :listed_twice(_)
  expect roll_of([("North East", "A")]).find(other) == 0
}

test "a name or a region with nothing to see is blank" {
  expect roll_of([("\u{200e}", "North")]) fails :blank_name(0)
  expect roll_of([("Ann", "\u{200b} \u{200b}")]) fails :blank_region("Ann")
}

test "listed regions keep the list's order and spelling, even if they have no members" {
  roll = listed_roll(
    ["Islands", " The Coast\u{a0}", "North"],
    [("Ann", "north "), ("Bo", "THE\u{a0}COAST"), ("Cy", "the coast\u{200e}")],
  )
  expect roll.regions == ["Islands", "The Coast", "North"]
  expect roll.members.map(member => member.region) == [2, 1, 1]
}

test "the first member whose region isn't listed is named, with the region as it was typed" {
  lines = [("Ann", "Côte d'Or"), (" Bartholomew", " Cote d’Or"), ("Cy", "Jrua"), ("Di", "")]
  expect listed_roll(["Côte d'Or", "Jura"], lines) fails RegionError.not_listed(
    "Bartholomew",
    " Cote d’Or",
  )
}

test "a region with another apostrophe is listed, so the mistake after it is named" {
  lines = [("Ann", "Côte d'Or"), ("Bartholomew", "Côte d’Or"), ("Cy", "Jrua")]
  expect listed_roll(["Côte d'Or", "Jura"], lines) fails RegionError.not_listed("Cy", "Jrua")
}

test "an empty list is still a list" {
  expect listed_roll([], [("Ann", "North")]) fails RegionError.not_listed("Ann", "North")
  expect listed_roll([], []).regions.is_empty()
}

test "a list with a blank or a repeat is refused, whatever the roll has" {
  expect listed_roll(["North", each("", " \u{200b}")], [("", "")]) fails RegionError.blank(1)
  expect listed_roll(["North", "Coast", "NORTH "], []) fails RegionError.listed_twice("NORTH")
}

test "a roll's own mistakes are still refused when the regions are listed" {
  expect listed_roll(["North"], [("Ann", "North"), ("ann", "North")]) fails RollError.listed_twice(
    "ann"
  )
  expect listed_roll(["North"], [("Ann", "North"), (" ", "North")]) fails RollError.blank_name(1)
  expect listed_roll(["North"], [("Ann", " ")]) fails RollError.blank_region("Ann")
}
