fn roll_of(lines: [(Str, Str)]) -> Roll {
  Roll.new(lines.map(((name, region)) => Entry { name, region }))
}

test "a name is found however it's capitalized, spaced or accented" {
  roll = roll_of([("Ann", "North"), ("Zoë", "South")])
  expect roll.find(each("Zoë", " ZOË ", "zoe\u{308}")) == 1
  expect roll.find(each("Zoe", "", "North")) is none
}

test "a region is the same however it's capitalized" {
  roll = roll_of([("Ann", "North"), ("Bo", "South"), (" Cy", "north ")])
  expect roll.regions == ["North", "South"]
  expect roll.members == [
    Member { name: "Ann", region: 0 },
    Member { name: "Bo", region: 1 },
    Member { name: "Cy", region: 0 },
  ]
}

test "a region is the same however it's spaced or accented, and keeps its first spelling" {
  other = each("Île", "ÎLE", "\u{a0}île\t", "I\u{302}le")
  roll = roll_of([("Ann", " Île "), ("Bo", "Ile"), ("Cy", other)])
  expect roll.regions == ["Île", "Ile"]
  expect roll.members.map(member => member.region) == [0, 1, 0]
}

test "a roll with a repeat or a blank is refused" {
  expect roll_of([("Ann", "North"), ("ann", "South")]) fails :listed_twice("ann")
  expect roll_of([("Ann", "North"), (" ", "South")]) fails :blank_name(1)
  expect roll_of([("Ann", "")]) fails :blank_region("Ann")
  expect roll_of([("Ann", "\u{a0}")]) fails :blank_region("Ann")
  expect roll_of([("Zoë", "North"), (" zoe\u{308}", "North")]) fails :listed_twice("zoe\u{308}")
}

test "what a reader can't see doesn't make a second region or a second member" {
  other = each("North East\u{200e}", "\u{feff}North East", "North\u{a0}East", "North  East")
  expect roll_of([("Ann", "North East"), ("Bo", other)]).regions == ["North East"]
  expect roll_of([("North East", "A"), (other, "B")]) fails :listed_twice(_)
  expect roll_of([("North East", "A")]).find(other) == 0
}

test "a name or a region with nothing to see is blank" {
  expect roll_of([("\u{200e}", "North")]) fails :blank_name(0)
  expect roll_of([("Ann", "\u{200b} \u{200b}")]) fails :blank_region("Ann")
}
