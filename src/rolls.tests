fn roll_of(lines: [(Str, Str)]) -> Roll {
  Roll.new(lines.map(((name, region)) => Entry { name, region }))
}

test "a name is found however it's capitalized, spaced or accented" {
  roll = roll_of([("Ann", "North"), ("Zoë", "South")])
  expect roll.find(each("Zoë", " ZOË ", "zoe\u{308}")) == 1
  expect roll.find(each("Zoe", "", "North")) is none
}

test "a region is the same however it's capitalized" {
  roll = roll_of([("Ann", "North"), ("Bo", "South"), (" Cy", "north ")])
  expect roll.regions == ["North", "South"]
  expect roll.members == [
    Member { name: "Ann", region: 0 },
    Member { name: "Bo", region: 1 },
    Member { name: "Cy", region: 0 },
  ]
}

test "a roll with a repeat or a blank is refused" {
  expect roll_of([("Ann", "North"), ("ann", "South")]) fails :listed_twice("ann")
  expect roll_of([("Ann", "North"), (" ", "South")]) fails :blank_name(1)
  expect roll_of([("Ann", "")]) fails :blank_region("Ann")
}
