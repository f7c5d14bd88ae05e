fn share(text: Str) -> Share { Share.read(text) else panic("not a share") }

test "a tie isn't more than half, but is at least half" {
  expect share("more than 1/2").needed(10) == 6
  expect share("at least 1/2").needed(10) == 5
  expect share("more than 1/2").needed(11) == 6
  expect share("at least 1/2").needed(11) == 6
}

test "two thirds isn't rounded" {
  expect share("at least 2/3").needed(99) == 66
  expect share("at least 2/3").needed(100) == 67
  expect share("more than 2/3").needed(99) == 67
  expect share("at least 2/3").of_base(100) == MixedNumber { whole: 66, remainder: 2 }
}

test "a fraction that a float would take for a half isn't one" {
  expect share("at least 4500000000000000001/9000000000000000000").needed(1000) == 501
}

test "an empty base still needs somebody" {
  expect share(each("at least 2/3", "more than 1/2", "at least 1/1")).needed(0) == 1
}

test "a fixed minimum ignores the base" {
  expect Minimum.read("at least 40")?.needed(each(0, 39, 1000)) == 40
}

test "a minimum reads back from its text" (minimum: Minimum) {
  expect Minimum.read("{minimum}") == minimum
}

test "what's malformed, empty or out of reach is refused" {
  text = each(
    "",
    "2/3",
    "at least",
    "at least 0",
    "at least 0/3",
    "at least 1/0",
    "at least 4/3",
    "more than 1/1",
    "more than 4",
    "at least -1/2",
    "at least 0.5",
    "at least 1/2/3",
    "at least 1/99999999999999999999",
  )
  expect Minimum.read(text) is none
  expect Share.read(text) is none
}

expect Share.read("at least 2") is none
