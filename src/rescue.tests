import ./fixtures { majority, needing, seats_from, with_regional_test }

fn rescuers(requirements: Requirements, letters: Str) -> List<Size>? {
  seats = seats_from(letters)
  fewest_to_carry(requirements, seats, requirements.count(seats, letters.count(" ") + 1))
}

test "opponents are turned before those who abstained or were silent" {
  expect rescuers(needing("more than 1/2"), "saynnnn") == [3, 4]
  expect rescuers(needing("more than 1/2", :membership), "saynn--") == [1, 3, 4]
}

test "absent members can't be turned" {
  expect rescuers(needing("at least 2/3", :membership), "yns--") is none
  expect rescuers(
    with_regional_test(needing("more than 1/2"), "at least 1/1", majority("more than 1/2")),
    "yy --",
  ) is none
  expect rescuers(
    with_regional_test(needing("more than 1/2"), "at least 9", majority("more than 1/2")),
    "yy n",
  ) is none
}

test "a change that wins a region counts toward the overall majority" {
  requirements =
    with_regional_test(needing("more than 1/2"), "at least 2", majority("more than 1/2"))
  expect rescuers(requirements, "nnn yy yn") == [6]
  expect rescuers(requirements, "nnnnn yy yn") == [0, 8]
}

test "the cheapest region isn't always the best" {
  // One vote would win the last region, but 5 to 7 would then take two more.
  requirements =
    with_regional_test(needing("more than 1/2"), "at least 2", majority("more than 1/2"))
  expect rescuers(requirements, "yyy nnnn ynnn a") == [8, 9]
}
