import ./counts { Requirements }
import ./fixtures { majority, needing, seats_from, with_regional_test }

fn defeaters(requirements: Requirements, letters: Str) -> List<Size> {
  seats = seats_from(letters)
  fewest_to_defeat(seats, requirements.count(seats, letters.count(" ") + 1))
}

test "the overall majority is lost by one more than its spare votes" {
  expect defeaters(needing("more than 1/2"), "nyyyyyn") == [1, 2]
  expect defeaters(needing("at least 1/1"), "ayyy") == [1]
  expect defeaters(needing("at least 1/2"), "yy") == [0, 1]
}

test "the closest regions are turned, if that takes fewer votes" {
  requirements =
    with_regional_test(needing("more than 1/2"), "at least 3", majority("more than 1/2"))
  expect defeaters(requirements, "yyyyyyy nyy yyyyy y") == [8, 15]
}

test "the regions are left alone, if the overall majority is closer" {
  requirements =
    with_regional_test(needing("more than 1/2"), "at least 1", majority("more than 1/2"))
  expect defeaters(requirements, "yyyyy nnnn") == [0]
}
