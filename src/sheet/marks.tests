test "a mark is matched as a name is" {
  expect Mark.read(each("yes by proxy", "YES\u{a0} By\nPro\u{ad}xy\u{200f}")) == :by_proxy(:yes)
  expect Mark.read(each("", " ", "\u{200b}")) == :absent
}

test "no other mark is guessed at" {
  cell = each(
    "y",
    "yse",
    "yes.",
    "yes no",
    "abstained",
    "-",
    "by proxy",
    "absent by proxy",
    "yesby proxy",
    "casting",
    "casting abstain",
    "casting present",
    "casting yes by proxy",
    "yes casting",
  )
  expect Mark.read(cell) is none
}
