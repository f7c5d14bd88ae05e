import ../fixtures { all_chars }

test cell_name {
  0, 0      => "A1"
  6, 3      => "D7"
  0, 25     => "Z1"
  0, 26     => "AA1"
  11, 27    => "AB12"
  0, 51     => "AZ1"
  0, 52     => "BA1"
  0, 701    => "ZZ1"
  0, 702    => "AAA1"
  0, 16_383 => "XFD1"
}

test "each mistake has a line, which names its cell or else its row" {
  mistakes = [
    Mistake { row: 6, column: 3, problem: "this" },
    Mistake { row: 8, column: none, problem: "that" },
  ]
  expect "{SheetError { mistakes: copy mistakes[..] }}" == "D7: this\nrow 9: that"
}

test "no character in a problem can start a line or act on a terminal" {
  set_time_limit(120s)
  var problem = ""
  for char in all_chars() { problem.push_char(char) }
  message = "{SheetError.at(0, 0, problem)}"
  expect message.char_count() == "A1: ".size + problem.char_count()
  expect not message.chars.any(char => char.is_unsafe_to_print())
}
