import csv

fn rows_of(source: [u8]) -> List<Text> { read_grid(source).map(cells => cells.join("|")) }

fn refusal(source: [u8]) -> Text {
  _ = read_grid(source) catch e { return "{e}" }
  "accepted"
}

test "the separator is the one after the first heading" {
  expect rows_of("Name,a;b\tc") == ["Name|a;b\tc"]
  expect rows_of("Name ;a,b\tc") == ["Name|a,b\tc"]
  expect rows_of("Name\ta,b;c\t\t") == ["Name|a,b;c||"]
  expect rows_of("\u{feff}\"Name\t\";a,b") == ["Name|a,b"]
  expect rows_of("\tName,a") == ["Name|a"]
  expect rows_of(";;\n;Name;a,b") == ["||", "|Name|a,b"]
}

test "a blank line is a row, and a line break within a cell doesn't begin one" {
  expect rows_of("a,\"b\r\nc\"\r\n\r\nd,e\n\nf") == ["a|b\r\nc", "", "d|e", "", "f"]
}

test "spaces are ignored, inside or outside the quotes" {
  expect rows_of("a, b ,\u{a0}\" c, \"\"d\"\" \" ,\"\",\"\"\"\"") == ["a|b|c, \"d\"||\""]
}

test "broken quoting is refused at its cell" {
  (cell, reason) = each(
    (`5" pipe`, "the cell has a quote in it, but isn't in quotes"),
    (`Ann "Nan" Lee`, "the cell has a quote in it, but isn't in quotes"),
    ("x\ry", "the cell has a CR in it, but isn't in quotes. A row ends in LF or CR LF"),
    (`"x`, "the cell's quote isn't closed"),
    (`"`, "the cell's quote isn't closed"),
    (`"x""`, "the cell's quote isn't closed"),
    (`"x"y`, "the cell has text after its closing quote"),
    (`"x" "y"`, "the cell has text after its closing quote"),
    ("\"x\nj,\"k\"", "the cell has text after its closing quote"),
  )
  expect refusal("a,\"b\nc\",d\n\ne,{cell},f\ng,h,i\n") == "B3: row 3 has broken quoting: {reason}"
}

test "text that isn't UTF-8 is refused, whatever else is wrong" {
  advice = "the text isn't UTF-8. Save the sheet as \"CSV UTF-8\""
  expect refusal(concat(["a,b\"c\"\n\"d\ne\",Chlo", [0xe9], "\n"])) == "B2: {advice}"
  expect refusal([0xff, 0xfe, '"', 0, 'N', 0, '"', 0]) == "A1: {advice}"
}

table Piece | text: Str {
  letter    | "é"
  space     | " "
  quote     | "\""
  comma     | ","
  semicolon | ";"
  tab       | "\t"
  lf        | "\n"
  crlf      | "\r\n"
  cr        | "\r"
  no_break  | "\u{a0}"
}

fn text_of(pieces: [Piece]) -> Text { pieces.map(piece => piece.text).join("") }

// README.md's rule, for a cell of these pieces.
fn is_ditto(pieces: [Piece], separator: Piece) -> Bool {
  seen = pieces.filter(piece => piece != :space)
  seen.any(piece => piece is :lf | :crlf | :cr)
    and (seen[0] == separator or seen[0] is :lf | :crlf | :cr)
    and seen.last() == separator
}

fn ditto_refusal(column: Str, row: Int) -> Text {
  "{column}{row}: row {row} has broken quoting: the cell's quotes look like ditto marks, which would join rows. Write out what they stand for"
}

test "every short quoted cell is read, unless it's what ditto marks would make" {
  set_time_limit(120s)
  separator = each(Piece.comma, :semicolon, :tab)
  kinds = Piece.all.size
  for code in 0..kinds.pow(4) {
    pieces = List.filled_by(4, at => Piece.all[code / kinds.pow(at) % kinds])
    cell = text_of(pieces)
    text = "a{separator.text}b\nc{separator.text}\"{cell.replace("\"", "\"\"")}\""
    if is_ditto(pieces, separator) {
      expect (text, refusal(text)) == (text, ditto_refusal("B", 2))
    } else {
      expect rows_of(text) == ["a|b", "c|{unicode.trim(cell)}"]
    }
  }
}

test "what the csv package writes is read back, unless it looks like ditto marks" (
  rows: List<(List<Piece>, List<Piece>)>,
) {
  separator = each(Piece.comma, :semicolon, :tab)
  var writer = csv.Writer.for_programs(separator.text[0], each(:crlf, :lf))
  var grid: List<List<Text>> = [["Name", "Region"]], refusals = List<Text>()
  writer.write_row(grid[0])
  for (left, right) in rows {
    writer.write_row([text_of(left), text_of(right)])
    grid.push([unicode.trim(text_of(left)), unicode.trim(text_of(right))])
    if is_ditto(left, separator) { refusals.push(ditto_refusal("A", grid.size)) }
    if is_ditto(right, separator) { refusals.push(ditto_refusal("B", grid.size)) }
  }

  grid.push([""])
  if refusals.first() is some(first) {
    expect refusal(writer.take_text()) == first
  } else {
    expect read_grid(writer.take_text()) == grid
  }
}

fn pieces_of(text: Str) -> List<Piece> {
  text.chars.map(char => Piece.all.first_where(piece => piece.text == "{char}") else :letter)
}

fn grid_by_package(text: Str) -> List<List<Text>> {
  repaired = csv.repair(text, ',', csv.Leniency { trim_around_quotes: true })
  var reader = csv.reader_with_blank_lines(repaired, ',')
  rows = reader.read_all()
  if rows.any(cells => cells.any(cell => is_ditto(pieces_of(cell), :comma))) { return [] }
  rows.map(cells => cells.map(cell => "{cell.trim()}"))
}

test "every short text is read or refused as the csv package would, ditto marks apart" {
  set_time_limit(120s)
  pieces = [Piece.letter, :space, :quote, :comma, :lf]
  for code in 0..5.pow(7) {
    text = "a,{text_of(List.filled_by(7, at => pieces[code / 5.pow(at) % 5]))}\nz"
    expect (text, read_grid(text) catch _ { [] }) == (text, grid_by_package(text) catch _ { [] })
  }
}
