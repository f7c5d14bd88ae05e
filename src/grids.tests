import csv

fn rows_of(source: [u8]) -> List<Text> { read_grid(source).map(cells => cells.join("|")) }

fn refusal(source: [u8]) -> Text {
  _ = read_grid(source) catch e { return "{e}" }
  "accepted"
}

test "the separator is the one after the first heading" {
  expect rows_of("Name,a;b\tc") == ["Name|a;b\tc"]
  expect rows_of("Name ;a,b\tc") == ["Name|a,b\tc"]
  expect rows_of("Name\ta,b;c\t\t") == ["Name|a,b;c||"]
  expect rows_of("\u{feff}\"Name\t\";a,b") == ["Name|a,b"]
  expect rows_of("\tName,a") == ["Name|a"]
  expect rows_of(";;\n;Name;a,b") == ["||", "|Name|a,b"]
}

test "a blank line is a row, and a line break within a cell doesn't begin one" {
  expect rows_of("a,\"b\r\nc\"\r\n\r\nd,e\n\nf") == ["a|b\r\nc", "", "d|e", "", "f"]
}

test "spaces are ignored, inside or outside the quotes" {
  expect rows_of("a, b ,\u{a0}\" c, \"\"d\"\" \" ,\"\",\"\"\"\"") == ["a|b|c, \"d\"||\""]
}

test "broken quoting is refused at its cell" {
  (cell, reason) = each(
    (`5" pipe`, "the cell has a quote in it, but isn't in quotes"),
    (`Ann "Nan" Lee`, "the cell has a quote in it, but isn't in quotes"),
    ("x\ry", "the cell has a CR in it, but isn't in quotes. A row ends in LF or CR LF"),
    (`"x`, "the cell's quote isn't closed"),
    (`"`, "the cell's quote isn't closed"),
    (`"x""`, "the cell's quote isn't closed"),
    (`"x"y`, "the cell has text after its closing quote"),
    (`"x" "y"`, "the cell has text after its closing quote"),
    ("\"x\nj,\"k\"", "the cell has text after its closing quote"),
  )
  expect refusal("a,\"b\nc\",d\n\ne,{cell},f\ng,h,i\n") == "B3: row 3 has broken quoting: {reason}"
}

test "text that isn't UTF-8 is refused, whatever else is wrong" {
  advice = "the text isn't UTF-8. Save the sheet as \"CSV UTF-8\""
  expect refusal(concat(["a,b\"c\"\n\"d\ne\",Chlo", [0xe9], "\n"])) == "B2: {advice}"
  expect refusal([0xff, 0xfe, '"', 0, 'N', 0, '"', 0]) == "A1: {advice}"
}

table Piece | text: Str {
  letter    | "é"
  space     | " "
  quote     | "\""
  comma     | ","
  semicolon | ";"
  tab       | "\t"
  lf        | "\n"
  crlf      | "\r\n"
}

fn text_of(pieces: [Piece]) -> Text { pieces.map(piece => piece.text).join("") }

test "what the csv package writes is read back" (rows: List<(List<Piece>, List<Piece>)>) {
  var writer = csv.Writer.for_programs(each(',', ';', '\t'), each(:crlf, :lf))
  var grid: List<List<Text>> = [["Name", "Region"]]
  writer.write_row(grid[0])
  for (left, right) in rows {
    writer.write_row([text_of(left), text_of(right)])
    grid.push([text_of(left).trim(), text_of(right).trim()])
  }

  grid.push([""])
  expect read_grid(writer.take_text()) == grid
}

fn grid_by_package(text: Str) -> List<List<Text>> {
  repaired = csv.repair(text, ',', csv.Leniency { trim_around_quotes: true })
  var reader = csv.reader_with_blank_lines(repaired, ',')
  reader.read_all().map(cells => cells.map(cell => "{cell.trim()}"))
}

test "every short text is read or refused as the csv package would" {
  set_time_limit(120s)
  pieces = [Piece.letter, :space, :quote, :comma, :lf]
  for code in 0..5.pow(7) {
    text = "a,{text_of(List.filled_by(7, at => pieces[code / 5.pow(at) % 5]))}\nz"
    expect (text, read_grid(text) catch _ { [] }) == (text, grid_by_package(text) catch _ { [] })
  }
}
