// Reads a sheet's CSV as rows of cells. The csv package can't say which cell has a mistake.
import unicode
import ./mistakes { SheetError }

// Returns every row, even a blank one, so that each cell is where the spreadsheet shows it. A cell
// has no spaces around its text.
pub fn read_grid(source: [u8]) -> List<List<Text>> fails SheetError {
  unmarked = source.strip_prefix("\u{feff}") else source
  separator = separator_of(unmarked)
  written = split_cells(unmarked, separator)

  // This comes first, since text in another encoding may seem to have broken quoting too.
  for row, cells in written {
    if cells.find_where(cell => cell.utf8() is none) is some(column) {
      fail SheetError.at(row, column, "the text isn't UTF-8. Save the sheet as \"CSV UTF-8\"")
    }
  }

  var grid = List<List<Text>>()
  for row, cells in written {
    grid.push(List.filled_by(cells.size, column => {
      unquote(cells[column].utf8() else panic("the encoding was checked"), separator) catch fault {
        fail SheetError.at(row, column, "row {row + 1} has broken quoting: {fault.reason}")
      }
    }))
  }

  grid
}

// The separator is the one after the first heading. With none there's one column, so any will do.
fn separator_of(source: [u8]) -> u8 {
  var is_quoted = false, has_heading = false
  for byte in source {
    if byte == '"' { is_quoted = not is_quoted }
    if byte.is_letter() { has_heading = true }
    if has_heading and not is_quoted and byte is ',' | ';' | '\t' { return byte }
  }

  ','
}

// Splits at each separator and LF that's outside quotes. The CR of a CR LF stays in the row's last
// cell, as a space after its text. A stray quote runs cells together, and `unquote` refuses that.
fn split_cells(source: [u8], separator: u8) -> List<List<[u8]>> {
  var rows = List<List<[u8]>>(), cells = List<[u8]>(), start = 0, is_quoted = false
  for at, byte in source {
    if byte == '"' { is_quoted = not is_quoted }
    if is_quoted or (byte != separator and byte != '\n') { continue }
    cells.push(source[start..at])
    start = at + 1
    if byte == '\n' { rows.push(replace(edit cells, [])) }
  }

  cells.push(source[start..])
  rows.push(cells)
  rows
}

table QuotingFault | reason: Str {
  bare_quote       | "the cell has a quote in it, but isn't in quotes"
  bare_cr          | "the cell has a CR in it, but isn't in quotes. A row ends in LF or CR LF"
  unclosed         | "the cell's quote isn't closed"
  text_after_quote | "the cell has text after its closing quote"
  ditto_marks      | "the cell's quotes look like ditto marks, which would join rows. Write out what they stand for"
}

fn unquote(written: Str, separator: u8) -> Text fails QuotingFault {
  cell = unicode.trim(written)
  quoted = cell.strip_prefix("\"") else {
    if cell.has('"') { fail :bare_quote }
    if cell.has('\r') { fail :bare_cr }
    return cell
  }

  // Between the quotes, a doubled one stands for itself, so the first that's single closes the
  // cell.
  after = quoted.replace("\"\"", "").cut('"').1.map(text => text.size) else fail :unclosed
  if after > 0 { fail :text_after_quote }
  inside = quoted[..quoted.size - 1]
  if is_between_ditto_marks(inside, separator) { fail :ditto_marks }
  unicode.trim(inside.replace("\"\"", "\""))
}

// A bare quote in each of two rows makes one quoted cell, whose text runs from the end of the first
// one's cell to the start of the second's. Only spaces are trimmed, as a tab may be the separator.
fn is_between_ditto_marks(inside: [u8], separator: u8) -> Bool {
  text = inside.trim_chars(" ")
  text.any(is_line_break)
    and (text[0] == separator or is_line_break(text[0]))
    and text.last() == separator
}

fn is_line_break(byte: u8) -> Bool { byte is '\n' | '\r' }
