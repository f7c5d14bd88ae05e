// Says what's wrong with a sheet, and where, as the clerk's spreadsheet would name the place.
import printf

// Rows and columns count from 0, so cell A1 is row 0, column 0. There's no column if the fault is
// the whole row's.
pub data Mistake { row: Size, column: Size?, problem: Text }

pub Mistake is Shown {
  fn text(self) -> Text {
    place = if @column is some(column) { cell_name(@row, column) } else { "row {@row + 1}" }

    // A problem may quote a cell, and a line break in that could forge a line.
    "{place}: {printf.replace_control_chars(@problem)}"
  }
}

pub data SheetError { mistakes: List<Mistake> }

pub SheetError is Shown {
  fn text(self) -> Text { @mistakes.map(mistake => "{mistake}").join("\n") }
}

pub fn SheetError.at(row: Size, column: Size?, take problem: Text) -> SheetError {
  SheetError { mistakes: [Mistake { row, column, problem }] }
}

// Returns a name such as D7 or AB12.
pub fn cell_name(row: Size, column: Size) -> Text {
  var letters = "", left = column + 1
  while left > 0 {
    letters = "{Char('A' + u8((left - 1) % 26))}{letters}"
    left = (left - 1) / 26
  }

  "{letters}{row + 1}"
}
