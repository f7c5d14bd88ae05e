// Picks out the members' rows from a sheet, and checks that each fits the headings.
import ../names { is_blank }
import ./headings { Layout }
import ./mistakes { SheetError, cell_name }

// `row` is the member's position in the sheet, where skipped rows count too.
pub data MemberRow { row: Size, cells: List<Text> }

pub fn member_rows(take grid: List<List<Text>>, layout: Layout) -> List<MemberRow> {
  var members = List<MemberRow>()
  for row, cells in take grid {
    if row <= layout.row or is_skipped(cells, layout) { continue }
    check_cells(row, cells, layout)
    members.push(MemberRow { row, cells })
  }

  members
}

// Returns each member's cell under Proxy, or a blank for each if there's no such column.
pub fn holders_of(members: [MemberRow], layout: Layout) -> List<Text> {
  members.map(member => if layout.proxy is some(column) { member.cells[column] } else { "" })
}

fn is_skipped(cells: [Text], layout: Layout) -> Bool {
  for column, cell in cells {
    if layout.headings.get(column) != :clerks_own and not is_blank(cell) { return false }
  }

  true
}

// Refuses a member's row unless all that's in it is under a heading, and no cell is missing.
fn check_cells(row: Size, cells: [Text], layout: Layout) fails SheetError {
  if cells.size != layout.headings.size {
    fail SheetError.at(
      row,
      none,
      "it has {cells.size.with_noun("cell", "cells")}, but the row of headings has {layout.headings.size}",
    )
  }

  for column, heading in layout.headings {
    if heading == :blank and not is_blank(cells[column]) {
      problem = "the column has no heading, but {cell_name(row, column)} isn't empty"
      fail SheetError.at(layout.row, column, problem)
    }
  }
}
