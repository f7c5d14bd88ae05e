// Reads a sitting from the clerk's spreadsheet, and rules on each motion that has been put.
// README.md describes the sheet.
import json
import ./counts { Requirements }
import ./motions { RuledMotion, SheetMotion }
import ./rolls { RegionError, Roll }
import ./sheet/grids { is_blank_cell, read_grid }
import ./sheet/headings { Layout, MotionColumn }
import ./sheet/marks { Mark, rule_on_marks }
import ./sheet/members { read_roll }
import ./sheet/mistakes { Mistake, SheetError, cell_name }
import ./sheet/orders { ExtraFields, read_orders }
import ./sheet/rows { MemberRow, member_rows }

pub data SheetSitting { roll: Roll, motions: List<SheetMotion> }

// `orders` is JSON with the standing orders and any list of regions.
pub fn SheetSitting.from_csv(orders: [u8], sheet: [u8]) -> SheetSitting
    fails json.Error | ExtraFields | RegionError | SheetError {
  file = read_orders(orders)
  grid = read_grid(sheet)
  layout = Layout.read(grid, file.standing_orders.keys())
  members = member_rows(grid, layout)
  roll = read_roll(members, layout, file.regions)
  motions = rule_on_columns(roll, file.standing_orders, members, layout)
  SheetSitting { roll, motions }
}

fn rule_on_columns(
  roll: Roll,
  standing_orders: Map<Text, Requirements>,
  members: [MemberRow],
  layout: Layout,
) -> List<SheetMotion> fails SheetError {
  holders: List<Text> =
    members.map(member => if layout.proxy is some(column) { member.cells[column] } else { "" })
  var mistakes = List<Mistake>()
  columns = layout.motions.map(motion => read_marks(members, holders, motion.column, edit mistakes))
  if not mistakes.is_empty() {
    fail SheetError { mistakes: mistakes.sorted_by(mistake => mistake.row) }
  }

  List.filled_by(
    columns.size,
    at => rule_on_column(roll, standing_orders, layout.motions[at], columns[at], holders),
  )
}

// Returns a mark for each member, unless it adds to `mistakes`.
fn read_marks(
  members: [MemberRow],
  holders: [Text],
  column: Size,
  edit mistakes: List<Mistake>,
) -> List<Mark> {
  var marks = List<Mark>(), casting_row: Size? = none
  for at, member in members {
    cell = member.cells[column]
    mark = Mark.read(cell) else {
      problem = "\"{cell}\" isn't a mark. Write yes, no, abstain or present, with or without \"by proxy\", or absent. For a casting vote, write casting yes or casting no"
      mistakes.push(Mistake { row: member.row, column, problem })
      continue
    }

    if mark is :by_proxy(_) and is_blank_cell(holders[at]) {
      problem = "\"{cell}\" needs a holder, but the member has none under Proxy"
      mistakes.push(Mistake { row: member.row, column, problem })
    }

    if mark is :casting(_) {
      if casting_row is some(first) {
        problem = "the motion already has a casting vote, in {cell_name(first, column)}"
        mistakes.push(Mistake { row: member.row, column, problem })
      } else {
        casting_row = member.row
      }
    }

    marks.push(mark)
  }

  marks
}

fn rule_on_column(
  roll: Roll,
  standing_orders: Map<Text, Requirements>,
  motion: MotionColumn,
  marks: [Mark],
  holders: [Text],
) -> SheetMotion {
  if marks.all(mark => mark == :absent) { return :not_yet_put(motion.title, motion.kind) }
  requirements = standing_orders.get(motion.kind) else panic("a heading has a known kind")
  ruling = rule_on_marks(roll, requirements, marks, holders)
  :ruled(RuledMotion { title: motion.title, kind: motion.kind, requirements, ruling })
}
