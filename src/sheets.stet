// Reads a sitting from the clerk's spreadsheet, and rules on each motion that has been put.
// README.md describes the sheet, and sheet/ has a module for each step.
import json
import ./counts { Requirements }
import ./motions { RuledMotion, SheetMotion }
import ./rolls { RegionError, Roll }
import ./sheet/columns { rule_on_marks }
import ./sheet/grids { read_grid }
import ./sheet/headings { Layout, MotionColumn }
import ./sheet/marks { Mark, read_marks }
import ./sheet/members { read_roll }
import ./sheet/mistakes { SheetError }
import ./sheet/orders { ExtraFields, read_orders }
import ./sheet/rows { holders_of, member_rows }

pub data SheetSitting { roll: Roll, motions: List<SheetMotion> }

// `orders` is JSON with the standing orders and any list of regions.
pub fn SheetSitting.from_csv(orders: [u8], sheet: [u8]) -> SheetSitting
    fails json.Error | ExtraFields | RegionError | SheetError {
  file = read_orders(orders)
  grid = read_grid(sheet)
  layout = Layout.read(grid, file.standing_orders.keys())
  members = member_rows(grid, layout)
  roll = read_roll(members, layout, file.regions)
  holders = holders_of(members, layout)
  marks = read_marks(members, holders, layout.motions)

  motions = List.filled_by(
    layout.motions.size,
    at => rule_on_column(roll, file.standing_orders, layout.motions[at], marks[at], holders),
  )
  SheetSitting { roll, motions }
}

fn rule_on_column(
  roll: Roll,
  standing_orders: Map<Text, Requirements>,
  motion: MotionColumn,
  marks: [Mark],
  holders: [Text],
) -> SheetMotion {
  if marks.all(mark => mark == :absent) { return :not_yet_put(motion.title, motion.kind) }
  requirements = standing_orders.get(motion.kind) else panic("a heading has a known kind")
  ruling = rule_on_marks(roll, requirements, marks, holders)
  :ruled(RuledMotion { title: motion.title, kind: motion.kind, requirements, ruling })
}
