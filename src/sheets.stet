// Reads a sitting from the clerk's spreadsheet, and rules on each motion that has been put.
// README.md describes the sheet.
import json { Json }
import ./counts { Requirements }
import ./sheet/grids { is_blank_cell, read_grid }
import ./sheet/headings { Layout, MotionColumn }
import ./sheet/marks { Mark, rule_on_marks }
import ./sheet/mistakes { Mistake, SheetError, cell_name }
import ./motions { RuledMotion, SheetMotion }
import ./names { name_key }
import ./rolls { Entry, RegionError, Roll, RollError }

data OrdersFile is Json { standing_orders: Map<Text, Requirements>, regions: List<Text>? }

pub data SheetSitting { roll: Roll, motions: List<SheetMotion> }

// The JSON has fields that the sheet takes the place of.
pub data ExtraFields { names: List<Text> }

pub ExtraFields is Shown {
  fn text(self) -> Text {
    "with a sheet, the JSON can't have {@names.map(name => "\"{name}\"").join(" or ")}"
  }
}

// `row` is the member's position in the sheet, where skipped rows count too.
data MemberRow { row: Size, cells: List<Text> }

// `orders` is JSON with the standing orders and any list of regions.
pub fn SheetSitting.from_csv(orders: [u8], sheet: [u8]) -> SheetSitting
    fails json.Error | ExtraFields | RegionError | SheetError {
  file = read_orders(orders)
  grid = read_grid(sheet)
  layout = Layout.read(grid, file.standing_orders.keys())
  members = member_rows(grid, layout)
  roll = read_roll(members, layout, file.regions)
  motions = rule_on_columns(roll, file.standing_orders, members, layout)
  SheetSitting { roll, motions }
}

fn read_orders(source: [u8]) -> OrdersFile fails json.Error | ExtraFields {
  json.decode_strict<OrdersFile>(source) catch e {
    // The decoder refuses these fields, but doesn't name them.
    document = json.parse(source) catch _ { fail e }
    replaced: List<Text> = ["roll", "present", "proxies", "motions"]
    names = replaced.filter(name => document.root().get(name) is not none)
    if names.is_empty() { fail e }
    fail ExtraFields { names }
  }
}

fn member_rows(take grid: List<List<Text>>, layout: Layout) -> List<MemberRow> {
  var members = List<MemberRow>()
  for row, cells in take grid {
    if row <= layout.row or is_skipped(cells, layout) { continue }
    check_cells(row, cells, layout)
    members.push(MemberRow { row, cells })
  }

  members
}

fn is_skipped(cells: [Text], layout: Layout) -> Bool {
  for column, cell in cells {
    if layout.headings.get(column) != :clerks_own and not is_blank_cell(cell) { return false }
  }

  true
}

// Refuses a member's row unless all that's in it is under a heading, and no cell is missing.
fn check_cells(row: Size, cells: [Text], layout: Layout) fails SheetError {
  if cells.size != layout.headings.size {
    fail SheetError.at(
      row,
      none,
      "it has {cells.size.with_noun("cell", "cells")}, but the row of headings has {layout.headings.size}",
    )
  }

  for column, heading in layout.headings {
    if heading == :blank and not is_blank_cell(cells[column]) {
      problem = "the column has no heading, but {cell_name(row, column)} isn't empty"
      fail SheetError.at(layout.row, column, problem)
    }
  }
}

// A mistake in the list of regions is the JSON's, so only that is still a RegionError.
fn read_roll(members: [MemberRow], layout: Layout, regions: List<Text>?) -> Roll
    fails SheetError | RegionError {
  entries = members.map(member => Entry {
    name: member.cells[layout.name],
    region: member.cells[layout.region],
  })

  Roll.of(entries, regions) catch e {
    match e {
      RollError(error) => fail locate(error, members, layout)
      RegionError(error) => {
        :not_listed(_, region) = error else fail error
        row = first_row(members, layout.region, cell => cell == region)
        fail SheetError.at(row, layout.region, "{error}")
      }
    }
  }
}

// A roll is refused for its first mistake, so the first cell that fits the error is at fault.
fn locate(error: RollError, members: [MemberRow], layout: Layout) -> SheetError {
  match error {
    :blank_name(at) => SheetError.at(members[at].row, layout.name, "the member has no name")
    :blank_region(_) => {
      row = first_row(members, layout.region, is_blank_cell)
      SheetError.at(row, layout.region, "{error}")
    }
    :listed_twice(name) => {
      key = name_key(name)
      rows = members
        .filter(member => name_key(member.cells[layout.name]) == key)
        .map(member => member.row)
      SheetError.at(rows[1], layout.name, "{error}, here and in {cell_name(rows[0], layout.name)}")
    }
  }
}

fn first_row(members: [MemberRow], column: Size, fits: fn(Str) -> Bool) -> Size {
  members.first_where(member => fits(member.cells[column]))?.row else panic("a cell is at fault")
}

fn rule_on_columns(
  roll: Roll,
  standing_orders: Map<Text, Requirements>,
  members: [MemberRow],
  layout: Layout,
) -> List<SheetMotion> fails SheetError {
  holders: List<Text> =
    members.map(member => if layout.proxy is some(column) { member.cells[column] } else { "" })
  var mistakes = List<Mistake>()
  columns = layout.motions.map(motion => read_marks(members, holders, motion.column, edit mistakes))
  if not mistakes.is_empty() {
    fail SheetError { mistakes: mistakes.sorted_by(mistake => mistake.row) }
  }

  List.filled_by(
    columns.size,
    at => rule_on_column(roll, standing_orders, layout.motions[at], columns[at], holders),
  )
}

// Returns a mark for each member, unless it adds to `mistakes`.
fn read_marks(
  members: [MemberRow],
  holders: [Text],
  column: Size,
  edit mistakes: List<Mistake>,
) -> List<Mark> {
  var marks = List<Mark>(), casting_row: Size? = none
  for at, member in members {
    cell = member.cells[column]
    mark = Mark.read(cell) else {
      problem = "\"{cell}\" isn't a mark. Write yes, no, abstain or present, with or without \"by proxy\", or absent. For a casting vote, write casting yes or casting no"
      mistakes.push(Mistake { row: member.row, column, problem })
      continue
    }

    if mark is :by_proxy(_) and is_blank_cell(holders[at]) {
      problem = "\"{cell}\" needs a holder, but the member has none under Proxy"
      mistakes.push(Mistake { row: member.row, column, problem })
    }

    if mark is :casting(_) {
      if casting_row is some(first) {
        problem = "the motion already has a casting vote, in {cell_name(first, column)}"
        mistakes.push(Mistake { row: member.row, column, problem })
      } else {
        casting_row = member.row
      }
    }

    marks.push(mark)
  }

  marks
}

fn rule_on_column(
  roll: Roll,
  standing_orders: Map<Text, Requirements>,
  motion: MotionColumn,
  marks: [Mark],
  holders: [Text],
) -> SheetMotion {
  if marks.all(mark => mark == :absent) { return :not_yet_put(motion.title, motion.kind) }
  requirements = standing_orders.get(motion.kind) else panic("a heading has a known kind")
  ruling = rule_on_marks(roll, requirements, marks, holders)
  :ruled(RuledMotion { title: motion.title, kind: motion.kind, requirements, ruling })
}
