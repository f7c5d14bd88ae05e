// Works out from a sheet's headings what each of its columns is for.
import unicode
import ../names { is_blank, name_key }
import ./mistakes { SheetError, cell_name }

pub type Heading = name | region | proxy | motion(title: Text, kind: Text) | clerks_own | blank

pub data MotionColumn { column: Size, title: Text, kind: Text }

// `headings` has an item for each column, and `row` is the row that they're in.
pub data Layout {
  row: Size,
  headings: List<Heading>,
  name: Size,
  region: Size,
  proxy: Size?,
  motions: List<MotionColumn>,
}

// `kinds` are the kinds of motion that the standing orders have.
pub fn Layout.read(grid: [List<Text>], kinds: [Text]) -> Layout fails SheetError {
  row = grid.find_where(cells => not cells.all(is_blank))
    else fail SheetError.at(0, 0, "the sheet is empty, but has to begin with the heading Name")
  cells = grid[row]
  name = cells.find_where(cell => not is_blank(cell)) else panic("the row isn't blank")
  if name_key(cells[name]) != "name" {
    fail SheetError.at(row, name, "the first heading has to be Name, and not \"{cells[name]}\"")
  }

  var headings = List<Heading>(), motions = List<MotionColumn>()
  for column, cell in cells {
    heading = Heading.read(cell, kinds) catch fault {
      fail SheetError.at(row, column, "the heading \"{cell}\" {fault.reason}")
    }

    if heading is :name | :region | :proxy and headings.find(heading) is some(first) {
      fail SheetError.at(row, column, "the heading \"{cell}\" is in {cell_name(row, first)} too")
    }

    if heading is :motion(title, kind) { motions.push(MotionColumn { column, title, kind }) }
    headings.push(heading)
  }

  region = headings.find(:region) else fail SheetError.at(row, none, "there's no Region column")
  proxy = headings.find(:proxy)
  Layout { row, headings, name, region, proxy, motions }
}

table HeadingFault | reason: Str {
  unknown          | "isn't Name, Region, Proxy, a motion's \"Title (kind)\" or your own \"[Heading]\""
  unknown_kind     | "is of a kind that the standing orders don't have"
  several_kinds    | "could be of more than one of the standing orders' kinds"
  no_title         | "has no title before its kind"
}

fn Heading.read(cell: Str, kinds: [Text]) -> Heading fails HeadingFault {
  match name_key(cell) {
    "" => :blank
    "name" => :name
    "region" => :region
    "proxy" => :proxy
    else => if is_in_brackets(cell) { :clerks_own } else { read_motion(cell, kinds) }
  }
}

// In "[Draft] Buses (ordinary) [2]" the first bracket closes early. To take that for the clerk's
// own would drop a motion's marks unseen.
fn is_in_brackets(cell: Str) -> Bool {
  inside = cell.strip_prefix("[")?.strip_suffix("]") else return false
  var depth = 0
  for byte in inside.bytes {
    if byte == '[' { depth += 1 }
    if byte == ']' { depth -= 1 }
    if depth < 0 { return false }
  }

  true
}

// Both a title and a kind may have parentheses, so only the known kinds can say where one begins.
fn read_motion(cell: Str, kinds: [Text]) -> Heading fails HeadingFault {
  if not (cell.ends_with(")") and cell.has('(')) { fail :unknown }
  matching = kinds.filter(kind => cell.ends_with("({kind})"))
  kind = matching.first() else fail :unknown_kind
  if matching.size > 1 { fail :several_kinds }
  title = unicode.trim(cell.trim_suffix("({kind})"))
  if is_blank(title) { fail :no_title }
  :motion(title, kind)
}
