import ./reports { report_sheet_motion }
import ./samples { example_orders, example_sheet, orders_of, ordinary, ordinary_orders }

// Returns each motion's title, and then each member's stance on it.
fn stances(lines: [Str]) -> List<Text> {
  SheetSitting.from_csv(ordinary_orders, lines.join("\n")).motions.map(motion => match motion {
    :ruled(ruled) => "{ruled.title}: {ruled.ruling.seats.map(seat => seat.stance().name).join(" ")}"
    :not_yet_put(title, _) => "{title} isn't put"
  })
}

fn refusal(lines: [Str], source: Str = ordinary_orders) -> Text {
  _ = SheetSitting.from_csv(source, lines.join("\n")) catch e { return "{e}" }
  "accepted"
}

test "each mark goes to its row's member and its column's motion" {
  expect stances([
    "Name,A (ordinary),[Notes],Region,,B (ordinary),Proxy",
    "Ann,yes,no,North,,present,",
    "",
    ",,Bo is late",
    ",\u{200b},yes,,,,,,,",
    "Bo,no by proxy,,North,,abstain,Ann",
  ]) == ["A: yes no", "B: silent abstain"]
}

test "a motion is put once there's anything but absent under its heading" {
  expect stances([
    "Name,Region,A (ordinary),B (ordinary),C (ordinary)",
    "Ann,North,\u{200b},,",
    "Bo,North, ,absent,yes",
  ]) == ["A isn't put", "B isn't put", "C: absent yes"]
  expect stances(["Name,Region,A (ordinary)"]) == ["A isn't put"]
  expect stances(["Name,Region", "Ann,North"]) == []
}

test "of all columns, just those that show somebody taking part get a ruling" {
  away: List<Text> = ["", "\u{200b}", "absent", " ABSENT"]
  in_person: List<Text> = ["yes", "no", "abstain", "present"]
  marks = away + in_person + in_person.map(word => "{word} by proxy")
  for ann in marks + ["casting yes", "casting no"] {
    for bo in marks {
      rows = ["Ann,North,Bo,{ann}", "Bo,North,Nobody,{bo}"]
      for first in 0..2 {
        motions = stances(["Name,Region,Proxy,A (ordinary)", rows[first], rows[1 - first]])
        expect (rows, motions == ["A isn't put"]) == (rows, away.has(ann) and away.has(bo))
      }
    }
  }
}

test "a member's row has a cell for each heading" {
  (line, size) = each(
    ("Ann", "1 cell"),
    ("Ann,North,yes", "3 cells"),
    ("Ann,North,yes,,", "5 cells"),
    (",,,,yes", "5 cells"),
  )
  expect refusal(["Name,Region,A (ordinary),[Notes]", "", line])
    == "row 3: it has {size}, but the row of headings has 4"
}

test "a column with no heading has to be empty" {
  expect refusal(["Name,Region,,A (ordinary)", "Ann,North,,yes", each("Bo,North,no,", ",,no,")])
    == "C1: the column has no heading, but C3 isn't empty"
}

test "every mistake in the marks is listed, row by row" {
  advice = "isn't a mark. Write yes, no, abstain or present, with or without \"by proxy\", or absent. For a casting vote, write casting yes or casting no"
  expect refusal([
    "Name,Region,Proxy,A (ordinary),B (ordinary)",
    "Ann,North,,yes,\"y\nE9: x\"",
    "",
    "Bo,North,\u{200b},present by proxy,nay",
    "Cy,North,Ann,absent by proxy,no by proxy",
  ]) == """
    E2: "y\u{fffd}E9: x" {advice}
    D4: "present by proxy" needs a holder, but the member has none under Proxy
    E4: "nay" {advice}
    D5: "absent by proxy" {advice}
    """
}

test "each casting mark after a column's first is a mistake, listed with the others" {
  expect refusal([
    "Name,Region,A (ordinary),B (ordinary)",
    "Ann,North,yes,casting yes",
    "",
    "Bo,North,casting no,casting yes",
    "Cy,North,no by proxy,no",
    "Di,North,casting yes,CASTING NO",
  ]) == """
    D4: the motion already has a casting vote, in D2
    C5: "no by proxy" needs a holder, but the member has none under Proxy
    C6: the motion already has a casting vote, in C4
    D6: the motion already has a casting vote, in D2
    """
}

test "with no Proxy column, nobody has a holder" {
  expect refusal(["Name,Region,A (ordinary)", "Ann,North,yes", "Bo,North,yes by proxy"])
    == "C3: \"yes by proxy\" needs a holder, but the member has none under Proxy"
}

fn with_field(field: Str) -> Text { orders_of([ordinary], [field]) }

test "a mistake in the roll is named by its cell" {
  (line, message) = each(
    ("\u{200b},yes,North", "A5: the member has no name"),
    (",yes,", "A5: the member has no name"),
    ("Cy,yes,", "C5: Cy has no region"),
    ("Ann,,", "C5: Ann has no region"),
    ("BO,yes,North", "A5: BO is on the roll twice, here and in A4"),
    ("Cy,yes,Nroth", "C5: Cy's region, \"Nroth\", isn't on the list of regions"),
  )
  lines = ["Name,A (ordinary),Region", "Ann,yse,north", ",,", "Bo,no,North", line, line]
  expect refusal(lines, with_field(`"regions": ["North"]`)) == message
  if not message.contains("Nroth") { expect refusal(lines) == message }
}

test "the regions are those that the JSON lists, or else those that the sheet names" {
  sheet = "Name,Region\nAnn,north\nBo,Coast"
  listed = with_field(`"regions": ["Coast", "Islands", "North"]`)
  expect SheetSitting.from_csv(listed, sheet).roll.regions == ["Coast", "Islands", "North"]
  expect SheetSitting.from_csv(ordinary_orders, sheet).roll.regions == ["north", "Coast"]
  expect SheetSitting.from_csv(
    with_field(`"regions": ["North", "north"]`),
    sheet,
  ) fails RegionError.listed_twice("north")
}

test "JSON that has what the sheet gives is refused, and the field is named" {
  name = each("roll", "present", "proxies", "motions")
  expect refusal(["Name,Region"], with_field("\"{name}\": {each("[]", "null")}"))
    == "with a sheet, the JSON can't have \"{name}\""
  expect refusal(["Name,Region"], with_field(`"motions": [], "roll": []`))
    == "with a sheet, the JSON can't have \"roll\" or \"motions\""
}

test "any other mistake in the JSON is refused as it is without a sheet" {
  source = each(
    with_field(`"regoins": []`),
    ordinary_orders.replace("max_held", "max"),
    ordinary_orders[..20],
    "[]",
  )
  expect SheetSitting.from_csv(source, "Name,Region") fails json.Error { .. }
}

type Position = Int where 0 <= it <= 4
type Gap = Int where 0 <= it <= 2

// `column` counts from the one after Name.
data Ditto { member: Position, column: Position, spaces_before: Gap, spaces_after: Gap }

test "bare ditto marks are refused, in any cells after the names" (dittos: List<Ditto>) {
  var rows: List<List<Text>> = [["Name", "Region", "[Notes]", "Proxy", "A (ordinary)", "[More]"]]
  for name in ["Ann", "Bo", "Cy", "Di", "Ed"] { rows.push([name, "North", "late", "", "yes", ""]) }

  (separator, ending) = (each(",", ";", "\t"), each("\n", "\r\n"))
  expect refusal([rows.map(cells => cells.join(separator)).join(ending)]) == "accepted"
  for ditto in dittos {
    rows[ditto.member + 1][ditto.column + 1] =
      "{" ".repeat(ditto.spaces_before)}\"{" ".repeat(ditto.spaces_after)}"
    sheet = rows.map(cells => cells.join(separator)).join(ending)
    expect SheetSitting.from_csv(ordinary_orders, sheet) fails SheetError { .. }
  }
}

test "a damaged sheet is refused or ruled on, and never crashes" (position: u16, new_byte: u8?) {
  var input = copy example_sheet.bytes
  index = Int(position) % input.size
  if new_byte is some(byte) { input[index] = byte } else { input.truncate(index) }
  sitting = SheetSitting.from_csv(example_orders, input) catch _ { return }
  for motion in sitting.motions {
    expect report_sheet_motion(sitting.roll, motion, has_roll_call: true).ends_with("\n")
  }
}
