import ./grids { read_grid }

const known_kinds: List<Text> = ["ordinary", "special (urgent)", "urgent", "odd (urgent"]

fn layout_of(sheet: Str) -> Layout { Layout.read(read_grid(sheet), known_kinds) }

fn refusal(sheet: Str) -> Text {
  _ = layout_of(sheet) catch e { return "{e}" }
  "accepted"
}

test "the columns after Name come in any order, and two motions may share a heading" {
  layout = layout_of(" NAME ,A (urgent),[Email],pro\u{200b}xy,,A (urgent),REGİON,[Email],\u{200e}")
  expect (layout.name, layout.region, layout.proxy) == (0, 6, 3)
  expect layout.motions == [
    MotionColumn { column: 1, title: "A", kind: "urgent" },
    MotionColumn { column: 5, title: "A", kind: "urgent" },
  ]
}

test "empty rows and columns before Name are skipped, and still count" {
  layout = layout_of("\n,,\n,Name,Region")
  expect (layout.row, layout.name, layout.region, layout.proxy) == (2, 1, 2, none)
  expect refusal("\n,,\n,Name,Name") == "C3: the heading \"Name\" is in B3 too"
}

test "a heading's kind is the one that it ends with" {
  (cell, title, kind) = each(
    ("Buses (and ferries)  (ordinary)", "Buses (and ferries)", "ordinary"),
    ("Buses(ordinary)", "Buses", "ordinary"),
    ("Buses (urgent) (ordinary)", "Buses (urgent)", "ordinary"),
    ("Buses (special (urgent))", "Buses", "special (urgent)"),
    ("[Draft] Buses :( (urgent)", "[Draft] Buses :(", "urgent"),
    ("Region (ordinary)", "Region", "ordinary"),
  )
  expect Heading.read(cell, known_kinds) == :motion(title, kind)
}

test "whatever is in square brackets is the clerk's own" {
  cell = each("[]", "[Name]", "[Buses (ordinary)]", "[Notes [private]]")
  expect Heading.read(cell, known_kinds) == :clerks_own
}

test "any other heading is refused" {
  (cell, fault) = each(
    ("Email", HeadingFault.unknown),
    ("[Email", :unknown),
    ("Buses (ordinary) again", :unknown),
    ("[Draft] Buses (ordinary) [2]", :unknown),
    ("Buses (Ordinary)", :unknown_kind),
    ("Buses ( ordinary )", :unknown_kind),
    ("Buses (extraordinary)", :unknown_kind),
    ("Buses (odd (urgent)", :several_kinds),
    ("\u{200b} (ordinary)", :no_title),
  )
  expect refusal("Name,Region,,{cell}") == "D1: the heading \"{cell}\" {fault.reason}"
}

test refusal {
  ""                         => "A1: the sheet is empty, but has to begin with the heading Name"
  "Region,Name"              => "A1: the first heading has to be Name, and not \"Region\""
  "[No.],Name,Region"        => "A1: the first heading has to be Name, and not \"[No.]\""
  "Name,Proxy"               => "row 1: there's no Region column"
  "Name\nAnn"                => "row 1: there's no Region column"
  "Name,Region,name"         => "C1: the heading \"name\" is in A1 too"
  "Name,Region,REGION"       => "C1: the heading \"REGION\" is in B1 too"
  "Name,Proxy,Region,Proxy " => "D1: the heading \"Proxy\" is in B1 too"
}
