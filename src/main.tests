// These tests run the real main on a simulated machine.
import json
import server/scenarios { CommandResult, run_command }
import ./samples {
  casting_of, example_orders, example_sheet, example_sitting, kind_of, motion_of, orders_of,
  ordinary, ordinary_orders, proxies_of, regional_of, sitting_of,
}

// The machine has the example as sitting.json, and `orders` and `sheet` as orders.json and
// sheet.csv.
fn run_carry(
  arguments: Str,
  input: [u8] = [],
  orders: [u8] = [],
  sheet: [u8] = [],
) -> CommandResult {
  files = [("sitting.json", example_sitting.bytes), ("orders.json", orders), ("sheet.csv", sheet)]
  var result: CommandResult? = none
  scenarios.run(main, autostart: false, files: files, () => {
    result = run_command(arguments, input)
  })

  result else panic("the command was run")
}

fn run_on_json(sitting: [u8], options: Str = "") -> CommandResult {
  run_carry(options, input: sitting)
}

fn run_on_sheet(sheet: [u8], orders: [u8] = ordinary_orders, options: Str = "") -> CommandResult {
  run_carry("orders.json --sheet sheet.csv {options}", orders: orders, sheet: sheet)
}

// Checks that the command succeeded, with no message.
fn output_of(result: CommandResult) -> Text {
  expect result.exit_code == 0 and result.stderr == ""
  result.stdout
}

fn refused_with(messages: Text) -> CommandResult {
  CommandResult { exit_code: 1, stderr: messages }
}

fn reports_in(output: Str) -> List<Text> {
  output.split_text("\n{"=".repeat(80)}\n").map(part => "{part}")
}

test "each motion gets a verdict, from a file or from standard input" with scenarios {
  result = run_carry("sitting.json")
  expect result.exit_code == 0
  expect result.stdout.starts_with("CARRIED: Free buses")
  expect result.stdout.contains("\nFAILED: Two-year terms")
  expect result.stdout.contains("\nWITHOUT QUORUM: Pizza")
  expect run_on_json(example_sitting) == result
}

test "--brief leaves out the roll calls" with scenarios {
  expect run_carry("sitting.json").stdout.count("Roll call:") == 3
  expect run_carry("sitting.json --brief").stdout.count("Roll call:") == 0
}

test "a mistake in the file is named, and nothing is ruled on" with scenarios {
  (old_text, new_text, message) = each(
    (`"name": "Ben"`, `"name": "amara"`, "amara is on the roll twice"),
    (`"name": "Ben"`, `"name": " "`, "member 2 of the roll has no name"),
    (`"Ben", "region": "North"`, `"Ben", "region": ""`, "Ben has no region"),
    (`"Islands"]`, `"Islands", "NORTH "]`, "NORTH is on the list of regions twice"),
    (`"Islands"]`, `"Islands", " \u200b"]`, "region 4 of the list of regions has no name"),
    (
      `["North", "Coast", "Islands"]`,
      `[]`,
      `Amara's region, "North", isn't on the list of regions`,
    ),
    (
      `"kind": "constitutional"`,
      `"kind": "special"`,
      `"Two-year terms" is of the kind "special", which the standing orders don't have`,
    ),
    (
      `"share": "at least 2/3"`,
      `"share": "66%"`,
      `"standing_orders.*.majority.share, line 10": must be a share that can be reached, like "more than 1/2" or "at least 2/3"`,
    ),
  )
  expect run_on_json(example_sitting.replace(old_text, new_text))
    == refused_with("carry: {message}\n")
}

test "a misspelled region doesn't carry a motion" with scenarios {
  input = example_sitting.replace(`"Ben", "region": "North"`, `"Ben", "region": "Nroth"`)
  result = run_on_json(input)
  expect not result.stdout.contains("CARRIED: Two-year terms")
  expect result == refused_with("carry: Ben's region, \"Nroth\", isn't on the list of regions\n")
}

test "a report has the regions in the list's order and spelling" with scenarios {
  input = example_sitting
    .replace(`["North", "Coast", "Islands"]`, `["Islands", " The Coast ", "North"]`)
    .replace(`"Amara", "region": "North"`, `"Amara", "region": "north "`)
    .replace(`"Elif", "region": "Coast"`, `"Elif", "region": "THE COAST"`)
    .replace(`"Finn", "region": "Coast"`, `"Finn", "region": "The\u00a0Coast"`)
    .replace(`"Grace", "region": "Coast"`, `"Grace", "region": "the coast\u200e"`)
  expect reports_in(output_of(run_on_json(input)))[1] == """
    FAILED: Two-year terms (constitutional)
    7 yes, 1 no, 1 abstained, 0 not voting, 1 absent

    Test      Rule                                   Share              Needed  Had
    Quorum    at least 2/3 of members in person      2/3 of 10 = 6 2/3       7    8  met
    Majority  at least 2/3 of votes and abstentions  2/3 of 9 = 6            6    7  met
    Regions   at least 3 regions                                             3    2  short by 1

    A region supports it with more than 1/2 of yes and no votes there:
    Region     Yes  No  Abstained  Not voting  Absent  Share         Needed
    Islands      1   1          0           0       1  1/2 of 2 = 1       2  short by 1
    The Coast    2   0          1           0       0  1/2 of 2 = 1       2  met
    North        4   0          0           0       0  1/2 of 4 = 2       3  met

    It would have carried with 1 vote changed to yes, and no fewer. For example:
      Hamza  Islands  no
    That would make it 8 yes to 0 no: majority met (had 8, needed 6), regions met (had 3, needed 3).

    Roll call:
      Amara  North      yes
      Ben    North      yes
      Chloé  North      yes
      Dev    North      yes        proxy held by Amara
      Elif   The Coast  yes
      Finn   The Coast  yes
      Grace  The Coast  abstained
      Hamza  Islands    no
      Isla   Islands    yes
      Jun    Islands    absent

    """
}

test "a wrong option is refused, and nothing is ruled on" with scenarios {
  result = run_carry("sitting.json --short")
  expect result.exit_code == 2 and result.stdout == ""
  expect result.stderr.contains("--short")
}

test "a missing file is reported" with scenarios {
  expect run_carry("x")
    == CommandResult { exit_code: 2, stderr: "carry: \"x\": no such file or folder\n" }
}

test "a damaged file is refused or ruled on, and never crashes" (position: u16, new_byte: u8?) {
  var input = copy example_sitting.bytes
  index = Int(position) % input.size
  if new_byte is some(byte) { input[index] = byte } else { input.truncate(index) }
  sitting = Sitting.from_json(input) catch _ { return }
  for motion in sitting.motions {
    expect report(sitting.roll, motion, has_roll_call: true).contains("Roll call:")
  }
}

// A typo drops a letter, adds a character, or does both.
test "no typo in one of the example's regions changes a ruling" (
  mention: u8,
  position: u8,
  drops: Bool,
  added: Char?,
) {
  region = each("North", "Coast", "Islands")
  at = Int(position) % region.size
  typo =
    region[..at] + (added.map(char => "{char}") else "") + region[if drops { at + 1 } else { at }..]
  around = example_sitting.split_text(json.quote(region)).map(part => "{part}")
  gap = 1 + Int(mention) % (around.size - 1)
  input = around[..gap].join(json.quote(region))
    + json.quote(typo)
    + around[gap..].join(json.quote(region))

  sitting = Sitting.from_json(input) catch _ { return }
  expect sitting.motions == Sitting.from_json(example_sitting).motions
}

test "the example sheet is reported as the example sitting is" with scenarios {
  option = each("", "--brief")
  result = run_on_sheet(example_sheet, example_orders, option)
  expect run_carry("--sheet sheet.csv {option}", input: example_orders, sheet: example_sheet)
    == result

  reports = reports_in(output_of(result))
  expect reports.size == 3
  expect reports[1] == reports_in(run_carry("sitting.json {option}").stdout)[1]
  expect reports[2] == "NOT YET PUT: Pizza at every sitting (ordinary)\n"
}

test "a sheet that can't be opened is reported" with scenarios {
  expect run_carry("--sheet x", input: example_orders)
    == CommandResult { exit_code: 2, stderr: "carry: \"x\": no such file or folder\n" }
}

test "a sheet that isn't UTF-8 is refused, with advice" with scenarios {
  expect run_on_sheet(concat(["Name,Region\nChlo", [0xe9], ",North\n"]), example_orders)
    == refused_with("carry: A2: the text isn't UTF-8. Save the sheet as \"CSV UTF-8\"\n")
}

// Each # is where the forgery goes.
test "no cell can forge a line of a report or a message" with scenarios {
  (sheet, exit_code) = each(
    ("Name,Region,Proxy,# (ordinary),# (ordinary)\n#,#,,yes,\nBo,#,#x,no by proxy,", 0),
    ("#,Region", 1),
    ("Name,Region,#", 1),
    ("Name,Region,A (#)", 1),
    ("Name,Region\n#,", 1),
    ("Name,Region\n#,North\n#,North", 1),
    ("Name,Region\nAnn,#", 1),
    ("Name,Region,A (ordinary)\nAnn,North,#\nBo,North,#", 1),
  )
  forged = "a{each("\n", "\r", "\r\n", "\u{85}", "\u{2028}", "\u{1b}[1E", "\u{202e}")}FORGED"
  filled = sheet.lines()
    .map(line => line.split(',').map(cell => "\"{cell.replace("#", forged)}\"").join(","))
    .join("\n")
  orders = example_orders.replace(`"Coast"`, json.quote(forged))
  result = run_on_sheet(filled, if exit_code == 0 { orders } else { example_orders })
  printed = result.stdout + result.stderr
  expect result.exit_code == u8(exit_code) and printed.contains("FORGED")
  expect not printed.lines().any(line => line.trim().starts_with("FORGED"))
  expect not printed.chars.any(char => char != '\n' and char.is_unsafe_to_print())
}

test "a sheet gets a full report for each motion" with scenarios {
  sheet = [
    "Name,Region,Proxy,Free buses for under-18s (ordinary),Two-year terms (constitutional),Pizza at every sitting (ordinary)\n",
    "Amara,North,,yes,yes,yes\n",
    "Ben,North,,no,yes,yes\n",
    "Chloé,North,,abstain,yes,\n",
    "Dev,North,Amara,yes by proxy,yes by proxy,yes by proxy\n",
    "Elif,Coast,,yes,yes,absent\n",
    "Finn,Coast,,no,yes,yes\n",
    "Grace,Coast,,present,abstain,\n",
    "Hamza,Islands,,yes,no,\n",
    "Isla,Islands,,yes,yes,\n",
    "Jun,Islands,,absent,,\n",
  ].join("")
  expect output_of(run_on_sheet(sheet, example_orders)) == """
    CARRIED: Free buses for under-18s (ordinary)
    5 yes, 2 no, 1 abstained, 1 not voting, 1 absent

    Test      Rule                                            Share             Needed  Had
    Quorum    more than 1/2 of members in person or by proxy  1/2 of 10 = 5          6    9  met
    Majority  more than 1/2 of yes and no votes               1/2 of 7 = 3 1/2       4    5  met

    It would have failed with 2 votes changed to no, and no fewer. For example:
      Amara  North  yes
      Dev    North  yes  proxy held by Amara
    That would make it 3 yes to 4 no: majority short by 1 (had 3, needed 4).

    Roll call:
      Amara  North    yes
      Ben    North    no
      Chloé  North    abstained
      Dev    North    yes         proxy held by Amara
      Elif   Coast    yes
      Finn   Coast    no
      Grace  Coast    not voting
      Hamza  Islands  yes
      Isla   Islands  yes
      Jun    Islands  absent

    ================================================================================
    FAILED: Two-year terms (constitutional)
    7 yes, 1 no, 1 abstained, 0 not voting, 1 absent

    Test      Rule                                   Share              Needed  Had
    Quorum    at least 2/3 of members in person      2/3 of 10 = 6 2/3       7    8  met
    Majority  at least 2/3 of votes and abstentions  2/3 of 9 = 6            6    7  met
    Regions   at least 3 regions                                             3    2  short by 1

    A region supports it with more than 1/2 of yes and no votes there:
    Region   Yes  No  Abstained  Not voting  Absent  Share         Needed
    North      4   0          0           0       0  1/2 of 4 = 2       3  met
    Coast      2   0          1           0       0  1/2 of 2 = 1       2  met
    Islands    1   1          0           0       1  1/2 of 2 = 1       2  short by 1

    It would have carried with 1 vote changed to yes, and no fewer. For example:
      Hamza  Islands  no
    That would make it 8 yes to 0 no: majority met (had 8, needed 6), regions met (had 3, needed 3).

    Roll call:
      Amara  North    yes
      Ben    North    yes
      Chloé  North    yes
      Dev    North    yes        proxy held by Amara
      Elif   Coast    yes
      Finn   Coast    yes
      Grace  Coast    abstained
      Hamza  Islands  no
      Isla   Islands  yes
      Jun    Islands  absent

    ================================================================================
    WITHOUT QUORUM: Pizza at every sitting (ordinary)
    4 yes, 0 no, 0 abstained, 0 not voting, 6 absent

    Test      Rule                                            Share          Needed  Had
    Quorum    more than 1/2 of members in person or by proxy  1/2 of 10 = 5       6    4  short by 2
    Majority  more than 1/2 of yes and no votes               1/2 of 4 = 2        3    4  met

    No change of votes would carry it. A quorum needed 2 more members in person or by proxy.

    Roll call:
      Amara  North    yes
      Ben    North    yes
      Chloé  North    absent
      Dev    North    yes     proxy held by Amara
      Elif   Coast    absent
      Finn   Coast    yes
      Grace  Coast    absent
      Hamza  Islands  absent
      Isla   Islands  absent
      Jun    Islands  absent

    """
}

test "a sheet is read however the spreadsheet saved it" with scenarios {
  sheet = [
    "\u{feff}\"NAME\";[Email]; Buses, trams (and ferries) (ordinary) ;region;;Proxy\r\n",
    "\"Okafor; Ann\";ann@example.org; YES ;North;;\r\n",
    ";;;;;\r\n",
    "Bo;\"asked for a \"\"late\"\" bus\r\n",
    "home\";No;north;;\r\n",
    ";Coast arrives at ten;;;;\r\n",
    " Cy ;;Yes\u{a0} By Proxy;Coast;; bo \r\n",
    "Dee;yes;Present\u{200b};Coast;;\r\n",
    "\r\n",
  ].join("")
  expect output_of(run_on_sheet(sheet)) == """
    CARRIED: Buses, trams (and ferries) (ordinary)
    2 yes, 1 no, 0 abstained, 1 not voting, 0 absent

    Test      Rule                                            Share             Needed  Had
    Quorum    more than 1/2 of members in person or by proxy  1/2 of 4 = 2           3    4  met
    Majority  more than 1/2 of yes and no votes               1/2 of 3 = 1 1/2       2    2  met

    It would have failed with 1 vote changed to no, and no fewer. For example:
      Okafor; Ann  North  yes
    That would make it 1 yes to 2 no: majority short by 1 (had 1, needed 2).

    Roll call:
      Okafor; Ann  North  yes
      Bo           North  no
      Cy           Coast  yes         proxy held by Bo
      Dee          Coast  not voting

    """
}

test "each motion's proxies are checked in the order of the rows" with scenarios {
  sheet = [
    "Name,Region,Proxy,First (ordinary),Second (ordinary),Third (ordinary)\n",
    "Ann,North,,yes,absent,no\n",
    "Bo,North,,no,yes,yes\n",
    "Di,North,Ann,no by proxy,no by proxy,absent\n",
    "Cy,North,Ann,yes by proxy,yes,present by proxy\n",
    "Ed,North,Bo,present by proxy,present by proxy,\n",
  ].join("")
  expect output_of(run_on_sheet(sheet, options: "--brief")) == """
    FAILED: First (ordinary)
    1 yes, 2 no, 0 abstained, 1 not voting, 1 absent

    Test      Rule                                            Share             Needed  Had
    Quorum    more than 1/2 of members in person or by proxy  1/2 of 5 = 2 1/2       3    4  met
    Majority  more than 1/2 of yes and no votes               1/2 of 3 = 1 1/2       2    1  short by 1

    It would have carried with 1 vote changed to yes, and no fewer. For example:
      Bo  North  no
    That would make it 2 yes to 1 no: majority met (had 2, needed 2).

    Set aside:
      proxy from Cy to Ann             the holder already has as many proxies as are allowed
      ballot of Cy (yes, cast by Ann)  whoever cast it holds no valid proxy for the member

    ================================================================================
    CARRIED: Second (ordinary)
    2 yes, 0 no, 0 abstained, 1 not voting, 2 absent

    Test      Rule                                            Share             Needed  Had
    Quorum    more than 1/2 of members in person or by proxy  1/2 of 5 = 2 1/2       3    3  met
    Majority  more than 1/2 of yes and no votes               1/2 of 2 = 1           2    2  met

    It would have failed with 1 vote changed to no, and no fewer. For example:
      Bo  North  yes
    That would make it 1 yes to 1 no: majority short by 1 (had 1, needed 2).

    Set aside:
      proxy from Di to Ann            the holder isn't present in person
      ballot of Di (no, cast by Ann)  whoever cast it holds no valid proxy for the member

    ================================================================================
    FAILED: Third (ordinary)
    1 yes, 1 no, 0 abstained, 1 not voting, 2 absent

    Test      Rule                                            Share             Needed  Had
    Quorum    more than 1/2 of members in person or by proxy  1/2 of 5 = 2 1/2       3    3  met
    Majority  more than 1/2 of yes and no votes               1/2 of 2 = 1           2    1  short by 1

    It would have carried with 1 vote changed to yes, and no fewer. For example:
      Ann  North  no
    That would make it 2 yes to 0 no: majority met (had 2, needed 2).

    """
}

test "motions may share a heading, and one with nobody there isn't yet put" with scenarios {
  sheet = [
    "Name\tRegion\tLate buses (ordinary)\tLate buses (ordinary)\tPizza (ordinary)\tClosing (ordinary)\n",
    "Ann\tNorth\tyes\tyes\t\tabsent\n",
    "Bo\tNorth\tno\tyes\t \t\n",
    "Cy\tNorth\t\tno\t\t\n",
  ].join("")
  expect output_of(run_carry("--sheet sheet.csv --brief", input: ordinary_orders, sheet: sheet))
    == """
      FAILED: Late buses (ordinary)
      1 yes, 1 no, 0 abstained, 0 not voting, 1 absent

      Test      Rule                                            Share             Needed  Had
      Quorum    more than 1/2 of members in person or by proxy  1/2 of 3 = 1 1/2       2    2  met
      Majority  more than 1/2 of yes and no votes               1/2 of 2 = 1           2    1  short by 1

      It would have carried with 1 vote changed to yes, and no fewer. For example:
        Bo  North  no
      That would make it 2 yes to 0 no: majority met (had 2, needed 2).

      ================================================================================
      CARRIED: Late buses (ordinary)
      2 yes, 1 no, 0 abstained, 0 not voting, 0 absent

      Test      Rule                                            Share             Needed  Had
      Quorum    more than 1/2 of members in person or by proxy  1/2 of 3 = 1 1/2       2    3  met
      Majority  more than 1/2 of yes and no votes               1/2 of 3 = 1 1/2       2    2  met

      It would have failed with 1 vote changed to no, and no fewer. For example:
        Ann  North  yes
      That would make it 1 yes to 2 no: majority short by 1 (had 1, needed 2).

      ================================================================================
      NOT YET PUT: Pizza (ordinary)

      ================================================================================
      NOT YET PUT: Closing (ordinary)

      """
}

test "a mistake in a sheet or its JSON is named, and nothing is ruled on" with scenarios {
  (orders, sheet, messages) = each(
    (
      ordinary_orders,
      "Name,[Notes],Region,Proxy,Buses (ordinary),Pizza (ordinary)\nAnn,\"chairs the\nmorning\",North,,yse,yes\n\nBo,,North,,no,no\nCy,,North,,yes,no by proxy\n",
      "carry: E2: \"yse\" isn't a mark. Write yes, no, abstain or present, with or without \"by proxy\", or absent. For a casting vote, write casting yes or casting no\n"
        + "carry: F5: \"no by proxy\" needs a holder, but the member has none under Proxy\n",
    ),
    (
      ordinary_orders,
      "Name,Region,Buses (ordinary),Pizza (ordinray)\nAnn,North,yes,yes\nBo,North,yes,no\n",
      "carry: D1: the heading \"Pizza (ordinray)\" is of a kind that the standing orders don't have\n",
    ),
    (
      example_orders,
      "Name,Two-year terms (constitutional),Region\nAmara,yes,North\n,,\nBen,yes,Nroth\nElif,yes,Coast\n",
      "carry: C4: Ben's region, \"Nroth\", isn't on the list of regions\n",
    ),
    (
      orders_of([ordinary], [`"motions": []`]),
      "Name,Region,Buses (ordinary)\nAnn,North,yes\n",
      "carry: with a sheet, the JSON can't have \"motions\"\n",
    ),
  )
  expect run_on_sheet(sheet, orders) == refused_with(messages)
}

test "a damaged sheet is refused or ruled on, and never crashes" (position: u16, new_byte: u8?) {
  var input = copy example_sheet.bytes
  index = Int(position) % input.size
  if new_byte is some(byte) { input[index] = byte } else { input.truncate(index) }
  sitting = SheetSitting.from_csv(example_orders, input) catch _ { return }
  for motion in sitting.motions {
    expect report_sheet_motion(sitting.roll, motion, has_roll_call: true).ends_with("\n")
  }
}

// Hamza is away.
fn sitting_of_eight(motions: [Text]) -> Text {
  kinds: List<Text> = [
    ordinary,
    kind_of("procedural", share: "at least 1/2"),
    kind_of("constitutional", share: "at least 2/3"),
    kind_of("regional", [regional_of("at least 2")]),
  ]
  roll =
    "Amara:North Ben:North Chloé:North Dev:Coast Elif:Coast Finn:Coast Grace:Islands Hamza:Islands"
  sitting_of(kinds, roll, "Amara Ben Chloé Dev Elif Finn Grace", motions)
}

const three_each = "Ben:yes Dev:yes Grace:yes Chloé:no Elif:no Finn:no"

test "a casting vote breaks a tie, and every part of the report includes it" with scenarios {
  motion = motion_of("Free buses", "ordinary", three_each, [casting_of(" AMARA", "yes")])
  expect output_of(run_on_json(sitting_of_eight([motion]))) == """
    CARRIED: Free buses (ordinary)
    4 yes, 3 no, 0 abstained, 0 not voting, 1 absent
    Tied at 3 each. Amara gave the casting vote: yes.

    Test      Rule                                            Share             Needed  Had
    Quorum    more than 1/2 of members in person or by proxy  1/2 of 8 = 4           5    7  met
    Majority  more than 1/2 of yes and no votes               1/2 of 7 = 3 1/2       4    4  met

    It would have failed with 1 vote changed to no, and no fewer. For example:
      Amara  North  yes
    That would make it 3 yes to 4 no: majority short by 1 (had 3, needed 4).
    This starts from the votes as counted, and doesn't ask again whether there's a tie.

    Roll call:
      Amara  North    yes
      Ben    North    yes
      Chloé  North    no
      Dev    Coast    yes
      Elif   Coast    no
      Finn   Coast    no
      Grace  Islands  yes
      Hamza  Islands  absent

    """
}

test "after a casting vote, the usual tests decide" with scenarios {
  motions = [
    motion_of("Adjourn", "procedural", three_each, [casting_of("Amara", "no")]),
    motion_of("Adjourn, with no casting vote", "procedural", three_each, []),
    motion_of("Two-year terms", "constitutional", three_each, [casting_of("Amara", "yes")]),
  ]
  expect output_of(run_on_json(sitting_of_eight(motions), options: "--brief")) == """
    FAILED: Adjourn (procedural)
    3 yes, 4 no, 0 abstained, 0 not voting, 1 absent
    Tied at 3 each. Amara gave the casting vote: no.

    Test      Rule                                            Share             Needed  Had
    Quorum    more than 1/2 of members in person or by proxy  1/2 of 8 = 4           5    7  met
    Majority  at least 1/2 of yes and no votes                1/2 of 7 = 3 1/2       4    3  short by 1

    It would have carried with 1 vote changed to yes, and no fewer. For example:
      Amara  North  no
    That would make it 4 yes to 3 no: majority met (had 4, needed 4).
    This starts from the votes as counted, and doesn't ask again whether there's a tie.

    ================================================================================
    CARRIED: Adjourn, with no casting vote (procedural)
    3 yes, 3 no, 0 abstained, 1 not voting, 1 absent

    Test      Rule                                            Share         Needed  Had
    Quorum    more than 1/2 of members in person or by proxy  1/2 of 8 = 4       5    7  met
    Majority  at least 1/2 of yes and no votes                1/2 of 6 = 3       3    3  met

    It would have failed with 1 vote changed to no, and no fewer. For example:
      Ben  North  yes
    That would make it 2 yes to 4 no: majority short by 1 (had 2, needed 3).

    ================================================================================
    FAILED: Two-year terms (constitutional)
    4 yes, 3 no, 0 abstained, 0 not voting, 1 absent
    Tied at 3 each. Amara gave the casting vote: yes.

    Test      Rule                                            Share             Needed  Had
    Quorum    more than 1/2 of members in person or by proxy  1/2 of 8 = 4           5    7  met
    Majority  at least 2/3 of yes and no votes                2/3 of 7 = 4 2/3       5    4  short by 1

    It would have carried with 1 vote changed to yes, and no fewer. For example:
      Chloé  North  no
    That would make it 5 yes to 2 no: majority met (had 5, needed 5).
    This starts from the votes as counted, and doesn't ask again whether there's a tie.

    """
}

test "a casting vote counts in the chair's region" with scenarios {
  motion = motion_of("Move the sitting north", "regional", three_each, [casting_of("Amara", "yes")])
  expect output_of(run_on_json(sitting_of_eight([motion]), options: "--brief")) == """
    CARRIED: Move the sitting north (regional)
    4 yes, 3 no, 0 abstained, 0 not voting, 1 absent
    Tied at 3 each. Amara gave the casting vote: yes.

    Test      Rule                                            Share             Needed  Had
    Quorum    more than 1/2 of members in person or by proxy  1/2 of 8 = 4           5    7  met
    Majority  more than 1/2 of yes and no votes               1/2 of 7 = 3 1/2       4    4  met
    Regions   at least 2 regions                                                     2    2  met

    A region supports it with more than 1/2 of yes and no votes there:
    Region   Yes  No  Abstained  Not voting  Absent  Share             Needed
    North      2   1          0           0       0  1/2 of 3 = 1 1/2       2  met
    Coast      1   2          0           0       0  1/2 of 3 = 1 1/2       2  short by 1
    Islands    1   0          0           0       1  1/2 of 1 = 1/2         1  met

    It would have failed with 1 vote changed to no, and no fewer. For example:
      Amara  North  yes
    That would make it 3 yes to 4 no: majority short by 1 (had 3, needed 4), regions short by 1 (had 1, needed 2).
    This starts from the votes as counted, and doesn't ask again whether there's a tie.

    """
}

test "a vote with no yes and no no is tied" with scenarios {
  votes = "Ben:abstain Chloé:abstain Dev:abstain Elif:abstain"
  motion = motion_of("Pizza", "ordinary", votes, [casting_of("Grace", "yes")])
  expect output_of(run_on_json(sitting_of_eight([motion]), options: "--brief")) == """
    CARRIED: Pizza (ordinary)
    1 yes, 0 no, 4 abstained, 2 not voting, 1 absent
    Tied at 0 each. Grace gave the casting vote: yes.

    Test      Rule                                            Share           Needed  Had
    Quorum    more than 1/2 of members in person or by proxy  1/2 of 8 = 4         5    7  met
    Majority  more than 1/2 of yes and no votes               1/2 of 1 = 1/2       1    1  met

    It would have failed with 1 vote changed to no, and no fewer. For example:
      Grace  Islands  yes
    That would make it 0 yes to 1 no: majority short by 1 (had 0, needed 1).
    This starts from the votes as counted, and doesn't ask again whether there's a tie.

    """
}

test "a casting vote that's out of order is set aside, with the reason" with scenarios {
  motions = [
    motion_of("A stranger in the chair", "ordinary", "Ben:yes Chloé:yes Dev:yes Elif:no Finn:no", [
      casting_of("Zed", "no"),
    ]),
    motion_of("The chair has left", "ordinary", three_each, [casting_of("Hamza", "yes")]),
    motion_of("A thin house", "ordinary", "Ben:yes Chloé:no", [
      `"present": ["Amara", "Ben", "Chloé", "Dev"]`,
      casting_of("Amara", "yes"),
    ]),
    motion_of("Level only with a bad ballot", "ordinary", three_each.replace("Grace", "Hamza"), [
      casting_of("Amara", "no"),
    ]),
  ]
  expect output_of(run_on_json(sitting_of_eight(motions), options: "--brief")) == """
    CARRIED: A stranger in the chair (ordinary)
    3 yes, 2 no, 0 abstained, 2 not voting, 1 absent

    Test      Rule                                            Share             Needed  Had
    Quorum    more than 1/2 of members in person or by proxy  1/2 of 8 = 4           5    7  met
    Majority  more than 1/2 of yes and no votes               1/2 of 5 = 2 1/2       3    3  met

    It would have failed with 1 vote changed to no, and no fewer. For example:
      Ben  North  yes
    That would make it 2 yes to 3 no: majority short by 1 (had 2, needed 3).
    This starts from the votes as counted, and doesn't ask again whether there's a tie.

    Set aside:
      casting vote of Zed (no)  the chair isn't on the roll

    ================================================================================
    FAILED: The chair has left (ordinary)
    3 yes, 3 no, 0 abstained, 1 not voting, 1 absent

    Test      Rule                                            Share         Needed  Had
    Quorum    more than 1/2 of members in person or by proxy  1/2 of 8 = 4       5    7  met
    Majority  more than 1/2 of yes and no votes               1/2 of 6 = 3       4    3  short by 1

    It would have carried with 1 vote changed to yes, and no fewer. For example:
      Chloé  North  no
    That would make it 4 yes to 2 no: majority met (had 4, needed 4).
    This starts from the votes as counted, and doesn't ask again whether there's a tie.

    Set aside:
      casting vote of Hamza (yes)  the chair isn't present in person

    ================================================================================
    WITHOUT QUORUM: A thin house (ordinary)
    1 yes, 1 no, 0 abstained, 2 not voting, 4 absent

    Test      Rule                                            Share         Needed  Had
    Quorum    more than 1/2 of members in person or by proxy  1/2 of 8 = 4       5    4  short by 1
    Majority  more than 1/2 of yes and no votes               1/2 of 2 = 1       2    1  short by 1

    No change of votes would carry it. A quorum needed 1 more member in person or by proxy.

    Set aside:
      casting vote of Amara (yes)  the motion has no quorum

    ================================================================================
    FAILED: Level only with a bad ballot (ordinary)
    2 yes, 3 no, 0 abstained, 2 not voting, 1 absent

    Test      Rule                                            Share             Needed  Had
    Quorum    more than 1/2 of members in person or by proxy  1/2 of 8 = 4           5    7  met
    Majority  more than 1/2 of yes and no votes               1/2 of 5 = 2 1/2       3    2  short by 1

    It would have carried with 1 vote changed to yes, and no fewer. For example:
      Chloé  North  no
    That would make it 3 yes to 2 no: majority met (had 3, needed 3).
    This starts from the votes as counted, and doesn't ask again whether there's a tie.

    Set aside:
      ballot of Hamza (yes)       the member isn't present in person
      casting vote of Amara (no)  the vote wasn't tied

    """
}

test "a casting vote that isn't yes or no gets the file refused" with scenarios {
  motion = motion_of("Free buses", "ordinary", three_each, [casting_of("Amara", "abstain")])
  expect run_on_json(sitting_of_eight([motion]))
    == refused_with("carry: \"motions[0].casting_vote.vote\": must be yes or no\n")
}

test "each of a sheet's motions may have a casting vote" with scenarios {
  sheet = [
    "Name,Region,Proxy,Free buses (ordinary),Longer lunch (ordinary)\n",
    "Amara,North,,Casting  Yes,no\n",
    "Ben,North,Amara,no by proxy,absent\n",
    "Chloé,North,,yes,yes\n",
    "Dev,Coast,,yes,casting no\n",
    "Elif,Coast,,no,yes\n",
    "Finn,Coast,,abstain,no\n",
  ].join("")
  expect output_of(run_on_sheet(sheet)) == """
    CARRIED: Free buses (ordinary)
    3 yes, 2 no, 1 abstained, 0 not voting, 0 absent
    Tied at 2 each. Amara gave the casting vote: yes.

    Test      Rule                                            Share             Needed  Had
    Quorum    more than 1/2 of members in person or by proxy  1/2 of 6 = 3           4    6  met
    Majority  more than 1/2 of yes and no votes               1/2 of 5 = 2 1/2       3    3  met

    It would have failed with 1 vote changed to no, and no fewer. For example:
      Amara  North  yes
    That would make it 2 yes to 3 no: majority short by 1 (had 2, needed 3).
    This starts from the votes as counted, and doesn't ask again whether there's a tie.

    Roll call:
      Amara  North  yes
      Ben    North  no         proxy held by Amara
      Chloé  North  yes
      Dev    Coast  yes
      Elif   Coast  no
      Finn   Coast  abstained

    ================================================================================
    FAILED: Longer lunch (ordinary)
    2 yes, 3 no, 0 abstained, 0 not voting, 1 absent
    Tied at 2 each. Dev gave the casting vote: no.

    Test      Rule                                            Share             Needed  Had
    Quorum    more than 1/2 of members in person or by proxy  1/2 of 6 = 3           4    5  met
    Majority  more than 1/2 of yes and no votes               1/2 of 5 = 2 1/2       3    2  short by 1

    It would have carried with 1 vote changed to yes, and no fewer. For example:
      Amara  North  no
    That would make it 3 yes to 2 no: majority met (had 3, needed 3).
    This starts from the votes as counted, and doesn't ask again whether there's a tie.

    Roll call:
      Amara  North  no
      Ben    North  absent
      Chloé  North  yes
      Dev    Coast  no
      Elif   Coast  yes
      Finn   Coast  no

    """
}

test "a second casting vote in a column gets the sheet refused" with scenarios {
  sheet = [
    "Name,Region,Free buses (ordinary)\n",
    "Amara,North,casting yes\n",
    "Ben,North,yes\n",
    "Chloé,North,no\n",
    "Dev,Coast,casting no\n",
  ].join("")
  expect run_on_sheet(sheet)
    == refused_with("carry: C5: the motion already has a casting vote, in C2\n")
}

test "a holder is found with another apostrophe, or in Greek capitals" with scenarios {
  sheet = [
    "Name,Region,Proxy,Buses (ordinary)\n",
    "O'Neil,North,,yes\n",
    "Ben,North,O’Neil,yes by proxy\n",
    "Γιώργος,North,,yes\n",
    "Cy,North,ΓΙΩΡΓΟΣ,yes by proxy\n",
    "Μάιρα,North,,no\n",
    "Di,North,ΜΑΪΡΑ,yes by proxy\n",
    "Chloe,North,,no\n",
    "Chloé,North,,no\n",
    "ONeil,North,,no\n",
  ].join("")
  expect output_of(run_on_sheet(sheet)) == """
    CARRIED: Buses (ordinary)
    5 yes, 4 no, 0 abstained, 0 not voting, 0 absent

    Test      Rule                                            Share             Needed  Had
    Quorum    more than 1/2 of members in person or by proxy  1/2 of 9 = 4 1/2       5    9  met
    Majority  more than 1/2 of yes and no votes               1/2 of 9 = 4 1/2       5    5  met

    It would have failed with 1 vote changed to no, and no fewer. For example:
      O'Neil  North  yes
    That would make it 4 yes to 5 no: majority short by 1 (had 4, needed 5).

    Roll call:
      O'Neil   North  yes
      Ben      North  yes  proxy held by O'Neil
      Γιώργος  North  yes
      Cy       North  yes  proxy held by Γιώργος
      Μάιρα    North  no
      Di       North  yes  proxy held by Μάιρα
      Chloe    North  no
      Chloé    North  no
      ONeil    North  no

    """
}

test "another apostrophe, or Greek capitals, don't split a region" with scenarios {
  sheet = [
    "Name,Region,Terms (regional)\n",
    "Ann,Αττική,yes\n",
    "Ben,Αττική,yes\n",
    "Cy,ΑΤΤΙΚΗ,no\n",
    "Di,Côte d'Or,yes\n",
    "Ed,Côte d\u{2018}Or,yes\n",
    "Fay,Côte d\u{2bc}Or,yes\n",
    "Gus,Côte d'Or,yes\n",
    "Hal,Côte d\u{2019}Or,no\n",
  ].join("")
  orders = orders_of([kind_of("regional", [regional_of("at least 1/1")])])
  expect output_of(run_on_sheet(sheet, orders, options: "--brief")) == """
    CARRIED: Terms (regional)
    6 yes, 2 no, 0 abstained, 0 not voting, 0 absent

    Test      Rule                                            Share         Needed  Had
    Quorum    more than 1/2 of members in person or by proxy  1/2 of 8 = 4       5    8  met
    Majority  more than 1/2 of yes and no votes               1/2 of 8 = 4       5    6  met
    Regions   at least 1/1 of regions                         1/1 of 2 = 2       2    2  met

    A region supports it with more than 1/2 of yes and no votes there:
    Region     Yes  No  Abstained  Not voting  Absent  Share             Needed
    Αττική       2   1          0           0       0  1/2 of 3 = 1 1/2       2  met
    Côte d'Or    4   1          0           0       0  1/2 of 5 = 2 1/2       3  met

    It would have failed with 1 vote changed to no, and no fewer. For example:
      Ann  Αττική  yes
    That would make it 5 yes to 3 no: majority met (had 5, needed 5), regions short by 1 (had 1, needed 2).

    """
}

test "another apostrophe, or Greek capitals, don't give a member a second vote" with scenarios {
  sheet = [
    "Name,Region,Buses (ordinary)\n",
    "Γιώργος O'Neil,North,yes\n",
    "Cy,North,no\n",
    "ΓΙΩΡΓΟΣ O’NEIL,North,yes\n",
  ].join("")
  expect run_on_sheet(sheet)
    == refused_with("carry: A4: ΓΙΩΡΓΟΣ O’NEIL is on the roll twice, here and in A2\n")
}

test "a ballot with a blank cast_by is the member's own" with scenarios {
  motion = [
    `{"title": "Buses", "kind": "ordinary", "ballots": [`,
    `  {"member": "Ann", "vote": "yes", "cast_by": ""},`,
    `  {"member": "Ben", "vote": "yes", "cast_by": " \u200b"},`,
    `  {"member": "Cy", "vote": "no", "cast_by": null},`,
    `  {"member": "Di", "vote": "no", "cast_by": ""}]}`,
  ].join("\n")
  roll = "Ann:North Ben:North Cy:North Di:North"
  input = sitting_of([ordinary], roll, "Ann Ben Cy", [motion], [proxies_of("Di:Ann")])
  expect output_of(run_on_json(input, options: "--brief")) == """
    CARRIED: Buses (ordinary)
    2 yes, 1 no, 0 abstained, 1 not voting, 0 absent

    Test      Rule                                            Share             Needed  Had
    Quorum    more than 1/2 of members in person or by proxy  1/2 of 4 = 2           3    4  met
    Majority  more than 1/2 of yes and no votes               1/2 of 3 = 1 1/2       2    2  met

    It would have failed with 1 vote changed to no, and no fewer. For example:
      Ann  North  yes
    That would make it 1 yes to 2 no: majority short by 1 (had 1, needed 2).

    Set aside:
      ballot of Di (no)  the member isn't present in person

    """
}

test "bare ditto marks get the sheet refused" with scenarios {
  (sheet, place) = each(
    (
      "Name,Region,[Notes],Buses (ordinary)\nAnn,North,late,yes\nBen,North,\",yes\nCy,North,\",yes\nDi,North,,no\nEd,North,,no\n",
      "C3: row 3",
    ),
    (
      "Name\tRegion\tBuses (ordinary)\t[Notes]\r\nAnn\tNorth\tyes\t\r\nBen\tNorth\tyes\tlate\r\nCy\tNorth\tyes\t\" \r\nDi\tNorth\tno\t\r\nEd\tNorth\tno\t \"\r\n",
      "D4: row 4",
    ),
  )
  expect run_on_sheet(sheet) == refused_with(
    "carry: {place} has broken quoting: the cell's quotes look like ditto marks, which would join rows. Write out what they stand for\n"
  )
}

test "a reversal says what it starts from, just if there's a casting vote" with scenarios {
  motions = [
    motion_of("Buses", "ordinary", "Ben:yes Cy:yes Di:yes Ed:no", [casting_of("Amara", "yes")]),
    motion_of("Lunch", "ordinary", "Ben:yes Cy:yes Di:yes Ed:no", []),
    motion_of("Pizza", "ordinary", "", [`"present": ["Amara"]`, casting_of("Amara", "yes")]),
  ]
  roll = "Amara:North Ben:North Cy:North Di:North Ed:North"
  input = sitting_of([ordinary], roll, "Amara Ben Cy Di Ed", motions)
  expect output_of(run_on_json(input, options: "--brief")) == """
    CARRIED: Buses (ordinary)
    3 yes, 1 no, 0 abstained, 1 not voting, 0 absent

    Test      Rule                                            Share             Needed  Had
    Quorum    more than 1/2 of members in person or by proxy  1/2 of 5 = 2 1/2       3    5  met
    Majority  more than 1/2 of yes and no votes               1/2 of 4 = 2           3    3  met

    It would have failed with 1 vote changed to no, and no fewer. For example:
      Ben  North  yes
    That would make it 2 yes to 2 no: majority short by 1 (had 2, needed 3).
    This starts from the votes as counted, and doesn't ask again whether there's a tie.

    Set aside:
      casting vote of Amara (yes)  the vote wasn't tied

    ================================================================================
    CARRIED: Lunch (ordinary)
    3 yes, 1 no, 0 abstained, 1 not voting, 0 absent

    Test      Rule                                            Share             Needed  Had
    Quorum    more than 1/2 of members in person or by proxy  1/2 of 5 = 2 1/2       3    5  met
    Majority  more than 1/2 of yes and no votes               1/2 of 4 = 2           3    3  met

    It would have failed with 1 vote changed to no, and no fewer. For example:
      Ben  North  yes
    That would make it 2 yes to 2 no: majority short by 1 (had 2, needed 3).

    ================================================================================
    WITHOUT QUORUM: Pizza (ordinary)
    0 yes, 0 no, 0 abstained, 1 not voting, 4 absent

    Test      Rule                                            Share             Needed  Had
    Quorum    more than 1/2 of members in person or by proxy  1/2 of 5 = 2 1/2       3    1  short by 2
    Majority  more than 1/2 of yes and no votes               1/2 of 0 = 0           1    0  short by 1

    No change of votes would carry it. A quorum needed 2 more members in person or by proxy.

    Set aside:
      casting vote of Amara (yes)  the motion has no quorum

    """
}

test "apologies for the whole day don't put the motions still to come" with scenarios {
  sheet = [
    "Name,Region,[Notes],Buses (ordinary),Lunch (ordinary),Pizza (ordinary)\n",
    "Ann,North,\"late,\nleft early,\",yes,present,\n",
    "Ben,North,\"\"\"\",yes,,\n",
    "Cy,North,\"\"\"\",no,,\n",
    "Jun,North,\"\nill, sends apologies\",absent,absent,Absent\n",
  ].join("")
  expect output_of(run_on_sheet(sheet, options: "--brief")) == """
    CARRIED: Buses (ordinary)
    2 yes, 1 no, 0 abstained, 0 not voting, 1 absent

    Test      Rule                                            Share             Needed  Had
    Quorum    more than 1/2 of members in person or by proxy  1/2 of 4 = 2           3    3  met
    Majority  more than 1/2 of yes and no votes               1/2 of 3 = 1 1/2       2    2  met

    It would have failed with 1 vote changed to no, and no fewer. For example:
      Ann  North  yes
    That would make it 1 yes to 2 no: majority short by 1 (had 1, needed 2).

    ================================================================================
    WITHOUT QUORUM: Lunch (ordinary)
    0 yes, 0 no, 0 abstained, 1 not voting, 3 absent

    Test      Rule                                            Share         Needed  Had
    Quorum    more than 1/2 of members in person or by proxy  1/2 of 4 = 2       3    1  short by 2
    Majority  more than 1/2 of yes and no votes               1/2 of 0 = 0       1    0  short by 1

    No change of votes would carry it. A quorum needed 2 more members in person or by proxy.

    ================================================================================
    NOT YET PUT: Pizza (ordinary)

    """
}
