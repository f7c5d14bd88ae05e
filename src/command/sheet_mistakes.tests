// Runs the command on sheets that have a mistake or a forgery in them.
import json
import server/scenarios
import ../main { refused_with, run_on_sheet }
import ../samples { example_orders, orders_of, ordinary, ordinary_orders }

test "a mistake in a sheet or its JSON is named, and nothing is ruled on" with scenarios {
  (orders, sheet, messages) = each(
    (
      ordinary_orders,
      "Name,[Notes],Region,Proxy,Buses (ordinary),Pizza (ordinary)\nAnn,\"chairs the\nmorning\",North,,yse,yes\n\nBo,,North,,no,no\nCy,,North,,yes,no by proxy\n",
      "carry: E2: \"yse\" isn't a mark. Write yes, no, abstain or present, with or without \"by proxy\", or absent. For a casting vote, write casting yes or casting no\n"
        + "carry: F5: \"no by proxy\" needs a holder, but the member has none under Proxy\n",
    ),
    (
      ordinary_orders,
      "Name,Region,Buses (ordinary),Pizza (ordinray)\nAnn,North,yes,yes\nBo,North,yes,no\n",
      "carry: D1: the heading \"Pizza (ordinray)\" is of a kind that the standing orders don't have\n",
    ),
    (
      example_orders,
      "Name,Two-year terms (constitutional),Region\nAmara,yes,North\n,,\nBen,yes,Nroth\nElif,yes,Coast\n",
      "carry: C4: Ben's region, \"Nroth\", isn't on the list of regions\n",
    ),
    (
      orders_of([ordinary], [`"motions": []`]),
      "Name,Region,Buses (ordinary)\nAnn,North,yes\n",
      "carry: with a sheet, the JSON can't have \"motions\"\n",
    ),
  )
  expect run_on_sheet(sheet, orders) == refused_with(messages)
}

test "a sheet that isn't UTF-8 is refused, with advice" with scenarios {
  expect run_on_sheet(concat(["Name,Region\nChlo", [0xe9], ",North\n"]), example_orders)
    == refused_with("carry: A2: the text isn't UTF-8. Save the sheet as \"CSV UTF-8\"\n")
}

test "bare ditto marks get the sheet refused" with scenarios {
  (sheet, place) = each(
    (
      "Name,Region,[Notes],Buses (ordinary)\nAnn,North,late,yes\nBen,North,\",yes\nCy,North,\",yes\nDi,North,,no\nEd,North,,no\n",
      "C3: row 3",
    ),
    (
      "Name\tRegion\tBuses (ordinary)\t[Notes]\r\nAnn\tNorth\tyes\t\r\nBen\tNorth\tyes\tlate\r\nCy\tNorth\tyes\t\" \r\nDi\tNorth\tno\t\r\nEd\tNorth\tno\t \"\r\n",
      "D4: row 4",
    ),
  )
  expect run_on_sheet(sheet) == refused_with(
    "carry: {place} has broken quoting: the cell's quotes look like ditto marks, which would join rows. Write out what they stand for\n"
  )
}

// Each # is where the forgery goes.
test "no cell can forge a line of a report or a message" with scenarios {
  (sheet, exit_code) = each(
    ("Name,Region,Proxy,# (ordinary),# (ordinary)\n#,#,,yes,\nBo,#,#x,no by proxy,", 0),
    ("#,Region", 1),
    ("Name,Region,#", 1),
    ("Name,Region,A (#)", 1),
    ("Name,Region\n#,", 1),
    ("Name,Region\n#,North\n#,North", 1),
    ("Name,Region\nAnn,#", 1),
    ("Name,Region,A (ordinary)\nAnn,North,#\nBo,North,#", 1),
  )
  forged = "a{each("\n", "\r", "\r\n", "\u{85}", "\u{2028}", "\u{1b}[1E", "\u{202e}")}FORGED"
  filled = sheet.lines()
    .map(line => line.split(',').map(cell => "\"{cell.replace("#", forged)}\"").join(","))
    .join("\n")
  orders = example_orders.replace(`"Coast"`, json.quote(forged))
  result = run_on_sheet(filled, if exit_code == 0 { orders } else { example_orders })
  printed = result.stdout + result.stderr
  expect result.exit_code == u8(exit_code) and printed.contains("FORGED")
  expect not printed.lines().any(line => line.trim().starts_with("FORGED"))
  expect not printed.chars.any(char => char != '\n' and char.is_unsafe_to_print())
}
