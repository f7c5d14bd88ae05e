// Runs the command on sittings that are written as JSON.
import server/scenarios
import ../main { output_of, refused_with, reports_in, run_on_json }
import ../samples { example_sitting, ordinary, proxies_of, sitting_of }

test "a report has the regions in the list's order and spelling" with scenarios {
  input = example_sitting
    .replace(`["North", "Coast", "Islands"]`, `["Islands", " The Coast ", "North"]`)
    .replace(`"Amara", "region": "North"`, `"Amara", "region": "north "`)
    .replace(`"Elif", "region": "Coast"`, `"Elif", "region": "THE COAST"`)
    .replace(`"Finn", "region": "Coast"`, `"Finn", "region": "The\u00a0Coast"`)
    .replace(`"Grace", "region": "Coast"`, `"Grace", "region": "the coast\u200e"`)
  expect reports_in(output_of(run_on_json(input)))[1] == """
    FAILED: Two-year terms (constitutional)
    7 yes, 1 no, 1 abstained, 0 not voting, 1 absent

    Test      Rule                                   Share              Needed  Had
    Quorum    at least 2/3 of members in person      2/3 of 10 = 6 2/3       7    8  met
    Majority  at least 2/3 of votes and abstentions  2/3 of 9 = 6            6    7  met
    Regions   at least 3 regions                                             3    2  short by 1

    A region supports it with more than 1/2 of yes and no votes there:
    Region     Yes  No  Abstained  Not voting  Absent  Share         Needed
    Islands      1   1          0           0       1  1/2 of 2 = 1       2  short by 1
    The Coast    2   0          1           0       0  1/2 of 2 = 1       2  met
    North        4   0          0           0       0  1/2 of 4 = 2       3  met

    It would have carried with 1 vote changed to yes, and no fewer. For example:
      Hamza  Islands  no
    That would make it 8 yes to 0 no: majority met (had 8, needed 6), regions met (had 3, needed 3).

    Roll call:
      Amara  North      yes
      Ben    North      yes
      Chloé  North      yes
      Dev    North      yes        proxy held by Amara
      Elif   The Coast  yes
      Finn   The Coast  yes
      Grace  The Coast  abstained
      Hamza  Islands    no
      Isla   Islands    yes
      Jun    Islands    absent

    """
}

test "a ballot with a blank cast_by is the member's own" with scenarios {
  motion = [
    `{"title": "Buses", "kind": "ordinary", "ballots": [`,
    `  {"member": "Ann", "vote": "yes", "cast_by": ""},`,
    `  {"member": "Ben", "vote": "yes", "cast_by": " \u200b"},`,
    `  {"member": "Cy", "vote": "no", "cast_by": null},`,
    `  {"member": "Di", "vote": "no", "cast_by": ""}]}`,
  ].join("\n")
  roll = "Ann:North Ben:North Cy:North Di:North"
  input = sitting_of([ordinary], roll, "Ann Ben Cy", [motion], [proxies_of("Di:Ann")])
  expect output_of(run_on_json(input, options: "--brief")) == """
    CARRIED: Buses (ordinary)
    2 yes, 1 no, 0 abstained, 1 not voting, 0 absent

    Test      Rule                                            Share             Needed  Had
    Quorum    more than 1/2 of members in person or by proxy  1/2 of 4 = 2           3    4  met
    Majority  more than 1/2 of yes and no votes               1/2 of 3 = 1 1/2       2    2  met

    It would have failed with 1 vote changed to no, and no fewer. For example:
      Ann  North  yes
    That would make it 1 yes to 2 no: majority short by 1 (had 1, needed 2).

    Set aside:
      ballot of Di (no)  the member isn't present in person

    """
}

test "a mistake in the file is named, and nothing is ruled on" with scenarios {
  (old_text, new_text, message) = each(
    (`"name": "Ben"`, `"name": "amara"`, "amara is on the roll twice"),
    (`"name": "Ben"`, `"name": " "`, "member 2 of the roll has no name"),
    (`"Ben", "region": "North"`, `"Ben", "region": ""`, "Ben has no region"),
    (`"Islands"]`, `"Islands", "NORTH "]`, "NORTH is on the list of regions twice"),
    (`"Islands"]`, `"Islands", " \u200b"]`, "region 4 of the list of regions has no name"),
    (
      `["North", "Coast", "Islands"]`,
      `[]`,
      `Amara's region, "North", isn't on the list of regions`,
    ),
    (
      `"kind": "constitutional"`,
      `"kind": "special"`,
      `"Two-year terms" is of the kind "special", which the standing orders don't have`,
    ),
    (
      `"share": "at least 2/3"`,
      `"share": "66%"`,
      `"standing_orders.*.majority.share, line 10": must be a share that can be reached, like "more than 1/2" or "at least 2/3"`,
    ),
  )
  expect run_on_json(example_sitting.replace(old_text, new_text))
    == refused_with("carry: {message}\n")
}

test "a misspelled region doesn't carry a motion" with scenarios {
  input = example_sitting.replace(`"Ben", "region": "North"`, `"Ben", "region": "Nroth"`)
  result = run_on_json(input)
  expect not result.stdout.contains("CARRIED: Two-year terms")
  expect result == refused_with("carry: Ben's region, \"Nroth\", isn't on the list of regions\n")
}
