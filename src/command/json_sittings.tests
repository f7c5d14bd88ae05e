// Runs the command on sittings that are written as JSON.
import server/scenarios
import ../main { output_of, refused_with, reports_in, run_on_json }
import ../samples {
  example_sitting, five_members, kind_of, motion_of, ordinary, proxies_of, regional_of, sitting_of,
  two_in_person,
}

test "the same votes carry or fail by the base of their majority" with scenarios {
  bases: List<Text> = ["yes_and_no", "yes_no_and_abstain", "present", "membership"]
  kinds = bases.map(base => kind_of(base, share: "at least 2/3", base: base, quorum: two_in_person))
  present = "Ann Bo Cy Di Ed Flo Gus"
  roll = "{present} Hal Ivy Jo Kit".words().map(name => "{name}:North").join(" ")
  ballots = "Ann:yes Bo:yes Cy:yes Di:yes Ed:abstain Flo:no"
  input = sitting_of(kinds, roll, present, bases.map(kind => motion_of("Terms", kind, ballots)))
  expect output_of(run_on_json(input, options: "--brief")) == """
    CARRIED: Terms (yes_and_no)
    4 yes, 1 no, 1 abstained, 1 not voting, 4 absent

    Test      Rule                              Share             Needed  Had
    Quorum    at least 2 members in person                             2    7  met
    Majority  at least 2/3 of yes and no votes  2/3 of 5 = 3 1/3       4    4  met

    It would have failed with 1 vote changed to no, and no fewer. For example:
      Ann  North  yes
    That would make it 3 yes to 2 no: majority short by 1 (had 3, needed 4).

    ================================================================================
    CARRIED: Terms (yes_no_and_abstain)
    4 yes, 1 no, 1 abstained, 1 not voting, 4 absent

    Test      Rule                                   Share         Needed  Had
    Quorum    at least 2 members in person                              2    7  met
    Majority  at least 2/3 of votes and abstentions  2/3 of 6 = 4       4    4  met

    It would have failed with 1 vote changed to no, and no fewer. For example:
      Ann  North  yes
    That would make it 3 yes to 2 no: majority short by 1 (had 3, needed 4).

    ================================================================================
    FAILED: Terms (present)
    4 yes, 1 no, 1 abstained, 1 not voting, 4 absent

    Test      Rule                                          Share             Needed  Had
    Quorum    at least 2 members in person                                         2    7  met
    Majority  at least 2/3 of those present or represented  2/3 of 7 = 4 2/3       5    4  short by 1

    It would have carried with 1 vote changed to yes, and no fewer. For example:
      Flo  North  no
    That would make it 5 yes to 0 no: majority met (had 5, needed 5).

    ================================================================================
    FAILED: Terms (membership)
    4 yes, 1 no, 1 abstained, 1 not voting, 4 absent

    Test      Rule                          Share              Needed  Had
    Quorum    at least 2 members in person                          2    7  met
    Majority  at least 2/3 of all members   2/3 of 11 = 7 1/3       8    4  short by 4

    No change of votes would carry it, even if all those present or represented voted yes.

    """
}

test "a reversal's changes can win a region and the majority at once" with scenarios {
  federal = kind_of("federal", [regional_of("at least 2")], quorum: two_in_person)
  roll = "{five_members} Flo:South Gus:South Hal:Coast Ivy:Coast Jo:Coast Kit:Coast Lee:Islands"
  ballots =
    "Ann:yes Bo:yes Cy:yes Di:no Ed:no Flo:no Gus:no Hal:yes Ivy:no Jo:no Kit:no Lee:abstain"
  motion = motion_of("Votes at 16", "federal", ballots)
  input = sitting_of([federal], roll, "Ann Bo Cy Di Ed Flo Gus Hal Ivy Jo Kit Lee", [motion])
  expect output_of(run_on_json(input, options: "--brief")) == """
    FAILED: Votes at 16 (federal)
    4 yes, 7 no, 1 abstained, 0 not voting, 0 absent

    Test      Rule                               Share              Needed  Had
    Quorum    at least 2 members in person                               2   12  met
    Majority  more than 1/2 of yes and no votes  1/2 of 11 = 5 1/2       6    4  short by 2
    Regions   at least 2 regions                                         2    1  short by 1

    A region supports it with more than 1/2 of yes and no votes there:
    Region   Yes  No  Abstained  Not voting  Absent  Share             Needed
    North      3   0          0           0       0  1/2 of 3 = 1 1/2       2  met
    South      0   4          0           0       0  1/2 of 4 = 2           3  short by 3
    Coast      1   3          0           0       0  1/2 of 4 = 2           3  short by 2
    Islands    0   0          1           0       0  1/2 of 0 = 0           1  short by 1

    It would have carried with 2 votes changed to yes, and no fewer. For example:
      Ivy  Coast  no
      Jo   Coast  no
    That would make it 6 yes to 5 no: majority met (had 6, needed 6), regions met (had 2, needed 2).

    """
}

test "a report has the regions in the list's order and spelling" with scenarios {
  input = example_sitting
    .replace(`["North", "Coast", "Islands"]`, `["Islands", " The Coast ", "North"]`)
    .replace(`"Amara", "region": "North"`, `"Amara", "region": "north "`)
    .replace(`"Elif", "region": "Coast"`, `"Elif", "region": "THE COAST"`)
    .replace(`"Finn", "region": "Coast"`, `"Finn", "region": "The\u00a0Coast"`)
    .replace(`"Grace", "region": "Coast"`, `"Grace", "region": "the coast\u200e"`)
  expect reports_in(output_of(run_on_json(input)))[1] == """
    FAILED: Two-year terms (constitutional)
    7 yes, 1 no, 1 abstained, 0 not voting, 1 absent

    Test      Rule                                   Share              Needed  Had
    Quorum    at least 2/3 of members in person      2/3 of 10 = 6 2/3       7    8  met
    Majority  at least 2/3 of votes and abstentions  2/3 of 9 = 6            6    7  met
    Regions   at least 3 regions                                             3    2  short by 1

    A region supports it with more than 1/2 of yes and no votes there:
    Region     Yes  No  Abstained  Not voting  Absent  Share         Needed
    Islands      1   1          0           0       1  1/2 of 2 = 1       2  short by 1
    The Coast    2   0          1           0       0  1/2 of 2 = 1       2  met
    North        4   0          0           0       0  1/2 of 4 = 2       3  met

    It would have carried with 1 vote changed to yes, and no fewer. For example:
      Hamza  Islands  no
    That would make it 8 yes to 0 no: majority met (had 8, needed 6), regions met (had 3, needed 3).

    Roll call:
      Amara  North      yes
      Ben    North      yes
      Chloé  North      yes
      Dev    North      yes        proxy held by Amara
      Elif   The Coast  yes
      Finn   The Coast  yes
      Grace  The Coast  abstained
      Hamza  Islands    no
      Isla   Islands    yes
      Jun    Islands    absent

    """
}

test "each void proxy is listed with its reason, and the motion is still ruled on" with scenarios {
  local_proxies = `"proxies": {"max_held": 1, "same_region_only": true}`
  kinds = [
    kind_of("ordinary", [local_proxies], quorum: two_in_person),
    kind_of("personal", quorum: two_in_person),
  ]
  proxies = proxies_of("Zed:Di Ed:Zed Ann:Di Bo:Cy Bo:Di Bo:Ann Cy:Ann Ed:Di Ed:Ann")
  motions = [
    motion_of("Buses", "ordinary", "Ann:yes Bo:yes:Ann Di:no Ed:yes:Di"),
    motion_of("Censure", "personal", "Ann:yes Bo:yes:Ann Di:no", [proxies_of("Bo:Ann")]),
  ]
  input = sitting_of(kinds, five_members, "Ann Di Zed", motions, [proxies])
  expect output_of(run_on_json(input)) == """
    CARRIED: Buses (ordinary)
    3 yes, 1 no, 0 abstained, 0 not voting, 1 absent

    Test      Rule                               Share         Needed  Had
    Quorum    at least 2 members in person                          2    2  met
    Majority  more than 1/2 of yes and no votes  1/2 of 4 = 2       3    3  met

    It would have failed with 1 vote changed to no, and no fewer. For example:
      Ann  North  yes
    That would make it 2 yes to 2 no: majority short by 1 (had 2, needed 3).

    Set aside:
      attendance of Zed     the name isn't on the roll
      proxy from Zed to Di  the member isn't on the roll
      proxy from Ed to Zed  the holder isn't on the roll
      proxy from Ann to Di  the member is present in person
      proxy from Bo to Cy   the holder isn't present in person
      proxy from Bo to Di   the holder is from another region
      proxy from Cy to Ann  the holder already has as many proxies as are allowed
      proxy from Ed to Ann  an earlier proxy of the member's stands

    Roll call:
      Ann  North  yes
      Bo   North  yes     proxy held by Ann
      Cy   North  absent
      Di   South  no
      Ed   South  yes     proxy held by Di

    ================================================================================
    FAILED: Censure (personal)
    1 yes, 1 no, 0 abstained, 0 not voting, 3 absent

    Test      Rule                               Share         Needed  Had
    Quorum    at least 2 members in person                          2    2  met
    Majority  more than 1/2 of yes and no votes  1/2 of 2 = 1       2    1  short by 1

    It would have carried with 1 vote changed to yes, and no fewer. For example:
      Di  South  no
    That would make it 2 yes to 0 no: majority met (had 2, needed 2).

    Set aside:
      attendance of Zed                the name isn't on the roll
      proxy from Bo to Ann             proxies aren't allowed on this kind of motion
      ballot of Bo (yes, cast by Ann)  whoever cast it holds no valid proxy for the member

    Roll call:
      Ann  North  yes
      Bo   North  absent
      Cy   North  absent
      Di   South  no
      Ed   South  absent

    """
}

test "a member's ballots count once if they agree, and not at all if they don't" with scenarios {
  kind = kind_of("ordinary", quorum: two_in_person)
  motion =
    motion_of("Buses", "ordinary", "Ann:yes ANN:yes Bo:no Bo:yes Cy:no:Di Cy:yes Di:no Zed:no")
  input = sitting_of([kind], five_members, "Ann Bo Cy Di ann", [motion])
  expect output_of(run_on_json(input)) == """
    CARRIED: Buses (ordinary)
    2 yes, 1 no, 0 abstained, 1 not voting, 1 absent

    Test      Rule                               Share             Needed  Had
    Quorum    at least 2 members in person                              2    4  met
    Majority  more than 1/2 of yes and no votes  1/2 of 3 = 1 1/2       2    2  met

    It would have failed with 1 vote changed to no, and no fewer. For example:
      Ann  North  yes
    That would make it 1 yes to 2 no: majority short by 1 (had 1, needed 2).

    Set aside:
      ballot of ANN (yes)            the member's vote is already counted
      ballot of Bo (no)              the member's ballots disagree, so none of them counts
      ballot of Bo (yes)             the member's ballots disagree, so none of them counts
      ballot of Cy (no, cast by Di)  whoever cast it holds no valid proxy for the member
      ballot of Zed (no)             the member isn't on the roll

    Roll call:
      Ann  North  yes
      Bo   North  not voting
      Cy   North  yes
      Di   South  no
      Ed   South  absent

    """
}

test "a ballot with a blank cast_by is the member's own" with scenarios {
  motion = [
    `{"title": "Buses", "kind": "ordinary", "ballots": [`,
    `  {"member": "Ann", "vote": "yes", "cast_by": ""},`,
    `  {"member": "Ben", "vote": "yes", "cast_by": " \u200b"},`,
    `  {"member": "Cy", "vote": "no", "cast_by": null},`,
    `  {"member": "Di", "vote": "no", "cast_by": ""}]}`,
  ].join("\n")
  roll = "Ann:North Ben:North Cy:North Di:North"
  input = sitting_of([ordinary], roll, "Ann Ben Cy", [motion], [proxies_of("Di:Ann")])
  expect output_of(run_on_json(input, options: "--brief")) == """
    CARRIED: Buses (ordinary)
    2 yes, 1 no, 0 abstained, 1 not voting, 0 absent

    Test      Rule                                            Share             Needed  Had
    Quorum    more than 1/2 of members in person or by proxy  1/2 of 4 = 2           3    4  met
    Majority  more than 1/2 of yes and no votes               1/2 of 3 = 1 1/2       2    2  met

    It would have failed with 1 vote changed to no, and no fewer. For example:
      Ann  North  yes
    That would make it 1 yes to 2 no: majority short by 1 (had 1, needed 2).

    Set aside:
      ballot of Di (no)  the member isn't present in person

    """
}

test "a mistake in the file is named, and nothing is ruled on" with scenarios {
  (old_text, new_text, message) = each(
    (`"name": "Ben"`, `"name": "amara"`, "amara is on the roll twice"),
    (`"name": "Ben"`, `"name": " "`, "member 2 of the roll has no name"),
    (`"Ben", "region": "North"`, `"Ben", "region": ""`, "Ben has no region"),
    (`"Islands"]`, `"Islands", "NORTH "]`, "NORTH is on the list of regions twice"),
    (`"Islands"]`, `"Islands", " \u200b"]`, "region 4 of the list of regions has no name"),
    (
      `["North", "Coast", "Islands"]`,
      `[]`,
      `Amara's region, "North", isn't on the list of regions`,
    ),
    (
      `"kind": "constitutional"`,
      `"kind": "special"`,
      `"Two-year terms" is of the kind "special", which the standing orders don't have`,
    ),
    (
      `"share": "at least 2/3"`,
      `"share": "66%"`,
      `"standing_orders.*.majority.share, line 10": must be a share that can be reached, like "more than 1/2" or "at least 2/3"`,
    ),
  )
  expect run_on_json(example_sitting.replace(old_text, new_text))
    == refused_with("carry: {message}\n")
}

test "a misspelled requirement doesn't carry a motion" with scenarios {
  misspelled = regional_of("at least 2").replace("regional", "regonal")
  federal = kind_of("federal", [misspelled], quorum: two_in_person)
  motion = motion_of("Votes at 16", "federal", "Ann:yes Bo:yes")
  result = run_on_json(sitting_of([federal], five_members, "Ann Bo", [motion]))
  expect result.exit_code == 1 and result.stdout == ""
}

test "a misspelled region doesn't carry a motion" with scenarios {
  input = example_sitting.replace(`"Ben", "region": "North"`, `"Ben", "region": "Nroth"`)
  result = run_on_json(input)
  expect not result.stdout.contains("CARRIED: Two-year terms")
  expect result == refused_with("carry: Ben's region, \"Nroth\", isn't on the list of regions\n")
}
