// Runs the command on motions that have a casting vote, as JSON and in sheets.
import server/scenarios
import ../main { output_of, refused_with, run_on_json, run_on_sheet }
import ../samples {
  casting_of, five_members, kind_of, motion_of, one_proxy_each, orders_of, ordinary, regional_of,
  sitting_of, two_in_person,
}

const three_each = "Ben:yes Dev:yes Grace:yes Chloé:no Elif:no Finn:no"

// Hamza is away.
fn sitting_of_eight(motions: [Text]) -> Text {
  kinds: List<Text> = [
    ordinary,
    kind_of("procedural", share: "at least 1/2"),
    kind_of("constitutional", share: "at least 2/3"),
    kind_of("regional", [regional_of("at least 2")]),
  ]
  roll =
    "Amara:North Ben:North Chloé:North Dev:Coast Elif:Coast Finn:Coast Grace:Islands Hamza:Islands"
  sitting_of(kinds, roll, "Amara Ben Chloé Dev Elif Finn Grace", motions)
}

test "a casting vote breaks a tie, and every part of the report includes it" with scenarios {
  motion = motion_of("Free buses", "ordinary", three_each, [casting_of(" AMARA", "yes")])
  expect output_of(run_on_json(sitting_of_eight([motion]))) == """
    CARRIED: Free buses (ordinary)
    4 yes, 3 no, 0 abstained, 0 not voting, 1 absent
    Tied at 3 each. Amara gave the casting vote: yes.

    Test      Rule                                            Share             Needed  Had
    Quorum    more than 1/2 of members in person or by proxy  1/2 of 8 = 4           5    7  met
    Majority  more than 1/2 of yes and no votes               1/2 of 7 = 3 1/2       4    4  met

    It would have failed with 1 vote changed to no, and no fewer. For example:
      Amara  North  yes
    That would make it 3 yes to 4 no: majority short by 1 (had 3, needed 4).
    This starts from the votes as counted, and doesn't ask again whether there's a tie.

    Roll call:
      Amara  North    yes
      Ben    North    yes
      Chloé  North    no
      Dev    Coast    yes
      Elif   Coast    no
      Finn   Coast    no
      Grace  Islands  yes
      Hamza  Islands  absent

    """
}

test "after a casting vote, the usual tests decide" with scenarios {
  motions = [
    motion_of("Adjourn", "procedural", three_each, [casting_of("Amara", "no")]),
    motion_of("Adjourn, with no casting vote", "procedural", three_each, []),
    motion_of("Two-year terms", "constitutional", three_each, [casting_of("Amara", "yes")]),
  ]
  expect output_of(run_on_json(sitting_of_eight(motions), options: "--brief")) == """
    FAILED: Adjourn (procedural)
    3 yes, 4 no, 0 abstained, 0 not voting, 1 absent
    Tied at 3 each. Amara gave the casting vote: no.

    Test      Rule                                            Share             Needed  Had
    Quorum    more than 1/2 of members in person or by proxy  1/2 of 8 = 4           5    7  met
    Majority  at least 1/2 of yes and no votes                1/2 of 7 = 3 1/2       4    3  short by 1

    It would have carried with 1 vote changed to yes, and no fewer. For example:
      Amara  North  no
    That would make it 4 yes to 3 no: majority met (had 4, needed 4).
    This starts from the votes as counted, and doesn't ask again whether there's a tie.

    ================================================================================
    CARRIED: Adjourn, with no casting vote (procedural)
    3 yes, 3 no, 0 abstained, 1 not voting, 1 absent

    Test      Rule                                            Share         Needed  Had
    Quorum    more than 1/2 of members in person or by proxy  1/2 of 8 = 4       5    7  met
    Majority  at least 1/2 of yes and no votes                1/2 of 6 = 3       3    3  met

    It would have failed with 1 vote changed to no, and no fewer. For example:
      Ben  North  yes
    That would make it 2 yes to 4 no: majority short by 1 (had 2, needed 3).

    ================================================================================
    FAILED: Two-year terms (constitutional)
    4 yes, 3 no, 0 abstained, 0 not voting, 1 absent
    Tied at 3 each. Amara gave the casting vote: yes.

    Test      Rule                                            Share             Needed  Had
    Quorum    more than 1/2 of members in person or by proxy  1/2 of 8 = 4           5    7  met
    Majority  at least 2/3 of yes and no votes                2/3 of 7 = 4 2/3       5    4  short by 1

    It would have carried with 1 vote changed to yes, and no fewer. For example:
      Chloé  North  no
    That would make it 5 yes to 2 no: majority met (had 5, needed 5).
    This starts from the votes as counted, and doesn't ask again whether there's a tie.

    """
}

test "a casting vote counts in the chair's region" with scenarios {
  motion = motion_of("Move the sitting north", "regional", three_each, [casting_of("Amara", "yes")])
  expect output_of(run_on_json(sitting_of_eight([motion]), options: "--brief")) == """
    CARRIED: Move the sitting north (regional)
    4 yes, 3 no, 0 abstained, 0 not voting, 1 absent
    Tied at 3 each. Amara gave the casting vote: yes.

    Test      Rule                                            Share             Needed  Had
    Quorum    more than 1/2 of members in person or by proxy  1/2 of 8 = 4           5    7  met
    Majority  more than 1/2 of yes and no votes               1/2 of 7 = 3 1/2       4    4  met
    Regions   at least 2 regions                                                     2    2  met

    A region supports it with more than 1/2 of yes and no votes there:
    Region   Yes  No  Abstained  Not voting  Absent  Share             Needed
    North      2   1          0           0       0  1/2 of 3 = 1 1/2       2  met
    Coast      1   2          0           0       0  1/2 of 3 = 1 1/2       2  short by 1
    Islands    1   0          0           0       1  1/2 of 1 = 1/2         1  met

    It would have failed with 1 vote changed to no, and no fewer. For example:
      Amara  North  yes
    That would make it 3 yes to 4 no: majority short by 1 (had 3, needed 4), regions short by 1 (had 1, needed 2).
    This starts from the votes as counted, and doesn't ask again whether there's a tie.

    """
}

test "a vote with no yes and no no is tied" with scenarios {
  votes = "Ben:abstain Chloé:abstain Dev:abstain Elif:abstain"
  motion = motion_of("Pizza", "ordinary", votes, [casting_of("Grace", "yes")])
  expect output_of(run_on_json(sitting_of_eight([motion]), options: "--brief")) == """
    CARRIED: Pizza (ordinary)
    1 yes, 0 no, 4 abstained, 2 not voting, 1 absent
    Tied at 0 each. Grace gave the casting vote: yes.

    Test      Rule                                            Share           Needed  Had
    Quorum    more than 1/2 of members in person or by proxy  1/2 of 8 = 4         5    7  met
    Majority  more than 1/2 of yes and no votes               1/2 of 1 = 1/2       1    1  met

    It would have failed with 1 vote changed to no, and no fewer. For example:
      Grace  Islands  yes
    That would make it 0 yes to 1 no: majority short by 1 (had 0, needed 1).
    This starts from the votes as counted, and doesn't ask again whether there's a tie.

    """
}

test "a casting vote that's out of order is set aside, with the reason" with scenarios {
  motions = [
    motion_of("A stranger in the chair", "ordinary", "Ben:yes Chloé:yes Dev:yes Elif:no Finn:no", [
      casting_of("Zed", "no"),
    ]),
    motion_of("The chair has left", "ordinary", three_each, [casting_of("Hamza", "yes")]),
    motion_of("A thin house", "ordinary", "Ben:yes Chloé:no", [
      `"present": ["Amara", "Ben", "Chloé", "Dev"]`,
      casting_of("Amara", "yes"),
    ]),
    motion_of("Level only with a bad ballot", "ordinary", three_each.replace("Grace", "Hamza"), [
      casting_of("Amara", "no"),
    ]),
  ]
  expect output_of(run_on_json(sitting_of_eight(motions), options: "--brief")) == """
    CARRIED: A stranger in the chair (ordinary)
    3 yes, 2 no, 0 abstained, 2 not voting, 1 absent

    Test      Rule                                            Share             Needed  Had
    Quorum    more than 1/2 of members in person or by proxy  1/2 of 8 = 4           5    7  met
    Majority  more than 1/2 of yes and no votes               1/2 of 5 = 2 1/2       3    3  met

    It would have failed with 1 vote changed to no, and no fewer. For example:
      Ben  North  yes
    That would make it 2 yes to 3 no: majority short by 1 (had 2, needed 3).
    This starts from the votes as counted, and doesn't ask again whether there's a tie.

    Set aside:
      casting vote of Zed (no)  the chair isn't on the roll

    ================================================================================
    FAILED: The chair has left (ordinary)
    3 yes, 3 no, 0 abstained, 1 not voting, 1 absent

    Test      Rule                                            Share         Needed  Had
    Quorum    more than 1/2 of members in person or by proxy  1/2 of 8 = 4       5    7  met
    Majority  more than 1/2 of yes and no votes               1/2 of 6 = 3       4    3  short by 1

    It would have carried with 1 vote changed to yes, and no fewer. For example:
      Chloé  North  no
    That would make it 4 yes to 2 no: majority met (had 4, needed 4).
    This starts from the votes as counted, and doesn't ask again whether there's a tie.

    Set aside:
      casting vote of Hamza (yes)  the chair isn't present in person

    ================================================================================
    WITHOUT QUORUM: A thin house (ordinary)
    1 yes, 1 no, 0 abstained, 2 not voting, 4 absent

    Test      Rule                                            Share         Needed  Had
    Quorum    more than 1/2 of members in person or by proxy  1/2 of 8 = 4       5    4  short by 1
    Majority  more than 1/2 of yes and no votes               1/2 of 2 = 1       2    1  short by 1

    No change of votes would carry it. A quorum needed 1 more member in person or by proxy.

    Set aside:
      casting vote of Amara (yes)  the motion has no quorum

    ================================================================================
    FAILED: Level only with a bad ballot (ordinary)
    2 yes, 3 no, 0 abstained, 2 not voting, 1 absent

    Test      Rule                                            Share             Needed  Had
    Quorum    more than 1/2 of members in person or by proxy  1/2 of 8 = 4           5    7  met
    Majority  more than 1/2 of yes and no votes               1/2 of 5 = 2 1/2       3    2  short by 1

    It would have carried with 1 vote changed to yes, and no fewer. For example:
      Chloé  North  no
    That would make it 3 yes to 2 no: majority met (had 3, needed 3).
    This starts from the votes as counted, and doesn't ask again whether there's a tie.

    Set aside:
      ballot of Hamza (yes)       the member isn't present in person
      casting vote of Amara (no)  the vote wasn't tied

    """
}

test "a chair's abstention stops their casting vote, but spoiled ballots don't" with scenarios {
  kind = kind_of("ordinary", quorum: two_in_person)
  motions = [
    motion_of("Buses", "ordinary", "Ann:abstain Bo:yes Cy:no", [casting_of("ann", "yes")]),
    motion_of("Lunch", "ordinary", "Ann:yes Ann:no Bo:yes Cy:no", [casting_of("ann", "yes")]),
  ]
  input = sitting_of([kind], five_members, "Ann Bo Cy", motions)
  expect output_of(run_on_json(input, options: "--brief")) == """
    FAILED: Buses (ordinary)
    1 yes, 1 no, 1 abstained, 0 not voting, 2 absent

    Test      Rule                               Share         Needed  Had
    Quorum    at least 2 members in person                          2    3  met
    Majority  more than 1/2 of yes and no votes  1/2 of 2 = 1       2    1  short by 1

    It would have carried with 1 vote changed to yes, and no fewer. For example:
      Cy  North  no
    That would make it 2 yes to 0 no: majority met (had 2, needed 2).
    This starts from the votes as counted, and doesn't ask again whether there's a tie.

    Set aside:
      casting vote of ann (yes)  the chair has already voted

    ================================================================================
    CARRIED: Lunch (ordinary)
    2 yes, 1 no, 0 abstained, 0 not voting, 2 absent
    Tied at 1 each. Ann gave the casting vote: yes.

    Test      Rule                               Share             Needed  Had
    Quorum    at least 2 members in person                              2    3  met
    Majority  more than 1/2 of yes and no votes  1/2 of 3 = 1 1/2       2    2  met

    It would have failed with 1 vote changed to no, and no fewer. For example:
      Ann  North  yes
    That would make it 1 yes to 2 no: majority short by 1 (had 1, needed 2).
    This starts from the votes as counted, and doesn't ask again whether there's a tie.

    Set aside:
      ballot of Ann (yes)  the member's ballots disagree, so none of them counts
      ballot of Ann (no)   the member's ballots disagree, so none of them counts

    """
}

test "a reversal says what it starts from, just if there's a casting vote" with scenarios {
  motions = [
    motion_of("Buses", "ordinary", "Ben:yes Cy:yes Di:yes Ed:no", [casting_of("Amara", "yes")]),
    motion_of("Lunch", "ordinary", "Ben:yes Cy:yes Di:yes Ed:no", []),
    motion_of("Pizza", "ordinary", "", [`"present": ["Amara"]`, casting_of("Amara", "yes")]),
  ]
  roll = "Amara:North Ben:North Cy:North Di:North Ed:North"
  input = sitting_of([ordinary], roll, "Amara Ben Cy Di Ed", motions)
  expect output_of(run_on_json(input, options: "--brief")) == """
    CARRIED: Buses (ordinary)
    3 yes, 1 no, 0 abstained, 1 not voting, 0 absent

    Test      Rule                                            Share             Needed  Had
    Quorum    more than 1/2 of members in person or by proxy  1/2 of 5 = 2 1/2       3    5  met
    Majority  more than 1/2 of yes and no votes               1/2 of 4 = 2           3    3  met

    It would have failed with 1 vote changed to no, and no fewer. For example:
      Ben  North  yes
    That would make it 2 yes to 2 no: majority short by 1 (had 2, needed 3).
    This starts from the votes as counted, and doesn't ask again whether there's a tie.

    Set aside:
      casting vote of Amara (yes)  the vote wasn't tied

    ================================================================================
    CARRIED: Lunch (ordinary)
    3 yes, 1 no, 0 abstained, 1 not voting, 0 absent

    Test      Rule                                            Share             Needed  Had
    Quorum    more than 1/2 of members in person or by proxy  1/2 of 5 = 2 1/2       3    5  met
    Majority  more than 1/2 of yes and no votes               1/2 of 4 = 2           3    3  met

    It would have failed with 1 vote changed to no, and no fewer. For example:
      Ben  North  yes
    That would make it 2 yes to 2 no: majority short by 1 (had 2, needed 3).

    ================================================================================
    WITHOUT QUORUM: Pizza (ordinary)
    0 yes, 0 no, 0 abstained, 1 not voting, 4 absent

    Test      Rule                                            Share             Needed  Had
    Quorum    more than 1/2 of members in person or by proxy  1/2 of 5 = 2 1/2       3    1  short by 2
    Majority  more than 1/2 of yes and no votes               1/2 of 0 = 0           1    0  short by 1

    No change of votes would carry it. A quorum needed 2 more members in person or by proxy.

    Set aside:
      casting vote of Amara (yes)  the motion has no quorum

    """
}

test "a casting vote that isn't yes or no gets the file refused" with scenarios {
  motion = motion_of("Free buses", "ordinary", three_each, [casting_of("Amara", "abstain")])
  expect run_on_json(sitting_of_eight([motion]))
    == refused_with("carry: \"motions[0].casting_vote.vote\": must be yes or no\n")
}

test "each of a sheet's motions may have a casting vote" with scenarios {
  sheet = [
    "Name,Region,Proxy,Free buses (ordinary),Longer lunch (ordinary)\n",
    "Amara,North,,Casting  Yes,no\n",
    "Ben,North,Amara,no by proxy,absent\n",
    "Chloé,North,,yes,yes\n",
    "Dev,Coast,,yes,casting no\n",
    "Elif,Coast,,no,yes\n",
    "Finn,Coast,,abstain,no\n",
  ].join("")
  expect output_of(run_on_sheet(sheet)) == """
    CARRIED: Free buses (ordinary)
    3 yes, 2 no, 1 abstained, 0 not voting, 0 absent
    Tied at 2 each. Amara gave the casting vote: yes.

    Test      Rule                                            Share             Needed  Had
    Quorum    more than 1/2 of members in person or by proxy  1/2 of 6 = 3           4    6  met
    Majority  more than 1/2 of yes and no votes               1/2 of 5 = 2 1/2       3    3  met

    It would have failed with 1 vote changed to no, and no fewer. For example:
      Amara  North  yes
    That would make it 2 yes to 3 no: majority short by 1 (had 2, needed 3).
    This starts from the votes as counted, and doesn't ask again whether there's a tie.

    Roll call:
      Amara  North  yes
      Ben    North  no         proxy held by Amara
      Chloé  North  yes
      Dev    Coast  yes
      Elif   Coast  no
      Finn   Coast  abstained

    ================================================================================
    FAILED: Longer lunch (ordinary)
    2 yes, 3 no, 0 abstained, 0 not voting, 1 absent
    Tied at 2 each. Dev gave the casting vote: no.

    Test      Rule                                            Share             Needed  Had
    Quorum    more than 1/2 of members in person or by proxy  1/2 of 6 = 3           4    5  met
    Majority  more than 1/2 of yes and no votes               1/2 of 5 = 2 1/2       3    2  short by 1

    It would have carried with 1 vote changed to yes, and no fewer. For example:
      Amara  North  no
    That would make it 3 yes to 2 no: majority met (had 3, needed 3).
    This starts from the votes as counted, and doesn't ask again whether there's a tie.

    Roll call:
      Amara  North  no
      Ben    North  absent
      Chloé  North  yes
      Dev    Coast  no
      Elif   Coast  yes
      Finn   Coast  no

    """
}

test "a sheet's vote isn't tied by a proxy whose holder is a stranger" with scenarios {
  orders = orders_of([kind_of("ordinary", [one_proxy_each], quorum: two_in_person)])
  sheet = [
    ",,,,\n",
    ",Name,Region,Proxy,Buses (ordinary)\n",
    ",Ann,North,,casting no\n",
    ",Bo,North,,yes\n",
    ",Cy,North,Zed,no by proxy\n",
  ].join("")
  expect output_of(run_on_sheet(sheet, orders)) == """
    CARRIED: Buses (ordinary)
    1 yes, 0 no, 0 abstained, 1 not voting, 1 absent

    Test      Rule                               Share           Needed  Had
    Quorum    at least 2 members in person                            2    2  met
    Majority  more than 1/2 of yes and no votes  1/2 of 1 = 1/2       1    1  met

    It would have failed with 1 vote changed to no, and no fewer. For example:
      Bo  North  yes
    That would make it 0 yes to 1 no: majority short by 1 (had 0, needed 1).
    This starts from the votes as counted, and doesn't ask again whether there's a tie.

    Set aside:
      proxy from Cy to Zed            the holder isn't on the roll
      ballot of Cy (no, cast by Zed)  whoever cast it holds no valid proxy for the member
      casting vote of Ann (no)        the vote wasn't tied

    Roll call:
      Ann  North  not voting
      Bo   North  yes
      Cy   North  absent

    """
}

test "a second casting vote in a column gets the sheet refused" with scenarios {
  sheet = [
    "Name,Region,Free buses (ordinary)\n",
    "Amara,North,casting yes\n",
    "Ben,North,yes\n",
    "Chloé,North,no\n",
    "Dev,Coast,casting no\n",
  ].join("")
  expect run_on_sheet(sheet)
    == refused_with("carry: C5: the motion already has a casting vote, in C2\n")
}
