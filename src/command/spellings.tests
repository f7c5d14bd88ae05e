// Runs the command on names and regions that are spelled in more than one way.
import server/scenarios
import ../main { output_of, refused_with, run_on_sheet }
import ../samples { kind_of, orders_of, regional_of }

test "a holder is found with another apostrophe, or in Greek capitals" with scenarios {
  sheet = [
    "Name,Region,Proxy,Buses (ordinary)\n",
    "O'Neil,North,,yes\n",
    "Ben,North,O’Neil,yes by proxy\n",
    "Γιώργος,North,,yes\n",
    "Cy,North,ΓΙΩΡΓΟΣ,yes by proxy\n",
    "Μάιρα,North,,no\n",
    "Di,North,ΜΑΪΡΑ,yes by proxy\n",
    "Chloe,North,,no\n",
    "Chloé,North,,no\n",
    "ONeil,North,,no\n",
  ].join("")
  expect output_of(run_on_sheet(sheet)) == """
    CARRIED: Buses (ordinary)
    5 yes, 4 no, 0 abstained, 0 not voting, 0 absent

    Test      Rule                                            Share             Needed  Had
    Quorum    more than 1/2 of members in person or by proxy  1/2 of 9 = 4 1/2       5    9  met
    Majority  more than 1/2 of yes and no votes               1/2 of 9 = 4 1/2       5    5  met

    It would have failed with 1 vote changed to no, and no fewer. For example:
      O'Neil  North  yes
    That would make it 4 yes to 5 no: majority short by 1 (had 4, needed 5).

    Roll call:
      O'Neil   North  yes
      Ben      North  yes  proxy held by O'Neil
      Γιώργος  North  yes
      Cy       North  yes  proxy held by Γιώργος
      Μάιρα    North  no
      Di       North  yes  proxy held by Μάιρα
      Chloe    North  no
      Chloé    North  no
      ONeil    North  no

    """
}

test "another apostrophe, or Greek capitals, don't split a region" with scenarios {
  sheet = [
    "Name,Region,Terms (regional)\n",
    "Ann,Αττική,yes\n",
    "Ben,Αττική,yes\n",
    "Cy,ΑΤΤΙΚΗ,no\n",
    "Di,Côte d'Or,yes\n",
    "Ed,Côte d\u{2018}Or,yes\n",
    "Fay,Côte d\u{2bc}Or,yes\n",
    "Gus,Côte d'Or,yes\n",
    "Hal,Côte d\u{2019}Or,no\n",
  ].join("")
  orders = orders_of([kind_of("regional", [regional_of("at least 1/1")])])
  expect output_of(run_on_sheet(sheet, orders, options: "--brief")) == """
    CARRIED: Terms (regional)
    6 yes, 2 no, 0 abstained, 0 not voting, 0 absent

    Test      Rule                                            Share         Needed  Had
    Quorum    more than 1/2 of members in person or by proxy  1/2 of 8 = 4       5    8  met
    Majority  more than 1/2 of yes and no votes               1/2 of 8 = 4       5    6  met
    Regions   at least 1/1 of regions                         1/1 of 2 = 2       2    2  met

    A region supports it with more than 1/2 of yes and no votes there:
    Region     Yes  No  Abstained  Not voting  Absent  Share             Needed
    Αττική       2   1          0           0       0  1/2 of 3 = 1 1/2       2  met
    Côte d'Or    4   1          0           0       0  1/2 of 5 = 2 1/2       3  met

    It would have failed with 1 vote changed to no, and no fewer. For example:
      Ann  Αττική  yes
    That would make it 5 yes to 3 no: majority met (had 5, needed 5), regions short by 1 (had 1, needed 2).

    """
}

test "another apostrophe, or Greek capitals, don't give a member a second vote" with scenarios {
  sheet = [
    "Name,Region,Buses (ordinary)\n",
    "Γιώργος O'Neil,North,yes\n",
    "Cy,North,no\n",
    "ΓΙΩΡΓΟΣ O’NEIL,North,yes\n",
  ].join("")
  expect run_on_sheet(sheet)
    == refused_with("carry: A4: ΓΙΩΡΓΟΣ O’NEIL is on the roll twice, here and in A2\n")
}
