// Runs the command on sheets that it rules on.
import server/scenarios
import ../main { output_of, reports_in, run_carry, run_on_sheet }
import ../samples { example_orders, example_sheet, ordinary_orders }

test "the example sheet is reported as the example sitting is" with scenarios {
  option = each("", "--brief")
  result = run_on_sheet(example_sheet, example_orders, option)
  expect run_carry("--sheet sheet.csv {option}", input: example_orders, sheet: example_sheet)
    == result

  reports = reports_in(output_of(result))
  expect reports.size == 3
  expect reports[1] == reports_in(run_carry("sitting.json {option}").stdout)[1]
  expect reports[2] == "NOT YET PUT: Pizza at every sitting (ordinary)\n"
}

test "a sheet gets a full report for each motion" with scenarios {
  sheet = [
    "Name,Region,Proxy,Free buses for under-18s (ordinary),Two-year terms (constitutional),Pizza at every sitting (ordinary)\n",
    "Amara,North,,yes,yes,yes\n",
    "Ben,North,,no,yes,yes\n",
    "Chloé,North,,abstain,yes,\n",
    "Dev,North,Amara,yes by proxy,yes by proxy,yes by proxy\n",
    "Elif,Coast,,yes,yes,absent\n",
    "Finn,Coast,,no,yes,yes\n",
    "Grace,Coast,,present,abstain,\n",
    "Hamza,Islands,,yes,no,\n",
    "Isla,Islands,,yes,yes,\n",
    "Jun,Islands,,absent,,\n",
  ].join("")
  expect output_of(run_on_sheet(sheet, example_orders)) == """
    CARRIED: Free buses for under-18s (ordinary)
    5 yes, 2 no, 1 abstained, 1 not voting, 1 absent

    Test      Rule                                            Share             Needed  Had
    Quorum    more than 1/2 of members in person or by proxy  1/2 of 10 = 5          6    9  met
    Majority  more than 1/2 of yes and no votes               1/2 of 7 = 3 1/2       4    5  met

    It would have failed with 2 votes changed to no, and no fewer. For example:
      Amara  North  yes
      Dev    North  yes  proxy held by Amara
    That would make it 3 yes to 4 no: majority short by 1 (had 3, needed 4).

    Roll call:
      Amara  North    yes
      Ben    North    no
      Chloé  North    abstained
      Dev    North    yes         proxy held by Amara
      Elif   Coast    yes
      Finn   Coast    no
      Grace  Coast    not voting
      Hamza  Islands  yes
      Isla   Islands  yes
      Jun    Islands  absent

    ================================================================================
    FAILED: Two-year terms (constitutional)
    7 yes, 1 no, 1 abstained, 0 not voting, 1 absent

    Test      Rule                                   Share              Needed  Had
    Quorum    at least 2/3 of members in person      2/3 of 10 = 6 2/3       7    8  met
    Majority  at least 2/3 of votes and abstentions  2/3 of 9 = 6            6    7  met
    Regions   at least 3 regions                                             3    2  short by 1

    A region supports it with more than 1/2 of yes and no votes there:
    Region   Yes  No  Abstained  Not voting  Absent  Share         Needed
    North      4   0          0           0       0  1/2 of 4 = 2       3  met
    Coast      2   0          1           0       0  1/2 of 2 = 1       2  met
    Islands    1   1          0           0       1  1/2 of 2 = 1       2  short by 1

    It would have carried with 1 vote changed to yes, and no fewer. For example:
      Hamza  Islands  no
    That would make it 8 yes to 0 no: majority met (had 8, needed 6), regions met (had 3, needed 3).

    Roll call:
      Amara  North    yes
      Ben    North    yes
      Chloé  North    yes
      Dev    North    yes        proxy held by Amara
      Elif   Coast    yes
      Finn   Coast    yes
      Grace  Coast    abstained
      Hamza  Islands  no
      Isla   Islands  yes
      Jun    Islands  absent

    ================================================================================
    WITHOUT QUORUM: Pizza at every sitting (ordinary)
    4 yes, 0 no, 0 abstained, 0 not voting, 6 absent

    Test      Rule                                            Share          Needed  Had
    Quorum    more than 1/2 of members in person or by proxy  1/2 of 10 = 5       6    4  short by 2
    Majority  more than 1/2 of yes and no votes               1/2 of 4 = 2        3    4  met

    No change of votes would carry it. A quorum needed 2 more members in person or by proxy.

    Roll call:
      Amara  North    yes
      Ben    North    yes
      Chloé  North    absent
      Dev    North    yes     proxy held by Amara
      Elif   Coast    absent
      Finn   Coast    yes
      Grace  Coast    absent
      Hamza  Islands  absent
      Isla   Islands  absent
      Jun    Islands  absent

    """
}

test "a sheet is read however the spreadsheet saved it" with scenarios {
  sheet = [
    "\u{feff}\"NAME\";[Email]; Buses, trams (and ferries) (ordinary) ;region;;Proxy\r\n",
    "\"Okafor; Ann\";ann@example.org; YES ;North;;\r\n",
    ";;;;;\r\n",
    "Bo;\"asked for a \"\"late\"\" bus\r\n",
    "home\";No;north;;\r\n",
    ";Coast arrives at ten;;;;\r\n",
    " Cy ;;Yes\u{a0} By Proxy;Coast;; bo \r\n",
    "Dee;yes;Present\u{200b};Coast;;\r\n",
    "\r\n",
  ].join("")
  expect output_of(run_on_sheet(sheet)) == """
    CARRIED: Buses, trams (and ferries) (ordinary)
    2 yes, 1 no, 0 abstained, 1 not voting, 0 absent

    Test      Rule                                            Share             Needed  Had
    Quorum    more than 1/2 of members in person or by proxy  1/2 of 4 = 2           3    4  met
    Majority  more than 1/2 of yes and no votes               1/2 of 3 = 1 1/2       2    2  met

    It would have failed with 1 vote changed to no, and no fewer. For example:
      Okafor; Ann  North  yes
    That would make it 1 yes to 2 no: majority short by 1 (had 1, needed 2).

    Roll call:
      Okafor; Ann  North  yes
      Bo           North  no
      Cy           Coast  yes         proxy held by Bo
      Dee          Coast  not voting

    """
}

test "each motion's proxies are checked in the order of the rows" with scenarios {
  sheet = [
    "Name,Region,Proxy,First (ordinary),Second (ordinary),Third (ordinary)\n",
    "Ann,North,,yes,absent,no\n",
    "Bo,North,,no,yes,yes\n",
    "Di,North,Ann,no by proxy,no by proxy,absent\n",
    "Cy,North,Ann,yes by proxy,yes,present by proxy\n",
    "Ed,North,Bo,present by proxy,present by proxy,\n",
  ].join("")
  expect output_of(run_on_sheet(sheet, options: "--brief")) == """
    FAILED: First (ordinary)
    1 yes, 2 no, 0 abstained, 1 not voting, 1 absent

    Test      Rule                                            Share             Needed  Had
    Quorum    more than 1/2 of members in person or by proxy  1/2 of 5 = 2 1/2       3    4  met
    Majority  more than 1/2 of yes and no votes               1/2 of 3 = 1 1/2       2    1  short by 1

    It would have carried with 1 vote changed to yes, and no fewer. For example:
      Bo  North  no
    That would make it 2 yes to 1 no: majority met (had 2, needed 2).

    Set aside:
      proxy from Cy to Ann             the holder already has as many proxies as are allowed
      ballot of Cy (yes, cast by Ann)  whoever cast it holds no valid proxy for the member

    ================================================================================
    CARRIED: Second (ordinary)
    2 yes, 0 no, 0 abstained, 1 not voting, 2 absent

    Test      Rule                                            Share             Needed  Had
    Quorum    more than 1/2 of members in person or by proxy  1/2 of 5 = 2 1/2       3    3  met
    Majority  more than 1/2 of yes and no votes               1/2 of 2 = 1           2    2  met

    It would have failed with 1 vote changed to no, and no fewer. For example:
      Bo  North  yes
    That would make it 1 yes to 1 no: majority short by 1 (had 1, needed 2).

    Set aside:
      proxy from Di to Ann            the holder isn't present in person
      ballot of Di (no, cast by Ann)  whoever cast it holds no valid proxy for the member

    ================================================================================
    FAILED: Third (ordinary)
    1 yes, 1 no, 0 abstained, 1 not voting, 2 absent

    Test      Rule                                            Share             Needed  Had
    Quorum    more than 1/2 of members in person or by proxy  1/2 of 5 = 2 1/2       3    3  met
    Majority  more than 1/2 of yes and no votes               1/2 of 2 = 1           2    1  short by 1

    It would have carried with 1 vote changed to yes, and no fewer. For example:
      Ann  North  no
    That would make it 2 yes to 0 no: majority met (had 2, needed 2).

    """
}

test "motions may share a heading, and one with nobody there isn't yet put" with scenarios {
  sheet = [
    "Name\tRegion\tLate buses (ordinary)\tLate buses (ordinary)\tPizza (ordinary)\tClosing (ordinary)\n",
    "Ann\tNorth\tyes\tyes\t\tabsent\n",
    "Bo\tNorth\tno\tyes\t \t\n",
    "Cy\tNorth\t\tno\t\t\n",
  ].join("")
  expect output_of(run_carry("--sheet sheet.csv --brief", input: ordinary_orders, sheet: sheet))
    == """
      FAILED: Late buses (ordinary)
      1 yes, 1 no, 0 abstained, 0 not voting, 1 absent

      Test      Rule                                            Share             Needed  Had
      Quorum    more than 1/2 of members in person or by proxy  1/2 of 3 = 1 1/2       2    2  met
      Majority  more than 1/2 of yes and no votes               1/2 of 2 = 1           2    1  short by 1

      It would have carried with 1 vote changed to yes, and no fewer. For example:
        Bo  North  no
      That would make it 2 yes to 0 no: majority met (had 2, needed 2).

      ================================================================================
      CARRIED: Late buses (ordinary)
      2 yes, 1 no, 0 abstained, 0 not voting, 0 absent

      Test      Rule                                            Share             Needed  Had
      Quorum    more than 1/2 of members in person or by proxy  1/2 of 3 = 1 1/2       2    3  met
      Majority  more than 1/2 of yes and no votes               1/2 of 3 = 1 1/2       2    2  met

      It would have failed with 1 vote changed to no, and no fewer. For example:
        Ann  North  yes
      That would make it 1 yes to 2 no: majority short by 1 (had 1, needed 2).

      ================================================================================
      NOT YET PUT: Pizza (ordinary)

      ================================================================================
      NOT YET PUT: Closing (ordinary)

      """
}

test "apologies for the whole day don't put the motions still to come" with scenarios {
  sheet = [
    "Name,Region,[Notes],Buses (ordinary),Lunch (ordinary),Pizza (ordinary)\n",
    "Ann,North,\"late,\nleft early,\",yes,present,\n",
    "Ben,North,\"\"\"\",yes,,\n",
    "Cy,North,\"\"\"\",no,,\n",
    "Jun,North,\"\nill, sends apologies\",absent,absent,Absent\n",
  ].join("")
  expect output_of(run_on_sheet(sheet, options: "--brief")) == """
    CARRIED: Buses (ordinary)
    2 yes, 1 no, 0 abstained, 0 not voting, 1 absent

    Test      Rule                                            Share             Needed  Had
    Quorum    more than 1/2 of members in person or by proxy  1/2 of 4 = 2           3    3  met
    Majority  more than 1/2 of yes and no votes               1/2 of 3 = 1 1/2       2    2  met

    It would have failed with 1 vote changed to no, and no fewer. For example:
      Ann  North  yes
    That would make it 1 yes to 2 no: majority short by 1 (had 1, needed 2).

    ================================================================================
    WITHOUT QUORUM: Lunch (ordinary)
    0 yes, 0 no, 0 abstained, 1 not voting, 3 absent

    Test      Rule                                            Share         Needed  Had
    Quorum    more than 1/2 of members in person or by proxy  1/2 of 4 = 2       3    1  short by 2
    Majority  more than 1/2 of yes and no votes               1/2 of 0 = 0       1    0  short by 1

    No change of votes would carry it. A quorum needed 2 more members in person or by proxy.

    ================================================================================
    NOT YET PUT: Pizza (ordinary)

    """
}
