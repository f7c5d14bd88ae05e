import ./attendance { Proxy, ProxyRules }
import ./ballots { Ballot }
import ./fixtures { majority, needing, small_roll, with_regions }
import ./rulings { Papers, rule }

fn report_on(requirements: Requirements, papers: Papers, title: Str = "Free buses") -> Text {
  ruling = rule(small_roll(), requirements, papers)
  report(
    small_roll(),
    RuledMotion { title, kind: "ordinary", requirements, ruling },
    has_roll_call: true,
  )
}

fn only_ann() -> Papers {
  Papers { present: ["Ann"], ballots: [Ballot { member: "Ann", vote: :yes }] }
}

test "a report has the arithmetic, a reversal, what was set aside and the roll call" {
  requirements = Requirements {
    ..with_regions(
      needing("at least 2/3", quorum: "more than 1/2"),
      "at least 2",
      majority("more than 1/2"),
    ),
    proxies: ProxyRules { max_held: 1 },
  }

  papers = Papers {
    present: ["Ann", "Cy", "Di", "Zed"],
    proxies: [Proxy { member: "Bo", holder: "Ann" }, Proxy { member: "Ed", holder: "Ann" }],
    ballots: [
      Ballot { member: "Ann", vote: :yes },
      Ballot { member: "Bo", vote: :yes, cast_by: "Ann" },
      Ballot { member: "Cy", vote: :abstain },
      Ballot { member: "Di", vote: :no },
      Ballot { member: "Ed", vote: :yes, cast_by: "Ann" },
    ],
  }

  expect report_on(requirements, papers) == """
    FAILED: Free buses (ordinary)
    2 yes, 1 no, 1 abstained, 0 not voting, 1 absent

    Test      Rule                                Share             Needed  Had
    Quorum    more than 1/2 of members in person  1/2 of 5 = 2 1/2       3    3  met
    Majority  at least 2/3 of yes and no votes    2/3 of 3 = 2           2    2  met
    Regions   at least 2 regions                                         2    1  short by 1

    A region supports it with more than 1/2 of yes and no votes there:
    Region  Yes  No  Abstained  Not voting  Absent  Share           Needed
    North     2   0          1           0       0  1/2 of 2 = 1         2  met
    South     0   1          0           0       1  1/2 of 1 = 1/2       1  short by 1

    It would have carried with 1 vote changed to yes, and no fewer. For example:
      Di  South  no
    That would make it 3 yes to 0 no: majority met (had 3, needed 2), regions met (had 2, needed 2).

    Set aside:
      attendance of Zed                the name isn't on the roll
      proxy from Ed to Ann             the holder already has as many proxies as are allowed
      ballot of Ed (yes, cast by Ann)  whoever cast it holds no valid proxy for the member

    Roll call:
      Ann  North  yes
      Bo   North  yes        proxy held by Ann
      Cy   North  abstained
      Di   South  no
      Ed   South  absent

    """
}

test "without a quorum, it says how many were missing" {
  text = report_on(needing("more than 1/2", quorum: "at least 3"), only_ann())
  expect text.starts_with("WITHOUT QUORUM: ")
  expect text.contains("A quorum needed 2 more members in person.")
}

test "it says when those present couldn't have carried it" {
  text = report_on(needing("more than 1/2", :membership), only_ann())
  expect text.contains("No change of votes would carry it, even if")
}

test "a title or a name can't forge a line" {
  forged = "x\nFAILED: \u{1b}[2J"
  text =
    report_on(needing("more than 1/2"), Papers { ..only_ann(), present: ["Ann", forged] }, forged)
  expect text.starts_with("CARRIED: ")
  expect not text.contains("\nFAILED") and not text.contains("\u{1b}")
}
