import ./attendance { Proxy, ProxyRules }
import ./ballots { Ballot }
import ./casting { CastingVote, Side }
import ./fixtures { all_chars, majority, needing, seats_from, small_roll, with_regional_test }
import ./rolls { Entry }
import ./rulings { Papers, rule }
import ./seats { Vote }

fn report_on(requirements: Requirements, papers: Papers, title: Str = "Free buses") -> Text {
  ruling = rule(small_roll(), requirements, papers)
  report(
    small_roll(),
    RuledMotion { title, kind: "ordinary", requirements, ruling },
    has_roll_call: true,
  )
}

fn only_ann() -> Papers {
  Papers { present: ["Ann"], ballots: [Ballot { member: "Ann", vote: :yes }] }
}

test "a report has the arithmetic, a reversal, what was set aside and the roll call" {
  requirements = Requirements {
    ..with_regional_test(
      needing("at least 2/3", quorum: "more than 1/2"),
      "at least 2",
      majority("more than 1/2"),
    ),
    proxies: ProxyRules { max_held: 1 },
  }

  papers = Papers {
    present: ["Ann", "Cy", "Di", "Zed"],
    proxies: [Proxy { member: "Bo", holder: "Ann" }, Proxy { member: "Ed", holder: "Ann" }],
    ballots: [
      Ballot { member: "Ann", vote: :yes },
      Ballot { member: "Bo", vote: :yes, cast_by: "Ann" },
      Ballot { member: "Cy", vote: :abstain },
      Ballot { member: "Di", vote: :no },
      Ballot { member: "Ed", vote: :yes, cast_by: "Ann" },
    ],
  }

  expect report_on(requirements, papers) == """
    FAILED: Free buses (ordinary)
    2 yes, 1 no, 1 abstained, 0 not voting, 1 absent

    Test      Rule                                Share             Needed  Had
    Quorum    more than 1/2 of members in person  1/2 of 5 = 2 1/2       3    3  met
    Majority  at least 2/3 of yes and no votes    2/3 of 3 = 2           2    2  met
    Regions   at least 2 regions                                         2    1  short by 1

    A region supports it with more than 1/2 of yes and no votes there:
    Region  Yes  No  Abstained  Not voting  Absent  Share           Needed
    North     2   0          1           0       0  1/2 of 2 = 1         2  met
    South     0   1          0           0       1  1/2 of 1 = 1/2       1  short by 1

    It would have carried with 1 vote changed to yes, and no fewer. For example:
      Di  South  no
    That would make it 3 yes to 0 no: majority met (had 3, needed 2), regions met (had 2, needed 2).

    Set aside:
      attendance of Zed                the name isn't on the roll
      proxy from Ed to Ann             the holder already has as many proxies as are allowed
      ballot of Ed (yes, cast by Ann)  whoever cast it holds no valid proxy for the member

    Roll call:
      Ann  North  yes
      Bo   North  yes        proxy held by Ann
      Cy   North  abstained
      Di   South  no
      Ed   South  absent

    """
}

test "without a quorum, it says how many were missing" {
  text = report_on(needing("more than 1/2", quorum: "at least 3"), only_ann())
  expect text.starts_with("WITHOUT QUORUM: ")
  expect text.contains("A quorum needed 2 more members in person.")
}

test "it says when those present couldn't have carried it" {
  text = report_on(needing("more than 1/2", :membership), only_ann())
  expect text.contains("No change of votes would carry it, even if")
}

test "each paper that's set aside is printed with its own reason" {
  var requirements = needing("more than 1/2")
  requirements.proxies = ProxyRules { max_held: 1, same_region_only: true }
  proxies = [
    ("Zed", "Di"),
    ("Ed", "Zed"),
    ("Ann", "Di"),
    ("Bo", "Cy"),
    ("Bo", "Di"),
    ("Bo", "Ann"),
    ("Cy", "Ann"),
    ("Ed", "Di"),
    ("Ed", "Ann"),
  ]
  ballots = [
    ("Zed", Vote.yes),
    ("Cy", :yes),
    ("Ann", :yes),
    ("Ann", :yes),
    ("Di", :yes),
    ("Di", :no),
  ]
  papers = Papers {
    present: ["Ann", "Di"],
    proxies: proxies.map(((member, holder)) => Proxy { member, holder }),
    ballots: ballots.map(((member, vote)) => Ballot { member, vote }),
  }

  expect report_on(requirements, papers).cut_text("Set aside:\n").1 == """
      proxy from Zed to Di  the member isn't on the roll
      proxy from Ed to Zed  the holder isn't on the roll
      proxy from Ann to Di  the member is present in person
      proxy from Bo to Cy   the holder isn't present in person
      proxy from Bo to Di   the holder is from another region
      proxy from Cy to Ann  the holder already has as many proxies as are allowed
      proxy from Ed to Ann  an earlier proxy of the member's stands
      ballot of Zed (yes)   the member isn't on the roll
      ballot of Cy (yes)    the member isn't present in person
      ballot of Ann (yes)   the member's vote is already counted
      ballot of Di (yes)    the member's ballots disagree, so none of them counts
      ballot of Di (no)     the member's ballots disagree, so none of them counts

    Roll call:
      Ann  North  yes
      Bo   North  not voting  proxy held by Ann
      Cy   North  absent
      Di   South  not voting
      Ed   South  not voting  proxy held by Di

    """
  expect report_on(needing("more than 1/2"), papers)
    .contains("proxy from Bo to Ann  proxies aren't allowed on this kind of motion\n")
}

test "a casting vote that counts follows the tally, with the name as the roll spells it" {
  papers = Papers {
    present: ["Ann", "Bo", "Di"],
    ballots: [Ballot { member: "Ann", vote: :yes }, Ballot { member: "Bo", vote: :no }],
    casting_vote: CastingVote { chair: "dI ", vote: :no },
  }

  expect report_on(needing("at least 1/2"), papers).lines()[..4] == [
    "FAILED: Free buses (ordinary)",
    "1 yes, 2 no, 0 abstained, 0 not voting, 2 absent",
    "Tied at 1 each. Di gave the casting vote: no.",
    "",
  ]
}

test "a chair who has voted has their casting vote set aside, last and as it was typed" {
  papers = Papers {
    present: ["Ann", "Bo"],
    ballots: [
      Ballot { member: "Ann", vote: :yes },
      Ballot { member: "Bo", vote: :no },
      Ballot { member: "Cy", vote: :no },
    ],
    casting_vote: CastingVote { chair: "ANN", vote: :yes },
  }

  text = report_on(needing("more than 1/2"), papers)
  expect text.starts_with("FAILED: ") and not text.contains("Tied at")
  expect text.cut_text("Set aside:\n").1 == """
      ballot of Cy (no)          the member isn't present in person
      casting vote of ANN (yes)  the chair has already voted

    Roll call:
      Ann  North  yes
      Bo   North  no
      Cy   North  absent
      Di   South  absent
      Ed   South  absent

    """
}

test "it says when proxies count toward the quorum, and when the base is the whole roll" {
  var requirements = needing("more than 1/2", :membership, quorum: "at least 2")
  requirements.quorum.counts_proxies = true
  text = report_on(requirements, only_ann())
  expect text.contains("A quorum needed 1 more member in person or by proxy.")
  expect text.contains("more than 1/2 of all members")
}

test "a title or a name can't forge a line" {
  forged = "x\nFAILED: \u{1b}[2J"
  text =
    report_on(needing("more than 1/2"), Papers { ..only_ann(), present: ["Ann", forged] }, forged)
  expect text.starts_with("CARRIED: ")
  expect not text.contains("\nFAILED") and not text.contains("\u{1b}")
}

// Rules on the seats that `seats_from` makes of these letters, starting from papers. Members are
// named M0, M1 and so on, and regions R0, R1 and so on.
fn report_from(requirements: Requirements, letters: Str) -> Text {
  var entries = List<Entry>(), papers = Papers { present: [], ballots: [] }
  for member, seat in seats_from(letters) {
    name = "M{member}"
    entries.push(Entry { name, region: "R{seat.region}" })
    var cast_by: Text? = none
    match seat.presence {
      :in_person => papers.present.push(name)
      :by_proxy(holder) => {
        papers.proxies.push(Proxy { member: name, holder: "M{holder}" })
        cast_by = "M{holder}"
      }
      :absent => {}
    }

    if seat.vote is some(vote) { papers.ballots.push(Ballot { member: name, vote, cast_by }) }
  }

  roll = Roll.new(entries) catch _ { panic("the roll is valid") }
  ruling = rule(roll, requirements, papers)
  report(roll, RuledMotion { title: "T", kind: "k", requirements, ruling }, has_roll_call: false)
}

test "a carried motion's report has each figure in its own place" {
  var requirements = with_regional_test(
    needing("more than 2/5", :present, quorum: "at least 3/4"),
    "more than 1/2",
    majority("at least 3/5", :yes_no_and_abstain),
  )
  requirements.quorum.counts_proxies = true
  requirements.proxies.max_held = 1
  expect report_from(requirements, "yyyyyyyyynnass--- yyyyyypn nnnnaas") == """
    CARRIED: T (k)
    16 yes, 7 no, 3 abstained, 3 not voting, 3 absent

    Test      Rule                                           Share               Needed  Had
    Quorum    at least 3/4 of members in person or by proxy  3/4 of 32 = 24          24   29  met
    Majority  more than 2/5 of those present or represented  2/5 of 29 = 11 3/5      12   16  met
    Regions   more than 1/2 of regions                       1/2 of 3 = 1 1/2         2    2  met

    A region supports it with at least 3/5 of votes and abstentions there:
    Region  Yes  No  Abstained  Not voting  Absent  Share              Needed
    R0        9   2          1           2       3  3/5 of 12 = 7 1/5       8  met
    R1        7   1          0           0       0  3/5 of 8 = 4 4/5        5  met
    R2        0   4          2           1       0  3/5 of 6 = 3 3/5        4  short by 4

    It would have failed with 2 votes changed to no, and no fewer. For example:
      M0  R0  yes
      M1  R0  yes
    That would make it 14 yes to 9 no: majority met (had 14, needed 12), regions short by 1 (had 1, needed 2).

    """
}

// Highlands has no members. Everybody but Flo, of the Islands, votes yes.
fn report_with_empty_region(regions_needed: Str, flo: Vote) -> Text {
  names: List<Text> = ["Ann", "Bo", "Cy", "Di", "Ed", "Flo"]
  homes = ["North", "North", "Coast", "Coast", "Islands", "Islands"]
  entries = List.filled_by(names.size, at => Entry { name: names[at], region: homes[at] })
  roll = Roll.with_regions(entries, ["North", "Highlands", "Coast", "Islands"]) catch _ {
    panic("the roll is valid")
  }

  half = "more than 1/2"
  requirements = with_regional_test(needing(half, quorum: half), regions_needed, majority(half))
  ballots = names.map(member => Ballot { member, vote: if member == "Flo" { flo } else { :yes } })
  ruling = rule(roll, requirements, Papers { present: names, ballots })
  report(
    roll,
    RuledMotion { title: "Votes at 16", kind: "federal", requirements, ruling },
    has_roll_call: false,
  )
}

test "a region with no members counts among the regions, and gives no support" {
  expect report_with_empty_region("at least 2/3", flo: :no) == """
    FAILED: Votes at 16 (federal)
    5 yes, 1 no, 0 abstained, 0 not voting, 0 absent

    Test      Rule                                Share             Needed  Had
    Quorum    more than 1/2 of members in person  1/2 of 6 = 3           4    6  met
    Majority  more than 1/2 of yes and no votes   1/2 of 6 = 3           4    5  met
    Regions   at least 2/3 of regions             2/3 of 4 = 2 2/3       3    2  short by 1

    A region supports it with more than 1/2 of yes and no votes there:
    Region     Yes  No  Abstained  Not voting  Absent  Share         Needed
    North        2   0          0           0       0  1/2 of 2 = 1       2  met
    Highlands    0   0          0           0       0  1/2 of 0 = 0       1  short by 1
    Coast        2   0          0           0       0  1/2 of 2 = 1       2  met
    Islands      1   1          0           0       0  1/2 of 2 = 1       2  short by 1

    It would have carried with 1 vote changed to yes, and no fewer. For example:
      Flo  Islands  no
    That would make it 6 yes to 0 no: majority met (had 6, needed 4), regions met (had 3, needed 3).

    """
}

test "no change of votes wins a region with no members" {
  expect report_with_empty_region("at least 1/1", flo: :yes) == """
    FAILED: Votes at 16 (federal)
    6 yes, 0 no, 0 abstained, 0 not voting, 0 absent

    Test      Rule                                Share         Needed  Had
    Quorum    more than 1/2 of members in person  1/2 of 6 = 3       4    6  met
    Majority  more than 1/2 of yes and no votes   1/2 of 6 = 3       4    6  met
    Regions   at least 1/1 of regions             1/1 of 4 = 4       4    3  short by 1

    A region supports it with more than 1/2 of yes and no votes there:
    Region     Yes  No  Abstained  Not voting  Absent  Share         Needed
    North        2   0          0           0       0  1/2 of 2 = 1       2  met
    Highlands    0   0          0           0       0  1/2 of 0 = 0       1  short by 1
    Coast        2   0          0           0       0  1/2 of 2 = 1       2  met
    Islands      2   0          0           0       0  1/2 of 2 = 1       2  met

    No change of votes would carry it, even if all those present or represented voted yes.

    """
}

// The row that begins with this word, with single spaces between its words.
fn row_of(text: Str, first: Str) -> Text {
  row = text.lines().first_where(line => line.starts_with("{first} ")) else panic("no such row")
  row.words().list().join(" ")
}

// What a delegate would work out for "more than 2/3", by counting up.
fn by_pencil(count: Int, base: Int) -> (Text, Int, Text) {
  var needed = 1
  while 3 * needed <= 2 * base { needed += 1 }
  whole = 2 * base / 3
  thirds = 2 * base % 3
  share = if thirds == 0 {
    "{whole}"
  } else if whole == 0 {
    "{thirds}/3"
  } else {
    "{whole} {thirds}/3"
  }

  (
    "2/3 of {base} = {share}",
    needed,
    if count >= needed { "met" } else { "short by {needed - count}" },
  )
}

table Letter | text: Str {
  yes        | "y"
  no         | "n"
  abstain    | "a"
  silent     | "s"
  absent     | "-"
}

test "a delegate's pencil agrees with every row" (
  first: Letter,
  drawn: List<List<Letter>>,
  base: Base,
) {
  regions = ([List.filled(1, first)] + drawn)
    .filter(letters => not letters.is_empty())
    .map(letters => letters.map(letter => letter.text).join(""))
  all = regions.join(" ")
  counted = match base {
    :yes_and_no => "yn"
    :yes_no_and_abstain => "yna"
    :present => "ynas"
    :membership => "ynas-"
  }

  share = "more than 2/3"
  text = report_from(
    with_regional_test(needing(share, base, quorum: share), share, majority(share, base)),
    all,
  )
  var won = 0
  for region, letters in regions {
    tally = Letter.all.map(letter => "{letters.count(letter.text)}").join(" ")
    (sum, needed, result) =
      by_pencil(letters.count("y"), letters.bytes.count(letter => counted.has(letter)))
    expect row_of(text, "R{region}") == "R{region} {tally} {sum} {needed} {result}"
    if result == "met" { won += 1 }
  }

  members = regions.sum(letters => letters.size)
  var results = List<Text>()
  for (name, had, out_of) in [
    ("Quorum", members - all.count("-"), members),
    ("Majority", all.count("y"), all.bytes.count(letter => counted.has(letter))),
    ("Regions", won, regions.size),
  ] {
    (sum, needed, result) = by_pencil(had, out_of)
    expect row_of(text, name).ends_with(" {sum} {needed} {had} {result}")
    results.push(result)
  }

  verdict = if results[0] != "met" {
    "WITHOUT QUORUM"
  } else if results.all(result => result == "met") {
    "CARRIED"
  } else {
    "FAILED"
  }

  expect text.starts_with("{verdict}: ")
}

test "one very long name on a ballot doesn't stretch the other rows" {
  var papers = only_ann()
  papers.ballots.push(Ballot { member: "x".repeat(10_000), vote: :no })
  papers.ballots.push(Ballot { member: "Zed", vote: :no })
  text = report_on(needing("more than 1/2"), papers)
  expect text.contains("\n  ballot of Zed (no)  the member isn't on the roll\n")
}

// Each place where a sitting has free text. `chair` is a member whose casting vote counts, and
// `unknown_chair` is the name on one that's set aside.
type Place =
  | title
  | kind
  | member
  | region
  | stranger
  | giver
  | holder
  | voter
  | caster
  | chair
  | unknown_chair

// A report with several rows in each table, which has this text in one place.
fn report_with(text: Str, place: Place) -> Text {
  typed = Place.all.map(other => if other == place { "{text}" } else { "{other.name}" })
  [title, kind, member, region, stranger, giver, holder, voter, caster, chair, unknown_chair] =
    typed else panic("there are eleven places")

  entries = [Entry { name: member, region }, Entry { name: chair, region: "South" }]
  roll = Roll.new(entries) catch _ { panic("the roll is valid") }
  requirements =
    with_regional_test(needing("more than 1/2"), "at least 2", majority("more than 1/2"))
  papers = Papers {
    present: [member, chair, stranger],
    proxies: [Proxy { member: giver, holder }],
    ballots: [Ballot { member: voter, vote: :yes, cast_by: caster }],
    casting_vote: match place {
      :chair => CastingVote { chair, vote: :yes }
      :unknown_chair => CastingVote { chair: unknown_chair, vote: :yes }
      else => none
    },
  }

  ruling = rule(roll, requirements, papers)
  report(roll, RuledMotion { title, kind, requirements, ruling }, has_roll_call: true)
}

// A report's lines, without the padding that lines up its tables.
fn words_by_line(text: Str) -> List<Text> {
  text.lines().map(line => line.words().list().join(" "))
}

test "a long text is printed whole, and costs only its own length" (extra: u16) {
  place = each(Place.all)
  long = each("x", "語").repeat(1_000 + Int(extra))
  stretched = report_with(long, place)
  usual = report_with("#", place)
  expect stretched.size <= usual.size + usual.count("#") * long.size
  expect words_by_line(stretched.replace(long, "#")) == words_by_line(usual)
}

test "a Hebrew title and kind are printed without their direction marks" {
  requirements = needing("more than 1/2", quorum: "more than 1/2")
  roll = Roll.new([Entry { name: "Ann", region: "North" }])
  motion = RuledMotion {
    title: "חינוך חינם\u{200f} (2027)\u{200e}\u{61c}\nFAILED: \u{202e}x",
    kind: "רגיל\u{200f}",
    requirements,
    ruling: rule(roll, requirements, only_ann()),
  }

  expect report(roll, motion, has_roll_call: false) == """
    CARRIED: חינוך חינם (2027)\u{fffd}FAILED: \u{fffd}x (רגיל)
    1 yes, 0 no, 0 abstained, 0 not voting, 0 absent

    Test      Rule                                Share           Needed  Had
    Quorum    more than 1/2 of members in person  1/2 of 1 = 1/2       1    1  met
    Majority  more than 1/2 of yes and no votes   1/2 of 1 = 1/2       1    1  met

    It would have failed with 1 vote changed to no, and no fewer. For example:
      Ann  North  yes
    That would make it 0 yes to 1 no: majority short by 1 (had 0, needed 1).

    """
}

// What a report shows for each character of a sitting's free text.
fn printed_as(char: Char) -> Text {
  match Int(char) {
    0x200e | 0x200f | 0x61c => ""  // direction marks
    0..=0x1f | 0x7f..=0x9f | 0x2028 | 0x2029 => "\u{fffd}"  // controls and line breaks
    0x202a..=0x202e | 0x2066..=0x2069 => "\u{fffd}"  // embeddings, overrides and isolates
    0x10_fe80..=0x10_feff => "\u{fffd}"  // Stet's stand-ins for bytes that aren't UTF-8
    else => "{char}"
  }
}

test "every character is printed by one rule wherever it's typed, and none starts a line" {
  set_time_limit(120s)
  var typed = "", printed = ""
  for char in all_chars() {
    typed.push_char(char)
    printed.add(printed_as(char))
  }

  place = each(Place.all)
  expect words_by_line(report_with(typed, place).replace(printed, "#"))
    == words_by_line(report_with("#", place))
}

const caveat = "This starts from the votes as counted, and doesn't ask again whether there's a tie."

// The papers of a delegate who checks the reversal.
fn with_changes(papers: Papers, reversal: Reversal) -> Papers {
  changed = reversal.members.map(member => small_roll().members[member].name)
  kept = papers.ballots.filter(ballot => not changed.has(ballot.member))
  Papers { ..papers, ballots: kept + changed.map(member => Ballot { member, vote: reversal.vote }) }
}

test "a reversal holds when it's run again, or else the report says why it may not" (
  members: [(Bool, Vote?); 5],
  side: Side?,
) {
  roll = small_roll()
  requirements = needing(each("more than 1/2", "at least 2/3"), quorum: "at least 2")
  chair = each("Ann", "Zed")
  var papers = Papers { present: [], ballots: [] }
  papers.casting_vote = side.map(vote => CastingVote { chair, vote })
  for at, (is_away, cast) in members {
    member = roll.members[at].name
    if not is_away { papers.present.push(member) }
    if cast is some(vote) { papers.ballots.push(Ballot { member, vote }) }
  }

  text = report_on(requirements, papers)
  reversal = rule(roll, requirements, papers).reversal else {
    expect not text.contains(caveat)
    return
  }

  lines = text.lines()
  recount =
    lines.find_where(line => line.starts_with("That would make it")) else panic("no recount")
  rerun = rule(roll, requirements, with_changes(papers, reversal))
  expect rerun.count == reversal.recount or lines[recount + 1] == caveat
  expect lines[recount + 1] == if side is none { "" } else { caveat }
}
