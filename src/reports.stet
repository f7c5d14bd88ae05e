// Writes a ruling out so that a delegate can check it with a pencil.
//
// Titles, kinds and names come from the papers, so each goes through `format_table`, which makes it
// safe to print. Otherwise one with a line break in it could forge a verdict.
import unicode { Align, format_table }
import ./counts { Count, Hurdle, Majority, RegionalCount, Requirements, Verdict }
import ./motions { RuledMotion, SheetMotion }
import ./reversals { Reversal }
import ./rolls { Roll }
import ./rulings { Ruling }
import ./seats { Base, Seat, Stance, Tally }
import ./shares { Minimum, Share }

// In characters. A column that's any wider wouldn't fit across a screen.
const longest_aligned_cell = 120

table headline(verdict: Verdict) -> Str {
  :carried        => "CARRIED"
  :failed         => "FAILED"
  :without_quorum => "WITHOUT QUORUM"
}

table base_words(base: Base) -> Str {
  :yes_and_no         => "yes and no votes"
  :yes_no_and_abstain => "votes and abstentions"
  :present            => "those present or represented"
  :membership         => "all members"
}

table stance_words(stance: Stance) -> Str {
  :yes     => "yes"
  :no      => "no"
  :abstain => "abstained"
  :silent  => "not voting"
  :absent  => "absent"
}

pub fn report(roll: Roll, motion: RuledMotion, has_roll_call: Bool) -> Text {
  ruling = motion.ruling
  heading = "{headline(ruling.count.verdict)}: {motion.title} ({motion.kind})"
  var summary: List<List<Text>> = [[heading], [tally_words(ruling.count.tally)]]
  if ruling.casting_vote is some(:counted(chair, vote, tied_at)) {
    name = roll.members[chair].name
    summary.push(["Tied at {tied_at} each. {name} gave the casting vote: {vote.name}."])
  }

  var sections: List<Text> = [
    format_table(summary, []),
    tests_table(motion.requirements, ruling.count),
  ]
  if motion.requirements.regional is some(support) and ruling.count.regional is some(regional) {
    sections.push(regions_table(roll, support.majority, regional))
  }

  sections.push(closeness(roll, motion.requirements, ruling))
  set_aside = set_aside_rows(ruling)
  if not set_aside.is_empty() { sections.push("Set aside:\n" + indented(set_aside)) }
  if has_roll_call {
    rows =
      List.filled_by(ruling.seats.size, member => member_row(roll, member, ruling.seats[member]))
    sections.push("Roll call:\n" + indented(rows))
  }

  sections.join("\n")
}

pub fn report_sheet_motion(roll: Roll, motion: SheetMotion, has_roll_call: Bool) -> Text {
  match motion {
    :ruled(ruled) => report(roll, ruled, has_roll_call)
    :not_yet_put(title, kind) => format_table([["NOT YET PUT: {title} ({kind})"]], [])
  }
}

fn tally_words(tally: Tally) -> Text {
  Stance.all.map(stance => "{tally.count(stance)} {stance_words(stance)}").join(", ")
}

fn tests_table(requirements: Requirements, count: Count) -> Text {
  quorum = requirements.quorum
  majority = requirements.majority
  var rows: List<List<Text>> = [
    ["Test", "Rule", "Share", "Needed", "Had"],
    test_row(
      "Quorum",
      quorum.minimum,
      "members {attendance_words(quorum.counts_proxies)}",
      count.quorum,
    ),
    test_row("Majority", :share(majority.share), base_words(majority.base), count.majority),
  ]
  if requirements.regional is some(support) and count.regional is some(regional) {
    rows.push(test_row("Regions", support.regions, "regions", regional.support))
  }

  format_table(rows, [:left, :left, :left, :right, :right])
}

fn attendance_words(counts_proxies: Bool) -> Str {
  if counts_proxies { "in person or by proxy" } else { "in person" }
}

fn test_row(name: Str, minimum: Minimum, counted: Str, hurdle: Hurdle) -> List<Text> {
  (rule, arithmetic) = match minimum {
    :share(share) => ("{share} of {counted}", working(share, hurdle.base))
    :number(_) => ("{minimum} {counted}", "")
  }

  [name, rule, arithmetic, "{hurdle.needed}", "{hurdle.count}", outcome(hurdle)]
}

// Returns a line such as "2/3 of 10 = 6 2/3".
fn working(share: Share, base: Size) -> Text {
  exact = share.of_base(base)
  var parts = List<Text>()
  if exact.whole > 0 or exact.remainder == 0 { parts.push("{exact.whole}") }
  if exact.remainder > 0 { parts.push("{exact.remainder}/{share.denominator}") }
  "{share.numerator}/{share.denominator} of {base} = {parts.join(" ")}"
}

fn outcome(hurdle: Hurdle) -> Text {
  if hurdle.is_cleared() { "met" } else { "short by {hurdle.needed - hurdle.count}" }
}

fn regions_table(roll: Roll, majority: Majority, regional: RegionalCount) -> Text {
  var rows: List<List<Text>> = [
    ["Region", "Yes", "No", "Abstained", "Not voting", "Absent", "Share", "Needed"],
  ]
  for region, count in regional.regions {
    var row: List<Text> = [roll.regions[region]]
    row.append(Stance.all.map(stance => "{count.tally.count(stance)}"))
    row.append([
      working(majority.share, count.majority.base),
      "{count.majority.needed}",
      outcome(count.majority),
    ])
    rows.push(row)
  }

  "A region supports it with {majority.share} of {base_words(majority.base)} there:\n"
    + lay_out(rows, [:left, :right, :right, :right, :right, :right, :left, :right])
}

fn closeness(roll: Roll, requirements: Requirements, ruling: Ruling) -> Text {
  if ruling.reversal is some(reversal) { return reversal_words(roll, ruling, reversal) }
  if ruling.count.verdict == :failed {
    return "No change of votes would carry it, even if all those present or represented voted yes.\n"
  }

  missing = number_of(ruling.count.quorum.needed - ruling.count.quorum.count, "more member")
  "No change of votes would carry it. A quorum needed {missing} {attendance_words(requirements.quorum.counts_proxies)}.\n"
}

fn reversal_words(roll: Roll, ruling: Ruling, reversal: Reversal) -> Text {
  recount = reversal.recount
  changes = number_of(reversal.members.size, "vote")
  var tests = "majority {hurdle_words(recount.majority)}"
  if recount.regional is some(regional) { tests += ", regions {hurdle_words(regional.support)}" }

  // Changed ballots could make or break a tie, so running them again may give another result.
  caveat = if ruling.casting_vote is none {
    ""
  } else {
    "This starts from the votes as counted, and doesn't ask again whether there's a tie.\n"
  }

  "It would have {recount.verdict.name} with {changes} changed to {reversal.vote.name}, and no fewer. For example:\n"
    + indented(reversal.members.map(member => member_row(roll, member, ruling.seats[member])))
    + "That would make it {recount.tally.yes} yes to {recount.tally.no} no: {tests}.\n"
    + caveat
}

// Unlike `with_noun`, this puts no commas in the number, so that it matches the tables.
fn number_of(count: Int, noun: Str) -> Text {
  if count == 1 { "1 {noun}" } else { "{count} {noun}s" }
}

fn hurdle_words(hurdle: Hurdle) -> Text {
  "{outcome(hurdle)} (had {hurdle.count}, needed {hurdle.needed})"
}

fn member_row(roll: Roll, member: Size, seat: Seat) -> List<Text> {
  var row: List<Text> = [
    roll.members[member].name,
    roll.regions[seat.region],
    stance_words(seat.stance()),
  ]
  if seat.presence is :by_proxy(holder) { row.push("proxy held by {roll.members[holder].name}") }
  row
}

fn set_aside_rows(ruling: Ruling) -> List<List<Text>> {
  var rows = List<List<Text>>()
  for name in ruling.strangers {
    rows.push(["attendance of {name}", "the name isn't on the roll"])
  }

  for void in ruling.void_proxies {
    rows.push(["proxy from {void.proxy.member} to {void.proxy.holder}", void.fault.reason])
  }

  for rejected in ruling.rejected_ballots {
    ballot = rejected.ballot
    caster = if ballot.cast_by is some(name) { ", cast by {name}" } else { "" }
    rows.push(["ballot of {ballot.member} ({ballot.vote.name}{caster})", rejected.fault.reason])
  }

  if ruling.casting_vote is some(:set_aside(given, fault)) {
    rows.push(["casting vote of {given.chair} ({given.vote.name})", fault.reason])
  }

  rows
}

fn indented(rows: [List<Text>]) -> Text {
  lay_out(rows, []).lines().map(line => "  {line}\n").join("")
}

// Lines up rows that have names in them. A row with a very long cell is set by itself, so that the
// others aren't all padded to its length.
fn lay_out(rows: [List<Text>], alignments: [Align]) -> Text {
  aligned = format_table(rows.filter(row => can_align(row)), alignments)
  lines = aligned.lines()
  var text = "", next = 0
  for row in rows {
    if can_align(row) {
      text.add("{lines[next]}\n")
      next += 1
    } else {
      text.add(format_table([row], alignments))
    }
  }

  text
}

fn can_align(row: [Text]) -> Bool { row.all(cell => cell.char_count() <= longest_aligned_cell) }
