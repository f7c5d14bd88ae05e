// Writes a generated sitting both as a sheet and as the JSON that a clerk would have retyped it as.
// The JSON is written from README.md's table of marks, and shares no code with the sheet's reader.
import csv
import json
import random
import ./reports { report, report_sheet_motion }
import ./sheets { SheetSitting }
import ./sittings { Sitting }

const orders: [u8] = embed "../examples/orders.json"

const member_names: List<Text> = [
  "Ann", "Okafor; Bo", "Cy, Jr.", "Di \"Dee\"", "Zoë\tE", "yes", "Gus\nG", "Name",
]

const titles: List<Text> = ["Buses", "Buses", "Trams, ferries; (all) \"boats\"", "[Draft]\nPizza"]
const words: List<Text> = ["yes", "yes", "no", "abstain", "present"]

data Member { name: Text, region: Text, holder: Text }
data Motion { title: Text, kind: Text, marks: List<Text> }

fn pick(edit rng: random.Rng, choices: [Text]) -> Text {
  rng.choice(choices) else panic("there are choices")
}

fn any_mark(edit rng: random.Rng) -> Text {
  match rng.below(6) {
    0 => pick(edit rng, ["", "absent"])
    1 | 2 => "{pick(edit rng, words)} by proxy"
    else => pick(edit rng, words)
  }
}

fn any_members(edit rng: random.Rng) -> List<Member> {
  member_names[rng.below(member_names.size)..].map(name => Member {
    name,
    region: pick(edit rng, ["North", "north", "Coast", "Islands"]),
    holder: pick(edit rng, member_names).upper_ascii(),
  })
}

fn any_motion(edit rng: random.Rng, member_count: Size) -> Motion {
  is_put = rng.below(5) > 0
  var marks: List<Text> = List.filled_by(member_count, _ => if is_put {
    any_mark(edit rng)
  } else {
    pick(edit rng, ["", "absent"])
  })

  if is_put and rng.below(2) == 0 {
    marks[rng.below(member_count)] = pick(edit rng, ["casting yes", "casting no"])
  }

  Motion {
    title: pick(edit rng, titles),
    kind: pick(edit rng, ["ordinary", "constitutional"]),
    marks,
  }
}

fn as_json(members: [Member], motion: Motion) -> Text {
  var roll = List<Text>(), present = List<Text>(), proxies = List<Text>(), ballots = List<Text>()
  var casting_vote = "null"
  for at, member in members {
    name = json.quote(member.name)
    holder = json.quote(member.holder)
    roll.push("\{\"name\": {name}, \"region\": \"{member.region}\"}")
    if motion.marks[at].strip_prefix("casting ") is some(vote) {
      present.push(name)
      casting_vote = "\{\"chair\": {name}, \"vote\": \"{vote}\"}"
      continue
    }

    (word, by_proxy) = motion.marks[at].cut(' ')
    if word is "" | "absent" { continue }
    var ballot = "\"member\": {name}, \"vote\": \"{word}\""
    if by_proxy is none {
      present.push(name)
    } else {
      proxies.push("\{\"member\": {name}, \"holder\": {holder}}")
      ballot += ", \"cast_by\": {holder}"
    }

    if word != "present" { ballots.push("\{{ballot}}") }
  }

  """
    \{"roll": [{roll.join(", ")}], "present": [{present.join(", ")}], "proxies": [{proxies.join(", ")}],
    "motions": [\{"title": {json.quote(motion.title)}, "kind": "{motion.kind}",
    "casting_vote": {casting_vote}, "ballots": [{ballots.join(", ")}]}],
    {orders[1..].utf8_lossy()}
    """
}

fn as_typed(edit rng: random.Rng, word: Str) -> Text {
  match rng.below(4) {
    0 => word.upper_ascii()
    1 => "\u{200b}{word.replace(" ", "\u{a0} ")}"
    else => word
  }
}

// The motions keep their order, and the other columns go anywhere after Name.
fn as_sheet(edit rng: random.Rng, members: [Member], motions: [Motion]) -> Text {
  var columns = motions.map(
    motion => column(
      "{motion.title} ({motion.kind})",
      motion.marks.map(mark => as_typed(edit rng, mark)),
    )
  )
  others = [
    column(as_typed(edit rng, "Region"), members.map(member => member.region)),
    column(as_typed(edit rng, "Proxy"), members.map(member => member.holder)),
    column("[Notes]", members.map(_ => any_mark(edit rng))),
    column("", members.map(_ => "")),
  ]
  for other in others { columns.insert(rng.below(columns.size + 1), other) }
  columns.insert(0, column(as_typed(edit rng, "Name"), members.map(member => member.name)))

  var writer = csv.Writer.for_programs(each(',', ';', '\t'), each(:crlf, :lf))
  for row in 0..=members.size {
    writer.write_row(
      columns.map(cells => " ".repeat(rng.below(2)) + cells[row] + " ".repeat(rng.below(2)))
    )
    if rng.below(4) == 0 {
      writer.write_row(columns.map(cells => if cells[0] == "[Notes]" { "yes" } else { "" }))
    }
  }

  pick(edit rng, ["", "\u{feff}"]) + writer.take_text()
}

fn column(heading: Text, cells: List<Text>) -> List<Text> { [heading] + cells }

test "a motion gets the same report from a sheet as from JSON" (seed: u64) {
  var rng = random.new(seed)
  members = any_members(edit rng)
  motions = List.filled_by(4, _ => any_motion(edit rng, members.size))
  sheet = SheetSitting.from_csv(orders, as_sheet(edit rng, members, motions))
  expect sheet.motions.size == motions.size
  for at, motion in motions {
    printed = report_sheet_motion(sheet.roll, sheet.motions[at], has_roll_call: true)
    sitting = Sitting.from_json(as_json(members, motion))
    if motion.marks.all(mark => mark is "" | "absent") {
      expect printed == "NOT YET PUT: {motion.title.replace("\n", "\u{fffd}")} ({motion.kind})\n"

      // JSON has only motions that were put, even if nobody was there.
      expect sitting.motions[0].ruling.count.verdict == :without_quorum
    } else {
      expect printed == report(sitting.roll, sitting.motions[0], has_roll_call: true)
    }
  }
}
