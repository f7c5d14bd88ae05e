#!/bin/sh
# Adds the library to a new project, as its users would, and calls it from there.
set -e

library=$(dirname "$0")/..
stet new user tool empty > log
cd user
stet add "$library" youth/carry

cat > src/main.stet <<'END'
import youth/carry {
  CastingVote, Entry, Papers, RegionError, Roll, SheetError, SheetSitting, Sitting, report,
  report_sheet_motion, rule,
}

const source: [u8] = embed "sitting.json"
const orders: [u8] = embed "orders.json"
const sheet: [u8] = embed "sheet.csv"

// A caller who gives no list has only these refusals to handle.
fn without_list(entries: [Entry]) -> Text {
  roll = Roll.new(entries) catch e {
    return match e {
      :blank_name(_) | :blank_region(_) => "blank"
      :listed_twice(_) => "repeat"
    }
  }

  "regions: {roll.regions.join(", ")}"
}

fn with_list(entries: [Entry]) -> Text {
  roll = Roll.with_regions(entries, ["North"]) catch RegionError(e) { return "{e}" }
  "regions: {roll.regions.join(", ")}"
}

fn from_sheet(csv: [u8]) -> Text {
  sitting = SheetSitting.from_csv(orders, csv) catch SheetError(e) {
    return "refused in row {e.mistakes[0].row + 1}\n{e}"
  }

  sitting.motions.map(motion => report_sheet_motion(sitting.roll, motion, has_roll_call: false))
    .join("")
}

fn with_casting_vote(sitting: Sitting, chair: Text) -> Text {
  present = sitting.roll.members.map(member => member.name)
  papers = Papers { present, ballots: [], casting_vote: CastingVote { chair, vote: :yes } }
  ruling = rule(sitting.roll, sitting.motions[0].requirements, papers)
  match ruling.casting_vote {
    some(:counted(at, _, _)) => "{ruling.count.verdict.name} by {sitting.roll.members[at].name}"
    some(:set_aside(given, fault)) => "{given.chair}: {fault.reason}"
    none => "no casting vote"
  }
}

fn main() {
  sitting = Sitting.from_json(source)
  Console.print(report(sitting.roll, sitting.motions[0], has_roll_call: false))
  entries = [Entry { name: "Ann", region: "North" }, Entry { name: "Ben", region: "Nroth" }]
  Console.print(without_list(entries))
  Console.print(with_list(entries))
  Console.print(from_sheet(sheet))
  Console.print(from_sheet("Name,Region\nAnn,"))
  Console.print(with_casting_vote(sitting, "elif"))
  Console.print(with_casting_vote(sitting, "Zed"))
}
END
cp "$library/examples/sitting.json" "$library/examples/orders.json" "$library/examples/sheet.csv" src
stet run > out
grep -qx 'CARRIED: Free buses for under-18s (ordinary)' out
grep -qx 'regions: North, Nroth' out
grep -qx "Ben's region, \"Nroth\", isn't on the list of regions" out
grep -qx 'FAILED: Two-year terms (constitutional)' out
grep -qx 'NOT YET PUT: Pizza at every sitting (ordinary)' out
grep -qx 'refused in row 2' out
grep -qx 'B2: Ann has no region' out
grep -qx 'carried by Elif' out
grep -qx "Zed: the chair isn't on the roll" out
