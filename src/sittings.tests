import ./attendance { ProxyRules }
import ./fixtures { majority, needing, with_regional_test }
import ./reports { report }
import ./samples { example_sitting }
import ./seats { Tally }

fn sample() -> Text {
  [
    `{"standing_orders": {"ordinary": {`,
    `   "quorum": {"minimum": "at least 1", "counts_proxies": false},`,
    `   "majority": {"share": "more than 1/2", "base": "yes_and_no"},`,
    `   "regional": {"regions": "at least 1", "majority": {"share": "at least 1/3", "base": "present"}},`,
    `   "proxies": {"max_held": 1}}},`,
    ` "roll": [{"name": "Ann", "region": "North"}, {"name": "Bo", "region": "South"}],`,
    ` "present": ["Ann"],`,
    ` "proxies": [{"member": "Bo", "holder": "Ann"}],`,
    ` "motions": [`,
    `   {"title": "First", "kind": "ordinary", "present": ["Bo"], "ballots": []},`,
    `   {"title": "Second", "kind": "ordinary", "proxies": [], "ballots": []},`,
    `   {"title": "Third", "kind": "ordinary",`,
    `    "ballots": [{"member": "Bo", "vote": "yes", "cast_by": "Ann"}]}]}`,
  ].join("\n")
}

fn read_with(old_text: Str, new_text: Str) -> Sitting {
  Sitting.from_json(sample().replace(old_text, new_text))
}

test "a motion is ruled on under the requirements of its kind" {
  third = copy Sitting.from_json(sample()).motions[2]
  regional =
    with_regional_test(needing("more than 1/2"), "at least 1", majority("at least 1/3", :present))
  expect third.requirements == Requirements { ..regional, proxies: ProxyRules { max_held: 1 } }
  expect third.ruling.count.tally == Tally { yes: 1, silent: 1 }
  expect third.ruling.count.verdict == :carried
}

test "a motion's own lists replace the sitting's, for that motion alone" {
  presences = Sitting.from_json(sample()).motions
    .map(motion => motion.ruling.seats.map(seat => seat.presence))
  expect presences[0] == [:absent, :in_person]
  expect presences[1] == [:in_person, :absent]
  expect presences[2] == [:in_person, :by_proxy(0)]
}

test "a mistake that could change a ruling is refused" {
  (old_text, new_text) = each(
    (`"regional"`, `"regonal"`),
    (`"cast_by"`, `"castby"`),
    (`"vote": "yes"`, `"vote": "maybe"`),
    (`"vote": "yes"`, `"vote": "yes", "vote": "no"`),
    (`more than 1/2`, `1/2`),
    (`at least 1/3`, `at least 1/0`),
    (`, "base": "yes_and_no"`, ""),
    (`, "counts_proxies": false`, ""),
    (`"max_held": 1`, `"max_held": -1`),
  )
  expect read_with(old_text, new_text) fails json.Error { .. }
}

fn with_casting_vote(value: Str) -> Sitting {
  read_with(`"title": "Second",`, `"title": "Second", "casting_vote": ` + value + ",")
}

test "a casting vote is for its own motion alone, and null is none" {
  motions = with_casting_vote(`{"chair": "Ann", "vote": "no"}`).motions
  expect motions.map(motion => motion.ruling.casting_vote)
    == [none, some(:counted(0, :no, 0)), none]
  expect with_casting_vote("null").motions == Sitting.from_json(sample()).motions
}

test "a casting vote has to be one chair's yes or no" {
  value = each(
    `{"chair": "Ann", "vote": "abstain"}`,
    `{"chair": "Ann", "vote": "Yes"}`,
    `{"chair": "Ann", "vote": null}`,
    `{"chair": "Ann"}`,
    `{"vote": "yes"}`,
    `{"chair": "Ann", "vote": "yes", "cast_by": "Bo"}`,
    `{"chair": "Ann", "vote": "yes"}, "casting_vote": {"chair": "Ann", "vote": "no"}`,
  )
  expect with_casting_vote(value) fails json.Error { .. }
}

test "a kind of motion can't be defined twice" {
  other = `"ordinary": {"quorum": {"minimum": "at least 2", "counts_proxies": true}, "majority": {"share": "at least 1/1", "base": "present"}}, `
  expect read_with(`"ordinary": {`, other + `"ordinary": {`) fails json.Error { .. }
}

test "a motion of an unknown kind is refused" {
  expect read_with(`"ordinary": {`, `"special": {`) fails UnknownKind {
    title: "First",
    kind: "ordinary",
  }
}

test "a region that isn't listed is refused, even if no motion has a regional test" {
  source = [
    `{"standing_orders": {}, "regions": ["North"], "roll": [{"name": "Ann", "region": "Nroth"}],`,
    ` "present": [], "motions": []}`,
  ].join("\n")
  expect Sitting.from_json(source) fails RegionError.not_listed("Ann", "Nroth")
}

test "without a list, the regions are those that the roll names" {
  field = each("", `"regions": null, `)
  expect read_with(`"roll":`, field + `"roll":`).roll.regions == ["North", "South"]
}

test "a damaged file is refused or ruled on, and never crashes" (position: u16, new_byte: u8?) {
  var input = copy example_sitting.bytes
  index = Int(position) % input.size
  if new_byte is some(byte) { input[index] = byte } else { input.truncate(index) }
  sitting = Sitting.from_json(input) catch _ { return }
  for motion in sitting.motions {
    expect report(sitting.roll, motion, has_roll_call: true).contains("Roll call:")
  }
}

// A typo drops a letter, adds a character, or does both.
test "no typo in one of the example's regions changes a ruling" (
  mention: u8,
  position: u8,
  drops: Bool,
  added: Char?,
) {
  region = each("North", "Coast", "Islands")
  at = Int(position) % region.size
  typo =
    region[..at] + (added.map(char => "{char}") else "") + region[if drops { at + 1 } else { at }..]
  around = example_sitting.split_text(json.quote(region)).map(part => "{part}")
  gap = 1 + Int(mention) % (around.size - 1)
  input = around[..gap].join(json.quote(region))
    + json.quote(typo)
    + around[gap..].join(json.quote(region))

  sitting = Sitting.from_json(input) catch _ { return }
  expect sitting.motions == Sitting.from_json(example_sitting).motions
}
