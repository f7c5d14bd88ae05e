// Short ways to write standing orders and sittings as JSON in tests, and the files in examples/.

pub const example_sitting: Str = embed "../examples/sitting.json"
pub const example_orders: Str = embed "../examples/orders.json"
pub const example_sheet: Str = embed "../examples/sheet.csv"

const half_the_roll = `{"minimum": "more than 1/2", "counts_proxies": true}`
pub const two_in_person = `{"minimum": "at least 2", "counts_proxies": false}`

pub const one_proxy_each = `"proxies": {"max_held": 1}`
pub const ordinary = kind_of("ordinary", [one_proxy_each])
pub const ordinary_orders = orders_of([ordinary])

pub const five_members = "Ann:North Bo:North Cy:North Di:South Ed:South"

// The requirements for one kind of motion.
pub fn kind_of(
  name: Str,
  other_fields: [Text] = [],
  share: Str = "more than 1/2",
  base: Str = "yes_and_no",
  quorum: Str = half_the_roll,
) -> Text {
  required = "\"quorum\": {quorum}, {majority_of(share, base)}"
  "\"{name}\": {object(required, other_fields)}"
}

// The field that asks for a simple majority in this many regions.
pub fn regional_of(regions: Str) -> Text {
  "\"regional\": \{\"regions\": \"{regions}\", {majority_of("more than 1/2", "yes_and_no")}}"
}

fn majority_of(share: Str, base: Str) -> Text {
  "\"majority\": \{\"share\": \"{share}\", \"base\": \"{base}\"}"
}

// The JSON that goes with a sheet.
pub fn orders_of(kinds: [Text], other_fields: [Text] = []) -> Text {
  object("\"standing_orders\": \{{kinds.join(", ")}}", other_fields)
}

// `roll` is written like "Ann:North Di:South", and `present` like "Ann Di".
pub fn sitting_of(
  kinds: [Text],
  roll: Str,
  present: Str,
  motions: [Text],
  other_fields: [Text] = [],
) -> Text {
  required: List<Text> = [
    "\"roll\": {objects(["name", "region"], roll)}",
    "\"present\": [{present.words().map(name => "\"{name}\"").join(", ")}]",
    "\"motions\": [{motions.join(", ")}]",
  ]
  orders_of(kinds, required + other_fields)
}

// `ballots` is written like "Ann:yes Bo:no:Ann", where Ann casts Bo's.
pub fn motion_of(title: Str, kind: Str, ballots: Str, other_fields: [Text] = []) -> Text {
  listed = objects(["member", "vote", "cast_by"], ballots)
  object("\"title\": \"{title}\", \"kind\": \"{kind}\", \"ballots\": {listed}", other_fields)
}

// `proxies` is written like "Bo:Ann Ed:Di", where Ann and Di are the holders.
pub fn proxies_of(proxies: Str) -> Text { "\"proxies\": {objects(["member", "holder"], proxies)}" }

pub fn casting_of(chair: Str, vote: Str) -> Text {
  "\"casting_vote\": \{\"chair\": \"{chair}\", \"vote\": \"{vote}\"}"
}

fn object(fields: Str, other_fields: [Text]) -> Text {
  "\{{fields}{other_fields.map(field => ",\n{field}").join("")}}"
}

// A list with an object for each word, which has the values of these keys between colons.
fn objects(keys: [Str], words: Str) -> Text {
  items = words.words().map(word => {
    values = word.split(':').list()
    "\{{List.filled_by(values.size, at => "\"{keys[at]}\": \"{values[at]}\"").join(", ")}}"
  })

  "[{items.join(", ")}]"
}
