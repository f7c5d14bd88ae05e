// The claims take "the same name" from the code, so these tests say what it means to a reader.
import random
import ./fixtures { Glyph, any_spelling, chars_where }
import ./rolls { RegionError, listed_roll, roll_of }

// Checks that these are taken for one member and one region, or else for two of each.
fn check_spellings(first: Str, second: Str, are_same: Bool) {
  expect roll_of([("Ann", first), ("Bo", second)]).regions.size == if are_same { 1 } else { 2 }
  expect (roll_of([(first, "North")]).find(second) == 0) == are_same
  if are_same {
    expect roll_of([(first, "North"), (second, "South")]) fails :listed_twice(_)
    expect listed_roll([first], [("Ann", second)]).members[0].region == 0
    expect listed_roll([first, second], []) fails RegionError.listed_twice(_)
  } else {
    expect roll_of([(first, "North"), (second, "South")]).members.size == 2
    expect listed_roll([first], [("Ann", second)]) fails RegionError.not_listed(_, _)
    expect listed_roll([first, second], []).regions.size == 2
  }
}

test "no invisible character changes a name, wherever it is" {
  name = "Zoe\u{308} Li".char_list()
  for unseen in chars_where(char => unicode.is_default_ignorable(char)) {
    for at in 0..=name.size {
      var typed = copy name
      typed.insert(at, unseen)
      check_spellings("Zoë Li", typed.map(char => "{char}").join(""), are_same: true)
    }

    expect roll_of([("{unseen} {unseen}", "North")]) fails :blank_name(0)
    expect roll_of([("Ann", "{unseen}")]) fails :blank_region("Ann")
  }
}

test "any gap between two words is as good as a space, but isn't the same as no gap" {
  spaces = chars_where(char => char.is_space())
  for space in spaces {
    check_spellings("Jo Anne", "Jo{space}Anne", are_same: true)
    check_spellings("JoAnne", "Jo{space}Anne", are_same: false)
    for other in spaces {
      check_spellings("Jo Anne", "{other}Jo{space}\u{200b}{other}Anne{space}", are_same: true)
    }
  }
}

// The iota subscript is a letter in capitals.
fn is_accent(char: Char) -> Bool {
  unicode.category(char) == :nonspacing_mark and char != '\u{345}'
}

// The capitals of the micro sign and the iota subscript are Greek letters.
fn is_greek(char: Char) -> Bool {
  char is '\u{b5}' | '\u{345}' or (unicode.is_letter(char) and unicode.script(char) == :greek)
}

fn is_greek_accent(char: Char, before: Str) -> Bool {
  if not is_accent(char) { return false }
  visible = before.chars.filter(other => not unicode.is_default_ignorable(other))
  chars = unicode.nfd((visible + [char]).map(other => "{other}").join("")).char_list()
  at = chars.find_last_where(is_accent) else panic("there's an accent")
  chars[..at].last_where(other => not is_accent(other)) is some(base) and is_greek(base)
}

test "one more character that can be seen makes another name, unless it's a Greek accent" (
  before: Text,
  char: Char,
  after: Text,
) {
  if char.is_space() or unicode.is_default_ignorable(char) { return }
  if char == '\u{307}' { return }  // On an i, this is the dot of İ.
  are_same = is_greek_accent(char, before)
  check_spellings("A{before}{after}", "A{before}{char}{after}", are_same)
}

test "a Turkish name is the same in capitals" {
  check_spellings("Işık", "IŞIK", are_same: true)
  check_spellings("İzmir", each("İZMİR", "izmir"), are_same: true)
  check_spellings("Işık", "Isık", are_same: false)
  check_spellings("Eliż", "Eliz", are_same: false)
}

test "every letter matches its other case, with or without an accent" {
  accent = each("", "\u{323}")
  for letter in chars_where(char => unicode.is_upper(char) or unicode.is_lower(char)) {
    name = "A{letter}{accent}a"
    check_spellings(name, unicode.upper(unicode.nfd(name)), are_same: true)
    check_spellings(name, unicode.lower(name), are_same: true)
  }

  // Turkish and Azerbaijani pair these differently.
  check_spellings("Ai{accent}a", "Aİ{accent}A", are_same: true)
  check_spellings("Aı{accent}a", "AI{accent}A", are_same: true)
}

test "two spellings are one name exactly when a reader takes them for one" (
  before: List<Glyph>,
  after: List<Glyph>,
  seed: u64,
) {
  var rng = random.new(seed)
  for one in Glyph.all {
    for other in Glyph.all {
      first = any_spelling(edit rng, before + [one] + after)
      second = any_spelling(edit rng, before + [other] + after)
      check_spellings(first, second, are_same: one == other)
    }
  }
}

test "just four characters are an apostrophe" {
  roll = roll_of([("O'Neil", "North")])
  expect chars_where(char => unicode.is_printable(char) and roll.find("O{char}Neil") == 0)
    == ['\'', '\u{2bc}', '\u{2018}', '\u{2019}']
  check_spellings("O'Neil", each("ONeil", "O Neil", "O''Neil"), are_same: false)

  // This one letter is an apostrophe and an N in capitals.
  check_spellings("\u{149}", "’N", are_same: true)
}

test "an accent is ignored on every Greek letter, and on nothing else in a Greek name" {
  set_time_limit(120s)
  accent = each('\u{301}', '\u{308}')
  for char in chars_where(
    char => unicode.is_letter(char) or unicode.is_punctuation_or_symbol(char)
  ) {
    if unicode.is_default_ignorable(char) { continue }
    expect (char, name_key("α{char}{accent}") == name_key("α{char}")) == (char, is_greek(char))
  }
}

test "an iota subscript is a letter, and not an accent" {
  check_spellings("Θρᾴκη", "ΘΡΑΙΚΗ", are_same: true)
  check_spellings("Θρᾴκη", "Θράκη", are_same: false)
}
