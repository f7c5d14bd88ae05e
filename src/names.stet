// Decides when two texts that were typed by hand are the same, and when one is blank. That goes for
// the names of members and regions, and for a sheet's marks and headings.
import unicode

// In lower case, İ is an i followed by this accent.
const dot_above: Char = '\u{307}'

// Returns a key that two names share if they differ only in case, in how an accent or an apostrophe
// was typed, in the accents on Greek letters, in their spacing or in characters that can't be seen.
// It's empty if there's nothing to see.
pub fn name_key(typed: Str) -> Text {
  var visible = ""
  for char in typed.chars {
    if not unicode.is_default_ignorable(char) { visible.push_char(char) }
  }

  plain_spelling(unicode.name_key(unicode.words(visible).join(" ")))
}

// Whether there's nothing to see. Unlike `Str.is_blank`, this knows all of Unicode's spaces and
// invisible characters.
pub fn is_blank(typed: Str) -> Bool { name_key(typed).is_empty() }

fn plain_spelling(lower: Str) -> Text {
  // Every mark in a sheet comes this way, so it pays to skip Unicode's tables.
  if lower.is_ascii() { return lower }

  // In NFD, each accent is a character of its own, after its letter.
  text = without_greek_accents(unicode.nfd(lower))
  var plain = ""
  plain.reserve(text.size)
  for char in text.chars { plain.push_char(plain_char(char)) }
  without_dots_on_i(plain)
}

// Greek leaves out most accents in capitals, so its case can only be ignored if they are too.
fn without_greek_accents(text: Str) -> Text {
  var kept = "", base: Char = ' '
  kept.reserve(text.size)
  for char in text.chars {
    is_accent = unicode.category(char) == :nonspacing_mark
    if not is_accent { base = char }
    if not (is_accent and is_greek_letter(base)) { kept.push_char(char) }
  }

  kept
}

fn is_greek_letter(char: Char) -> Bool {
  unicode.is_letter(char) and unicode.script(char) == :greek
}

// The capital of i is İ in Turkish, where I is the capital of ı. A name doesn't say what language
// it is in, so its case can only be ignored if all four are one letter.
fn plain_char(char: Char) -> Char {
  match char {
    'ı' => 'i'
    '\u{2018}' | '\u{2019}' | '\u{2bc}' => '\''
    else => char
  }
}

// This makes İ an i, as `plain_char` does for ı. Another accent may come between the i and its dot,
// so dots are dropped as far as the next letter or space.
fn without_dots_on_i(take text: Text) -> Text {
  if not text.chars.has(dot_above) { return text }

  var kept = "", is_after_i = false
  kept.reserve(text.size)
  for char in text.chars {
    if unicode.is_letter(char) or char.is_space() { is_after_i = char == 'i' }
    if not (is_after_i and char == dot_above) { kept.push_char(char) }
  }

  kept
}
