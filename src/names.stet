// Decides when two texts that were typed by hand are the same, and when one is blank. That goes for
// the names of members and regions, and for a sheet's marks and headings.
import unicode

const dot_above: Char = '\u{307}'

// Returns a key that two names share if they differ only in case, in how an accent or an apostrophe
// was typed, in the accents on Greek letters, in their spacing or in characters that can't be seen.
// It's empty if there's nothing to see.
pub fn name_key(typed: Str) -> Text {
  var visible = ""
  for char in typed.chars {
    if not unicode.is_default_ignorable(char) { visible.push_char(char) }
  }

  plain_spelling(unicode.name_key(unicode.words(visible).join(" ")))
}

// Whether there's nothing to see. Unlike `Str.is_blank`, this knows all of Unicode's spaces and
// invisible characters.
pub fn is_blank(typed: Str) -> Bool { name_key(typed).is_empty() }

// Greek leaves out most accents in capitals, so its case can only be ignored if they are too.
fn plain_spelling(lower: Str) -> Text {
  // Every mark in a sheet comes this way, so it pays to skip Unicode's tables.
  if lower.is_ascii() { return lower }

  var plain = "", base: Char = ' ', is_after_i = false
  for typed in unicode.nfd(lower).chars {
    char = plain_char(typed)
    if unicode.category(char) != :nonspacing_mark {
      base = char
    } else if is_greek_letter(base) or (is_after_i and char == dot_above) {
      continue
    }

    if unicode.is_letter(char) or char.is_space() { is_after_i = char == 'i' }
    plain.push_char(char)
  }

  plain
}

// The capital of i is İ in Turkish, where I is the capital of ı. A name doesn't say what language
// it is in, so its case can only be ignored if all four are one letter.
fn plain_char(char: Char) -> Char {
  match char {
    'ı' => 'i'
    '\u{2018}' | '\u{2019}' | '\u{2bc}' => '\''
    else => char
  }
}

fn is_greek_letter(char: Char) -> Bool {
  unicode.is_letter(char) and unicode.script(char) == :greek
}
