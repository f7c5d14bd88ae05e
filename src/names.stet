// Decides when two names that were typed by hand, of members or of regions, are the same name.
import unicode

const dot_above: Char = '\u{307}'

// Returns a key that two names share if they differ only in case, in how an accent was typed, in
// their spacing or in characters that can't be seen. It's empty if there's nothing to see.
pub fn name_key(typed: Str) -> Text {
  var visible = ""
  for char in typed.chars {
    if not unicode.is_default_ignorable(char) { visible.push_char(char) }
  }

  with_plain_i(unicode.name_key(unicode.words(visible).join(" ")))
}

// The capital of i is İ in Turkish, where I is the capital of ı. A name doesn't say what language
// it is in, so its case can only be ignored if all four are one letter.
fn with_plain_i(lower: Str) -> Text {
  var plain = "", is_after_i = false
  for char in unicode.nfd(lower).chars {
    if is_after_i and char == dot_above { continue }
    if unicode.is_letter(char) or char.is_space() { is_after_i = char is 'i' | 'ı' }
    plain.push_char(if char == 'ı' { 'i' } else { char })
  }

  plain
}
