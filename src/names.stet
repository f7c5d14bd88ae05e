// Decides when two names that were typed by hand, of members or of regions, are the same name.
import unicode

// Returns a key that two names share if they differ only in case, in how an accent was typed, in
// their spacing or in characters that can't be seen. It's empty if there's nothing to see.
pub fn name_key(typed: Str) -> Text {
  var visible = ""
  for char in typed.chars {
    if not unicode.is_default_ignorable(char) { visible.push_char(char) }
  }

  unicode.name_key(unicode.words(visible).join(" "))
}
