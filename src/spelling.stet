// Telling whether two names that people typed are the same.
import unicode

// Names that differ only in case, in their spaces or in characters that aren't drawn have the same
// key, since nobody could tell them apart on the board.
pub fn key(name: Str) -> Text {
  var drawn = ""
  for letter in name.chars {
    if not unicode.is_default_ignorable(letter) { drawn.push_char(letter) }
  }

  unicode.name_key(unicode.words(drawn).join(" "))
}

// This isn't part of a name's type, since some that are already saved have one.
pub fn has_line_break(name: Str) -> Bool {
  for letter in name.chars {
    if letter is '\n'..='\r' | '\u{85}' | '\u{2028}' | '\u{2029}' { return true }
  }

  false
}
