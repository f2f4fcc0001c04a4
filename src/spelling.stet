// Telling whether two names that people typed are the same.
import unicode

// Names that differ only in case, in their spaces or in characters that aren't drawn have the same
// key, since nobody could tell them apart on the board.
pub fn key(name: Str) -> Text {
  var drawn = ""
  for letter in name.chars {
    if not unicode.is_default_ignorable(letter) { drawn.push_char(letter) }
  }

  unicode.name_key(unicode.words(drawn).join(" "))
}
