// Telling whether two names that people typed are the same.
import calls
import unicode

// Names have the same key if they differ only in case, in how wide their spaces are, in the shape
// of an apostrophe or in characters that aren't drawn, since nobody could tell them apart on the
// board.
pub fn key(name: Str) -> Text {
  var drawn = ""
  for letter in name.chars {
    if letter is '\u{2018}' | '\u{2019}' | '\u{2bc}' {
      drawn.add("'")
    } else if not unicode.is_default_ignorable(letter) {
      drawn.push_char(letter)
    }
  }

  unicode.name_key(unicode.words(drawn).join(" "))
}

// This isn't part of a name's type, since some that are already saved have one.
pub fn has_line_break(name: Str) -> Bool {
  for letter in name.chars {
    if letter is '\n'..='\r' | '\u{85}' | '\u{2028}' | '\u{2029}' { return true }
  }

  false
}

pub fn check_is_one_line(name: Str) {
  if has_line_break(name) { fail calls.invalid("A name can't have a line break in it.") }
}
