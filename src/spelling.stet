// Telling whether two names that people typed are the same, and whether a new one will do.
import calls
import unicode
import ../share/line_breaks { has_line_break }

// Names have the same key if they differ only in case, in how wide their spaces are, in the shape
// of an apostrophe or in characters that aren't drawn, since nobody could tell them apart on the
// board.
pub fn key(name: Str) -> Text {
  var drawn = ""
  for letter in name.chars {
    if letter is '\u{2018}' | '\u{2019}' | '\u{2bc}' {
      drawn.add("'")
    } else if not unicode.is_default_ignorable(letter) {
      drawn.push_char(letter)
    }
  }

  unicode.name_key(unicode.words(drawn).join(" "))
}

pub fn are_same(first: Str, second: Str) -> Bool { key(first) == key(second) }

// Every name that's typed for a volunteer or a topic comes through here. If it's the same as one of
// the `others`, `refusal` is passed that one. This isn't part of a name's type, since some that are
// already saved would fail it.
pub fn check_new_name(name: Str, others: [Text], refusal: fn(Str) -> Text) {
  if has_line_break(name) { fail calls.invalid("A name can't have a line break in it.") }
  if others.first_where(it => are_same(it, name)) is some(taken) {
    fail calls.invalid(refusal(taken))
  }
}
