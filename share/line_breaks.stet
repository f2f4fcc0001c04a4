// A new name can't have a line break, but some that were saved earlier do.

// A browser's text field drops the first two from its value, and keeps the rest.
const dropped_by_a_field: List<Text> = ["\n", "\r"]
const kept_by_a_field: List<Text> = ["\u{b}", "\u{c}", "\u{85}", "\u{2028}", "\u{2029}"]

pub fn has_line_break(name: Str) -> Bool {
  dropped_by_a_field.any(it => name.contains(it)) or kept_by_a_field.any(it => name.contains(it))
}

// A saved name, in a form that a field won't turn into a different name by running its words
// together. It's changed no more than that, since an exact spelling tells namesakes apart.
pub fn for_a_field(name: Str) -> Text {
  var safe = Text(name)
  for line_break in dropped_by_a_field { safe = safe.replace(line_break, " ") }
  safe
}

expect for_a_field("Ed\r\nLee") == "Ed  Lee" and for_a_field("Ed\u{2028}Lee") == "Ed\u{2028}Lee"
