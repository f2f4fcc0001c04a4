// Names in a sentence.

pub fn all_of(names: [Text]) -> Text { joined(names, "and") }

// A long choice is cut short, since any one of them will do.
pub fn one_of(names: [Text]) -> Text {
  if names.size <= 3 { return joined(names, "or") }
  "{names[..2].join(", ")} or {names.size - 2} others"
}

fn joined(names: [Text], word: Str) -> Text {
  if names.size <= 1 { return names.join("") }
  "{names[..names.size - 1].join(", ")} {word} {names[names.size - 1]}"
}

expect all_of([]) == "" and all_of(["Ann"]) == "Ann" and all_of(["Ann", "Bo"]) == "Ann and Bo"
expect one_of(["Ann", "Bo", "Cy"]) == "Ann, Bo or Cy"
expect one_of(["Ann", "Bo", "Cy", "Di"]) == "Ann, Bo or 2 others"
