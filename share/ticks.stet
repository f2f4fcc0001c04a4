// The boxes that someone has changed in a list of topics. A dialog sends these, and never the whole
// list, which would undo whatever someone else has done to the other boxes.

pub data Ticks { ticked: List<Text> = [], unticked: List<Text> = [] }

// A topic may be there twice, until `known_topics` puts them in order.
pub fn Ticks.over(self, saved: [Text]) -> List<Text> {
  saved.filter(id => not @unticked.has(id)) + @ticked
}

// A box that's been put back as it's saved counts as left alone.
pub fn Ticks.set(edit self, id: Str, is_ticked: Bool, saved: [Text]) {
  @ticked.retain(it => it != id)
  @unticked.retain(it => it != id)
  if is_ticked and not saved.has(id) { @ticked.push(id) }
  if not is_ticked and saved.has(id) { @unticked.push(id) }
}
