// For a dialog that has a field, such as a name, as well as boxes to tick.
import calls { Edit }

// Reading a form stops its save if someone else has changed the field, which is needless when the
// person has only ticked boxes. So if the field shows what's saved, send this in place of `form`.
// Each dialog has to make that choice itself, since a draft and its form can't be generic.
pub fn if_left_alone<T: Copy + Equal>(typed: T?, saved: T) -> Edit<T>? {
  if typed == saved { Edit.of(saved, saved) } else { none }
}
