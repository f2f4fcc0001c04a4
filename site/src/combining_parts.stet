// Combining two tickets, and showing where one went.
import ../../src/cards { Kept }

pub view CombinedInto(kept: Kept) {
  <a class="combined-into" href="/returns/{kept.id}">"Combined into ticket {kept.ticket}"</a>
}
