// Checking a ticket in. The parts take it from there, and their calls are under `intake` too.
part amending
part previews
part returning

import calls { Edit, Seen }
import server/backend { Now, Tx, User }
import ../share/ticks { Ticks }
import ./cards { Card, Snapshot, Version }
import ./meanings { after_combinings, changes_just, may_be_back }
import ./state { State, Viewer }
import ./tax_return { Return, ReturnId, Stamp, Ticket }
import ./timing { to_the_ms }
import ./topic { TopicId }
import ./work { check_is_not_combined, check_is_open, reopened, sent_back }

// What the desk fills in.
pub data Slip { ticket: Ticket, topics: List<TopicId> = [] }

export mutation check_in(edit db: State, edit tx: Tx, slip: Slip) -> ReturnId {
  claim if succeeds { not may_be_back(old db, slip.ticket, old tx.now) }

  (actor, id) = (db.actor(tx), tx.new_id())
  added = new_return(db, actor, id, slip, actor.stamp(tx.now))
  if return_to_ask_about(db, actor, slip.ticket, tx.now) is not none {
    fail calls.invalid("Say whether this is the same client.").with_code("may_be_back")
  }

  db.add_return(added)
  id
}

fn new_return(db: State, viewer: Viewer, id: Str, slip: Slip, stamp: Stamp) -> Return {
  db.check_ticket_is_free(id, slip.ticket)
  Return(id, slip.ticket, checked_topics(db, viewer, slip.topics, []), stamp)
}

// A retired topic can stay on a return that has it, but can't be added.
fn checked_topics(db: State, viewer: Viewer, ticked: [TopicId], saved: [TopicId]) -> List<TopicId> {
  if ticked.is_empty() { fail calls.invalid("Tick at least one topic.") }
  for topic in db.all_topics(viewer) {
    if topic.is_retired and ticked.has(topic.id) and not saved.has(topic.id) {
      fail calls.invalid("The topic {topic.name} has been retired.")
    }
  }

  db.known_topics(ticked)
}
