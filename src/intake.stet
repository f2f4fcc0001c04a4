// A return's ticket number and topics.
import calls
import server/backend { Tx }
import ./state { State }
import ./tax_return { Return, ReturnId, Stamp, Ticket }
import ./topic { TopicId }

pub data Slip { ticket: Ticket, topics: List<TopicId> = [] }

export mutation check_in(edit db: State, edit tx: Tx, slip: Slip) -> ReturnId {
  (actor, id) = (db.actor(tx), tx.new_id())
  Slip { ticket, topics } = checked(db, id, slip)
  var work = Return { id, ticket, topics, arrived: tx.now, since: tx.now }
  work.record(:checked_in(topics), Stamp { at: tx.now, by: actor.id })
  db.add_return(work)
  id
}

fn checked(db: State, id: Str, slip: Slip) -> Slip {
  db.check_ticket_is_free(id, slip.ticket)
  if slip.topics.is_empty() { fail calls.invalid("Tick at least one topic.") }
  Slip { ticket: slip.ticket, topics: db.known_topics(slip.topics) }
}
