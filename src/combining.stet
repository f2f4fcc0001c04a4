// Making one return of two, for a couple who took a ticket each and are filing jointly.
import calls { Seen }
import server/backend { Staff, Tx }
import ./cards { Version }
import ./state { State, Viewer }
import ./tax_return { Return, Stamp }
import ./topic { TopicId }
import ./work { begin, check_is_open, sent_back }

export mutation combine(
  _: Staff,
  edit db: State,
  edit tx: Tx,
  seen_kept: Seen<Version>,
  seen_other: Seen<Version>,
) {
  actor = db.actor(tx)
  (kept, stamp) = begin(db, tx, seen_kept, :combine)
  (other, _) = begin(db, tx, seen_other, :combine)
  if kept.id == other.id {
    fail calls.invalid("A ticket can't be combined with itself.")
  }

  check_is_open(kept)
  check_is_open(other)
  check_is_no_verdict(actor, kept, other)

  // The other is saved first, since it may free the preparer whom the kept one goes back to.
  db.save_return(other.moved(:combined(kept.id, kept.ticket), :combined_into(kept.ticket), stamp))
  joint = joint_return(db, kept, other, stamp)
  db.save_return(if kept.stage.is_prepared() { sent_back(db, actor, joint, stamp) } else { joint })
}

// Someone who helped prepare a return can send it back only by adding a topic.
fn check_is_no_verdict(actor: Viewer, kept: Return, other: Return) {
  if not kept.stage.is_prepared() or other.topics.any(it => not kept.topics.has(it)) { return }
  if actor.refusal(:judge, kept) is not none {
    fail calls.forbidden(
      "You helped prepare ticket {kept.ticket}, so you can't send it back with no new topic. "
        + "Keep the other ticket, or ask another coordinator."
    )
  }
}

fn joint_return(db: State, kept: Return, other: Return, stamp: Stamp) -> Return {
  (arrived, place_of) = if other.place() < kept.place() { other.place() } else { kept.place() }
  var joint = Return {
    ..kept,
    topics: joint_topics(db, kept, other),

    // The other's work is now part of this return, so its preparers mustn't review it either. They
    // go first, since a return is sent back to the last.
    preparers: other.preparers.filter(it => not kept.preparers.has(it)) + kept.preparers,
    arrived,
    place_of,
  }

  joint.record(:combined_with(other.ticket), stamp)
  gained = joint.topics.filter(it => not kept.topics.has(it))
  if not gained.is_empty() { joint.record(:topics_added(gained), stamp) }
  joint
}

// These include any that have been retired.
fn joint_topics(db: State, kept: Return, other: Return) -> List<TopicId> {
  db.known_topics(kept.topics + other.topics)
}
