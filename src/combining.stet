// Making one return of two, for a couple who took a ticket each and are filing jointly.
import calls { Seen }
import server/backend { Staff, Tx, User }
import ../share/phase { Phase }
import ./cards { Snapshot, Version }
import ./state { State, Viewer }
import ./tax_return { Return, ReturnId, Stamp }
import ./topic { TopicId }
import ./work { check_is_open, return_for_step, sent_back }

pub data Half { version: Version, ticket: Int, phase: Phase, topics: List<Text> }

// What a coordinator is asked to confirm. `topics` are those that will result.
pub data Pairing { kept: Half, other: Half, topics: List<Text> }

// The page draws all that it's sent. Any other is found by typing more of its number.
const most_offered = 100

// The open returns that this one could be combined with, whose numbers begin with `typed`.
export query pairings(staff: Staff, db: State, id: ReturnId, typed: Text) -> List<Pairing> {
  snapshot = Snapshot(db, db.viewer(User.of_staff(staff)))
  kept = db.tax_return(snapshot.viewer, id)
  var others =
    snapshot.floor.returns.filter(it => it.id != id and "{it.ticket}".starts_with(typed.trim()))
  others.sort_by(it => it.ticket)
  others.truncate(most_offered)
  others.map(other => Pairing {
    kept: Half(snapshot, kept),
    other: Half(snapshot, other),
    topics: snapshot.topic_names(joint_topics(db, kept, other)),
  })
}

fn Half.new(snapshot: Snapshot, work: Return) -> Half {
  Half {
    version: Version(work),
    ticket: work.ticket,
    phase: work.stage.phase(),
    topics: snapshot.topic_names(work.topics),
  }
}

export mutation combine(
  _: Staff,
  edit db: State,
  edit tx: Tx,
  seen_kept: Seen<Version>,
  seen_other: Seen<Version>,
) {
  // Both were as the coordinator saw them. The rules in state.stet say what the kept one then has.
  claim if succeeds {
    is_current(old db, seen_kept.value) and is_current(old db, seen_other.value)
  }

  claim if succeeds {
    db.saved_return(seen_other.value.id)?.stage is some(:combined(into, _))
      and into == seen_kept.value.id
  }

  actor = db.actor(tx)
  kept = return_for_step(db, actor, seen_kept, :combine)
  other = return_for_step(db, actor, seen_other, :combine)
  if kept.id == other.id {
    fail calls.invalid("A ticket can't be combined with itself.")
  }

  check_is_open(kept)
  check_is_open(other)
  check_is_no_verdict(actor, kept, other)

  // The store's index already rules this out, but a proof can't see that. The one that a rest
  // begins when a return leaves someone's hands needs it, since each save below can start one.
  if kept.stage.holder() is some(id) and other.stage.holder() == id {
    panic("nobody has two returns")
  }

  stamp = actor.stamp(tx.now)

  // The other is saved first, since it may free the preparer whom the kept one goes back to.
  db.save_return(other.moved(:combined(kept.id, kept.ticket), :combined_into(kept.ticket), stamp))
  joint = joint_return(db, kept, other, stamp)
  db.save_return(if kept.stage.is_prepared() { sent_back(db, actor, joint, stamp) } else { joint })
}

spec fn is_current(db: State, version: Version) -> Bool {
  db.saved_return(version.id)?.history.size == version.revision
}

// Someone who helped prepare a return can send it back only by adding a topic.
fn check_is_no_verdict(actor: Viewer, kept: Return, other: Return) {
  if not kept.stage.is_prepared() or other.topics.any(it => not kept.topics.has(it)) { return }
  if actor.refusal(:judge, kept) is not none {
    fail calls.forbidden(
      "You helped prepare ticket {kept.ticket}, so you can't send it back with no new topic. "
        + "Keep the other ticket, or ask another coordinator."
    )
  }
}

fn joint_return(db: State, kept: Return, other: Return, stamp: Stamp) -> Return {
  claim if succeeds {
    every part in [kept, other] {
      part.topics.all(id => result.topics.has(id))
        and part.preparers.all(id => result.preparers.has(id))
        and result.place() <= part.place()
    }
  }

  (arrived, place_of) = if other.place() < kept.place() { other.place() } else { kept.place() }
  var joint = Return {
    ..kept,
    topics: joint_topics(db, kept, other),

    // The other's work is now part of this return, so its preparers mustn't review it either. They
    // go first, since a return is sent back to the last.
    preparers: other.preparers.filter(it => not kept.preparers.has(it)) + kept.preparers,
    arrived,
    place_of,
  }

  joint.record(:combined_with(other.ticket), stamp)
  gained = joint.topics.filter(it => not kept.topics.has(it))
  if not gained.is_empty() { joint.record(:topics_added(gained), stamp) }
  joint
}

// These include any that have been retired.
fn joint_topics(db: State, kept: Return, other: Return) -> List<TopicId> {
  db.known_topics(kept.topics + other.topics)
}
