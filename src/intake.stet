// A return's ticket number and topics, as they're ticked at the desk and as they turn out later.
import calls { Edit, Seen }
import server/backend { Now, Tx, User }
import ../share/ticks { Ticks }
import ./cards { Card, Desk, Version }
import ./meanings { changes_just }
import ./state { State, Viewer }
import ./tax_return { Return, ReturnId, Stamp, Ticket }
import ./timing { to_the_ms }
import ./topic { TopicId }
import ./work { check_is_not_combined, check_is_open, reopened, sent_back }

pub data Slip { ticket: Ticket, topics: List<TopicId> = [] }

// ## Checking in

export mutation check_in(edit db: State, edit tx: Tx, slip: Slip) -> ReturnId {
  claim if succeeds { not may_be_back(old db, slip.ticket, old tx.now) }

  (actor, id) = (db.actor(tx), tx.new_id())
  added = new_return(db, actor, id, slip, Stamp { at: tx.now, by: actor.id })
  if return_to_ask_about(db, actor, slip.ticket, tx.now) is not none {
    fail calls.invalid("Say whether this is the same client.").with_code("may_be_back")
  }

  db.add_return(added)
  id
}

// The last return that was closed with this number, or one that it went into by any number of
// combinings, had been started, and its client has just left.
spec fn may_be_back(db: State, ticket: Int, now: Moment) -> Bool {
  any last: Return {
    is_last_closed(db, ticket, last) and any combinings: Int {
      after_combinings(db, last, combinings) is some(left)
        and left.stage is :withdrawn
        and left.preparers.size > 0
        and now - left.since < 12h
    }
  }
}

spec fn is_last_closed(db: State, ticket: Int, work: Return) -> Bool {
  db.was_closed_as(ticket, work) and every other: Return {
    if db.was_closed_as(ticket, other) { other == work or other.since < work.since }
  }
}

spec fn after_combinings(db: State, work: Return, count: Int) -> Return? {
  if count <= 0 { return work }
  :combined(into, _) = work.stage else return none
  after_combinings(db, try db.saved_return(into), count - 1)
}

fn new_return(db: State, viewer: Viewer, id: Str, slip: Slip, stamp: Stamp) -> Return {
  db.check_ticket_is_free(id, slip.ticket)
  Return(id, slip.ticket, checked_topics(db, viewer, slip.topics, []), stamp)
}

const time_to_come_back = 12h

// If its client is back, a new return would forget who mustn't review it.
fn return_to_ask_about(db: State, viewer: Viewer, ticket: Int, now: Moment) -> Return? {
  left = try return_left_behind(db, viewer, ticket)
  if left.stage is not :withdrawn or left.preparers.is_empty() { return none }
  if now - left.since < time_to_come_back { left } else { none }
}

// The last return that was closed with this number, or the one that it ended up in. The loop ends,
// since a return is only combined into an open one, and is then closed for good.
fn return_left_behind(db: State, viewer: Viewer, ticket: Int) -> Return? {
  last = try db.last_closed(viewer, ticket)
  var found = copy last
  while found.stage is :combined(into, _) {
    invariant every count: Int {
      if after_combinings(db, last, count) is some(end) and end.stage is not :combined(_, _) {
        any rest: Int { after_combinings(db, found, rest) == end }
      }
    }

    found = db.tax_return(viewer, copy into)
  }

  found
}

// What the desk is shown of that return. After a combining, its `ticket` may not be the typed one.
pub data Earlier {
  version: Version,
  typed: Ticket,
  ticket: Ticket,
  topics: List<Text>,
  taken_off: Moment,
}

export query earlier(user: User, db: State, now: Now, ticket: Ticket) -> Earlier? {
  desk = Desk(db, db.viewer(user))
  left = try return_to_ask_about(db, desk.viewer, ticket, now)
  topics = desk.topic_names(left.topics)
  Earlier {
    version: Version(left),
    typed: ticket,
    ticket: left.ticket,
    topics,
    taken_off: left.since,
  }
}

pub type Client = same | different

// A check-in with the desk's answer about the earlier return that it has `seen`.
export mutation check_in_again(
  edit db: State,
  edit tx: Tx,
  seen: Seen<Version>,
  client: Client,
  slip: Slip,
) -> ReturnId {
  actor = db.actor(tx)
  saved = db.tax_return(actor, seen.value.id)
  message: Text = if saved.stage.is_open() {
    "That return is already back on the board, as ticket {saved.ticket}."
  } else {
    "Someone has just changed that return. Press Check in to take another look."
  }

  seen.check_unchanged(Version(saved), message: message)
  check_is_not_combined(saved)
  if return_left_behind(db, actor, slip.ticket)?.id != saved.id {
    fail calls.invalid("There's a later ticket {slip.ticket}. Press Check in to take another look.")
  }

  stamp = Stamp { at: tx.now, by: actor.id }
  match client {
    :same => {
      ticket = if db.is_ticket_free(saved.id, saved.ticket) { saved.ticket } else { slip.ticket }
      queued = reopened(db, actor, saved, ticket, stamp)
      db.save_return(with_topics(db, actor, queued, saved.topics + slip.topics, stamp))
      saved.id
    }
    :different => {
      id = tx.new_id()
      db.add_return(new_return(db, actor, id, slip, stamp))
      id
    }
  }
}

// ## Changing a slip

// A topic that's found midway is a fact, so it's saved even if nobody on duty is trained in it.
export mutation amend(
  edit db: State,
  edit tx: Tx,
  id: ReturnId,
  ticks: Ticks,
  number: Edit<Ticket>,
) -> Ticket {
  claim if succeeds {
    (old db).saved_return(id) is some(was)
      and db.saved_return(id) is some(now)
      and changes_just(ticks, was.topics, now.topics)
  }

  actor = db.actor(tx)
  saved = return_to_amend(db, actor, id)
  ticket = number.over(saved.ticket)
  db.check_ticket_is_free(id, ticket)
  stamp = Stamp { at: tx.now, by: actor.id }
  topics = ticks.over(saved.topics)
  db.save_return(with_topics(db, actor, saved.renumbered(ticket, stamp), topics, stamp))
  ticket
}

// A refusal is an answer and not a failure, since a page would keep showing the answer before it.
pub type Preview = saved_as(Card) | refused(reason: Text)

// What would come of saving these ticks. With no `id`, that's for a new return.
export query preview(user: User, db: State, now: Now, id: ReturnId?, ticks: Ticks) -> Preview {
  desk = Desk(db, db.viewer(user))
  card = card_after(db, desk, to_the_ms(now), id, ticks) catch e { return :refused(e.message) }
  :saved_as(card)
}

fn card_after(db: State, take desk: Desk, now: Moment, id: ReturnId?, ticks: Ticks) -> Card {
  stamp = Stamp { at: now, by: desk.viewer.id }
  saved_id = id else {
    added = Return("", 1, checked_topics(db, desk.viewer, ticks.ticked, []), stamp)
    desk.floor.returns.push(added)
    return desk.card_for(added, now)
  }

  saved = return_to_amend(db, desk.viewer, saved_id)
  changed = with_topics(db, desk.viewer, saved, ticks.over(saved.topics), stamp)

  // A reviewer who would lose the return would then be the last to have worked.
  if saved.stage.holder() is some(holder) and changed.stage.holder() != holder {
    desk.floor.last_worked[holder] = stamp.at
  }

  position = desk.floor.returns.find_where(it => it.id == saved_id)
    else panic("every open return is on the floor")
  desk.floor.returns[position] = changed
  desk.card_for(changed, now)
}

fn return_to_amend(db: State, viewer: Viewer, id: Str) -> Return {
  saved = db.tax_return(viewer, id)
  viewer.check_may(:amend, saved)
  check_is_open(saved)
  saved
}

// A topic that's found after preparation hasn't been prepared, so the return goes back for that.
fn with_topics(
  db: State,
  viewer: Viewer,
  saved: Return,
  ticked: [TopicId],
  stamp: Stamp,
) -> Return {
  topics = checked_topics(db, viewer, ticked, saved.topics)

  // Otherwise someone could keep a return by unticking the part that they aren't trained in.
  if not saved.preparers.is_empty() and saved.topics.any(it => not topics.has(it)) {
    viewer.check_may(:overrule, saved)
  }

  var changed = Return { ..saved, topics }
  removed = saved.topics.filter(it => not topics.has(it))
  if not removed.is_empty() { changed.record(:topics_removed(removed), stamp) }
  if topics.all(it => saved.topics.has(it)) { return changed }

  changed.record(:topics_added(topics.filter(it => not saved.topics.has(it))), stamp)
  if saved.stage.is_prepared() { sent_back(db, viewer, changed, stamp) } else { changed }
}

// A retired topic can stay on a return that has it, but can't be added.
fn checked_topics(db: State, viewer: Viewer, ticked: [TopicId], saved: [TopicId]) -> List<TopicId> {
  if ticked.is_empty() { fail calls.invalid("Tick at least one topic.") }
  for topic in db.all_topics(viewer) {
    if topic.is_retired and ticked.has(topic.id) and not saved.has(topic.id) {
      fail calls.invalid("The topic {topic.name} has been retired.")
    }
  }

  db.known_topics(ticked)
}
