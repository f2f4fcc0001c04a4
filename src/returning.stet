// Recognizing a client who has come back, and acting on the desk's answer about them.
part of intake

// ## Asking the desk

const time_to_come_back = 12h

// If its client is back, a new return would forget who mustn't review it.
fn return_to_ask_about(db: State, viewer: Viewer, ticket: Int, now: Moment) -> Return? {
  left = try return_left_behind(db, viewer, ticket)
  if left.stage is not :withdrawn or left.preparers.is_empty() { return none }
  if now - left.since < time_to_come_back { left } else { none }
}

// The last return that was closed with this number, or the one that it ended up in. The loop ends,
// since a return is only combined into an open one, and is then closed for good.
fn return_left_behind(db: State, viewer: Viewer, ticket: Int) -> Return? {
  last = try db.last_closed(viewer, ticket)
  var found = copy last
  while found.stage is :combined(into, _) {
    invariant every count: Int {
      if after_combinings(db, last, count) is some(end) and end.stage is not :combined(_, _) {
        any rest: Int { after_combinings(db, found, rest) == end }
      }
    }

    found = db.tax_return(viewer, copy into)
  }

  found
}

// What the desk is shown of that return. After a combining, its `ticket` may not be the typed one.
pub data Earlier {
  version: Version,
  typed: Ticket,
  ticket: Ticket,
  topics: List<Text>,
  taken_off: Moment,
}

export query earlier(user: User, db: State, now: Now, ticket: Ticket) -> Earlier? {
  snapshot = Snapshot(db, db.viewer(user))
  left = try return_to_ask_about(db, snapshot.viewer, ticket, now)
  topics = snapshot.topic_names(left.topics)
  Earlier {
    version: Version(left),
    typed: ticket,
    ticket: left.ticket,
    topics,
    taken_off: left.since,
  }
}

// ## Its answer

pub type Client = same | different

// A check-in with the desk's answer about the earlier return that it has `seen`.
export mutation check_in_again(
  edit db: State,
  edit tx: Tx,
  seen: Seen<Version>,
  client: Client,
  slip: Slip,
) -> ReturnId {
  actor = db.actor(tx)
  left = return_asked_about(db, actor, seen, slip.ticket)
  stamp = actor.stamp(tx.now)
  match client {
    :same => {
      db.save_return(resumed(db, actor, left, slip, stamp))
      left.id
    }
    :different => {
      id = tx.new_id()
      db.add_return(new_return(db, actor, id, slip, stamp))
      id
    }
  }
}

// An answer counts only while the question stands. That's so even if the 12 hours have run out.
fn return_asked_about(db: State, actor: Viewer, seen: Seen<Version>, typed: Ticket) -> Return {
  saved = db.tax_return(actor, seen.value.id)
  seen.check_unchanged(Version(saved), message: how_it_changed(saved))
  check_is_not_combined(saved)
  if return_left_behind(db, actor, typed)?.id != saved.id {
    fail calls.invalid("There's a later ticket {typed}. {ask_again}")
  }

  saved
}

const ask_again = "Press Check in to take another look."

fn how_it_changed(saved: Return) -> Text {
  if saved.stage.is_open() {
    "That return is already back on the board, as ticket {saved.ticket}."
  } else {
    "Someone has just changed that return. {ask_again}"
  }
}

// It gets its own number back if that's free, and gains any further topics that were ticked.
fn resumed(db: State, actor: Viewer, left: Return, slip: Slip, stamp: Stamp) -> Return {
  ticket = if db.is_ticket_free(left.id, left.ticket) { left.ticket } else { slip.ticket }
  queued = reopened(db, actor, left, ticket, stamp)
  with_topics(db, actor, queued, left.topics + slip.topics, stamp)
}
