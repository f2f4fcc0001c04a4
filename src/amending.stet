// Changing the topics or the number of a return that's on the board.
part of intake

// A topic that's found midway is a fact, so it's saved even if nobody on duty is trained in it.
export mutation amend(
  edit db: State,
  edit tx: Tx,
  id: ReturnId,
  ticks: Ticks,
  number: Edit<Ticket>,
) -> Ticket {
  claim if succeeds {
    (old db).saved_return(id) is some(was)
      and db.saved_return(id) is some(now)
      and changes_just(ticks, was.topics, now.topics)
  }

  actor = db.actor(tx)
  saved = return_to_amend(db, actor, id)
  ticket = number.over(saved.ticket)
  db.check_ticket_is_free(id, ticket)
  stamp = actor.stamp(tx.now)
  topics = ticks.over(saved.topics)
  db.save_return(with_topics(db, actor, saved.renumbered(ticket, stamp), topics, stamp))
  ticket
}

fn return_to_amend(db: State, viewer: Viewer, id: Str) -> Return {
  saved = db.tax_return(viewer, id)
  viewer.check_may(:amend, saved)
  check_is_open(saved)
  saved
}

// A topic that's found after preparation hasn't been prepared, so the return goes back for that.
fn with_topics(
  db: State,
  viewer: Viewer,
  saved: Return,
  ticked: [TopicId],
  stamp: Stamp,
) -> Return {
  topics = checked_topics(db, viewer, ticked, saved.topics)

  // Otherwise someone could keep a return by unticking the part that they aren't trained in.
  if not saved.preparers.is_empty() and saved.topics.any(it => not topics.has(it)) {
    viewer.check_may(:overrule, saved)
  }

  var changed = Return { ..saved, topics }
  removed = saved.topics.filter(it => not topics.has(it))
  if not removed.is_empty() { changed.record(:topics_removed(removed), stamp) }
  if topics.all(it => saved.topics.has(it)) { return changed }

  changed.record(:topics_added(topics.filter(it => not saved.topics.has(it))), stamp)
  if saved.stage.is_prepared() { sent_back(db, viewer, changed, stamp) } else { changed }
}
