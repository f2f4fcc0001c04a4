// The card that a dialog shows before anything is saved.
part of intake

// A refusal is an answer and not a failure, since a page would keep showing the answer before it.
pub type Preview = saved_as(Card) | refused(reason: Text)

// What would come of saving these ticks. With no `id`, that's for a new return.
export query preview(user: User, db: State, now: Now, id: ReturnId?, ticks: Ticks) -> Preview {
  snapshot = Snapshot(db, db.viewer(user))
  card = match id {
    none => card_of_new(db, snapshot, to_the_ms(now), ticks)
    some(saved_id) => card_of_amended(db, snapshot, to_the_ms(now), saved_id, ticks)
  } catch e {
    return :refused(e.message)
  }

  :saved_as(card)
}

// A return needs an id and a number, and this one has neither yet. No saved return has this id, so
// it's not mistaken for one. The number changes no answer, and the dialog doesn't show it.
const unsaved_id = ""
const unsaved_ticket = 1

// It joins the back of the queue, so those ahead of it get their volunteers first.
fn card_of_new(db: State, take snapshot: Snapshot, now: Moment, ticks: Ticks) -> Card {
  topics = checked_topics(db, snapshot.viewer, ticks.ticked, [])
  added = Return(unsaved_id, unsaved_ticket, topics, snapshot.viewer.stamp(now))
  snapshot.floor.returns.push(added)
  snapshot.card_for(added, now)
}

fn card_of_amended(db: State, take snapshot: Snapshot, now: Moment, id: Str, ticks: Ticks) -> Card {
  saved = return_to_amend(db, snapshot.viewer, id)
  stamp = snapshot.viewer.stamp(now)
  changed = with_topics(db, snapshot.viewer, saved, ticks.over(saved.topics), stamp)

  // A reviewer who would lose the return would then be the last to have worked.
  if saved.stage.holder() is some(holder) and changed.stage.holder() != holder {
    snapshot.floor.last_worked[holder] = now
  }

  position = snapshot.floor.returns.find_where(it => it.id == id)
    else panic("every open return is on the floor")
  snapshot.floor.returns[position] = changed
  snapshot.card_for(changed, now)
}
