// The card that a dialog shows before anything is saved.
part of intake

// A refusal is an answer and not a failure, since a page would keep showing the answer before it.
pub type Preview = saved_as(Card) | refused(reason: Text)

// What would come of saving these ticks. With no `id`, that's for a new return.
export query preview(user: User, db: State, now: Now, id: ReturnId?, ticks: Ticks) -> Preview {
  desk = Desk(db, db.viewer(user))
  card = card_after(db, desk, to_the_ms(now), id, ticks) catch e { return :refused(e.message) }
  :saved_as(card)
}

fn card_after(db: State, take desk: Desk, now: Moment, id: ReturnId?, ticks: Ticks) -> Card {
  stamp = Stamp { at: now, by: desk.viewer.id }
  saved_id = id else {
    added = Return("", 1, checked_topics(db, desk.viewer, ticks.ticked, []), stamp)
    desk.floor.returns.push(added)
    return desk.card_for(added, now)
  }

  saved = return_to_amend(db, desk.viewer, saved_id)
  changed = with_topics(db, desk.viewer, saved, ticks.over(saved.topics), stamp)

  // A reviewer who would lose the return would then be the last to have worked.
  if saved.stage.holder() is some(holder) and changed.stage.holder() != holder {
    desk.floor.last_worked[holder] = stamp.at
  }

  position = desk.floor.returns.find_where(it => it.id == saved_id)
    else panic("every open return is on the floor")
  desk.floor.returns[position] = changed
  desk.card_for(changed, now)
}
