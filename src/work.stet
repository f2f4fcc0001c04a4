// Moving a return along: from the queue to a preparer, to a reviewer, and off the board.
import calls { Seen }
import server/backend { Tx }
import ../share/names { all_of }
import ./cards { Version }
import ./hold_ups
import ./meanings { is_qualified_reviewer }
import ./permissions { Step }
import ./state { State, Viewer }
import ./tax_return { Return, Stamp, Ticket }
import ./timing
import ./volunteer { VolunteerId }

// The return that the caller saw, if it's still as they saw it and they may take this step.
pub fn return_for_step(db: State, actor: Viewer, seen: Seen<Version>, step: Step) -> Return {
  work = db.tax_return(actor, seen.value.id)
  seen.check_unchanged(
    Version(work),
    message: "Someone has just changed ticket {work.ticket}. Take another look.",
  )
  actor.check_may(step, work)
  work
}

// Gives a return to someone to prepare or to review, whichever it needs.
export mutation give(edit db: State, edit tx: Tx, seen: Seen<Version>, to: VolunteerId) {
  // Nothing is saved unless they have time for it now, whatever the caller's screen said.
  claim before State.save_return(_, saved) {
    last timing.has_time(_, taker, judged, at) returned true
      and taker.id == to
      and judged.id == saved.id
      and at == old tx.now
  }

  hand_out(edit db, tx, seen, to, is_confirmed: false)
}

// The same, once the caller has been told who leaves too soon.
export mutation give_anyway(edit db: State, edit tx: Tx, seen: Seen<Version>, to: VolunteerId) {
  hand_out(edit db, tx, seen, to, is_confirmed: true)
}

fn hand_out(edit db: State, tx: Tx, seen: Seen<Version>, to: VolunteerId, is_confirmed: Bool) {
  actor = db.actor(tx)
  work = return_for_step(db, actor, seen, if to == actor.id { :pick_up } else { :hand_over })
  check_is_open(work)
  (floor, person) = (db.floor(actor), db.volunteer(actor, to))
  if floor.obstacle(person, work) is some(obstacle) {
    fail calls.invalid("{person.name} can't take ticket {work.ticket}. {hold_ups.reason(obstacle)}")
  }

  is_short = not timing.has_time(floor, person, work, tx.now)
  if is_short and not is_confirmed {
    names = timing.too_soon_if_given_to(floor, person, work, tx.now).map(it => copy it.name)
    verb = if names.size == 1 { "leaves" } else { "leave" }
    fail calls.invalid("{all_of(names)} {verb} too soon for ticket {work.ticket}.")
      .with_code("short_of_time")
  }

  stamp = actor.stamp(tx.now)
  var given = work.given_to(to, stamp)
  if is_short { given.record(:given_short_of_time, stamp) }
  db.save_return(given)
}

export mutation finish(edit db: State, edit tx: Tx, seen: Seen<Version>) {
  actor = db.actor(tx)
  work = return_for_step(db, actor, seen, :move_on)
  :preparing(id) = work.stage else fail calls.invalid("Nobody is preparing that return.")
  check_is_trained(db, actor, id, work)
  db.save_return(work.moved(:prepared, :finished(id), actor.stamp(tx.now)))
}

export mutation approve(edit db: State, edit tx: Tx, seen: Seen<Version>) {
  actor = db.actor(tx)
  work = return_for_step(db, actor, seen, :judge)
  :reviewing(id) = work.stage else fail calls.invalid("Nobody is reviewing that return.")
  check_is_trained(db, actor, id, work)
  db.save_return(work.moved(:done(id), :approved(id), actor.stamp(tx.now)))
}

export mutation send_back(edit db: State, edit tx: Tx, seen: Seen<Version>) {
  actor = db.actor(tx)
  work = return_for_step(db, actor, seen, :judge)
  if work.stage is not :reviewing(_) { fail calls.invalid("Nobody is reviewing that return.") }
  db.save_return(sent_back(db, actor, work, actor.stamp(tx.now)))
}

// A return that needs more work goes to its last preparer if they may take it, or else to the
// queue. Most fixes are short, so they needn't have time, unless their leaving time has come.
pub fn sent_back(db: State, viewer: Viewer, work: Return, stamp: Stamp) -> Return {
  // It still has a reviewer. The store's rules say so too, but their proof for `amend` needs it
  // here.
  claim if succeeds and result.stage is :preparing(id) {
    result.preparers.has(id) and any other: VolunteerId {
      db.saved_volunteer(other) is some(reviewer) and is_qualified_reviewer(reviewer, result)
    }
  }

  queued = work.moved(:waiting, :sent_back, stamp)
  last = work.preparers.last() else return queued
  preparer = db.volunteer(viewer, last)
  if preparer.is_due_to_leave(stamp.at) { return queued }
  obstacle = db.floor(viewer).obstacle(preparer, queued)
  if obstacle is none { queued.given_to(last, stamp) } else { queued }
}

export mutation put_back(edit db: State, edit tx: Tx, seen: Seen<Version>) {
  actor = db.actor(tx)
  work = return_for_step(db, actor, seen, :move_on)
  db.save_return(work.put_back(actor.stamp(tx.now)))
}

export mutation withdraw(edit db: State, edit tx: Tx, seen: Seen<Version>) {
  actor = db.actor(tx)
  work = return_for_step(db, actor, seen, :amend)
  check_is_open(work)
  db.save_return(work.moved(:withdrawn, :withdrawn, actor.stamp(tx.now)))
}

export mutation reopen(edit db: State, edit tx: Tx, seen: Seen<Version>, ticket: Ticket) {
  actor = db.actor(tx)
  work = return_for_step(db, actor, seen, :amend)
  db.save_return(reopened(db, actor, work, ticket, actor.stamp(tx.now)))
}

// It goes to the back of the queue, under the ticket that its client has now.
pub fn reopened(db: State, viewer: Viewer, work: Return, ticket: Ticket, stamp: Stamp) -> Return {
  if work.stage.is_open() { fail calls.invalid("That return is still on the board.") }
  check_is_not_combined(work)
  if work.stage is :done(_) { viewer.check_may(:overrule, work) }
  db.check_ticket_is_free(work.id, ticket)
  queued = work.moved(:waiting, :reopened, stamp).renumbered(ticket, stamp)
  Return { ..queued, arrived: stamp.at, place_of: none }
}

pub fn check_is_open(work: Return) {
  if not work.stage.is_open() { fail calls.invalid("That return is already closed.") }
}

pub fn check_is_not_combined(work: Return) {
  if work.stage is :combined(_, kept) {
    fail calls.invalid("That return was combined into ticket {kept}.")
  }
}

fn check_is_trained(db: State, actor: Viewer, id: Str, work: Return) {
  person = db.volunteer(actor, id)
  if not person.is_trained_in(work.topics) {
    fail calls.invalid(
      "{person.name} isn't trained in every topic on ticket {work.ticket}, so it must change hands."
    )
  }
}
