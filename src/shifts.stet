// Coming on duty, taking a break and going home, and how much of a shift a return takes.
import calls { Edit, Seen }
import server/backend { Staff, Tx, User }
import server/members
import ../share/duty { Duty }
import ../share/names { all_of }
import ./hold_ups { why_stuck }
import ./lengths { Lengths }
import ./matching { Floor }
import ./state { State, Viewer, database }
import ./volunteer { Volunteer, VolunteerId }

export mutation set_duty(staff: Staff, edit db: State, edit tx: Tx, id: VolunteerId, duty: Duty) {
  var person = db.volunteer(db.actor(tx), id)
  if duty is :former and person.account is some(account) {
    members.disable(edit tx, account, members.as_staff(staff), database) catch e {
      if e.reason != "outranked" { fail e }
      fail calls.forbidden("That would disable {person.name}'s account, which you may not do.")
    }
  }

  if duty.is_on {
    if not person.duty.is_on { person.came_on_duty = tx.now }
    person.duty = duty
    db.save_volunteer(person)
  } else {
    send_home(edit db, db.actor(tx), tx.now, id, has_left: duty is :former)
  }
}

export mutation set_break(edit db: State, edit tx: Tx, id: VolunteerId, is_on_break: Bool) {
  person = db.volunteer_to_speak_for(db.actor(tx), id)
  if not person.duty.is_on { fail calls.invalid("{person.name} isn't on duty.") }
  db.save_volunteer(Volunteer { ..person, duty: if is_on_break { :on_break } else { :working } })
}

const longest_stay = 12h

// The page works out the moment from a time of day, since only it knows the time zone. If that has
// just passed, the next such time is tomorrow, which is too far away as well.
export mutation set_leaving(
  _: Staff,
  edit db: State,
  edit tx: Tx,
  id: VolunteerId,
  seen: Seen<Moment?>,
  leaves_at: Moment?,
) {
  person = db.volunteer(db.actor(tx), id)
  if not person.duty.is_on { fail calls.invalid("{person.name} isn't on duty.") }
  seen.check_unchanged(
    person.leaves_at,
    message: "Someone has just changed when {person.name} leaves. Take another look.",
  )

  if leaves_at is some(at) and not (tx.now <= at <= tx.now + longest_stay) {
    fail calls.invalid("Enter a time in the next 12 hours.")
  }

  db.save_volunteer(Volunteer { ..person, leaves_at })
}

// `on_duty` is who the coordinator saw there, so someone who has just arrived isn't sent home
// unseen.
export mutation end_day(_: Staff, edit db: State, edit tx: Tx, on_duty: Seen<List<VolunteerId>>) {
  actor = db.actor(tx)
  ids = db.roster(actor).filter(it => it.duty.is_on).map(it => copy it.id)
  on_duty.check_unchanged(ids, message: "Someone has just come or gone. Take another look.")

  for id in ids { send_home(edit db, actor, tx.now, id) }
}

// Any return that they have goes back in the queue.
pub fn send_home(edit db: State, actor: Viewer, now: Moment, id: Str, has_left: Bool = false) {
  person = db.volunteer(actor, id)
  db.save_volunteer(Volunteer {
    ..person,
    duty: if has_left { :former } else { :off },
    leaves_at: none,
  })

  if db.return_held_by(actor, id) is some(work) { db.save_return(work.put_back(actor.stamp(now))) }
}

// What a coordinator should know before this volunteer goes home, or leaves the clinic.
export query warnings(staff: Staff, db: State, id: VolunteerId) -> List<Text> {
  floor = db.floor(db.viewer(User.of_staff(staff)))
  without = Floor { ..floor, volunteers: floor.volunteers.filter(it => it.id != id) }
  stranded =
    floor.returns.filter(it => why_stuck(floor, it) is none and why_stuck(without, it) is not none)

  var found = List<Text>()
  if floor.held_by(id) is some(work) {
    found.push("Ticket {work.ticket} will go back in the queue.")
  }

  if not stranded.is_empty() {
    noun = if stranded.size == 1 { "ticket" } else { "tickets" }
    numbers = all_of(stranded.map(it => "{it.ticket}"))
    found.push("Those who are left won't be able to finish {noun} {numbers}.")
  }

  found
}

// What marking this volunteer as having left would do to their account, if anything.
export query account_warning(staff: Staff, id: VolunteerId) -> Text? {
  viewer = database.state().viewer(User.of_staff(staff))
  member = try database.members().get(try database.state().volunteer(viewer, id).account)
  if member.disabled { return none }
  if member.invited { return "The link in their invitation will stop working." }
  "Their account will be disabled, and they'll be signed out."
}

export query lengths(user: User, db: State) -> Lengths { db.stage_lengths(db.viewer(user)) }

// allow(mass-assignment): A coordinator may set every length.
export mutation set_lengths(
  _: Staff,
  edit db: State,
  edit tx: Tx,
  change: Edit<Lengths>,
) -> Lengths {
  changed = change.over(db.stage_lengths(db.actor(tx)))
  db.save_lengths(changed)
  changed
}
