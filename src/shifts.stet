// Coming on duty, taking a break and going home.
import calls
import server/backend { Staff, Tx }
import ../share/duty { Duty }
import ./state { State }
import ./volunteer { Volunteer, VolunteerId }

export mutation set_duty(_: Staff, edit db: State, edit tx: Tx, id: VolunteerId, duty: Duty) {
  var person = db.volunteer(db.actor(tx), id)
  if duty.is_on and not person.duty.is_on { person.came_on_duty = tx.now }
  person.duty = duty
  db.save_volunteer(person)
}

export mutation set_break(edit db: State, edit tx: Tx, id: VolunteerId, is_on_break: Bool) {
  person = db.volunteer_to_speak_for(db.actor(tx), id)
  if not person.duty.is_on { fail calls.invalid("{person.name} isn't on duty.") }
  db.save_volunteer(Volunteer { ..person, duty: if is_on_break { :on_break } else { :working } })
}
