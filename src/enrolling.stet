// Giving each account its place on the roster. Someone who had two places could review their own
// work, so a name that's already there is refused.
import calls
import server/backend { Tx }
import ./spelling
import ./state { State }
import ./volunteer { Volunteer, VolunteerId, VolunteerName }

pub fn name_is_taken(name: Str) -> Text {
  "{name} is already on the roster. If this is someone else, add an initial."
}

// An admin from the server's settings has no name, until they change this one on the roster.
pub fn add_admin(edit db: State, edit tx: Tx, account: Str) {
  // The account has just been made, but the proof that none moves to another place can't see that.
  if db.volunteer_with_account(account) is not none { panic("a new account has no place yet") }

  var name: VolunteerName = "Admin", number = 1
  while not db.volunteers_named(name).is_empty() {
    number += 1
    name = "Admin {number}"
  }

  db.add_volunteer(Volunteer { id: tx.new_id(), name, account: Text(account) })
}

// Someone who is on the roster under this name keeps their place, with its training and its past.
pub fn place_to_invite(db: State, tx: Tx, name: Str) -> Volunteer? {
  place = db.volunteer(db.actor(tx), try id_to_invite(db, name))
  if place.duty is :former {
    advice = "If this is the same person, first mark them as having come back."
    fail calls.invalid(
      "{place.name} has left the clinic. {advice} If it's someone else, add an initial."
    )
  }

  place
}

fn id_to_invite(db: State, name: Str) -> VolunteerId? {
  namesakes = db.volunteers_named(name)
  if namesakes.first_where(it => it.name == name) is some(exact) { return exact.id }

  // The place is given the invitation's spelling, which is a new name for it. An earlier release
  // may have saved a second namesake, who then has that name too.
  id = namesakes.first()?.id
  others = namesakes.filter(it => it.id != id).map(it => Text(it.name))
  spelling.check_new_name(name, others, _ => which_namesake)
  id
}

const which_namesake =
  "More than one volunteer has that name. Choose Invite to sign in, beside theirs under Volunteers."

pub fn add_invited(
  edit db: State,
  edit tx: Tx,
  account: Str,
  name: VolunteerName,
  named: Volunteer?,
) {
  if db.volunteer_with_account(account) is some(invited) and named?.id != invited.id {
    fail calls.invalid(
      "That address was invited as {invited.name}. Use that name, or delete the invitation first."
    )
  }

  place = named else {
    db.add_volunteer(Volunteer { id: tx.new_id(), name, account: Text(account) })
    return
  }

  if place.account != account { give_up_old_address(edit db, tx, place) }
  db.save_volunteer(Volunteer { ..place, name, account: Text(account) })
}

// Deleting the invitation to a new address doesn't leave the choice of another to a coordinator.
fn give_up_old_address(edit db: State, tx: Tx, place: Volunteer) {
  if place.account is none and not db.has_changed_address(place.id) { return }
  is_in_use = place.account is some(account) and tx.members.get(account)?.disabled == false
  if is_in_use or not db.actor(tx).is_admin {
    how = "To change their address, disable their account, and have an admin invite the new one."
    fail calls.invalid("{name_is_taken(place.name)} {how}")
  }

  if place.account is some(account) { db.mark_replaced(account, place.id) }
}

pub fn check_may_enable(db: State, account: Str) {
  if db.volunteer_who_replaced(account) is some(person) {
    fail calls.invalid("That account was replaced when {person.name} changed their address.")
  }

  if db.volunteer_with_account(account) is some(person) and person.duty is :former {
    fail calls.invalid("{person.name} has left the clinic. First mark them as having come back.")
  }
}

pub fn remove_account(edit db: State, account: Str) {
  saved = db.volunteer_with_account(account) else return
  db.save_volunteer(Volunteer { ..saved, account: none })
}
