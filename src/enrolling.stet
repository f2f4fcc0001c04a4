// Giving each account its place on the roster. Someone who had two places could review their own
// work, so a name that's already there is refused.
import calls
import server/backend { Tx }
import ./state { State }
import ./volunteer { Volunteer, VolunteerName }

pub fn check_name_is_free(db: State, id: Str, name: Str) {
  if db.volunteer_named(name) is some(other) and other.id != id {
    fail calls.invalid(
      "{other.name} is already on the roster. If this is someone else, add an initial."
    )
  }
}

// An admin from the server's settings has no name, until they change this one on the roster.
pub fn add_admin(edit db: State, edit tx: Tx, account: Str) {
  if db.volunteer_with_account(account) is not none { panic("a new account has no place yet") }
  var name: VolunteerName = "Admin", number = 1
  while db.volunteer_named(name) is not none {
    number += 1
    name = "Admin {number}"
  }

  db.save_volunteer(Volunteer { id: tx.new_id(), name, account: Text(account) })
}

// Someone who is on the roster under this name keeps their place, with its training and its past.
pub fn add_invited(edit db: State, edit tx: Tx, account: Str, name: VolunteerName) {
  named = db.volunteer_named(name)
  if db.volunteer_with_account(account) is some(invited) and named?.id != invited.id {
    fail calls.invalid(
      "That address was invited as {invited.name}. Use that name, or delete the invitation first."
    )
  }

  place = match named {
    some(saved) if saved.account is none or saved.account == account => saved
    else => Volunteer { id: tx.new_id(), name }
  }

  check_name_is_free(db, place.id, name)
  db.save_volunteer(Volunteer { ..place, name, account: Text(account) })
}

pub fn remove_account(edit db: State, account: Str) {
  saved = db.volunteer_with_account(account) else return
  db.save_volunteer(Volunteer { ..saved, account: none })
}
