// Who volunteers at the clinic, and what each is trained in.
import calls { Edit }
import server/backend { Now, Staff, Tx, User }
import ../share/duty { Duty }
import ../share/ticks { Ticks }
import ./enrolling { name_is_taken }
import ./meanings { changes_just }
import ./spelling { check_new_name }
import ./state { State }
import ./topic { TopicId }
import ./volunteer { Leaving, Volunteer, VolunteerId, VolunteerName }

pub data Profile { name: VolunteerName, training: List<TopicId> = [] }

pub data RosterRow {
  key id: VolunteerId,
  profile: Profile,
  duty: Duty,
  leaving: Leaving?,
  has_account: Bool,
}

fn Profile.new(saved: Volunteer) -> Profile {
  Profile { name: saved.name, training: saved.training }
}

export query list(user: User, db: State, now: Now) -> List<RosterRow> {
  db.roster(db.viewer(user)).map(saved => RosterRow {
    id: saved.id,
    profile: Profile(saved),
    duty: saved.duty,
    leaving: saved.leaving(now),
    has_account: saved.account is not none,
  })
}

export mutation add(_: Staff, edit db: State, edit tx: Tx, profile: Profile) {
  id = tx.new_id()
  check_new_name(profile.name, db.volunteer_names_except(id), name_is_taken)
  db.add_volunteer(Volunteer {
    id,
    name: profile.name,
    training: db.known_topics(profile.training),
  })
}

export mutation update(
  _: Staff,
  edit db: State,
  edit tx: Tx,
  id: VolunteerId,
  ticks: Ticks,
  renaming: Edit<VolunteerName>,
) -> VolunteerName {
  claim if succeeds {
    (old db).saved_volunteer(id) is some(was)
      and db.saved_volunteer(id) is some(now)
      and changes_just(ticks, was.training, now.training)
  }

  saved = db.volunteer(db.actor(tx), id)
  name = renaming.over(saved.name)
  if name != saved.name {
    check_new_name(name, db.volunteer_names_except(id), name_is_taken)
  }

  training = db.known_topics(ticks.over(saved.training))
  db.save_volunteer(Volunteer { ..saved, name, training })
  name
}
