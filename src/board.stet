// The work board: every open return, and everyone on duty.
import server/backend { Now, User }
import ../share/duty { Duty }
import ./cards { Card, Snapshot }
import ./state { State }
import ./timing { to_the_ms }
import ./volunteer { Leaving, VolunteerId }

pub data OnDuty { key id: VolunteerId, name: Text, duty: Duty, since: Moment, leaving: Leaving? }

// The page counts today's returns from `lately_done`, since only it knows the time zone.
pub data Board {
  viewer_id: VolunteerId,
  is_coordinator: Bool,
  cards: List<Card>,
  on_duty: List<OnDuty>,
  lately_done: List<Moment>,
}

const longest_day = 25h

export query show(user: User, db: State, now: Now) -> Board {
  snapshot = Snapshot(db, db.viewer(user))
  on_duty = snapshot.floor.volunteers.filter(it => it.duty.is_on).map(it => OnDuty {
    id: it.id,
    name: it.name,
    duty: it.duty,
    since: it.came_on_duty,
    leaving: it.leaving(now),
  })

  Board {
    viewer_id: snapshot.viewer.id,
    is_coordinator: snapshot.viewer.is_coordinator,
    cards: snapshot.cards(to_the_ms(now)),
    on_duty,
    lately_done: db.times_done(snapshot.viewer, now - longest_day),
  }
}
