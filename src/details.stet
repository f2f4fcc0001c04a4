// One return in full: who could take it, why the others can't, and all that has happened to it.
import server/backend { Now, User }
import ../share/names { all_of }
import ./cards { Card, Kept, Snapshot, combined_into }
import ./hold_ups
import ./state { State }
import ./tax_return { Happening, Return, ReturnId }
import ./timing { Leaver, has_time, to_the_ms, too_soon_if_given_to }
import ./volunteer { Leaving, VolunteerId }

pub data Candidate {
  key id: VolunteerId,
  name: Text,
  breadth: Int,
  leaving: Leaving?,
  obstacle: Text?,
  too_soon: List<Leaver>,  // who leaves too soon, if this person is chosen
  suggested_for: Int?,
}

pub data Entry { at: Moment, text: Text, recorded_by: Text }

pub data Details {
  viewer_id: VolunteerId,
  card: Card,
  combined_into: Kept?,
  candidates: List<Candidate>,
  history: List<Entry>,
}

export query show(user: User, db: State, now: Now, id: ReturnId) -> Details {
  snapshot = Snapshot(db, db.viewer(user))
  work = db.tax_return(snapshot.viewer, id)
  Details {
    viewer_id: snapshot.viewer.id,
    card: snapshot.card_for(work, to_the_ms(now)),
    combined_into: combined_into(work),
    candidates: if work.stage.is_open() { candidates(snapshot, work, to_the_ms(now)) } else { [] },
    history: work.history.map(event => Entry {
      at: event.at,
      text: describe(snapshot, event.what),
      recorded_by: snapshot.floor.name_of(event.recorded_by),
    }),
  }
}

// Everyone else on duty, with the best choice first.
fn candidates(snapshot: Snapshot, work: Return, now: Moment) -> List<Candidate> {
  floor = snapshot.floor
  cards = snapshot.cards(now)
  floor.volunteers
    .filter(it => it.duty.is_on and work.stage.holder() != it.id)
    .sorted_by(it => {
      (
        floor.obstacle(it, work) is not none,
        not has_time(floor, it, work, now),
        floor.rank(it, work),
      )
    })
    .map(it => Candidate {
      id: it.id,
      name: it.name,
      breadth: floor.breadth(it),
      leaving: it.leaving(now),
      too_soon: too_soon_if_given_to(floor, it, work, now),
      suggested_for: cards.first_where(card => card.suggestion?.id == it.id)?.ticket,
      obstacle: floor.obstacle(it, work).map(obstacle => Text(hold_ups.reason(obstacle))),
    })
}

fn describe(snapshot: Snapshot, what: Happening) -> Text {
  match what {
    :checked_in(ids) => "Checked in with {all_of(snapshot.topic_names(ids))}"
    :started(id) => "{snapshot.floor.name_of(id)} began preparing"
    :finished(id) => "{snapshot.floor.name_of(id)} sent it for review"
    :review_started(id) => "{snapshot.floor.name_of(id)} began reviewing"
    :approved(id) => "{snapshot.floor.name_of(id)} approved it"
    :sent_back => "Sent back for more work"
    :put_back(id) => "Went from {snapshot.floor.name_of(id)} back to the queue"
    :topics_added(ids) => "Added {all_of(snapshot.topic_names(ids))}"
    :topics_removed(ids) => "Took off {all_of(snapshot.topic_names(ids))}"
    :renumbered(from) => "Renumbered from ticket {from}"
    :withdrawn => "The client left"
    :reopened => "Reopened"
    :given_short_of_time => "Given short of time"
    :combined_with(ticket) => "Combined with ticket {ticket}"
    :combined_into(ticket) => "Combined into ticket {ticket}"
  }
}
