// What the claims about the board and its dialogs mean, worded from SPEC.md and NOTES.md. These
// read only fields and saved rows. If one called the code that it judges, a slip there would change
// the claim too.
import ./matching { Floor }
import ./state { State }
import ./tax_return { Return }
import ./topic { TopicId }
import ./volunteer { Volunteer }
import ../share/ticks { Ticks }

// ## Who may take a return

spec fn has_it(person: Volunteer, work: Return) -> Bool {
  work.stage == :preparing(person.id) or work.stage == :reviewing(person.id)
}

spec fn knows_all(person: Volunteer, work: Return) -> Bool {
  every topic in work.topics { person.training.has(topic) }
}

pub spec fn is_qualified_reviewer(person: Volunteer, work: Return) -> Bool {
  person.duty is :working | :on_break
    and knows_all(person, work)
    and not work.preparers.has(person.id)
}

spec fn is_free(floor: Floor, person: Volunteer) -> Bool {
  person.duty is :working and every work in floor.returns { not has_it(person, work) }
}

pub spec fn may_take(floor: Floor, person: Volunteer, work: Return) -> Bool {
  is_free(floor, person) and may_take_once_free(floor, person, work)
}

pub spec fn may_take_once_free(floor: Floor, person: Volunteer, work: Return) -> Bool {
  if person.duty is :off | :former { return false }
  if work.stage is :prepared | :reviewing(_) | :done(_) {
    return is_qualified_reviewer(person, work)
  }

  knows_all(person, work) and any other in floor.volunteers {
    other.id != person.id and is_qualified_reviewer(other, work)
  }
}

// ## Who has time

spec fn stays_for(person: Volunteer, minutes: Int, from: Moment) -> Bool {
  match person.leaves_at {
    some(leaves_at) => from + 1m * minutes <= leaves_at
    none => true
  }
}

pub spec fn is_lasting_reviewer(
  floor: Floor,
  person: Volunteer,
  work: Return,
  now: Moment,
) -> Bool {
  is_qualified_reviewer(person, work)
    and stays_for(person, floor.lengths.preparing + floor.lengths.reviewing, now)
}

pub spec fn has_time_for(floor: Floor, person: Volunteer, work: Return, now: Moment) -> Bool {
  if work.stage is :prepared | :reviewing(_) | :done(_) {
    return stays_for(person, floor.lengths.reviewing, now)
  }

  stays_for(person, floor.lengths.preparing, now) and any other in floor.volunteers {
    other.id != person.id and is_lasting_reviewer(floor, other, work, now)
  }
}

pub spec fn is_worth_waiting_for(
  floor: Floor,
  person: Volunteer,
  work: Return,
  now: Moment,
) -> Bool {
  may_take_once_free(floor, person, work) and has_time_for(floor, person, work, now)
}

// ## Which returns need someone

pub spec fn is_beyond_its_holder(floor: Floor, work: Return) -> Bool {
  any person in floor.volunteers { has_it(person, work) and not knows_all(person, work) }
}

pub spec fn is_new_to_its_holder(floor: Floor, work: Return, topic: TopicId) -> Bool {
  work.topics.has(topic)
    and any person in floor.volunteers { has_it(person, work) and not person.training.has(topic) }
}

pub spec fn is_unattended(floor: Floor, work: Return) -> Bool {
  match work.stage {
    :waiting | :prepared => true
    :preparing(_) | :reviewing(_) => is_beyond_its_holder(floor, work)
    :done(_) | :withdrawn | :combined(_, _) => false
  }
}

// No amount of waiting will help.
pub spec fn is_stuck(floor: Floor, work: Return) -> Bool {
  every person in floor.volunteers { not may_take_once_free(floor, person, work) }
}

pub spec fn is_short_of_time(floor: Floor, work: Return, now: Moment) -> Bool {
  is_unattended(floor, work)
    and not is_stuck(floor, work)
    and every person in floor.volunteers { not is_worth_waiting_for(floor, person, work, now) }
}

// ## Work under way

// Whether they stay until `minutes` after it's expected to end.
spec fn outlasts(floor: Floor, person: Volunteer, work: Return, minutes: Int, now: Moment) -> Bool {
  length = if work.stage is :preparing(_) {
    floor.lengths.preparing
  } else {
    floor.lengths.reviewing
  }

  stays_for(person, minutes, work.since + 1m * length) and stays_for(person, minutes, now)
}

pub spec fn loses_its_holder(floor: Floor, work: Return, now: Moment) -> Bool {
  any person in floor.volunteers {
    has_it(person, work) and not outlasts(floor, person, work, 0, now)
  }
}

pub spec fn is_in_good_hands(floor: Floor, work: Return) -> Bool {
  work.stage is :preparing(_) and not is_beyond_its_holder(floor, work)
}

pub spec fn will_be_there_to_review(
  floor: Floor,
  person: Volunteer,
  work: Return,
  now: Moment,
) -> Bool {
  is_qualified_reviewer(person, work)
    and outlasts(floor, person, work, floor.lengths.reviewing, now)
}

pub spec fn loses_its_reviewers(floor: Floor, work: Return, now: Moment) -> Bool {
  work.stage is :preparing(_)
    and (any person in floor.volunteers { is_qualified_reviewer(person, work) })
    and every person in floor.volunteers {
      if is_qualified_reviewer(person, work) {
        not outlasts(floor, person, work, floor.lengths.reviewing, now)
      }
    }
}

// With no leaving times, whoever may take a return has time for it, and there's nothing to warn of.
pub proof fn time_changes_nothing(floor: Floor, work: Return, now: Moment) {
  require every person in floor.volunteers { person.leaves_at is none }
  claim every person in floor.volunteers {
    is_worth_waiting_for(floor, person, work, now) == may_take_once_free(floor, person, work)
      and is_lasting_reviewer(floor, person, work, now) == is_qualified_reviewer(person, work)
  }

  claim not is_short_of_time(floor, work, now)
  claim not loses_its_holder(floor, work, now) and not loses_its_reviewers(floor, work, now)
}

// ## Who goes first

pub spec fn topics_known(floor: Floor, person: Volunteer) -> Int {
  floor.topics.filter(topic => person.training.has(topic)).size
}

pub spec fn knows_more(floor: Floor, expert: Volunteer, other: Volunteer) -> Bool {
  (every topic in floor.topics { expert.training.has(topic) or not other.training.has(topic) })
    and any topic in floor.topics { expert.training.has(topic) and not other.training.has(topic) }
}

pub proof fn an_expert_is_broader(floor: Floor, expert: Volunteer, other: Volunteer) {
  claim if knows_more(floor, expert, other) {
    topics_known(floor, expert) > topics_known(floor, other)
  }
}

spec fn goes_before(floor: Floor, work: Return, first: Volunteer, second: Volunteer) -> Bool {
  if topics_known(floor, first) != topics_known(floor, second) {
    return topics_known(floor, first) < topics_known(floor, second)
  }

  if work.preparers.has(first.id) != work.preparers.has(second.id) {
    return work.preparers.has(first.id)
  }

  match (floor.last_worked.get(first.id), floor.last_worked.get(second.id)) {
    (some(first_worked), some(second_worked)) => first_worked < second_worked
    (none, some(second_worked)) => Moment.epoch() < second_worked
    (_, none) => false
  }
}

// A return that needs someone gets whoever goes first, of those who may take it, have time and
// aren't spoken for. It goes without only if there are none.
pub spec fn is_right(
  floor: Floor,
  work: Return,
  now: Moment,
  spoken_for: [Volunteer?],
  choice: Volunteer?,
) -> Bool {
  if not is_unattended(floor, work) { return choice is none }
  is_allowed = if choice is some(person) {
    floor.volunteers.has(person)
      and may_take(floor, person, work)
      and has_time_for(floor, person, work, now)
      and not spoken_for.has(choice)
  } else {
    true
  }

  is_allowed and every other in floor.volunteers {
    if may_take(floor, other, work)
        and has_time_for(floor, other, work, now)
        and not spoken_for.has(some(other)) {
      choice is some(person) and not goes_before(floor, work, other, person)
    }
  }
}

// ## A client who may be back

// The last return that was closed with this number, or one that it went into by any number of
// combinings, had been started, and its client has just left.
pub spec fn may_be_back(db: State, ticket: Int, now: Moment) -> Bool {
  any last: Return {
    is_last_closed(db, ticket, last) and any combinings: Int {
      after_combinings(db, last, combinings) is some(left)
        and left.stage is :withdrawn
        and left.preparers.size > 0
        and now - left.since < 12h
    }
  }
}

spec fn is_last_closed(db: State, ticket: Int, work: Return) -> Bool {
  db.was_closed_as(ticket, work) and every other: Return {
    if db.was_closed_as(ticket, other) { other == work or other.since < work.since }
  }
}

pub spec fn after_combinings(db: State, work: Return, count: Int) -> Return? {
  if count <= 0 { return work }
  :combined(into, _) = work.stage else return none
  after_combinings(db, try db.saved_return(into), count - 1)
}

// ## Saving a dialog

// Each box that was changed is as it was left, and no other topic has come or gone.
pub spec fn changes_just(ticks: Ticks, was: [TopicId], now: [TopicId]) -> Bool {
  every id: TopicId {
    if ticks.ticked.has(id) {
      now.has(id)
    } else if ticks.unticked.has(id) {
      not now.has(id)
    } else {
      now.has(id) == was.has(id)
    }
  }
}
