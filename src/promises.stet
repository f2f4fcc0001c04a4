// What a card promises, for the claims in cards.stet. These are built from meanings.stet, and
// likewise call none of the code that they judge.
import ./cards { Card, Snapshot }
import ./matching { Floor }
import ./meanings {
  is_beyond_its_holder, is_in_good_hands, is_lasting_reviewer, is_new_to_its_holder,
  is_qualified_reviewer, is_short_of_time, is_stuck, is_worth_waiting_for, loses_its_holder,
  loses_its_reviewers, will_be_there_to_review,
}
import ./tax_return { Return }

// ## Of any card, whoever is suggested

pub spec fn is_truthful(snapshot: Snapshot, work: Return, now: Moment, card: Card) -> Bool {
  floor = snapshot.floor
  is_about(work, card)
    and says_if_it_must_change_hands(floor, work, card)
    and are_its_untrained_topics(snapshot, work, card.untrained_topics)
    and says_if_it_is_stuck(floor, work, card)
    and says_if_it_is_short_of_time(floor, work, now, card)
    and waits_for_those_with_time(floor, work, now, card)
    and warns_if_its_holder_leaves(floor, work, now, card)
    and warns_if_its_reviewers_leave(floor, work, now, card)
    and names_qualified_reviewers(floor, work, card)
}

spec fn is_about(work: Return, card: Card) -> Bool {
  card.version.id == work.id and card.ticket == work.ticket
}

spec fn says_if_it_must_change_hands(floor: Floor, work: Return, card: Card) -> Bool {
  card.must_change_hands == is_beyond_its_holder(floor, work)
}

pub spec fn are_its_untrained_topics(snapshot: Snapshot, work: Return, names: [Text]) -> Bool {
  has_all = every topic in snapshot.topics {
    if is_new_to_its_holder(snapshot.floor, work, topic.id) { names.has(topic.name) }
  }

  has_all and every name in names {
    any topic in snapshot.topics {
      topic.name == name and is_new_to_its_holder(snapshot.floor, work, topic.id)
    }
  }
}

spec fn says_if_it_is_stuck(floor: Floor, work: Return, card: Card) -> Bool {
  is_open = work.stage is not :done(_) | :withdrawn | :combined(_, _)
  (card.why_stuck is not none) == (is_open and is_stuck(floor, work))
}

spec fn says_if_it_is_short_of_time(floor: Floor, work: Return, now: Moment, card: Card) -> Bool {
  card.suggestion is not none or card.too_soon.is_empty() != is_short_of_time(floor, work, now)
}

spec fn waits_for_those_with_time(floor: Floor, work: Return, now: Moment, card: Card) -> Bool {
  card.waits_for.all(name => any person in floor.volunteers {
    person.name == name and is_worth_waiting_for(floor, person, work, now)
  })
}

spec fn warns_if_its_holder_leaves(floor: Floor, work: Return, now: Moment, card: Card) -> Bool {
  (card.cut_off_at is not none) == loses_its_holder(floor, work, now)
}

spec fn warns_if_its_reviewers_leave(floor: Floor, work: Return, now: Moment, card: Card) -> Bool {
  card.lost_reviewers.is_empty() != loses_its_reviewers(floor, work, now)
}

spec fn names_qualified_reviewers(floor: Floor, work: Return, card: Card) -> Bool {
  every name in card.reviewers {
    any person in floor.volunteers { person.name == name and is_qualified_reviewer(person, work) }
  }
}

// ## Those that also depend on the suggestion

// A card says just one thing: who is next, whom it waits for, that it's short of time, or that it's
// stuck.
pub spec fn gives_one_answer(card: Card) -> Bool {
  Int(card.suggestion is not none)
      + Int(not card.waits_for.is_empty())
      + Int(not card.too_soon.is_empty())
      + Int(card.why_stuck is not none)
    == 1
}

// Each one that it names stays for both lengths, and isn't the suggested preparer.
pub spec fn names_lasting_reviewers(floor: Floor, work: Return, now: Moment, card: Card) -> Bool {
  every name in card.reviewers {
    any person in floor.volunteers {
      person.name == name
        and card.suggestion?.id != person.id
        and is_lasting_reviewer(floor, person, work, now)
    }
  }
}

// Nobody who is preparing a return is told to count on a reviewer who will be gone.
pub spec fn counts_on_no_leaver(floor: Floor, work: Return, now: Moment, card: Card) -> Bool {
  not is_in_good_hands(floor, work) or every name in card.reviewers {
    any person in floor.volunteers {
      person.name == name and will_be_there_to_review(floor, person, work, now)
    }
  }
}
