// A return as the page shows it.
import json { Json }
import ../share/phase { Phase }
import ./hold_ups
import ./matching { Floor, could_review }
import ./meanings {
  has_time_for, is_beyond_its_holder, is_in_good_hands, is_lasting_reviewer, is_new_to_its_holder,
  is_qualified_reviewer, is_short_of_time, is_stuck, is_unattended, is_worth_waiting_for,
  loses_its_holder, loses_its_reviewers, will_be_there_to_review,
}
import ./permissions { Step }
import ./state { State, Viewer }
import ./tax_return { Return, ReturnId, Stage, Ticket }
import ./timing
import ./timing { Leaver }
import ./topic { Topic, TopicId }
import ./volunteer { Volunteer, VolunteerId }

// A button sends this back, so that nobody acts on a return that has changed since they saw it.
pub data Version { id: ReturnId, revision: Int }

pub fn Version.new(work: Return) -> Version { Version { id: work.id, revision: work.history.size } }

pub data Named { id: VolunteerId, name: Text }

// The return that another was combined into, with the number that it had then.
pub data Kept { id: ReturnId, ticket: Int }

pub fn combined_into(work: Return) -> Kept? {
  :combined(id, ticket) = work.stage else return none
  Kept { id, ticket }
}

pub data Card {
  version: Version,
  ticket: Ticket,
  phase: Phase,
  topics: List<Text>,
  topic_ids: List<TopicId>,
  since: Moment,
  holder: Named?,
  preparers: List<Text>,
  must_change_hands: Bool,
  untrained_topics: List<Text>,  // those that its holder isn't trained in
  suggestion: Named?,
  waits_for: List<Text>,  // who has time to take it, if none of them can be suggested yet
  reviewers: List<Text>,  // who could review it, apart from the suggestion
  why_stuck: Text?,  // if nobody on duty may take it, even once they're free
  too_soon: List<Leaver>,        // who leaves too soon, if it's short of time
  cut_off_at: Moment?,           // when its holder leaves, if that's before it's expected to end
  lost_reviewers: List<Leaver>,  // who could review it, if none of them stays long enough
  may: List<Step>,
}

// A page that's already open knows the field by its old name.
Card is Json { why_stuck as "shortage" }

// What cards are drawn from: the clinic at one moment, and who is looking.
pub data Snapshot { viewer: Viewer, floor: Floor, topics: List<Topic> }

pub fn Snapshot.new(db: State, take viewer: Viewer) -> Snapshot {
  Snapshot { floor: db.floor(viewer), topics: db.all_topics(viewer), viewer }
}

pub fn Snapshot.cards(self, now: Moment) -> List<Card> {
  claim result.size == @floor.returns.size
  claim every i, card in result { @is_truthful(@floor.returns[i], now, card) }
  claim every i, card in result { card.suggestion?.id == @floor.suggestions(now)[i]?.id }

  // A return that needs someone says just one thing: who is next, whom it waits for, that it's
  // short of time, or that it's stuck. So no client waits unexplained, and nobody is sent to start
  // what can't be finished.
  claim every i, card in result {
    if is_unattended(@floor, @floor.returns[i]) { gives_one_answer(card) }
  }

  // Nobody is sent to prepare a return that nobody will be left to review.
  claim every i, card in result {
    if card.suggestion is not none and @floor.returns[i].stage is :waiting | :preparing(_) {
      not card.reviewers.is_empty() and @names_lasting_reviewers(@floor.returns[i], now, card)
    }
  }

  // Nobody who is preparing a return is told to count on a reviewer who will be gone.
  claim every i, card in result {
    if is_in_good_hands(@floor, @floor.returns[i]) {
      @will_all_be_there(@floor.returns[i], now, card.reviewers)
    }
  }

  var cards = List<Card>()
  for i, choice in @floor.suggestions(now) { cards.push(@card(@floor.returns[i], now, choice)) }
  cards
}

pub fn Snapshot.card_for(self, work: Return, now: Moment) -> Card {
  claim @is_truthful(work, now, result)

  // A return's own screen suggests whom the board does.
  claim match @floor.returns.find_where(it => it.id == work.id) {
    some(i) => result.suggestion?.id == @floor.suggestions(now)[i]?.id
    none => result.suggestion is none
  }

  position = @floor.returns.find_where(it => it.id == work.id) else return @card(work, now, none)
  @card(work, now, @floor.suggestions(now)[position])
}

fn Snapshot.card(self, work: Return, now: Moment, choice: Volunteer?) -> Card {
  claim @is_truthful(work, now, result)
  claim result.suggestion?.id == choice?.id
  claim if choice is some(person) and work.stage is :waiting | :preparing(_) {
    @names_lasting_reviewers(work, now, result)
      and (not result.reviewers.is_empty() or not has_time_for(@floor, person, work, now))
  }

  claim if is_unattended(@floor, work) {
    gives_one_answer(result) or (choice is not none and is_stuck(@floor, work))
  }

  is_passed_over = choice is none and @floor.needs_someone(work)
  waits_for = if is_passed_over { hold_ups.takers(@floor, work, now) } else { [] }
  why_stuck = if work.stage.is_open() { hold_ups.why_stuck(@floor, work) } else { none }
  lacks_time = is_passed_over and waits_for.is_empty() and why_stuck is none
  Card {
    version: Version(work),
    ticket: work.ticket,
    phase: work.stage.phase(),
    topics: @topic_names(work.topics),
    topic_ids: work.topics,
    since: work.since,
    holder: work.stage.holder().map(id => Named { id, name: @floor.name_of(id) }),
    preparers: work.preparers.map(id => @floor.name_of(id)),
    must_change_hands: @floor.must_change_hands(work),
    untrained_topics: @untrained_topics(work),
    suggestion: choice.map(person => Named { id: person.id, name: person.name }),
    waits_for,
    reviewers: @reviewers(work, now, choice),
    why_stuck,
    too_soon: if lacks_time { timing.too_soon_to_take_or_review(@floor, work, now) } else { [] },
    cut_off_at: timing.cut_off_at(@floor, work, now),
    lost_reviewers: timing.lost_reviewers(@floor, work, now),
    may: Step.all.filter(step => @viewer.refusal(step, work) is none),
  }
}

fn Snapshot.reviewers(self, work: Return, now: Moment, choice: Volunteer?) -> List<Text> {
  must_stay = choice is not none and not work.stage.is_prepared()
  is_under_way =
    choice is none and work.stage is :preparing(_) and not @floor.must_change_hands(work)
  @floor.names(it => {
    could_review(it, work)
      and choice?.id != it.id
      and (not must_stay or timing.stays_for_both(@floor, it, now))
      and (not is_under_way or timing.stays_to_review(@floor, it, work, now))
  })
}

fn Snapshot.untrained_topics(self, work: Return) -> List<Text> {
  claim @are_its_untrained_topics(work, result)

  holders = @floor.volunteers.filter(it => work.stage.holder() == it.id)
  @topic_names(work.topics.filter(id => holders.any(holder => not holder.training.has(id))))
}

pub fn Snapshot.topic_names(self, ids: [TopicId]) -> List<Text> {
  @topics.filter(it => ids.has(it.id)).map(it => Text(it.name))
}

// ## What the claims mean

spec fn Snapshot.is_truthful(self, work: Return, now: Moment, card: Card) -> Bool {
  is_open = work.stage is not :done(_) | :withdrawn | :combined(_, _)
  card.version.id == work.id
    and card.ticket == work.ticket
    and card.must_change_hands == is_beyond_its_holder(@floor, work)
    and @are_its_untrained_topics(work, card.untrained_topics)
    and (card.why_stuck is not none) == (is_open and is_stuck(@floor, work))
    and (card.suggestion is not none
      or card.too_soon.is_empty() != is_short_of_time(@floor, work, now))
    and card.waits_for.all(name => any person in @floor.volunteers {
      person.name == name and is_worth_waiting_for(@floor, person, work, now)
    })
    and (card.cut_off_at is not none) == loses_its_holder(@floor, work, now)
    and card.lost_reviewers.is_empty() != loses_its_reviewers(@floor, work, now)
    and (card.suggestion is not none
      or not is_in_good_hands(@floor, work)
      or @will_all_be_there(work, now, card.reviewers))
    and every name in card.reviewers {
      any person in @floor.volunteers {
        person.name == name and is_qualified_reviewer(person, work)
      }
    }
}

spec fn Snapshot.will_all_be_there(self, work: Return, now: Moment, names: [Text]) -> Bool {
  every name in names {
    any person in @floor.volunteers {
      person.name == name and will_be_there_to_review(@floor, person, work, now)
    }
  }
}

spec fn Snapshot.names_lasting_reviewers(self, work: Return, now: Moment, card: Card) -> Bool {
  every name in card.reviewers {
    any person in @floor.volunteers {
      person.name == name
        and card.suggestion?.id != person.id
        and is_lasting_reviewer(@floor, person, work, now)
    }
  }
}

spec fn Snapshot.are_its_untrained_topics(self, work: Return, names: [Text]) -> Bool {
  has_all = every topic in @topics {
    if is_new_to_its_holder(@floor, work, topic.id) { names.has(topic.name) }
  }

  has_all and every name in names {
    any topic in @topics {
      topic.name == name and is_new_to_its_holder(@floor, work, topic.id)
    }
  }
}

spec fn gives_one_answer(card: Card) -> Bool {
  Int(card.suggestion is not none)
      + Int(not card.waits_for.is_empty())
      + Int(not card.too_soon.is_empty())
      + Int(card.why_stuck is not none)
    == 1
}
