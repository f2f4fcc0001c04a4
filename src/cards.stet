// A return as the page shows it.
import json { Json }
import ../share/phase { Phase }
import ./hold_ups
import ./matching { Floor, could_review }
import ./meanings { has_time_for, is_stuck, is_unattended }
import ./permissions { Step }
import ./promises {
  are_its_untrained_topics, counts_on_no_leaver, gives_one_answer, is_truthful,
  names_lasting_reviewers,
}
import ./state { State, Viewer }
import ./tax_return { Return, ReturnId, Stage, Ticket }
import ./timing
import ./timing { Leaver }
import ./topic { Topic, TopicId }
import ./volunteer { Volunteer, VolunteerId }

// A button sends this back, so that nobody acts on a return that has changed since they saw it.
pub data Version { id: ReturnId, revision: Int }

pub fn Version.new(work: Return) -> Version { Version { id: work.id, revision: work.history.size } }

pub data Named { id: VolunteerId, name: Text }

// The return that another was combined into, with the number that it had then.
pub data Kept { id: ReturnId, ticket: Int }

pub fn combined_into(work: Return) -> Kept? {
  :combined(id, ticket) = work.stage else return none
  Kept { id, ticket }
}

pub data Card {
  version: Version,
  ticket: Ticket,
  phase: Phase,
  topics: List<Text>,
  topic_ids: List<TopicId>,
  since: Moment,
  holder: Named?,
  preparers: List<Text>,
  must_change_hands: Bool,
  untrained_topics: List<Text>,  // those that its holder isn't trained in
  suggestion: Named?,
  waits_for: List<Text>,         // who has time to take it, if none of them can be suggested yet
  reviewers: List<Text>,         // who could review it, apart from the suggestion
  why_stuck: Text?,              // if nobody on duty may take it, even once they're free
  too_soon: List<Leaver>,        // who leaves too soon, if it's short of time
  cut_off_at: Moment?,           // when its holder leaves, if that's before it's expected to end
  lost_reviewers: List<Leaver>,  // who could review it, if none of them stays long enough
  may: List<Step>,
}

// A page that's already open knows the field by its old name.
Card is Json { why_stuck as "shortage" }

// What cards are drawn from: the clinic at one moment, and who is looking.
pub data Snapshot { viewer: Viewer, floor: Floor, topics: List<Topic> }

pub fn Snapshot.new(db: State, take viewer: Viewer) -> Snapshot {
  Snapshot { floor: db.floor(viewer), topics: db.all_topics(viewer), viewer }
}

pub fn Snapshot.cards(self, now: Moment) -> List<Card> {
  claim result.size == @floor.returns.size
  claim every i, card in result { is_truthful(self, @floor.returns[i], now, card) }
  claim every i, card in result { card.suggestion?.id == @floor.suggestions(now)[i]?.id }

  // No client waits unexplained, and nobody is sent to start what can't be finished.
  claim every i, card in result {
    if is_unattended(@floor, @floor.returns[i]) { gives_one_answer(card) }
  }

  // Nobody is sent to prepare a return that nobody will be left to review.
  claim every i, card in result {
    if card.suggestion is not none and @floor.returns[i].stage is :waiting | :preparing(_) {
      not card.reviewers.is_empty()
        and names_lasting_reviewers(@floor, @floor.returns[i], now, card)
    }
  }

  claim every i, card in result { counts_on_no_leaver(@floor, @floor.returns[i], now, card) }

  var cards = List<Card>()
  for i, choice in @floor.suggestions(now) { cards.push(@card(@floor.returns[i], now, choice)) }
  cards
}

pub fn Snapshot.card_for(self, work: Return, now: Moment) -> Card {
  claim is_truthful(self, work, now, result)
  claim result.suggestion is not none or counts_on_no_leaver(@floor, work, now, result)

  // A return's own screen suggests whom the board does.
  claim match @floor.returns.find_where(it => it.id == work.id) {
    some(i) => result.suggestion?.id == @floor.suggestions(now)[i]?.id
    none => result.suggestion is none
  }

  position = @floor.returns.find_where(it => it.id == work.id) else return @card(work, now, none)
  @card(work, now, @floor.suggestions(now)[position])
}

// This takes `choice` on trust, so its claims allow for a bad one. `cards` then rules that out.
fn Snapshot.card(self, work: Return, now: Moment, choice: Volunteer?) -> Card {
  claim is_truthful(self, work, now, result)
  claim result.suggestion is not none or counts_on_no_leaver(@floor, work, now, result)
  claim result.suggestion?.id == choice?.id
  claim if choice is some(person) and work.stage is :waiting | :preparing(_) {
    names_lasting_reviewers(@floor, work, now, result)
      and (not result.reviewers.is_empty() or not has_time_for(@floor, person, work, now))
  }

  claim if is_unattended(@floor, work) {
    gives_one_answer(result) or (choice is not none and is_stuck(@floor, work))
  }

  is_passed_over = choice is none and @floor.needs_someone(work)
  waits_for = if is_passed_over { hold_ups.takers(@floor, work, now) } else { [] }
  why_stuck = if work.stage.is_open() { hold_ups.why_stuck(@floor, work) } else { none }
  lacks_time = is_passed_over and waits_for.is_empty() and why_stuck is none
  Card {
    version: Version(work),
    ticket: work.ticket,
    phase: work.stage.phase(),
    topics: @topic_names(work.topics),
    topic_ids: work.topics,
    since: work.since,
    holder: work.stage.holder().map(id => Named { id, name: @floor.name_of(id) }),
    preparers: work.preparers.map(id => @floor.name_of(id)),
    must_change_hands: @floor.must_change_hands(work),
    untrained_topics: @untrained_topics(work),
    suggestion: choice.map(person => Named { id: person.id, name: person.name }),
    waits_for,
    reviewers: @reviewers(work, now, choice),
    why_stuck,
    too_soon: if lacks_time { timing.too_soon_to_take_or_review(@floor, work, now) } else { [] },
    cut_off_at: timing.cut_off_at(@floor, work, now),
    lost_reviewers: timing.lost_reviewers(@floor, work, now),
    may: Step.all.filter(step => @viewer.refusal(step, work) is none),
  }
}

// Whom a card says "can review". How long they have to stay depends on when the review would be.
fn Snapshot.reviewers(self, work: Return, now: Moment, choice: Volunteer?) -> List<Text> {
  // A preparer is suggested, so all of the preparation comes first.
  if choice is some(preparer) and not work.stage.is_prepared() {
    return @floor.names(it => {
      could_review(it, work) and it.id != preparer.id and timing.stays_for_both(@floor, it, now)
    })
  }

  // Its preparer can finish it, so the review follows its expected end.
  if work.stage is :preparing(_) and not @floor.must_change_hands(work) {
    return @floor.names(it => {
      could_review(it, work) and timing.stays_to_review(@floor, it, work, now)
    })
  }

  // It's been prepared, or has nobody to prepare it. Leaving times aren't looked at then.
  @floor.names(it => could_review(it, work) and choice?.id != it.id)
}

fn Snapshot.untrained_topics(self, work: Return) -> List<Text> {
  claim are_its_untrained_topics(self, work, result)

  holders = @floor.volunteers.filter(it => work.stage.holder() == it.id)
  @topic_names(work.topics.filter(id => holders.any(holder => not holder.training.has(id))))
}

pub fn Snapshot.topic_names(self, ids: [TopicId]) -> List<Text> {
  @topics.filter(it => ids.has(it.id)).map(it => Text(it.name))
}
