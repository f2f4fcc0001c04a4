// A return as the page shows it.
import ../share/phase { Phase }
import ./hold_ups
import ./matching { Floor, could_review }
import ./permissions { Step }
import ./state { State, Viewer }
import ./tax_return { Return, ReturnId, Stage, Ticket }
import ./topic { Topic, TopicId }
import ./volunteer { Volunteer, VolunteerId }

// A button sends this back, so that nobody acts on a return that has changed since they saw it.
pub data Version { id: ReturnId, revision: Int }

pub fn Version.new(work: Return) -> Version { Version { id: work.id, revision: work.history.size } }

pub data Named { id: VolunteerId, name: Text }

pub data Card {
  version: Version,
  ticket: Ticket,
  phase: Phase,
  topics: List<Text>,
  topic_ids: List<TopicId>,
  since: Moment,
  holder: Named?,
  preparers: List<Text>,
  untrained_topics: List<Text>,  // If its holder has any of these, it must change hands.
  suggestion: Named?,
  waits_for: List<Text>,  // who could take it, if none of them can be suggested yet
  reviewers: List<Text>,  // who could review it, apart from the suggestion
  shortage: Text?,
  may: List<Step>,
}

// What the board is drawn from.
pub data Desk { viewer: Viewer, floor: Floor, topics: List<Topic> }

pub fn Desk.new(db: State, take viewer: Viewer) -> Desk {
  Desk { floor: db.floor(viewer), topics: db.all_topics(viewer), viewer }
}

pub fn Desk.cards(self) -> List<Card> {
  var cards = List<Card>()
  for i, choice in @floor.suggestions() { cards.push(@card(@floor.returns[i], choice)) }
  cards
}

pub fn Desk.card_for(self, work: Return) -> Card {
  position = @floor.returns.find_where(it => it.id == work.id) else return @card(work, none)
  @card(work, @floor.suggestions()[position])
}

fn Desk.card(self, work: Return, choice: Volunteer?) -> Card {
  is_passed_over = choice is none and @floor.needs_someone(work)
  Card {
    version: Version(work),
    ticket: work.ticket,
    phase: work.stage.phase(),
    topics: @topic_names(work.topics),
    topic_ids: work.topics,
    since: work.since,
    holder: work.stage.holder().map(id => Named { id, name: @floor.name_of(id) }),
    preparers: work.preparers.map(id => @floor.name_of(id)),
    untrained_topics: @untrained_topics(work),
    suggestion: choice.map(person => Named { id: person.id, name: person.name }),
    waits_for: if is_passed_over { hold_ups.takers(@floor, work) } else { [] },
    reviewers: @floor.names(it => could_review(it, work) and choice?.id != it.id),
    shortage: if work.stage.is_open() { hold_ups.shortage(@floor, work) } else { none },
    may: Step.all.filter(step => @viewer.refusal(step, work) is none),
  }
}

fn Desk.untrained_topics(self, work: Return) -> List<Text> {
  holder = @floor.volunteers.first_where(it => work.stage.holder() == it.id) else return []
  @topic_names(work.topics.filter(id => not holder.training.has(id)))
}

pub fn Desk.topic_names(self, ids: [TopicId]) -> List<Text> {
  @topics.filter(it => ids.has(it.id)).map(it => Text(it.name))
}
