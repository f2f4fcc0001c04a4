// A tax return, as the clinic tracks it. It has no text that anyone types, so it can't hold a
// client's personal details.
import ../share/phase { Phase }
import ./topic { TopicId }
import ./volunteer { VolunteerId }

pub type ReturnId = Text
pub type Ticket = Int where 1 <= it <= 9_999_999, "Enter a ticket number from 1 to 9,999,999."

pub type Stage =
  | waiting
  | preparing(preparer: VolunteerId)
  | prepared
  | reviewing(reviewer: VolunteerId)
  | done(reviewer: VolunteerId)
  | withdrawn
  | combined(into: ReturnId, ticket: Int)  // `ticket` is the number that the kept return had then.

pub type Happening =
  | checked_in(List<TopicId>)
  | started(VolunteerId)
  | finished(VolunteerId)
  | review_started(VolunteerId)
  | approved(VolunteerId)
  | sent_back
  | put_back(VolunteerId)
  | topics_added(List<TopicId>)
  | topics_removed(List<TopicId>)
  | renumbered(from: Int)
  | withdrawn
  | reopened
  | given_short_of_time
  | combined_with(ticket: Int)
  | combined_into(ticket: Int)

// `recorded_by` pressed the button, and may be a coordinator who did so for someone else.
pub data Event { at: Moment, recorded_by: VolunteerId, what: Happening }

// `preparers` is everyone who has helped prepare it, with the latest last. `since` is when it
// reached its stage.
pub data Return {
  id: ReturnId,
  ticket: Ticket,
  topics: List<TopicId>,
  stage: Stage = :waiting,
  preparers: List<VolunteerId> = [],
  arrived: Moment,
  since: Moment,
  history: List<Event> = [],
  // whose place in the queue it has, once it's been kept in a combining
  place_of: ReturnId? = none,
}

// The queue is in this order. Ids settle it between those that arrived in the same millisecond.
pub fn Return.place(self) -> (Moment, Text) { (@arrived, @place_of else @id) }

pub table Stage.phase(self) -> Phase {
  :waiting        => :waiting
  :preparing(_)   => :preparing
  :prepared       => :prepared
  :reviewing(_)   => :reviewing
  :done(_)        => :done
  :withdrawn      => :withdrawn
  :combined(_, _) => :combined
}

// Whoever is working on it now.
pub fn Stage.holder(self) -> VolunteerId? {
  match self {
    :preparing(id) | :reviewing(id) => id
    else => none
  }
}

pub fn Stage.reviewer(self) -> VolunteerId? {
  match self {
    :reviewing(id) | :done(id) => id
    else => none
  }
}

// The rules in state.stet ask those two, so a stage that either left out would escape them.
claim every id: VolunteerId {
  Stage.preparing(id).holder() == id
    and Stage.reviewing(id).holder() == id
    and Stage.reviewing(id).reviewer() == id
    and Stage.done(id).reviewer() == id
}

pub fn Stage.is_open(self) -> Bool { @phase().is_open }
pub fn Stage.is_prepared(self) -> Bool { @phase().is_prepared }

// When a change is recorded, and by whom.
pub data Stamp { at: Moment, by: VolunteerId }

pub fn Return.new(id: Str, ticket: Ticket, topics: List<TopicId>, stamp: Stamp) -> Return {
  var added = Return { id, ticket, topics, arrived: stamp.at, since: stamp.at }
  added.record(:checked_in(topics), stamp)
  added
}

pub fn Return.record(edit self, take what: Happening, stamp: Stamp) {
  @history.push(Event { at: stamp.at, recorded_by: stamp.by, what })
}

pub fn Return.moved(self, stage: Stage, what: Happening, stamp: Stamp) -> Return {
  var next = Return { ..self, stage, since: stamp.at }
  next.record(what, stamp)
  next
}

pub fn Return.given_to(self, id: VolunteerId, stamp: Stamp) -> Return {
  if @stage.is_prepared() { return @moved(:reviewing(id), :review_started(id), stamp) }
  var next = @moved(:preparing(id), :started(id), stamp)
  next.preparers.retain(other => other != id)
  next.preparers.push(id)
  next
}

// It keeps its place in the queue, since that goes by when it arrived.
pub fn Return.put_back(self, stamp: Stamp) -> Return {
  match @stage {
    :preparing(id) => @moved(:waiting, :put_back(id), stamp)
    :reviewing(id) => @moved(:prepared, :put_back(id), stamp)
    else => self
  }
}

pub fn Return.renumbered(self, ticket: Ticket, stamp: Stamp) -> Return {
  var next = Return { ..self, ticket }
  if ticket != @ticket { next.record(:renumbered(@ticket), stamp) }
  next
}
