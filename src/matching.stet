// Who may take a return, and who should take it next. Nothing here reads the store or the clock.
import ./tax_return { Return }
import ./topic { TopicId }
import ./volunteer { Volunteer, VolunteerId }

// The clinic at one moment.
pub data Floor {
  volunteers: List<Volunteer>,
  returns: List<Return>,  // the open ones, in the order that they arrived
  topics: List<TopicId>,  // those that aren't retired
  last_worked: Map<VolunteerId, Moment> = Map(),
}

pub fn Floor.name_of(self, id: Str) -> Text {
  @volunteers.first_where(it => it.id == id)?.name else ""
}

pub fn Floor.names(self, is_wanted: fn(Volunteer) -> Bool) -> List<Text> {
  @volunteers.filter(is_wanted).map(it => Text(it.name)).sorted()
}

// Why someone can't take a return. The last two pass by themselves.
pub type Obstacle = off_duty | untrained | helped_prepare | leaves_no_reviewer | busy | on_break

// A return that has been prepared is taken to review, and any other is taken to prepare.
pub fn Floor.obstacle(self, person: Volunteer, work: Return) -> Obstacle? {
  claim (result is none) == may_take(self, person, work)

  if not person.duty.is_on { return :off_duty }
  if not person.is_trained_in(work.topics) { return :untrained }
  if work.stage.is_prepared() {
    if work.preparers.has(person.id) { return :helped_prepare }
  } else if not @volunteers.any(other => other.id != person.id and could_review(other, work)) {
    return :leaves_no_reviewer
  }

  if @held_by(person.id) is not none { return :busy }
  if person.duty is :on_break { return :on_break }
  none
}

// A reviewer needn't be free yet, since the review comes later.
pub fn could_review(person: Volunteer, work: Return) -> Bool {
  person.duty.is_on and person.is_trained_in(work.topics) and not work.preparers.has(person.id)
}

pub fn Floor.held_by(self, id: Str) -> Return? {
  @returns.first_where(work => work.stage.holder() == id)
}

pub fn Floor.must_change_hands(self, work: Return) -> Bool {
  claim result == (any person in @volunteers {
    work.stage.holder() == person.id and not knows_all(person, work)
  })

  @volunteers.any(
    person => work.stage.holder() == person.id and not person.is_trained_in(work.topics)
  )
}

pub fn Floor.needs_someone(self, work: Return) -> Bool {
  work.stage is :waiting | :prepared or @must_change_hands(work)
}

// How many topics someone is trained in.
pub fn Floor.breadth(self, person: Volunteer) -> Int {
  @topics.count(topic => person.training.has(topic))
}

// The least of these goes first. Narrow training comes before all else, which saves the experts for
// the returns that need them. Then comes whoever knows the return, and then whoever has had the
// longest rest.
pub fn Floor.rank(self, person: Volunteer, work: Return) -> (Int, Bool, Int) {
  rested_since = @last_worked.get(person.id) else Moment.epoch()
  (@breadth(person), not work.preparers.has(person.id), rested_since.ms())
}

// Who should take each of `returns`. The one that arrived first has the first choice.
pub fn Floor.suggestions(self) -> List<Volunteer?> {
  claim result.size == @returns.size
  claim every i in 0..result.size { is_right(self, @returns[i], result[..i], result[i]) }

  // Nobody is sent to two tables at once.
  claim every i in 0..result.size { result[i] is none or not result[..i].has(result[i]) }

  var chosen = List<Volunteer?>()
  for work in @returns { chosen.push(@suggest(work, chosen)) }
  chosen
}

fn Floor.suggest(self, work: Return, spoken_for: [Volunteer?]) -> Volunteer? {
  claim is_right(self, work, spoken_for, result)

  if not @needs_someone(work) { return none }
  candidates = @volunteers.filter(person => {
    @obstacle(person, work) is none and not spoken_for.has(some(person))
  })

  candidates.min_by(person => @rank(person, work))
}

// ## What the claims mean

spec fn knows_all(person: Volunteer, work: Return) -> Bool {
  every topic in work.topics { person.training.has(topic) }
}

spec fn is_qualified_reviewer(person: Volunteer, work: Return) -> Bool {
  person.duty is :working | :on_break
    and knows_all(person, work)
    and not work.preparers.has(person.id)
}

spec fn is_free(floor: Floor, person: Volunteer) -> Bool {
  person.duty is :working and every work in floor.returns {
    work.stage != :preparing(person.id) and work.stage != :reviewing(person.id)
  }
}

spec fn may_take(floor: Floor, person: Volunteer, work: Return) -> Bool {
  if not is_free(floor, person) { return false }
  if work.stage is :prepared | :reviewing(_) | :done(_) {
    return is_qualified_reviewer(person, work)
  }

  knows_all(person, work) and any other in floor.volunteers {
    other.id != person.id and is_qualified_reviewer(other, work)
  }
}

// A return that needs someone gets the narrowest of those who may take it and aren't spoken for.
// It goes without only if there are none.
spec fn is_right(floor: Floor, work: Return, spoken_for: [Volunteer?], choice: Volunteer?) -> Bool {
  if not floor.needs_someone(work) { return choice is none }
  is_allowed = if choice is some(person) {
    floor.volunteers.has(person) and may_take(floor, person, work) and not spoken_for.has(choice)
  } else {
    true
  }

  is_allowed and every other in floor.volunteers {
    if may_take(floor, other, work) and not spoken_for.has(some(other)) {
      choice is some(person) and floor.breadth(person) <= floor.breadth(other)
    }
  }
}
