// Who may take a return, and who should take it next. Nothing here reads the store or the clock.
import ./lengths { Lengths }
import ./meanings {
  has_time_for, is_beyond_its_holder, is_right, is_unattended, knows_more, may_take,
  may_take_once_free, topics_known,
}
import ./tax_return { Return }
import ./timing { has_time }
import ./topic { TopicId }
import ./volunteer { Volunteer, VolunteerId }

// The clinic at one moment.
pub data Floor {
  volunteers: List<Volunteer>,
  returns: List<Return>,  // the open ones, in the order that they arrived
  topics: List<TopicId>,  // those that aren't retired
  lengths: Lengths,
  last_worked: Map<VolunteerId, Moment> = Map(),
}

pub fn Floor.name_of(self, id: Str) -> Text {
  @volunteers.first_where(it => it.id == id)?.name else ""
}

pub fn Floor.names(self, is_wanted: fn(Volunteer) -> Bool) -> List<Text> {
  @volunteers.filter(is_wanted).map(it => Text(it.name)).sorted()
}

// Why someone can't take a return. The last two pass by themselves.
pub type Obstacle = off_duty | untrained | helped_prepare | leaves_no_reviewer | busy | on_break

pub fn Floor.obstacle(self, person: Volunteer, work: Return) -> Obstacle? {
  claim (result is none) == may_take(self, person, work)

  @lasting_obstacle(person, work) else @passing_obstacle(person)
}

// A return that has been prepared is taken to review, and any other is taken to prepare.
pub fn Floor.lasting_obstacle(self, person: Volunteer, work: Return) -> Obstacle? {
  claim (result is none) == may_take_once_free(self, person, work)

  if not person.duty.is_on { return :off_duty }
  if not person.is_trained_in(work.topics) { return :untrained }
  if work.stage.is_prepared() {
    if work.preparers.has(person.id) { return :helped_prepare }
  } else if not @volunteers.any(other => other.id != person.id and could_review(other, work)) {
    return :leaves_no_reviewer
  }

  none
}

// This searches all the returns, so don't call it for each of them.
fn Floor.passing_obstacle(self, person: Volunteer) -> Obstacle? {
  if @held_by(person.id) is not none { return :busy }
  if person.duty is :on_break { return :on_break }
  none
}

// A reviewer needn't be free yet, since the review comes later.
pub fn could_review(person: Volunteer, work: Return) -> Bool {
  person.duty.is_on and person.is_trained_in(work.topics) and not work.preparers.has(person.id)
}

pub fn Floor.held_by(self, id: Str) -> Return? {
  @returns.first_where(work => work.stage.holder() == id)
}

pub fn Floor.must_change_hands(self, work: Return) -> Bool {
  claim result == is_beyond_its_holder(self, work)

  @volunteers.any(
    person => work.stage.holder() == person.id and not person.is_trained_in(work.topics)
  )
}

pub fn Floor.needs_someone(self, work: Return) -> Bool {
  claim result == is_unattended(self, work)

  work.stage is :waiting | :prepared or @must_change_hands(work)
}

// How many topics someone is trained in.
pub fn Floor.breadth(self, person: Volunteer) -> Int {
  claim result == topics_known(self, person)

  @topics.count(topic => person.training.has(topic))
}

// The least of these goes first. Narrow training comes before all else, which saves the experts for
// the returns that need them. Then comes whoever knows the return, and then whoever has had the
// longest rest.
pub fn Floor.rank(self, person: Volunteer, work: Return) -> (Int, Bool, Moment) {
  rested_since = @last_worked.get(person.id) else Moment.epoch()
  (@breadth(person), not work.preparers.has(person.id), rested_since)
}

// Who should take each of `returns`. The one that arrived first has the first choice.
pub fn Floor.suggestions(self, now: Moment) -> List<Volunteer?> {
  claim result.size == @returns.size
  claim every i in 0..result.size { is_right(self, @returns[i], now, result[..i], result[i]) }

  // Nobody is sent to two tables at once.
  claim every i in 0..result.size { result[i] is none or not result[..i].has(result[i]) }

  var chosen = List<Volunteer?>()
  var available = @volunteers.filter(person => @passing_obstacle(person) is none)
  for work in @returns {
    choice = @suggest(work, now, available, chosen)
    available.retain(person => some(person) != choice)
    chosen.push(choice)
  }

  chosen
}

spec fn Floor.are_available(self, available: [Volunteer], spoken_for: [Volunteer?]) -> Bool {
  every person: Volunteer {
    available.has(person)
      == (@volunteers.has(person)
        and @passing_obstacle(person) is none
        and not spoken_for.has(some(person)))
  }
}

// Only the claims read `spoken_for`, since searching it for each return would be slow.
fn Floor.suggest(
  self,
  work: Return,
  now: Moment,
  available: [Volunteer],
  spoken_for: [Volunteer?],
) -> Volunteer? {
  proved require @are_available(available, spoken_for)
  claim is_right(self, work, now, spoken_for, result)

  // An expert isn't used up while someone who knows only some of their topics could go instead.
  claim every other in @volunteers {
    if result is some(person) and may_take(self, other, work) and not spoken_for.has(some(other)) {
      not (has_time_for(self, other, work, now) and knows_more(self, person, other))
    }
  }

  if not @needs_someone(work) { return none }
  candidates = available.filter(person => {
    @lasting_obstacle(person, work) is none and has_time(self, person, work, now)
  })

  best = try candidates.min_by(person => @rank(person, work))
  prove every other in candidates { not knows_more(self, best, other) } by {
    meanings.an_expert_is_broader(self, best, other)
  }

  best
}
