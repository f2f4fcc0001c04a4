// Why a return can't move, in words for the board.
import ../share/names { all_of, one_of }
import ./matching { Floor, Obstacle, could_review }
import ./meanings { is_stuck, is_worth_waiting_for }
import ./tax_return { Return }
import ./timing { has_time }

// Returns why those on duty can't see this return through, however long it waits, or else none.
pub fn why_stuck(floor: Floor, work: Return) -> Text? {
  claim (result is not none) == is_stuck(floor, work)

  problem = try lack(floor, work)
  helpers = floor.names(it => {
    it.duty is :off and it.is_trained_in(work.topics) and not work.preparers.has(it.id)
  })

  if helpers.is_empty() { problem } else { "{problem} Trained but off duty: {helpers.join(", ")}." }
}

fn lack(floor: Floor, work: Return) -> Text? {
  trained = floor.volunteers.filter(it => it.duty.is_on and it.is_trained_in(work.topics))
  if trained.is_empty() { return "Nobody on duty is trained in all of its topics." }
  reviewer = trained.first_where(it => could_review(it, work)) else {
    names = trained.map(it => Text(it.name)).sorted()
    return "Nobody on duty can review it, since {all_of(names)} helped prepare it."
  }

  if trained.all(it => it.id == reviewer.id) and not work.stage.is_prepared() {
    return "{reviewer.name} could prepare it, but nobody else on duty could review it."
  }

  none
}

// Those who have time for this return, and could take it now or as soon as they're free.
pub fn takers(floor: Floor, work: Return, now: Moment) -> List<Text> {
  claim every person in floor.volunteers {
    if is_worth_waiting_for(floor, person, work, now) { result.has(person.name) }
  }

  claim every name in result {
    any person in floor.volunteers {
      person.name == name and is_worth_waiting_for(floor, person, work, now)
    }
  }

  floor.names(it => floor.lasting_obstacle(it, work) is none and has_time(floor, it, work, now))
}

pub table reason(obstacle: Obstacle) -> Str {
  :off_duty           => "They're off duty."
  :untrained          => "They aren't trained in all of its topics."
  :helped_prepare     => "They helped prepare it."
  :leaves_no_reviewer => "That would leave nobody on duty to review it."
  :busy               => "They already have a return."
  :on_break           => "They're on a break."
}
