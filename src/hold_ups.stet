// Why a return can't move, in words for the board.
import ../share/names { all_of, one_of }
import ./matching { Floor, Obstacle, could_review }
import ./tax_return { Return }

// Returns why those on duty can't see this return through, however long it waits, or else none.
pub fn shortage(floor: Floor, work: Return) -> Text? {
  problem = try lack(floor, work)
  helpers = floor.names(it => {
    it.duty is :off and it.is_trained_in(work.topics) and not work.preparers.has(it.id)
  })

  if helpers.is_empty() { problem } else { "{problem} Trained but off duty: {helpers.join(", ")}." }
}

fn lack(floor: Floor, work: Return) -> Text? {
  trained = floor.names(it => it.duty.is_on and it.is_trained_in(work.topics))
  if trained.is_empty() { return "Nobody on duty is trained in all of its topics." }
  if not floor.volunteers.any(it => could_review(it, work)) {
    return "Nobody on duty can review it, since {all_of(trained)} helped prepare it."
  }

  if trained.size == 1 and not work.stage.is_prepared() {
    return "{trained[0]} could prepare it, but nobody else on duty could review it."
  }

  none
}

// Those who could take this return, now or as soon as they're free.
pub fn takers(floor: Floor, work: Return) -> List<Text> {
  floor.names(it => floor.obstacle(it, work) is none | some(:busy) | some(:on_break))
}

pub table reason(obstacle: Obstacle) -> Str {
  :off_duty           => "They're off duty."
  :untrained          => "They aren't trained in all of its topics."
  :helped_prepare     => "They helped prepare it."
  :leaves_no_reviewer => "That would leave nobody on duty to review it."
  :busy               => "They already have a return."
  :on_break           => "They're on a break."
}
