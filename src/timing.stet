// Who stays long enough for a return, and who leaves too soon.
import ./matching { Floor, could_review }
import ./meanings { has_time_for, is_short_of_time, loses_its_holder, loses_its_reviewers }
import ./tax_return { Return }
import ./volunteer { Volunteer }

// A query's time has microseconds, and a mutation's hasn't. On the mark, the two have to agree.
pub fn to_the_ms(now: Moment) -> Moment { now.round_down(1ms) }

// The full lengths count, even for a return that's been begun.
pub fn has_time(floor: Floor, person: Volunteer, work: Return, now: Moment) -> Bool {
  claim result == has_time_for(floor, person, work, now)

  stays_for_stage(floor, person, work, now)
    and (work.stage.is_prepared() or keeps_a_reviewer(floor, person, work, now))
}

fn stays_for_stage(floor: Floor, person: Volunteer, work: Return, now: Moment) -> Bool {
  person.stays_until(now + stage_length(floor, work))
}

fn stage_length(floor: Floor, work: Return) -> Duration {
  1m * if work.stage.is_prepared() { floor.lengths.reviewing } else { floor.lengths.preparing }
}

fn keeps_a_reviewer(floor: Floor, preparer: Volunteer, work: Return, now: Moment) -> Bool {
  floor.volunteers.any(other => {
    stays_for_both(floor, other, now) and other.id != preparer.id and could_review(other, work)
  })
}

// Whether they'd be there to review a return whose preparation began now.
pub fn stays_for_both(floor: Floor, person: Volunteer, now: Moment) -> Bool {
  person.stays_until(now + 1m * (floor.lengths.preparing + floor.lengths.reviewing))
}

// Who leaves too soon if this return is given to `taker`: they, its possible reviewers, or both.
pub fn too_soon_if_given_to(
  floor: Floor,
  taker: Volunteer,
  work: Return,
  now: Moment,
) -> List<Leaver> {
  lacks_reviewer = not work.stage.is_prepared() and not keeps_a_reviewer(floor, taker, work, now)
  leavers(floor, it => {
    if it.id == taker.id { return not stays_for_stage(floor, it, work, now) }
    lacks_reviewer and could_review(it, work)
  })
}

// Who leaves too soon to take this return, or to review it afterward.
pub fn too_soon_to_take_or_review(floor: Floor, work: Return, now: Moment) -> List<Leaver> {
  claim if is_short_of_time(floor, work, now) { not result.is_empty() }

  leavers(floor, it => {
    if not work.stage.is_prepared() and could_review(it, work) {
      return not stays_for_both(floor, it, now)
    }

    not stays_for_stage(floor, it, work, now) and floor.lasting_obstacle(it, work) is none
  })
}

// ## Work under way

fn expected_end(floor: Floor, work: Return, now: Moment) -> Moment {
  max(work.since + stage_length(floor, work), now)
}

// When its holder leaves, if that's before it's expected to end.
pub fn cut_off_at(floor: Floor, work: Return, now: Moment) -> Moment? {
  claim (result is not none) == loses_its_holder(floor, work, now)

  id = try work.stage.holder()
  end = expected_end(floor, work, now)
  floor.volunteers.first_where(it => it.id == id and not it.stays_until(end))?.leaves_at
}

// Whether they'd be there to review a return that's being prepared.
pub fn stays_to_review(floor: Floor, person: Volunteer, work: Return, now: Moment) -> Bool {
  person.stays_until(expected_end(floor, work, now) + 1m * floor.lengths.reviewing)
}

// Its possible reviewers, if it's being prepared and none of them stays to review it.
pub fn lost_reviewers(floor: Floor, work: Return, now: Moment) -> List<Leaver> {
  claim result.is_empty() != loses_its_reviewers(floor, work, now)

  if work.stage is not :preparing(_) { return [] }
  if floor.volunteers.any(it => could_review(it, work) and stays_to_review(floor, it, work, now)) {
    return []
  }

  leavers(floor, it => could_review(it, work))
}

// ## Naming them

pub data Leaver { at: Moment, name: Text }

// The first to leave comes first.
fn leavers(floor: Floor, is_wanted: fn(Volunteer) -> Bool) -> List<Leaver> {
  floor.volunteers.filter(is_wanted)
    .filter_map(it => Leaver { at: try it.leaves_at, name: it.name })
    .sorted_by(it => (it.at, it.name[..]))
}
