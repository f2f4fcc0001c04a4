// Random days at the clinic, in which everyone acts, and not always as they should.
import random { Rng }
import server/scenarios { kill, start }
import ../share/duty { Duty }
import ./day { open_day }
import ./main { play }
import ./notepad { Action, Job, Move, Notepad, Person, Refusal, all_topics }

with scenarios

test "through days of surprises, the server does what a coordinator with a notepad would" {
  set_time_limit(5m)
  play(() => {
    met = live_through(each(1, 2, 3), turns: 1300)
    expect Sight.all.filter(sight => not met.has(sight)) == []
  })
}

// `stet test --for 5m` goes on to other seeds.
test "the server agrees with the notepad on any day" (seed: u32) {
  set_time_limit(5m)
  play(() => { _ = live_through(seed, turns: 100) })
}

fn live_through(seed: Int, turns: Int) -> Set<Sight> {
  var day = open_day(), dice = random.new(seed), met = Set<Sight>()
  for turn in 0..turns {
    if turn == turns / 2 {
      kill()
      start([])
    }

    before = Notepad { ..day.notepad, now: day.notepad.now + 1 }  // A turn begins a second later.
    (actor, action) = next_turn(edit dice, before)
    refusal = day.act(actor.name, action)
    for sight in Sight.all {
      if is_seen(sight, before, actor, action, refusal) { met.add(sight) }
    }
  }

  met
}

// ## What happens next

fn one<T: Copy>(edit dice: Rng, choices: [T]) -> T { dice.choice(choices) else never }

fn some_topics(edit dice: Rng, chance: F64) -> List<Text> {
  all_topics.filter(_ => dice.chance(chance))
}

// With so few, they often clash.
fn some_ticket(edit dice: Rng) -> Int { 1 + dice.below(12) }

// It's usually done by someone who may do it, so that returns get all the way through.
fn next_turn(edit dice: Rng, notepad: Notepad) -> (Person, Action) {
  action = next_action(edit dice, notepad)
  concerned: Text? = match action {
    :work_on(index, :give(to) | :give_anyway(to)) => notepad.jobs[index].holder else to
    :work_on(index, _) => notepad.jobs[index].holder else one(edit dice, notepad.people).name
    :set_break(name, _) => name
    else => none
  }

  actors = match dice.below(6) {
    0 => notepad.people
    1..=3 if concerned is some(name) => [notepad.person(name)]
    else => notepad.people.filter(it => it.is_coordinator)
  }

  (one(edit dice, actors), action)
}

fn next_action(edit dice: Rng, notepad: Notepad) -> Action {
  (open, closed) =
    (jobs_where(notepad, it => it.is_open()), jobs_where(notepad, it => not it.is_open()))
  person = one(edit dice, notepad.people)
  if person.is_disabled and dice.chance(0.6) { return :enable(person.name) }
  if person.duty is not :working and dice.chance(0.7) { return :set_duty(person.name, :working) }
  if dice.choice(notepad.retired) is some(topic) and dice.chance(0.05) {
    return :set_retired(topic, false)
  }

  if open.is_empty() or (open.size < 4 and dice.chance(0.15)) {
    return check_in(edit dice, notepad)
  }

  match dice.below(77) {
    0 => :end_day
    1..=2 => :set_duty(person.name, one(edit dice, Duty.all))
    3..=4 => :set_break(person.name, dice.chance(0.7))
    5 => :disable(one(edit dice, notepad.people.filter(it => not it.is_coordinator)).name)
    6 => :train(person.name, some_topics(edit dice, 0.7))
    7 => {
      holder = notepad.jobs[one(edit dice, open)].holder else person.name
      :train(holder, some_topics(edit dice, 0.7))
    }
    8 => :set_retired(one(edit dice, all_topics), true)
    9 => {
      rarest = all_topics.min_by(topic => open.count(i => notepad.jobs[i].topics.has(topic)))
      :set_retired(rarest else never, true)
    }
    10..=12 if dice.choice(closed) is some(index) =>
      :work_on(index, :reopen(some_ticket(edit dice)))
    13..=14 if dice.choice(closed) is some(index) =>
      :work_on(index, any_move(edit dice, notepad, notepad.jobs[index]))
    15 => :pass_minutes(60 * one(edit dice, [1, 5, 6, 11, 12]))
    16..=17 => :work_on(one(edit dice, open), :withdraw)
    18..=20 => check_in(edit dice, notepad)
    21 => :set_duty(person.name, :former)
    22..=23 => :pass_minutes(one(edit dice, [1, 5, 15, 50]))
    24..=31 => :set_leaving(person.name, some_leaving_time(edit dice, notepad))
    32..=33 => {
      last = notepad.jobs[one(edit dice, open)].helpers.last() else person.name
      :set_leaving(last, notepad.now + dice.below(3))
    }
    34 => :set_lengths(one(edit dice, [5, 45, 50, 240]), one(edit dice, [5, 15, 60]))
    35..=37 => {
      pool = if dice.chance(0.85) { open } else { open + closed }
      :combine(one(edit dice, pool), one(edit dice, pool))
    }
    else => {
      index = one(edit dice, open)
      :work_on(index, likely_move(edit dice, notepad, notepad.jobs[index]))
    }
  }
}

// It's often on a mark, or a few turns either side of one.
fn some_leaving_time(edit dice: Rng, notepad: Notepad) -> Int? {
  if dice.chance(0.15) { return none }
  (preparing, reviewing) = (notepad.to_prepare, notepad.to_review)
  notepad.now
    + one(edit dice, [0, reviewing, preparing, preparing + reviewing, 12 * 3600])
    + dice.below(6)
    - 1
}

// Half the time, the number is one whose client has left, or one that was combined into theirs.
fn check_in(edit dice: Rng, notepad: Notepad) -> Action {
  left = notepad.jobs
    .filter(
      it => notepad.jobs[it.ended_up_in else return it.phase is :withdrawn].phase is :withdrawn
    )
    .map(it => it.ticket)
  ticket = one(edit dice, [some_ticket(edit dice), dice.choice(left) else 1])
  topics = some_topics(edit dice, 0.3)
  if notepad.has_to_ask_about(ticket) and dice.chance(0.7) {
    return :check_in_again(ticket, topics, dice.chance(0.6))
  }

  :check_in(ticket, topics)
}

fn jobs_where(notepad: Notepad, is_wanted: fn(Job) -> Bool) -> List<Int> {
  List.filled_by(notepad.jobs.size, i => i).filter(i => is_wanted(notepad.jobs[i]))
}

fn likely_move(edit dice: Rng, notepad: Notepad, job: Job) -> Move {
  line = notepad.board("Admin").first_where(it => it.ticket == job.ticket) else never
  if dice.chance(0.7) {
    if line.next is some(name) { return :give(name) }
    if not line.too_soon.is_empty() and dice.choice(notepad.takers(job)) is some(name) {
      return one(edit dice, [Move.give(name), :give_anyway(name), :give_anyway(name)])
    }

    if job.phase is :preparing { return :finish }
    if job.phase is :reviewing {
      is_due = job.helpers.last() is some(last)
        and notepad.person(last).leaves is some(leaves)
        and leaves <= notepad.now
      return if is_due { :send_back } else { one(edit dice, [Move.approve, :approve, :send_back]) }
    }
  }

  any_move(edit dice, notepad, job)
}

fn any_move(edit dice: Rng, notepad: Notepad, job: Job) -> Move {
  (toggled, anyone) = (one(edit dice, all_topics), one(edit dice, notepad.people).name)
  moves: List<Move> = [
    :give(anyone),
    :give_anyway(anyone),
    :give(dice.choice(notepad.takers(job)) else anyone),
    :finish,
    :approve,
    :send_back,
    :put_back,
    :withdraw,
    :reopen(some_ticket(edit dice)),
    :amend(job.ticket, all_topics.filter(it => job.topics.has(it) != (it == toggled))),
    :amend(some_ticket(edit dice), some_topics(edit dice, 0.4)),
  ]
  one(edit dice, moves)
}

// ## What a long day has to meet
// Otherwise a change to the dice could quietly leave these untested.

type Sight =
  | rest_breaks_a_tie
  | a_return_must_change_hands
  | a_return_is_stuck
  | a_return_is_approved
  | a_helper_may_not_judge
  | a_topic_may_not_come_off
  | a_done_return_may_not_reopen
  | a_done_return_reopens
  | a_holder_is_retrained
  | a_topic_is_retired
  | the_day_ends_midway
  | someone_who_left_is_shut_out
  | someone_may_not_be_marked_as_left
  | someone_who_left_may_not_be_enabled
  | the_desk_has_to_ask
  | a_client_is_back
  | a_number_has_a_new_client
  | a_client_left_too_long_ago
  | a_return_is_short_of_time
  | a_giver_is_asked
  | a_return_is_given_short
  | a_holder_is_cut_off
  | no_reviewer_stays
  | a_last_preparer_is_due
  | a_leaving_time_is_refused
  | a_combining_brings_a_helper
  | a_combining_sends_work_back
  | a_combining_moves_a_return_up
  | a_combining_is_refused
  | a_combined_return_may_not_reopen
  | a_couple_is_back_with_the_other_number

fn is_seen(
  sight: Sight,
  before: Notepad,
  actor: Person,
  action: Action,
  refusal: Refusal?,
) -> Bool {
  match (sight, action, refusal) {
    (:rest_breaks_a_tie, :work_on(i, :give(_)), none) => {
      [first, second, ..] = before.takers(before.jobs[i]) else return false
      before.breadth(before.person(first)) == before.breadth(before.person(second))
        and not before.jobs[i].helpers.has(first)
        and before.place(first) > before.place(second)
    }
    (:a_return_must_change_hands, _, _) => before.board("Admin").any(it => it.must_change_hands)
    (:a_return_is_stuck, _, _) => before.board("Admin").any(it => it.is_stuck)
    (:a_return_is_approved, :work_on(_, :approve), none) => true
    (:a_helper_may_not_judge, :work_on(_, :approve | :send_back), some(:forbidden)) =>
      actor.is_coordinator
    (:a_topic_may_not_come_off, :work_on(i, :amend(_, _)), some(:forbidden)) =>
      (before.jobs[i].holder else actor.name) == actor.name
    (:a_done_return_may_not_reopen, :work_on(i, :reopen(_)), some(:forbidden)) =>
      before.jobs[i].phase is :done
    (:a_done_return_reopens, :work_on(i, :reopen(_)), none) => before.jobs[i].phase is :done
    (:a_holder_is_retrained, :train(name, _), none) => before.jobs.any(it => it.holder == name)
    (:a_topic_is_retired, :set_retired(_, true), none) => true
    (:the_day_ends_midway, :end_day, none) => before.jobs.any(it => it.holder is not none)
    (:someone_who_left_is_shut_out, _, some(:signed_out)) => actor.duty is :former
    (:someone_may_not_be_marked_as_left, :set_duty(_, :former), some(:forbidden)) =>
      actor.is_coordinator
    (:someone_who_left_may_not_be_enabled, :enable(_), some(:invalid)) => true
    (:the_desk_has_to_ask, :check_in(ticket, [_, ..]), some(:invalid)) => before.has_to_ask_about(
      ticket
    ) and before.jobs.all(it => it.ticket != ticket or not it.is_open())
    (:a_client_is_back, :check_in_again(_, _, true), none) => true
    (:a_number_has_a_new_client, :check_in_again(_, _, false), none) => true
    (:a_client_left_too_long_ago, :check_in(ticket, _), none) =>
      Notepad { ..before, now: 0 }.has_to_ask_about(ticket)
    (:a_return_is_short_of_time, _, _) => before.board("Admin").any(it => it.too_soon.size > 0)
    (:a_giver_is_asked, _, some(:short_of_time)) => true
    (:a_return_is_given_short, :work_on(i, :give_anyway(to)), none) =>
      before.too_soon(to, before.jobs[i]).size > 0
    (:a_holder_is_cut_off, _, _) => before.board("Admin").any(it => it.is_cut_off)
    (:no_reviewer_stays, _, _) => before.board("Admin").any(it => it.lost_reviewers.size > 0)
    (:a_last_preparer_is_due, :work_on(i, :send_back), none) => before.jobs[i].helpers.last()
        is some(last)
      and before.person(last).leaves is some(leaves)
      and leaves <= before.now
    (:a_leaving_time_is_refused, :set_leaving(name, _), some(:invalid)) =>
      before.person(name).is_here()
    (:a_combining_brings_a_helper, :combine(kept, other), none) =>
      before.jobs[other].helpers.any(it => not before.jobs[kept].helpers.has(it))
    (:a_combining_sends_work_back, :combine(kept, _), none) =>
      before.jobs[kept].phase is :prepared | :reviewing
    (:a_combining_moves_a_return_up, :combine(kept, other), none) => before.jobs.any(it => {
      it.is_open() and before.jobs[other].arrived < it.arrived < before.jobs[kept].arrived
    })
    (:a_combining_is_refused, :combine(kept, other), some(:invalid)) => kept != other
    (:a_combined_return_may_not_reopen, :work_on(i, :reopen(_)), some(:invalid)) =>
      before.jobs[i].phase is :combined
    (:a_couple_is_back_with_the_other_number, :check_in_again(ticket, _, true), none) =>
      before.left_behind(ticket) != before.last_closed(ticket)
    else => false
  }
}
