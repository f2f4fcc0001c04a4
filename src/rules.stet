// What the rules in state.stet test. `old_row` is none for a row that's being added, and `new_row`
// is none for one that's being removed.
part of state

fn is_coordinator(role: Int) -> Bool { role >= Role.coordinator.rank() }
fn is_admin(role: Int) -> Bool { role >= Role.admin.rank() }

// access.stet uses those too, so a slip in one would otherwise pass the rules.
claim every role: Role {
  is_coordinator(role.rank()) == (role is :coordinator | :admin)
    and is_admin(role.rank()) == (role is :admin)
}

fn topics_are_unchanged(before: State, after: State) -> Bool {
  after.topics.all_changes(before.topics, (_, _, _) => false)
}

fn only_joins_or_takes_a_break(before: State, after: State, account: Str) -> Bool {
  after.volunteers.all_changes(before.volunteers, (_, old_row, new_row) => {
    now = new_row else return false
    was = old_row
      else Volunteer { id: now.id, name: now.name, account: now.account, leaves_at: none }
    now.account == account
      and now.duty.is_on == was.duty.is_on
      and now == Volunteer { ..was, duty: now.duty }
  })
}

// A return remembers its preparers by their places, so someone who moved could review their own
// work.
fn keeps_place(before: State, old_row: Volunteer?, new_row: Volunteer?) -> Bool {
  now = new_row else return false
  account = now.account else return true
  old_row?.account == account or before.volunteers.find(it => it.account, account) is none
}

fn is_replaced_fairly(after: State, role: Int, old_row: Volunteer?, new_row: Volunteer?) -> Bool {
  (some(was), some(now)) = (old_row, new_row) else return true
  account = was.account else return true
  now.account is none
    or now.account == account
    or (is_admin(role) and after.replaced_accounts.get(account) == was.id)
}

fn is_enabled(tx: saved_state.Tx, account: Str) -> Bool {
  tx.members.get(account) is some(member) and not member.disabled
}

// The board and the history tell people and topics apart only by name. Those that are already saved
// aren't tested, since an earlier release let more through.
fn new_names_are_distinct_and_one_line<Row: Copy + Owned + Equal, By: store.Indexes<Text, Row>>(
  before: store.Table<Text, Row, store.InMemory, By>,
  after: store.Table<Text, Row, store.InMemory, By>,
  name_of: readonly fn(Row) -> Text,
) -> Bool {
  after.all_new_values(before, name_of, name => {
    key = spelling.key(name)
    keys = after.all().map(row => spelling.key(name_of(row.value())))
    not has_line_break(name) and keys.count(it => it == key) == 1
  })
}

// If a preparer could be forgotten, they could review their own work.
fn past_is_kept(old_row: Return?, new_row: Return?) -> Bool {
  was = old_row else return true
  now = new_row else return false
  was.preparers.all(id => now.preparers.has(id))
    and was.history.size <= now.history.size
    and now.history[..was.history.size] == was.history
}

// The history's length is also how a button tells that its screen is out of date.
fn is_logged(before: State, account: Str, old_row: Return?, new_row: Return?) -> Bool {
  (some(was), some(now)) = (old_row, new_row) else return true
  has_same_topics = not gains_a_topic(was, now) and not gains_a_topic(now, was)
  if now.stage == was.stage and now.ticket == was.ticket and has_same_topics { return true }
  now.history.size > was.history.size
    and now.history.last() is some(event)
    and before.signs_in_as(event.recorded_by, account)
}

// A topic's id is text from the caller, so an unlisted one could hold a client's name.
fn gains_listed_topics(after: State, old_row: Return?, new_row: Return?) -> Bool {
  now = new_row else return true
  now.topics.all(id => after.topics.has(id) or (old_row is some(was) and was.topics.has(id)))
}

// A topic that's found later, or a correction to someone's training, can still leave a return with
// someone who isn't trained in it. The board then says that it must change hands.
fn goes_to_the_qualified(after: State, old_row: Return?, new_row: Return?) -> Bool {
  now = new_row else return true
  id = now.stage.holder() else return true
  old_row?.stage == now.stage
    or (after.volunteers.get(id) is some(holder)
      and holder.duty.is_on
      and holder.is_trained_in(now.topics))
}

fn leaves_a_reviewer(after: State, old_row: Return?, new_row: Return?) -> Bool {
  now = new_row else return true
  :preparing(id) = now.stage else return true
  if old_row?.stage == now.stage { return true }
  now.preparers.has(id) and after.volunteers.all().values().any(other => {
    other.duty.is_on and other.is_trained_in(now.topics) and not now.preparers.has(other.id)
  })
}

fn is_prepared_first(after: State, old_row: Return?, new_row: Return?) -> Bool {
  now = new_row else return true
  if not now.stage.is_prepared() { return true }
  was = old_row else return false
  match was.stage {
    :preparing(id) => after.is_trained(id, now.topics)
    else => was.stage.is_prepared() and now.topics.all(id => was.topics.has(id))
  }
}

fn is_approved_last(after: State, old_row: Return?, new_row: Return?) -> Bool {
  now = new_row else return true
  :done(id) = now.stage else return true
  was = old_row else return false
  was.stage == now.stage or (was.stage == :reviewing(id) and after.is_trained(id, now.topics))
}

fn starts_a_rest(after: State, time: Moment, old_row: Return?, new_row: Return?) -> Bool {
  (some(was), some(now)) = (old_row, new_row) else return true
  id = was.stage.holder() else return true
  now.stage.holder() == id or after.last_worked.get(id) == time
}

// A topic that's found in review also sends a return back, but that's a fact and not a verdict.
fn judges_own_work(before: State, account: Str, old_row: Return?, new_row: Return?) -> Bool {
  (some(was), some(now)) = (old_row, new_row) else return false
  is_verdict = match (was.stage, now.stage) {
    (:prepared | :reviewing(_), :done(_)) => true
    (:prepared | :reviewing(_), :waiting | :preparing(_)) => not gains_a_topic(was, now)
    else => false
  }

  is_verdict and was.preparers.any(id => before.signs_in_as(id, account))
}

fn keeps_started_topics(old_row: Return?, new_row: Return?) -> Bool {
  (some(was), some(now)) = (old_row, new_row) else return true
  was.preparers.is_empty() or was.topics.all(id => now.topics.has(id))
}

fn acts_for_themselves(before: State, account: Str, old_row: Return?, new_row: Return?) -> Bool {
  now = new_row else return true
  was = old_row else return now.stage.holder() is none
  if was.stage.holder() is some(id) { return before.signs_in_as(id, account) }
  taker = now.stage.holder() else return true

  // Anyone may find a topic on a return that awaits review, and it then goes back by itself.
  goes_back = was.stage is :prepared and gains_a_topic(was, now) and was.preparers.last() == taker
  goes_back or before.signs_in_as(taker, account)
}

fn is_carried_over(before: State, after: State, old_row: Return?, new_row: Return?) -> Bool {
  now = new_row else return true
  :combined(id, ticket) = now.stage else return true
  was = old_row else return false
  if was.stage == now.stage { return true }
  (some(was_kept), some(kept)) = (before.returns.get(id), after.returns.get(id)) else return false
  kept.ticket == ticket
    and was_kept.ticket == ticket
    and kept.stage is :waiting | :preparing(_)
    and kept.history.size > was_kept.history.size
    and carries_on(was, kept)
    and carries_on(was_kept, kept)
}

fn carries_on(part: Return, whole: Return) -> Bool {
  part.stage.is_open()
    and not gains_a_topic(whole, part)
    and part.preparers.all(id => whole.preparers.has(id))
    and whole.place() <= part.place()
}

fn gains_a_topic(was: Return, now: Return) -> Bool { now.topics.any(id => not was.topics.has(id)) }

fn only_those_on_duty_hold(before: State, after: State) -> Bool {
  after.volunteers.all_changes(before.volunteers, (id, _, new_row) => {
    (new_row is some(now) and now.duty.is_on) or after.returns.count_by(it => it.holder, id) == 0
  })
}

fn State.is_trained(self, id: Str, topics: [TopicId]) -> Bool {
  @volunteers.get(id) is some(found) and found.is_trained_in(topics)
}

// This doesn't ask access.stet who the caller is, so that a slip there can't also be in the rules.
fn State.signs_in_as(self, id: Str, account: Str) -> Bool {
  @volunteers.get(id) is some(found) and found.account == account
}
