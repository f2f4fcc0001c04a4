// The rules of NOTES.md, as tests of a change from `before` to `after`. state.stet runs them all.
part of state

fn is_coordinator(role: Int) -> Bool { role >= Role.coordinator.rank() }

fn topics_are_unchanged(before: State, after: State) -> Bool {
  after.topics.all_changes(before.topics, (_, _, _) => false)
}

fn only_joins_or_takes_a_break(before: State, after: State, account: Str) -> Bool {
  after.volunteers.all_changes(before.volunteers, (_, old_row, new_row) => {
    now = new_row else return false
    was = old_row else Volunteer { id: now.id, name: now.name, account: now.account }
    now.account == account
      and now.duty.is_on == was.duty.is_on
      and now == Volunteer { ..was, duty: now.duty }
  })
}
