// The rules of NOTES.md, as tests of a change from `before` to `after`. state.stet runs them all.
part of state

fn is_coordinator(role: Int) -> Bool { role >= Role.coordinator.rank() }

fn topics_are_unchanged(before: State, after: State) -> Bool {
  after.topics.all_changes(before.topics, (_, _, _) => false)
}
