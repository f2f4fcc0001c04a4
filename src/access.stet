// Who may see and do what. State's tables are private, so queries and mutations get their rows from
// these functions, and don't test the caller themselves.
part of state

// ## Topics

// In the order that they were added, including those that are retired.
pub fn State.all_topics(self, _user: User) -> List<Topic> { @topics.all().values() }

pub fn State.topic(self, _user: User, id: Str) -> Topic {
  @topics.get(id) else fail calls.not_found("There's no such topic.")
}
