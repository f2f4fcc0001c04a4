// Who may see and do what. State's tables are private, so queries and mutations get their rows from
// these functions, and don't test the caller themselves.
part of state

// A caller who is signed in. Only this module can make one, so a query can't skip the check.
pub check Viewer {
  pub readonly id: VolunteerId,
  pub readonly is_coordinator: Bool,
  pub readonly is_admin: Bool,
  account: Text,
}

pub fn State.viewer(self, user: User) -> Viewer { @viewer_for(user.id, user.role) }

// A mutation's caller comes from its Tx, since that's who the rules are about.
pub fn State.actor(self, tx: saved_state.Tx) -> Viewer { @viewer_for(tx.user_id, tx.role) }

// A change that they make is recorded in their name.
pub fn Viewer.stamp(self, at: Moment) -> Stamp { Stamp { at, by: @id } }

fn State.viewer_for(self, account: Str, role: Int) -> Viewer {
  own = @volunteer_with_account(account) else fail calls.forbidden("You aren't on the roster.")
  Viewer { id: own.id, is_coordinator: is_coordinator(role), is_admin: is_admin(role), account }
}

// ## Topics

// In the order that they were added, including those that are retired.
pub fn State.all_topics(self, _viewer: Viewer) -> List<Topic> { @topics.all().values() }

pub fn State.topic_names_except(self, viewer: Viewer, id: Str) -> List<Text> {
  @all_topics(viewer).filter(it => it.id != id).map(it => Text(it.name))
}

pub fn State.topic(self, _viewer: Viewer, id: Str) -> Topic {
  @topics.get(id) else fail calls.not_found("There's no such topic.")
}

// Puts a caller's topics in the clinic's order, with each one once.
pub fn State.known_topics(self, ids: [TopicId]) -> List<TopicId> {
  claim if succeeds {
    every id: TopicId { result.has(id) == ids.has(id) }
  }

  if not ids.all(id => @topics.has(id)) { fail calls.invalid("There's no such topic.") }
  @topics.all().keys().filter(id => ids.has(id))
}

// ## Lengths

pub fn State.stage_lengths(self, _viewer: Viewer) -> Lengths { @lengths }

// ## Volunteers

pub fn State.roster(self, _viewer: Viewer) -> List<Volunteer> { @volunteers.all().values() }

pub fn State.volunteer(self, _viewer: Viewer, id: Str) -> Volunteer {
  @find_volunteer(id) else fail calls.not_found("There's no such volunteer.")
}

// A row is only ever saved under its own id, so this never panics. But the rules' proofs start from
// any rows at all, and have to know that saving a changed row replaces the one that was read.
fn State.find_volunteer(self, id: Str) -> Volunteer? {
  found = try @volunteers.get(id)
  if found.id != id { panic("a volunteer is saved under their id") }
  found
}

pub spec fn State.saved_volunteer(self, id: VolunteerId) -> Volunteer? { @volunteers.row(id) }

pub fn State.volunteer_to_speak_for(self, viewer: Viewer, id: Str) -> Volunteer {
  claim if succeeds { viewer.is_coordinator or result.account == viewer.account }

  found = @volunteer(viewer, id)
  if found.account != viewer.account and not viewer.is_coordinator {
    fail calls.forbidden("Only a coordinator can do that for someone else.")
  }

  found
}

// These take no Viewer, since they're also needed while an account is being made or changed.
pub fn State.volunteer_with_account(self, account: Str) -> Volunteer? {
  (id, _) = try @volunteers.find(it => it.account, account)
  @find_volunteer(id)
}

// Whoever had this account, until they changed their address.
pub fn State.volunteer_who_replaced(self, account: Str) -> Volunteer? {
  @volunteers.get(try @replaced_accounts.get(account))
}

pub fn State.has_changed_address(self, id: Str) -> Bool {
  @replaced_accounts.all().values().any(place => place == id)
}

// An earlier release may have saved more than one.
pub fn State.volunteers_named(self, name: Str) -> List<Volunteer> {
  @volunteers.all().values().filter(it => spelling.are_same(it.name, name))
}

pub fn State.volunteer_names_except(self, id: Str) -> List<Text> {
  @volunteers.all().values().filter(it => it.id != id).map(it => Text(it.name))
}

// ## Returns
// Everyone on the roster may see every return.

// The board asks this too, so that it offers only what the server would allow.
pub fn Viewer.refusal(self, step: Step, work: Return) -> Str? {
  // Not even a coordinator can sign off their own work in someone else's name.
  claim if step is :judge and work.preparers.has(@id) { result is not none }

  // No other volunteer can touch a return that someone is working on.
  claim if not @is_coordinator and work.stage.holder() is some(id) and id != @id {
    result is not none
  }

  holder = work.stage.holder()
  standing: Standing = if @is_coordinator {
    :coordinator
  } else if holder == @id {
    :holder
  } else {
    :bystander
  }

  permissions.refusal(
    step,
    standing,
    is_held: holder is not none,
    has_helped: work.preparers.has(@id),
  )
}

pub fn Viewer.check_may(self, step: Step, work: Return) {
  if @refusal(step, work) is some(reason) { fail calls.forbidden(reason) }
}

// The panic is there for the proofs, as in `find_volunteer`.
pub fn State.tax_return(self, _viewer: Viewer, id: Str) -> Return {
  found = @returns.get(id) else fail calls.not_found("There's no such return.")
  if found.id != id { panic("a return is saved under its id") }
  found
}

pub spec fn State.saved_return(self, id: ReturnId) -> Return? { @returns.row(id) }

pub fn State.return_held_by(self, viewer: Viewer, volunteer_id: Str) -> Return? {
  (id, _) = try @returns.find(it => it.holder, volunteer_id)
  @tax_return(viewer, id)
}

// The claims about the board take a Floor's word, so it has to say just what's saved.
pub fn State.floor(self, viewer: Viewer) -> Floor {
  claim result.volunteers == @volunteers.entries().map(entry => entry.1)
  claim @is_the_queue(result.returns)
  claim result.lengths == @lengths
  claim every id: VolunteerId { result.last_worked.get(id) == @last_worked.row(id) }
  claim every id: TopicId {
    result.topics.has(id)
      == (any entry in @topics.entries() { entry.1.id == id and not entry.1.is_retired })
  }

  Floor {
    volunteers: @roster(viewer),
    returns: @open_returns(),
    topics: @all_topics(viewer).filter(it => not it.is_retired).map(it => copy it.id),
    lengths: @lengths,
    last_worked: @last_worked.all().to_map(),
  }
}

// Every open return and no other, in the order that they arrived.
spec fn State.is_the_queue(self, queue: [Return]) -> Bool {
  has_all = every id: ReturnId {
    if @returns.row(id) is some(work) {
      queue.has(work) or work.stage is :done(_) | :withdrawn | :combined(_, _)
    }
  }

  has_no_other = every work in queue {
    work.stage is not :done(_) | :withdrawn | :combined(_, _)
      and any id: ReturnId { @returns.row(id) == work }
  }

  has_all and has_no_other and every i in 1..queue.size {
    queue[i - 1].arrived <= queue[i].arrived and queue[i - 1].place() <= queue[i].place()
  }
}

fn State.open_returns(self) -> List<Return> {
  claim @is_the_queue(result)

  @returns.all_by(it => it.open_ticket).values().sorted_by(it => it.place())
}

pub fn State.all_returns(self, _viewer: Viewer) -> List<Return> { @returns.all().values() }

pub fn State.times_done(self, _viewer: Viewer, since: Moment) -> List<Moment> {
  @returns.all_by(it => it.done_at).from(since).map(row => row.value().since)
}

// Of the returns that had this number when they were closed, the one that was closed last.
pub fn State.last_closed(self, _viewer: Viewer, ticket: Int) -> Return? {
  claim if result is some(last) { @was_closed_as(ticket, last) }
  claim every work: Return {
    if @was_closed_as(ticket, work) { result is some(last) and work.since <= last.since }
  }

  @returns
    .all_with_key(it => it.closed_ticket, ticket)
    .values()
    .max_by(it => (it.since, it.arrived, it.id[..]))
}

pub spec fn State.was_closed_as(self, ticket: Int, work: Return) -> Bool {
  work.ticket == ticket
    and work.stage is :done(_) | :withdrawn | :combined(_, _)
    and any id: ReturnId { @returns.row(id) == work }
}

// Whether no open return has this number, apart from the one with this id.
pub fn State.is_ticket_free(self, id: Str, ticket: Int) -> Bool {
  (found_id, _) = @returns.find(it => it.open_ticket, ticket) else return true
  found_id == id
}

pub fn State.check_ticket_is_free(self, id: Str, ticket: Int) {
  if not @is_ticket_free(id, ticket) {
    fail calls.invalid("Ticket {ticket} is already on the board.")
  }
}

// ## Visitors

// This is all that someone who isn't signed in may see.
pub fn State.public_tickets(self) -> List<(Int, Phase)> {
  @open_returns().map(it => (Int(it.ticket), it.stage.phase()))
}
