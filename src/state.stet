// What the server saves, and the rules that it follows. Rows are held in memory, and each change is
// synced to a log on disk before the reply is sent.
part access
part rules

import calls
import server/backend { User }
import server/members
import server/saved_state
import server/store
import ../share/line_breaks { has_line_break }
import ../share/phase { Phase }
import ./lengths { Lengths }
import ./matching { Floor }
import ./permissions { Standing, Step }
import ./roles { Role }
import ./spelling
import ./tax_return { Return, ReturnId, Stamp }
import ./topic { Topic, TopicId }
import ./volunteer { Volunteer, VolunteerId }

pub data VolunteerIndexes { account: store.Index<Text> }

pub VolunteerIndexes is store.Indexes<VolunteerId, Volunteer> {
  fn add_keys(edit self, _id: VolunteerId, row: Volunteer) {
    if row.account is some(account) { @account.add_unique(account) }
  }
}

// The unique keys keep two open returns from having the same ticket, or the same volunteer.
pub data ReturnIndexes {
  open_ticket: store.Index<Int>,
  holder: store.Index<VolunteerId>,
  done_at: store.Index<Moment>,
  closed_ticket: store.Index<Int>,
}

pub ReturnIndexes is store.Indexes<ReturnId, Return> {
  fn add_keys(edit self, _id: ReturnId, row: Return) {
    if row.stage.is_open() { @open_ticket.add_unique(row.ticket) }
    if not row.stage.is_open() { @closed_ticket.add(row.ticket) }
    if row.stage.holder() is some(id) { @holder.add_unique(id) }
    if row.stage is :done(_) { @done_at.add(row.since) }
  }
}

// The tables are private to this module, and access.stet gives out their rows.
pub type State {
  volunteers: store.Table<VolunteerId, Volunteer, store.InMemory, VolunteerIndexes> = store.Table(),
  returns: store.Table<ReturnId, Return, store.InMemory, ReturnIndexes> = store.Table(),
  topics: store.Table<TopicId, Topic> = store.Table(),
  last_worked: store.Table<VolunteerId, Moment> = store.Table(),

  // The place that each account had, until its volunteer changed their address.
  replaced_accounts: store.Table<Text, VolunteerId> = store.Table(),
  lengths: Lengths = Lengths { preparing: 50, reviewing: 15 },
}

pub State is store.Tables

pub const database = saved_state.Database<State>.new()

// Users sign in with an email address that they've shown is theirs. Their session is in a cookie.
pub const store_options: saved_state.Options = saved_state.Options {
  members: members.Options {
    token_transport: :cookie,
    names: :confirmed_emails,
    // So that an admin who leaves can be removed by another. Any admin can then demote or disable
    // the rest, so say that in your README.
    top_role: Role.admin.rank(),
  },
}

pub State is saved_state.Stored {
  keeps_members = true
  keeps_jobs = true
  staff_role = Role.coordinator.rank()  // The lowest rank for an export that takes `Staff`.

  // This runs after every change, whichever mutation, job or sign-up made it. If a rule is broken,
  // nothing is saved. A `proved require` also proves that no mutation can break its rule.
  fn rules(before: State, after: State, edit tx: saved_state.Tx) {
    // A new table won't compile until it's listed here. Give it a rule, or write `name: _`.
    State { volunteers: _, returns, topics: _, last_worked: _, replaced_accounts, lengths } = after

    kept_roster = tx.keeps_rule(
      "only a coordinator records training, who is on duty and when they leave",
      is_coordinator(tx.role) or only_joins_or_takes_a_break(before, after, tx.user_id),
    )
    proved require kept_roster

    kept_places = tx.keeps_rule(
      "nobody is removed from the roster, and no account moves to another place on it",
      after.volunteers.all_changes(
        before.volunteers,
        (_, was, now) => keeps_place(before, was, now),
      ),
    )
    proved require kept_places

    kept_addresses = tx.keeps_rule(
      "only an admin replaces someone's account, and the old one is remembered",
      replaced_accounts.all_old_rows(before.replaced_accounts, _ => false)
        and after.volunteers.all_changes(before.volunteers, (_, was, now) => {
          is_replaced_fairly(after, tx.role, was, now)
        }),
    )
    proved require kept_addresses

    kept_departed = tx.keeps_rule(
      "the place of someone who has left is given no account",
      after.volunteers.all_changes(before.volunteers, (_, was, now) => {
        was?.duty != :former or now?.account is none or now?.account == was?.account
      }),
    )
    proved require kept_departed

    // This isn't an invariant, since an earlier release left such accounts enabled.
    tx.guard_rule(
      "marking someone as having left disables their account",
      after.volunteers.all_new_values(
        before.volunteers,
        row => (row.duty, row.account),
        ((duty, account)) => not (duty is :former and account is some(id) and is_enabled(tx, id)),
      ),
    )

    tx.guard_rule(
      "an account that's been replaced stays disabled",
      replaced_accounts.all().keys().all(account => not is_enabled(tx, account)),
    )

    tx.guard_rule(
      "nobody is given a name that's already on the roster, or has a line break",
      new_names_are_distinct_and_one_line(before.volunteers, after.volunteers, row => row.name),
    )

    tx.guard_rule(
      "no topic is given a name that's already on the list, or has a line break",
      new_names_are_distinct_and_one_line(before.topics, after.topics, row => row.name),
    )

    kept_topics = tx.keeps_rule(
      "only a coordinator changes the list of topics",
      is_coordinator(tx.role) or topics_are_unchanged(before, after),
    )
    proved require kept_topics

    kept_lengths = tx.keeps_rule(
      "only a coordinator changes the lengths",
      is_coordinator(tx.role) or lengths == before.lengths,
    )
    proved require kept_lengths

    kept_past = tx.keeps_rule(
      "a return's past is never erased",
      returns.all_changes(before.returns, (_, was, now) => past_is_kept(was, now)),
    )
    proved require kept_past

    kept_logged = tx.keeps_rule(
      "each change to a return goes in its history, in the caller's name",
      returns.all_changes(before.returns, (_, was, now) => is_logged(before, tx.user_id, was, now)),
    )
    proved require kept_logged

    kept_listed = tx.keeps_rule(
      "a return gains only topics from the clinic's list",
      returns.all_changes(before.returns, (_, was, now) => gains_listed_topics(after, was, now)),
    )
    proved require kept_listed

    kept_qualified = tx.keeps_rule(
      "a return goes only to someone on duty who is trained in all of it",
      returns.all_changes(before.returns, (_, was, now) => goes_to_the_qualified(after, was, now)),
    )
    proved require kept_qualified

    kept_reviewer = tx.keeps_rule(
      "a preparer gets a return only if someone else on duty could review it",
      returns.all_changes(before.returns, (_, was, now) => leaves_a_reviewer(after, was, now)),
    )
    proved require kept_reviewer

    kept_prepared = tx.keeps_rule(
      "a return is reviewed only once a trained preparer has finished all of it",
      returns.all_changes(before.returns, (_, was, now) => is_prepared_first(after, was, now)),
    )
    proved require kept_prepared

    kept_approved = tx.keeps_rule(
      "a return is done only when its trained reviewer approves it",
      returns.all_changes(before.returns, (_, was, now) => is_approved_last(after, was, now)),
    )
    proved require kept_approved

    kept_rest = tx.keeps_rule(
      "a rest begins when a return leaves someone's hands",
      returns.all_changes(before.returns, (_, was, now) => starts_a_rest(after, tx.now, was, now)),
    )
    proved require kept_rest

    kept_verdict = tx.keeps_rule(
      "nobody records the review of their own work",
      returns.all_changes(before.returns, (_, was, now) => {
        not judges_own_work(before, tx.user_id, was, now)
      }),
    )
    proved require kept_verdict

    kept_started = tx.keeps_rule(
      "only a coordinator takes a topic off a return that's been started",
      is_coordinator(tx.role)
        or returns.all_changes(before.returns, (_, was, now) => keeps_started_topics(was, now)),
    )
    proved require kept_started

    kept_done = tx.keeps_rule(
      "only a coordinator reopens or changes a return that's done",
      is_coordinator(tx.role)
        or returns.all_old_rows(before.returns, was => was.stage is not :done(_)),
    )
    proved require kept_done

    kept_hands_off = tx.keeps_rule(
      "only a coordinator changes someone else's return, or gives one out from the queue",
      is_coordinator(tx.role) or returns.all_changes(before.returns, (_, was, now) => {
        acts_for_themselves(before, tx.user_id, was, now)
      }),
    )
    proved require kept_hands_off

    kept_separate = tx.keeps_rule(
      "only a coordinator combines tickets",
      is_coordinator(tx.role)
        or returns.all_new_values(
          before.returns,
          row => row.stage,
          it => it is not :combined(_, _),
        ),
    )
    proved require kept_separate

    kept_whole = tx.keeps_rule(
      "combining changes both returns, and loses no topic, preparer or place in the queue",
      returns.all_changes(
        before.returns,
        (_, was, now) => is_carried_over(before, after, was, now),
      ),
    )
    proved require kept_whole

    kept_closed = tx.keeps_rule(
      "a return that's been combined is closed for good",
      returns.all_changes(before.returns, (_, was, now) => {
        was?.stage is not some(:combined(_, _)) or now?.stage == was?.stage
      }),
    )
    proved require kept_closed
  }

  // These hold of all the rows, so a release also tests them on those that it starts with.
  fn invariants(before: State, after: State, edit checks: saved_state.Checks) {
    kept_apart = checks.keeps_rule(
      "nobody reviews a return they helped prepare",
      after.returns.all_new_values(
        before.returns,
        row => (row.stage.reviewer(), row.preparers),
        ((reviewer, preparers)) => not (reviewer is some(id) and preparers.has(id)),
      ),
    )
    proved require kept_apart

    kept_cleared = checks.keeps_rule(
      "nobody off duty has a leaving time",
      after.volunteers.all_new_values(
        before.volunteers,
        row => (row.duty, row.leaves_at),
        ((duty, leaves_at)) => duty is :working | :on_break or leaves_at is none,
      ),
    )
    proved require kept_cleared

    checks.guard_rule("nobody off duty has a return", only_those_on_duty_hold(before, after))
  }
}

// ## Changing rows

pub fn State.save_topic(edit self, changed: Topic) { @topics.put(changed.id, changed) }

pub fn State.save_lengths(edit self, changed: Lengths) { @lengths = changed }

pub fn State.add_volunteer(edit self, added: Volunteer) { @volunteers.insert(added.id, added) }

pub fn State.save_volunteer(edit self, changed: Volunteer) { @volunteers.put(changed.id, changed) }

pub fn State.mark_replaced(edit self, account: Str, place: Str) {
  // A replaced account has no place, so it can't be replaced again. The proof that this table is
  // only added to doesn't know that, since it starts from any rows at all.
  if @replaced_accounts.has(account) { panic("an account is only replaced once") }
  @replaced_accounts.put(account, place)
}

pub fn State.add_return(edit self, added: Return) { @returns.insert(added.id, added) }

// Every change to a return has to come through here, so that its holder's rest is counted.
pub fn State.save_return(edit self, changed: Return) {
  if @returns.get(changed.id) is some(saved) and saved.stage.holder() is some(id) {
    @last_worked.put(id, changed.since)
  }

  @returns.put(changed.id, changed)
}
