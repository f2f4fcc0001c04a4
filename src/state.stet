// What the server saves, and the rules that it follows. Rows are held in memory, and each change is
// synced to a log on disk before the reply is sent.
part access
part rules

import calls
import unicode
import server/backend { User }
import server/members
import server/saved_state
import server/store
import ./roles { Role }
import ./topic { Topic, TopicId }
import ./volunteer { Volunteer, VolunteerId }

pub data VolunteerIndexes { account: store.Index<Text> }

pub VolunteerIndexes is store.Indexes<VolunteerId, Volunteer> {
  fn add_keys(edit self, _id: VolunteerId, row: Volunteer) {
    if row.account is some(account) { @account.add_unique(account) }
  }
}

// The tables are private to this module, and access.stet gives out their rows.
pub type State {
  volunteers: store.Table<VolunteerId, Volunteer, store.InMemory, VolunteerIndexes> = store.Table(),
  topics: store.Table<TopicId, Topic> = store.Table(),
}

pub State is store.Tables

pub const database = saved_state.Database<State>.new()

// Users sign in with an email address that they've shown is theirs. Their session is in a cookie.
pub const store_options: saved_state.Options = saved_state.Options {
  members: members.Options {
    token_transport: :cookie,
    names: :confirmed_emails,
    // So that an admin who leaves can be removed by another. Any admin can then demote or disable
    // the rest, so say that in your README.
    top_role: Role.admin.rank(),
  },
}

pub State is saved_state.Stored {
  keeps_members = true
  keeps_jobs = true
  staff_role = Role.coordinator.rank()  // The lowest rank for an export that takes `Staff`.

  // This runs after every change, whichever mutation, job or sign-up made it. If a rule is broken,
  // nothing is saved. A `proved require` also proves that no mutation can break its rule.
  fn rules(before: State, after: State, edit tx: saved_state.Tx) {
    // A new table won't compile until it's listed here. Give it a rule, or write `name: _`.
    State { volunteers: _, topics: _ } = after

    kept_roster = tx.keeps_rule(
      "only a coordinator records training, and who is on duty",
      is_coordinator(tx.role) or only_joins_or_takes_a_break(before, after, tx.user_id),
    )
    proved require kept_roster

    kept_topics = tx.keeps_rule(
      "only a coordinator changes the list of topics",
      is_coordinator(tx.role) or topics_are_unchanged(before, after),
    )
    proved require kept_topics
  }
}

// ## Changing rows

pub fn State.save_topic(edit self, changed: Topic) { @topics.put(changed.id, changed) }

pub fn State.save_volunteer(edit self, changed: Volunteer) { @volunteers.put(changed.id, changed) }
