// The clinic's list of topics, which its coordinators keep.
import calls { Edit }
import fields
import server/backend { Staff, Tx, User }
import ./cards { Snapshot }
import ./spelling { are_same, check_new_name }
import ./state { State }
import ./topic { Topic, TopicId, TopicName }

pub data ListedTopic {
  key id: TopicId,
  name: TopicName,
  is_retired: Bool,
  trained_on_duty: Int,
  trained_in_all: Int,
  open_returns: Int,
}

pub ListedTopic is fields.Fields

export query list(user: User, db: State) -> List<ListedTopic> {
  Snapshot { floor, topics, .. } = Snapshot(db, db.viewer(user))
  topics.map(topic => {
    trained = floor.volunteers.filter(it => it.duty != :former and it.training.has(topic.id))
    ListedTopic {
      id: topic.id,
      name: topic.name,
      is_retired: topic.is_retired,
      trained_on_duty: trained.count(it => it.duty.is_on),
      trained_in_all: trained.size,
      open_returns: floor.returns.count(it => it.topics.has(topic.id)),
    }
  })
}

export mutation add(_: Staff, edit db: State, edit tx: Tx, name: TopicName) {
  id = tx.new_id()
  check_new_name(name, db.topic_names_except(db.actor(tx), id), name_is_taken)
  db.save_topic(Topic { id, name })
}

const usual_names: List<TopicName> = [
  "Wages", "Retirement", "Child credits", "Education", "Self-employment", "Investments",
  "Marketplace insurance", "Health savings", "Military", "Foreign student",
]

// Gives a new clinic a list to start from.
export mutation add_usual(_: Staff, edit db: State, edit tx: Tx) {
  existing = db.all_topics(db.actor(tx))
  for name in usual_names {
    if not existing.any(it => are_same(it.name, name)) {
      db.save_topic(Topic { id: tx.new_id(), name })
    }
  }
}

export mutation rename(
  _: Staff,
  edit db: State,
  edit tx: Tx,
  id: TopicId,
  name: Edit<TopicName>,
) -> TopicName {
  actor = db.actor(tx)
  saved = db.topic(actor, id)
  new_name = name.over(saved.name)
  if new_name != saved.name {
    check_new_name(new_name, db.topic_names_except(actor, id), name_is_taken)
  }

  db.save_topic(Topic { ..saved, name: new_name })
  new_name
}

export mutation set_retired(_: Staff, edit db: State, edit tx: Tx, id: TopicId, is_retired: Bool) {
  actor = db.actor(tx)
  saved = db.topic(actor, id)
  if is_retired and db.floor(actor).returns.first_where(it => it.topics.has(id)) is some(work) {
    fail calls.invalid("{saved.name} can't be retired while it's on ticket {work.ticket}.")
  }

  db.save_topic(Topic { ..saved, is_retired })
}

fn name_is_taken(name: Str) -> Text { "There's already a topic called {name}." }
