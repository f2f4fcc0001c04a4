// The clinic's list of topics.
import server/backend { User }
import ./state { State }
import ./topic { TopicId, TopicName }

pub data ListedTopic { key id: TopicId, name: TopicName, is_retired: Bool }

export query list(user: User, db: State) -> List<ListedTopic> {
  db.all_topics(user).map(it => ListedTopic { id: it.id, name: it.name, is_retired: it.is_retired })
}
