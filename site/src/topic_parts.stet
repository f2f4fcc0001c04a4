// Showing topics, and ticking them.
import editing { Draft }
import ../../src/topics { ListedTopic }

// Those that are `flagged` stand out.
pub view TopicTags(names: [Text], flagged: [Text] = []) {
  <ul class="tags">
    for name in names {
      <li class="badge" class.danger={flagged.has(name)}>{name}</li>
    }
  </ul>
}

// A retired topic has a box only if it's `saved` or ticked, so that nothing is sent unseen.
pub view TopicBoxes(
  legend: Str,
  all_topics: [ListedTopic],
  saved: [Text] = [],
  edit ticked: Draft<List<Text>>,
) {
  live in_use = (@ticked.value() else []) + saved
  live choices = all_topics.filter(it => not it.is_retired or @in_use.has(it.id))

  <fieldset class="topic-boxes">
    <legend>{legend}</legend>
    for topic in @choices {
      <label><input type="checkbox" value={topic.id} checked={edit @ticked}/>{topic.name}</label>
    }
    if @choices.is_empty() {
      <p class="muted">"A coordinator has to add some topics first."</p>
    }
  </fieldset>
}
