// Showing topics, and ticking them.
import editing { Draft }
import ../../src/topics { ListedTopic }

// Those that are `flagged` stand out.
pub view TopicTags(names: [Text], flagged: [Text] = []) {
  <ul class="tags">
    for name in names {
      <li class="badge" class.danger={flagged.has(name)}>{name}</li>
    }
  </ul>
}

pub view TopicBoxes(legend: Str, choices: [ListedTopic], edit ticked: Draft<List<Text>>) {
  <fieldset class="topic-boxes">
    <legend>{legend}</legend>
    for topic in choices {
      <label><input type="checkbox" value={topic.id} checked={edit @ticked}/>{topic.name}</label>
    }
    if choices.is_empty() {
      <p class="muted">"A coordinator has to add some topics first."</p>
    }
  </fieldset>
}
