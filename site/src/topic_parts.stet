// Showing topics, and ticking them.
import ../../share/ticks { Ticks }
import ../../src/topics { ListedTopic }

// Those that are `flagged` stand out.
pub view TopicTags(names: [Text], flagged: [Text] = []) {
  <ul class="tags">
    for name in names {
      <li class="badge" class.danger={flagged.has(name)}>{name}</li>
    }
  </ul>
}

// A box follows what's `saved`, until the person changes it. A retired topic has one only if it's
// saved or ticked, so that nothing is sent unseen.
pub view TopicBoxes(legend: Str, all_topics: [ListedTopic], saved: [Text] = [], edit ticks: Ticks) {
  live ticked = @ticks.over(saved)
  live choices =
    all_topics.filter(it => not it.is_retired or @ticked.has(it.id) or saved.has(it.id))

  <fieldset class="topic-boxes">
    <legend>{legend}</legend>
    for topic in @choices {
      <label>
        <input
          type="checkbox"
          checked={@ticked.has(topic.id)}
          on.change={@ticks.set(topic.id, checked, saved)}
        />
        {topic.name}
      </label>
    }
    if @choices.is_empty() {
      <p class="muted">"A coordinator has to add some topics first."</p>
    }
  </fieldset>
}
