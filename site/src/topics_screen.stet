// The topics that can be ticked on a return.
import ../../src/topics
import ./layout { Shell }

view TopicsScreen() at "/" in Shell {
  live all_topics = await Server.topics.list()

  <main class="flow">
    <h1>"Topics"</h1>
    if @all_topics.is_empty() { <p class="empty">"There are no topics yet."</p> }
    <ul class="list">
      for topic in @all_topics { <li>{topic.name}</li> }
    </ul>
  </main>
}
