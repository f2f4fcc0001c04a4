// The topics that can be ticked on a return.
import editing { Draft }
import extra/data_table
import widgets/dialog
import ../../src/account
import ../../src/topics { ListedTopic }
import ./layout { Field, FormButtons, Shell }

view TopicsScreen() at "/topics" in Shell {
  live all_topics = await Server.topics.list()
  live is_coordinator = await Server.account.is_coordinator()
  live retired = @all_topics.filter(topic => topic.is_retired)

  <title>"Topics"</title>
  <main class="flow">
    <header>
      <hgroup>
        <h1>"Topics"</h1>
        <p>"A return needs two people on duty who are trained in all of its topics."</p>
      </hgroup>
      if @is_coordinator { <NewTopicForm/> }
    </header>
    if @all_topics.is_empty() {
      <div class="empty">
        <p>"There are no topics yet."</p>
        if @is_coordinator {
          <button on.click={await Server.topics.add_usual()}>"Start with the usual ten"</button>
        }
      </div>
    } else {
      <TopicTable all_topics={@all_topics} may_change={@is_coordinator}/>
    }
    if @is_coordinator and not @retired.is_empty() { <RetiredTopics retired={@retired}/> }
  </main>
}

view NewTopicForm() {
  <form
    class="row"
    on.submit={
      await Server.topics.add(form)
      form.reset()
    }
  >
    <div><input name="name" aria-label="New topic" placeholder="New topic" required/></div>
    <button class="primary">"Add topic"</button>
  </form>
}

view TopicTable(all_topics: List<ListedTopic>, may_change: Bool) {
  var renaming: Text? = none
  live current = all_topics.filter(topic => not topic.is_retired)
  live columns = [
    data_table.column("name", "Topic"),
    data_table.column("cover", "Right now", has_data: false),
    data_table.column("trained_on_duty", "Trained, on duty"),
    data_table.column("trained_in_all", "Trained, in all"),
    data_table.column("open_returns", "Open returns"),
    data_table.actions_column("Changes", width: 190),
  ]
  live table = data_table.table(@current, topic => topic.id, @columns)

  <data_table.Table table={@table} label="Topics" empty="Every topic is retired.">
    view cell(topic, field) {
      match field {
        "name" => <b>{topic.name}</b>
        "cover" => <Cover trained={topic.trained_on_duty}/>
        "actions" => if may_change {
          <button
            class="ghost small"
            aria-label="Rename {topic.name}"
            on.click={@renaming = topic.id}
          >
            "Rename"
          </button>
          <button
            class="ghost small"
            aria-label="Retire {topic.name}"
            on.click={await Server.topics.set_retired(topic.id, true)}
          >
            "Retire"
          </button>
        }
        else => "{@table.cell_text(topic, field)}"
      }
    }
  </data_table.Table>
  if @table.page_count > 1 { <data_table.Footer table={@table}/> }
  if all_topics.first_where(topic => topic.id == @renaming) is some(topic) {
    <RenameDialog topic={topic} on.close={@renaming = none}/>
  }
}

view Cover(trained: Int) {
  match trained {
    0 => <span class="status danger">"Not covered"</span>
    1 => <span class="status warning">"No reviewer"</span>
    else => <span class="status success">"Covered"</span>
  }
}

view RenameDialog(topic: ListedTopic, on.close) {
  var draft = Draft.of(topic.name)

  <dialog.Dialog aria-label="Rename a topic" on.close={on.close()}>
    <form
      edits={edit @draft}
      key={topic.id}
      on.submit={
        await Server.topics.rename(topic.id, form)
        on.close()
      }
    >
      <h2>"Rename {topic.name}"</h2>
      <Field label="Name" value={edit @draft} required/>
      <FormButtons accept="Save" on.cancel={on.close()}/>
    </form>
  </dialog.Dialog>
}

view RetiredTopics(retired: [ListedTopic]) {
  <section>
    <h2>"Retired"</h2>
    <ul class="list retired">
      for topic in retired {
        <li>
          <p>{topic.name}</p>
          <button
            class="small"
            aria-label="Restore {topic.name}"
            on.click={await Server.topics.set_retired(topic.id, false)}
          >
            "Restore"
          </button>
        </li>
      }
    </ul>
  </section>
}
