// The dialogs that add a volunteer, and that change their name or training.
import calls { Edit }
import editing { Draft }
import widgets/dialog
import ../../share/ticks { Ticks }
import ../../src/roster { Profile, RosterRow }
import ../../src/topics { ListedTopic }
import ../../src/volunteer { VolunteerName }
import ./layout { Field, FormButtons }
import ./left_alone { if_left_alone }
import ./topic_parts { TopicBoxes }

pub view NewVolunteer(all_topics: [ListedTopic], on.close) {
  var draft = Draft<VolunteerName>.blank()
  var ticks = Ticks {}

  fn add(name: VolunteerName) {
    await Server.roster.add(Profile { name, training: @ticks.ticked })
    on.close()
  }

  <dialog.Dialog aria-label="New volunteer" on.close={on.close()}>
    <form edits={edit @draft} key={1} on.submit={await add(form)}>
      <h2>"New volunteer"</h2>
      <Field label="Their name" value={edit @draft} required autocomplete="off"/>
      <TopicBoxes legend="Trained in" all_topics={all_topics} ticks={edit @ticks}/>
      <FormButtons accept="Add to the roster" on.cancel={on.close()}/>
    </form>
  </dialog.Dialog>
}

pub view EditVolunteer(person: RosterRow, all_topics: [ListedTopic], on.close) {
  var draft = Draft.of(person.profile.name)
  var ticks = Ticks {}

  fn save(name: Edit<VolunteerName>) { _ = await Server.roster.update(person.id, @ticks, name) }

  <dialog.Dialog aria-label="Edit a volunteer" on.close={on.close()}>
    <form
      edits={edit @draft}
      key={person.id}
      on.submit={
        match if_left_alone(@draft.value(), person.profile.name) {
          some(unchanged) => await save(unchanged)
          none => await save(form)
        }
        on.close()
      }
    >
      <h2>{person.profile.name}</h2>
      <Field label="Their name" value={edit @draft} required autocomplete="off"/>
      <TopicBoxes
        legend="Trained in"
        all_topics={all_topics}
        saved={person.profile.training}
        ticks={edit @ticks}
      />
      <FormButtons accept="Save" on.cancel={on.close()}/>
    </form>
  </dialog.Dialog>
}
