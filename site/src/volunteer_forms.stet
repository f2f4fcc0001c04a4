// The dialogs that add a volunteer, and that change their name or training.
import editing { Draft }
import widgets/dialog
import ../../src/roster { Profile, RosterRow }
import ../../src/topics { ListedTopic }
import ./layout { Field, FormButtons }
import ./topic_parts { TopicBoxes }

pub view NewVolunteer(all_topics: [ListedTopic], on.close) {
  var draft = Draft<Profile>.blank()

  <dialog.Dialog aria-label="New volunteer" on.close={on.close()}>
    <form
      edits={edit @draft}
      key={1}
      on.submit={
        await Server.roster.add(form)
        on.close()
      }
    >
      <h2>"New volunteer"</h2>
      <Field label="Their name" value={edit @draft.name} required autocomplete="off"/>
      <TopicBoxes legend="Trained in" all_topics={all_topics} ticked={edit @draft.training}/>
      <FormButtons accept="Add to the roster" on.cancel={on.close()}/>
    </form>
  </dialog.Dialog>
}

pub view EditVolunteer(person: RosterRow, all_topics: [ListedTopic], on.close) {
  var draft = Draft.of(person.profile)

  <dialog.Dialog aria-label="Edit a volunteer" on.close={on.close()}>
    <form
      edits={edit @draft}
      key={person.id}
      on.submit={
        await Server.roster.update(person.id, form)
        on.close()
      }
    >
      <h2>{person.profile.name}</h2>
      <Field label="Their name" value={edit @draft.name} required autocomplete="off"/>
      <TopicBoxes
        legend="Trained in"
        all_topics={all_topics}
        saved={person.profile.training}
        ticked={edit @draft.training}
      />
      <FormButtons accept="Save" on.cancel={on.close()}/>
    </form>
  </dialog.Dialog>
}
