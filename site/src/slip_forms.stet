// The dialogs for a return's ticket number and topics.
import editing { Draft }
import widgets/dialog
import ../../src/intake { Slip }
import ../../src/topics
import ./layout { Field, FormButtons }
import ./topic_parts { TopicBoxes }

pub view CheckIn(on.close) {
  var draft = Draft<Slip>.blank()

  <dialog.Dialog aria-label="New ticket" on.close={on.close()}>
    <form
      edits={edit @draft}
      key={1}
      on.submit={
        _ = await Server.intake.check_in(form)
        on.close()
      }
    >
      <h2>"New ticket"</h2>
      <SlipFields slip={edit @draft}/>
      <FormButtons accept="Check in" on.cancel={on.close()}/>
    </form>
  </dialog.Dialog>
}

view SlipFields(edit slip: Draft<Slip>) {
  live all_topics = Server.topics.list()

  <Field
    label="Ticket number"
    inputmode="numeric"
    value={edit @slip.ticket}
    required
    autocomplete="off"
  />
  if @all_topics is some(choices) {
    <TopicBoxes
      legend="Topics on this return"
      choices={choices.filter(it => not it.is_retired)}
      ticked={edit @slip.topics}
    />
  }
}
