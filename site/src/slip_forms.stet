// The dialogs for a return's ticket number and topics.
import calls
import editing { Draft }
import widgets/dialog
import ../../src/cards { Card }
import ../../src/intake { Slip }
import ../../src/topics
import ./layout { Field, FormButtons }
import ./return_card { Outlook }
import ./topic_parts { TopicBoxes }

pub view CheckIn(on.close) {
  var draft = Draft<Slip>.blank()

  <dialog.Dialog aria-label="New ticket" on.close={on.close()}>
    <form
      edits={edit @draft}
      key={1}
      on.submit={
        _ = await Server.intake.check_in(form)
        on.close()
      }
    >
      <h2>"New ticket"</h2>
      <SlipFields slip={edit @draft} card={none}/>
      <FormButtons accept="Check in" on.cancel={on.close()}/>
    </form>
  </dialog.Dialog>
}

pub view ChangeTopics(card: Card, on.close) {
  var draft = Draft.of(Slip { ticket: card.ticket, topics: card.topic_ids })

  <dialog.Dialog aria-label="Change a return's topics" on.close={on.close()}>
    <form
      edits={edit @draft}
      key={card.version.id}
      on.submit={
        await Server.intake.amend(card.version.id, form)
        on.close()
      }
    >
      <h2>"Topics on ticket {card.ticket}"</h2>
      <SlipFields slip={edit @draft} card={copy card}/>
      <FormButtons accept="Save" on.cancel={on.close()}/>
    </form>
  </dialog.Dialog>
}

// `card` is the return as it's saved, unless it's a new one.
view SlipFields(edit slip: Draft<Slip>, card: Card?) {
  live all_topics = Server.topics.list()
  live ticked = @slip.topics.value() else []
  live latest = Server.intake.preview(card?.version.id, @ticked)
  live preview = calls.keep_previous(@latest)

  <Field
    label="Ticket number"
    inputmode="numeric"
    value={edit @slip.ticket}
    required
    autocomplete="off"
  />
  if @all_topics is some(listed) {
    <TopicBoxes
      legend="Topics on this return"
      all_topics={listed}
      saved={card?.topic_ids else []}
      ticked={edit @slip.topics}
    />
  }
  <div class="preview" role="status">
    if @ticked.is_empty() {
      <p class="muted">"Tick its topics to see who could take it."</p>
    } else if @latest.failure is some(failure) {
      <p class="muted">{failure.message}</p>
    } else if @preview.value is some(:refused(reason)) {
      <p class="muted">{reason}</p>
    } else if @preview.value is some(:saved_as(after)) {
      if card?.phase.is_prepared == true and not after.phase.is_prepared {
        <p class="verdict">
          "It goes back to {after.holder?.name else "the queue"}, to have the new part prepared."
        </p>
      } else if after.holder is some(holder) and not after.must_change_hands {
        <p class="verdict">"{holder.name} is trained in all of these, and can keep it."</p>
      }
      <Outlook card={after}/>
    }
  </div>
}
