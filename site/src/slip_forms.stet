// The dialogs for a return's ticket number and topics.
import calls { Edit, Seen }
import editing { Draft }
import locale
import widgets/dialog
import ../../share/ticks { Ticks }
import ../../src/cards { Card }
import ../../src/intake { Client, Earlier, Slip }
import ../../src/tax_return { Ticket }
import ../../src/topics
import ./layout { Field, FormButtons }
import ./left_alone { if_left_alone }
import ./return_card { Outlook }
import ./topic_parts { TopicBoxes, TopicTags }

pub view CheckIn(on.close) {
  var draft = Draft<Ticket>.blank()
  var ticks = Ticks {}

  // This doesn't follow the server, so that an answer is about the return as the desk saw it.
  var earlier: Earlier? = none

  fn check_in(ticket: Ticket) {
    _ = await Server.intake.check_in(Slip { ticket, topics: @ticks.ticked }) catch e {
      if e.code == "may_be_back" { @earlier = await Server.intake.earlier(ticket) }
      fail e
    }

    await on.close()
  }

  fn answer(asked: Earlier, client: Client) {
    slip = Slip { ticket: asked.typed, topics: @ticks.ticked }

    // allow(unchecked-edit): No refresh changes `earlier`.
    _ = await Server.intake.check_in_again(Seen.of(asked.version), client, slip)
    await on.close()
  }

  <dialog.Dialog aria-label="New ticket" on.close={on.close()}>
    <form edits={edit @draft} key={1} on.submit={await check_in(form)}>
      <h2>"New ticket"</h2>
      <SlipFields ticket={edit @draft} ticks={edit @ticks} card={none}/>
      if @earlier is some(asked) and @draft.value() == asked.typed {
        <Question earlier={asked} on.answer={await answer(asked, value)}/>
      } else {
        <Forecast ticks={@ticks} card={none}/>
      }
      <FormButtons accept="Check in" on.cancel={on.close()}/>
    </form>
  </dialog.Dialog>
}

// Neither button submits the form, since Enter would then choose for the desk.
view Question(earlier: Earlier, on.answer: Client) {
  <div class="preview question" role="alert">
    <p class="verdict">"Is the client who had ticket {earlier.typed} back?"</p>
    if earlier.ticket != earlier.typed {
      <p>
        "It was combined into ticket {earlier.ticket}. They'll have that number again, if it's free."
      </p>
    }
    <p>"Their return was taken off the board on {locale.date_time(earlier.taken_off)}."</p>
    <TopicTags names={earlier.topics}/>
    <div class="row">
      <button type="button" on.click={await on.answer(:same)}>"Same client"</button>
      <button type="button" on.click={await on.answer(:different)}>"Different client"</button>
    </div>
  </div>
}

pub view ChangeTopics(card: Card, on.close) {
  var draft = Draft.of(card.ticket)
  var ticks = Ticks {}

  fn save(number: Edit<Ticket>) {
    _ = await Server.intake.amend(card.version.id, @ticks, number)
  }

  <dialog.Dialog aria-label="Change a return's topics" on.close={on.close()}>
    <form
      edits={edit @draft}
      key={card.version.id}
      on.submit={
        match if_left_alone(@draft.value(), card.ticket) {
          some(unchanged) => await save(unchanged)
          none => await save(form)
        }
        on.close()
      }
    >
      <h2>"Topics on ticket {card.ticket}"</h2>
      <SlipFields ticket={edit @draft} ticks={edit @ticks} card={copy card}/>
      <Forecast ticks={@ticks} card={copy card}/>
      <FormButtons accept="Save" on.cancel={on.close()}/>
    </form>
  </dialog.Dialog>
}

// `card` is the return as it's saved, unless it's a new one.
view SlipFields(edit ticket: Draft<Ticket>, edit ticks: Ticks, card: Card?) {
  live all_topics = Server.topics.list()

  <Field
    label="Ticket number"
    inputmode="numeric"
    value={edit @ticket}
    required
    autocomplete="off"
  />
  if @all_topics is some(listed) {
    <TopicBoxes
      legend="Topics on this return"
      all_topics={listed}
      saved={card?.topic_ids else []}
      ticks={edit @ticks}
    />
  }
}

view Forecast(ticks: Ticks, card: Card?) {
  live latest = Server.intake.preview(card?.version.id, ticks)
  live preview = calls.keep_previous(@latest)

  <div class="preview" role="status">
    if ticks.over(card?.topic_ids else []).is_empty() {
      <p class="muted">"Tick its topics to see who could take it."</p>
    } else if @latest.failure is some(failure) {
      <p class="muted">{failure.message}</p>
    } else if @preview.value is some(:refused(reason)) {
      <p class="muted">{reason}</p>
    } else if @preview.value is some(:saved_as(after)) {
      if card?.phase.is_prepared == true and not after.phase.is_prepared {
        <p class="verdict">
          "It goes back to {after.holder?.name else "the queue"}, to have the new part prepared."
        </p>
      } else if after.holder is some(holder) and not after.must_change_hands {
        <p class="verdict">"{holder.name} is trained in all of these, and can keep it."</p>
      }
      <Outlook card={after}/>
    }
  </div>
}
