// One return, with its history and everyone who could take it.
import avatar { Avatar }
import calls
import locale
import ../../src/cards { Card }
import ../../src/details { Details, Entry }
import ../../src/work
import ./card_buttons { may_give }
import ./combining_parts { CombineTickets, CombinedInto }
import ./give_button { GiveButton }
import ./layout { Field, Shell }
import ./leaving_parts { LeavingTag, who_leaves }
import ./return_card { ReturnCard }
import ./slip_forms { ChangeTopics }

view ReturnScreen(id: Text) at "/returns/{id}" in Shell {
  live shown = await Server.details.show(id)
  live card = @shown.card
  var is_amending = false
  var is_combining = false

  <title>"Ticket {@card.ticket}"</title>
  <main class="flow">
    <header>
      <hgroup>
        <h1>"Ticket {@card.ticket}"</h1>
        if @shown.combined_into is some(kept) {
          <p><CombinedInto kept={kept}/></p>
        } else {
          <p>{@card.phase.label}</p>
        }
      </hgroup>
      <a class="button" href="/">"Back to the board"</a>
    </header>
    <div class="columns">
      <div class="stack">
        <ReturnCard
          card={@card}
          viewer_id={@shown.viewer_id}
          spot={:on_own_screen(id)}
          on.amend={@is_amending = true}
          on.combine={@is_combining = true}
        />
        <History entries={@shown.history}/>
      </div>
      <div class="stack">
        if @card.phase.is_open {
          <Candidates shown={@shown}/>
        } else if may_reopen(@card) {
          <ReopenForm card={@card}/>
        }
      </div>
    </div>
    if @is_amending {
      <ChangeTopics card={@card} on.close={@is_amending = false}/>
    }
    if @is_combining {
      <CombineTickets card={@card} on.close={@is_combining = false}/>
    }
  </main>
}

fn may_reopen(card: Card) -> Bool {
  card.phase != :combined and card.may.has(if card.phase == :done { :overrule } else { :amend })
}

view Candidates(shown: Details) {
  live decision = calls.deciding_on(shown.card.version)
  live job = if shown.card.phase.is_prepared { "review" } else { "prepare" }

  <h2>"Who could {@job} it"</h2>
  <ul class="list candidates">
    for i, person in shown.candidates {
      <li>
        <Avatar name={person.name}/>
        <div>
          <b>{person.name}</b>
          if person.leaving is not none { " " <LeavingTag leaving={person.leaving}/> }
          <small>
            if person.obstacle is some(reason) {
              {reason}
            } else {
              "Free, and trained in {person.breadth.with_noun("topic", "topics")}"
              if person.suggested_for is some(ticket) { " · suggested for ticket {ticket}" }
              if not person.too_soon.is_empty() {
                " · Short of time. {who_leaves(person.too_soon)}"
              }
            }
          </small>
        </div>
        if person.obstacle is none and may_give(shown.card, person.id, shown.viewer_id) {
          <GiveButton
            class="small"
            aria-label="Choose {person.name}"
            seen={@decision.seen}
            to={person.id}
            spot={:among_candidates(shown.card.version.id, i)}
          >
            "Choose"
          </GiveButton>
        }
      </li>
    }
  </ul>
  if shown.candidates.is_empty() { <p class="muted">"Nobody else is on duty."</p> }
}

view ReopenForm(card: Card) {
  live decision = calls.deciding_on(card.version)

  <form class="card" on.submit={await Server.work.reopen(@decision.seen, form)}>
    <p>
      "If this client is back, reopen their return here. The board then remembers who mustn't review it."
    </p>
    <Field
      label="Today's ticket number"
      name="ticket"
      inputmode="numeric"
      required
      autocomplete="off"
    />
    <button class="primary">"Reopen"</button>
  </form>
}

view History(entries: [Entry]) {
  <div class="stack">
    <h2>"History"</h2>
    <ol class="history">
      for i, entry in entries key i {
        <li>
          <p>{entry.text}</p>
          <small>"{locale.date_time(entry.at)} · recorded by {entry.recorded_by}"</small>
        </li>
      }
    </ol>
  </div>
}
