// The top of the board tells a volunteer what they should be doing now.
import ../../src/board { Board, OnDuty }
import ../../src/cards { Card }
import ../../src/shifts
import ./card_buttons { CardButtons, WayOut, is_held_up }
import ./leaving_parts { TimeWarnings }
import ./topic_parts { TopicTags }

pub view YourTurn(shown: Board, on.amend: Card, on.combine: Card) {
  if shown.on_duty.first_where(it => it.id == shown.viewer_id) is some(you) {
    <OnDutyBanner
      you={you}
      cards={shown.cards}
      on.amend={on.amend(value)}
      on.combine={on.combine(value)}
    />
  } else if not shown.is_coordinator {
    <section class="your-turn" aria-label="Your turn">
      <h2>"You're off duty"</h2>
      <p class="muted">"Tell the coordinator when you're ready to start."</p>
    </section>
  }
}

view OnDutyBanner(you: OnDuty, cards: [Card], on.amend: Card, on.combine: Card) {
  live yours = cards.first_where(card => card.holder?.id == you.id or card.suggestion?.id == you.id)
  live is_resting = you.duty == :on_break

  <section class="your-turn" class.active={@yours is not none} aria-label="Your turn" tabindex="-1">
    <div>
      <h2 aria-live="polite">{headline(you, @yours)}</h2>
      if @yours is some(card) {
        <TopicTags names={card.topics} flagged={card.untrained_topics}/>
        if card.holder?.id == you.id { <TimeWarnings card={card} is_yours={true}/> }
        if is_held_up(card) { <WayOut holder="you"/> }
      }
    </div>
    if @yours is some(card) {
      <CardButtons
        key={"{card.version.id} {card.phase.name}"}
        card={card}
        viewer_id={you.id}
        spot={:in_banner}
        is_roomy={true}
        on.amend={on.amend(card)}
        on.combine={on.combine(card)}
      />
    }
    if @is_resting or @yours?.holder?.id != you.id {
      <button class="small" on.click={await Server.shifts.set_break(you.id, not @is_resting)}>
        if @is_resting { "I'm back" } else { "Take a break" }
      </button>
    }
  </section>
}

fn headline(you: OnDuty, yours: Card?) -> Text {
  card = yours else {
    return if you.duty == :on_break {
      "You're on a break"
    } else {
      "You're free, and nothing needs you yet"
    }
  }

  if card.holder?.id != you.id {
    if card.holder is some(holder) {
      return "{holder.name} needs to hand you ticket {card.ticket}"
    }

    job = if card.phase.is_prepared { "review" } else { "prepare" }
    return "You're next to {job} ticket {card.ticket}"
  }

  if card.must_change_hands { return "Your ticket, {card.ticket}, must change hands" }
  "You're {card.phase.name} ticket {card.ticket}"
}
