// One return: what it's about, who has it, and who should have it next.
import avatar { Avatar }
import icons { Icon }
import ../../share/names { all_of, one_of }
import ../../src/cards { Card }
import ./card_buttons { CardButtons, WayOut, is_held_up }
import ./clock
import ./give_button { Spot }
import ./leaving_parts { TimeWarnings, who_leaves }
import ./topic_parts { TopicTags }

pub view ReturnCard(card: Card, viewer_id: Str, spot: Spot, on.amend, on.combine) {
  live helpers = card.preparers.filter(name => card.holder?.name != name)

  <article id="ticket-{card.ticket}" class="ticket" class.urgent={card.must_change_hands}>
    <header>
      <h3><a href="/returns/{card.version.id}"><small>"Ticket "</small>"{card.ticket}"</a></h3>
      if card.phase.is_open {
        <span class="age">{clock.elapsed(card.since, clock.now)}</span>
      }
    </header>
    <TopicTags names={card.topics} flagged={card.untrained_topics}/>
    if card.holder is some(holder) {
      <p class="person holder"><Avatar name={holder.name}/><b>{holder.name}</b></p>
    }
    <Outlook card={card} viewer_id={viewer_id}/>
    if not @helpers.is_empty() {
      <p class="note"><Icon name={icons.pencil}/>"{all_of(@helpers)} helped prepare"</p>
    }
    if card.holder is some(holder) and is_held_up(card) { <WayOut holder={holder.name}/> }
    if card.phase.is_open {
      <CardButtons
        card={card}
        viewer_id={viewer_id}
        spot={spot}
        on.amend={on.amend()}
        on.combine={on.combine()}
      />
    }
  </article>
}

pub view Outlook(card: Card, viewer_id: Str = "") {
  live job = if card.phase.is_prepared { "reviewer" } else { "preparer" }

  if card.holder is some(holder) and card.must_change_hands {
    <p class="problem handover">
      <b>"Must change hands. "</b>"{holder.name} isn't trained in {all_of(card.untrained_topics)}."
    </p>
  }
  if card.suggestion is some(next) {
    <p class="person next">
      <Avatar name={next.name}/>
      <span>
        <small>"Suggested {@job}"</small>
        <b>
          {next.name} if next.id == viewer_id { " (you)" }
        </b>
      </span>
    </p>
  } else if not card.waits_for.is_empty() {
    <p class="note"><Icon name={icons.hourglass}/>"Waiting for {one_of(card.waits_for)}"</p>
  }
  <TimeWarnings card={card}/>
  if card.why_stuck is some(reason) {
    <p class="problem stuck">{reason}</p>
  } else if not card.too_soon.is_empty() {
    <p class="problem short-of-time"><b>"Short of time. "</b>{who_leaves(card.too_soon)}</p>
  } else if not card.phase.is_prepared
      and card.lost_reviewers.is_empty()
      and (card.holder is not none or card.suggestion is not none) {
    <p class="note"><Icon name={icons.shield_check}/>"{one_of(card.reviewers)} can review"</p>
  }
}
