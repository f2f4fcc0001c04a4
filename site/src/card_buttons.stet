// What the viewer can do with a return.
import calls
import icons { Icon }
import widgets/dialog
import widgets/menus
import widgets/toasts
import ../../src/cards { Card }
import ../../src/work
import ./give_button { GiveButton, Spot }

// With `is_roomy`, a topic that's found midway gets a button, as well as its place in the menu.
pub view CardButtons(
  card: Card,
  viewer_id: Str,
  spot: Spot,
  is_roomy: Bool = false,
  on.amend,
  on.combine,
) {
  live decision = calls.deciding_on(card.version)

  // This asks first, since its button appears just where Take was, and a double tap could hit it.
  fn approve() {
    ticket = card.ticket
    detail = "It leaves the board, and only a coordinator can reopen it."
    if await dialog.confirm(
      "Has ticket {ticket} passed its review?",
      detail: detail,
      accept: "Yes, it's done",
    ) {
      await Server.work.approve(@decision.seen)
      toasts.show("Ticket {ticket} is done.", kind: :success)
    }
  }

  fn withdraw() {
    detail = "If the client comes back, you can reopen it from the Returns screen."
    if await dialog.confirm(
      "Take ticket {card.ticket} off the board?",
      detail: detail,
      accept: "Take it off",
    ) {
      await Server.work.withdraw(@decision.seen)
    }
  }

  <div class="buttons">
    if card.suggestion is some(next) and may_give(card, next.id, viewer_id) {
      label = if next.id == viewer_id { "Take ticket {card.ticket}" } else { "Give to {next.name}" }
      <GiveButton class="small primary" seen={@decision.seen} to={next.id} spot={spot}>
        {label}
      </GiveButton>
    }
    if card.phase == :preparing and card.may.has(:move_on) and not card.must_change_hands {
      <button class="small" on.click={await Server.work.finish(@decision.seen)}>
        "Send for review"
      </button>
    }
    if card.phase == :reviewing and card.may.has(:judge) and not card.must_change_hands {
      <button class="small" on.click={await approve()}>"Approve"</button>
      <button class="small" on.click={await Server.work.send_back(@decision.seen)}>
        "Send back"
      </button>
    }
    if is_held_up(card) and card.may.has(:move_on) {
      <button class="small" on.click={await Server.work.put_back(@decision.seen)}>
        "Put it back"
      </button>
    }
    if is_roomy and card.holder?.id == viewer_id {
      <button class="small" on.click={on.amend()}>"I found another topic"</button>
    }
    if card.may.has(:amend) {
      <menus.Menu class="small ghost icon" aria-label="More for ticket {card.ticket}">
        view label() { <Icon name={icons.ellipsis}/> }
        <menus.MenuItem on.click={on.amend()}>"Change its topics"</menus.MenuItem>
        <menus.MenuLink href="/returns/{card.version.id}">"Choose who takes it"</menus.MenuLink>
        if card.may.has(:combine) {
          <menus.MenuItem on.click={on.combine()}>"Combine with another ticket"</menus.MenuItem>
        }
        if card.holder is not none {
          <menus.MenuItem on.click={Server.work.put_back(@decision.seen)}>
            "Put back in the queue"
          </menus.MenuItem>
        }
        <menus.MenuItem on.click={await withdraw()}>"The client has left"</menus.MenuItem>
      </menus.Menu>
    }
  </div>
}

// Its holder can't go on, and isn't free. Whoever could take it may be waiting for them in turn.
pub fn is_held_up(card: Card) -> Bool { card.must_change_hands and card.suggestion is none }

pub view WayOut(holder: Str) {
  <p class="way-out">"Putting it back frees {holder}, and it keeps its place in the queue."</p>
}

pub fn may_give(card: Card, to: Str, viewer_id: Str) -> Bool {
  card.may.has(if to == viewer_id { :pick_up } else { :hand_over })
}
