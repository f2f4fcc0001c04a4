// Who is on duty, and what each of them is doing.
import avatar { Avatar }
import calls
import widgets/dialog
import widgets/menus
import ../../share/names { all_of }
import ../../src/board { Board, OnDuty }
import ../../src/cards { Card }
import ../../src/shifts
import ./clock
import ./leaving_parts { LeavingTag }

const longest_shift_hours = 12

pub view DutyStrip(shown: Board, on.set_leaving: OnDuty) {
  live overdue = shown.on_duty.filter(it => clock.now - it.since > 1h * longest_shift_hours)

  if not @overdue.is_empty() {
    <p class="alert warning overdue">
      "{all_of(@overdue.map(it => copy it.name).sorted())} came on duty over {longest_shift_hours} hours ago. "
      "The board counts on them until a coordinator takes them off duty."
    </p>
  }
  <section class="duty" aria-label="On duty">
    <ul>
      for person in shown.on_duty.sorted_by(it => it.name[..]) {
        <li>
          if shown.is_coordinator {
            <ChipMenu person={person} cards={shown.cards} on.set_leaving={on.set_leaving(person)}/>
          } else {
            <Chip person={person} cards={shown.cards}/>
          }
        </li>
      }
    </ul>
    if shown.on_duty.is_empty() {
      <p class="muted">
        "Nobody is on duty."
        if shown.is_coordinator {
          " To open the clinic, check its " <a href="/topics">"list of topics"</a> ", and then "
          <a href="/volunteers">"put volunteers on duty"</a> "."
        }
      </p>
    }
  </section>
}

pub view EndDay(on_duty: List<Text>) {
  live decision = calls.deciding_on(on_duty)

  fn end_day() {
    detail = "Everyone goes off duty. Unfinished returns wait in the queue for next time."
    if await dialog.confirm("End the day?", detail: detail, accept: "Send everyone home") {
      await Server.shifts.end_day(@decision.seen)
    }
  }

  <button class="ghost" on.click={await end_day()}>"End the day"</button>
}

// This asks first only if a return would suffer.
pub fn send_home(id: Str, name: Str) {
  warnings = await Server.shifts.warnings(id)
  if warnings.is_empty()
      or await dialog.confirm(
        "Take {name} off duty?",
        detail: warnings.join(" "),
        accept: "Take off duty",
      ) {
    await Server.shifts.set_duty(id, :off)
  }
}

view ChipMenu(person: OnDuty, cards: [Card], on.set_leaving) {
  live is_resting = person.duty == :on_break

  <menus.Menu class="plain" aria-label="{person.name}'s duty">
    view label() { <Chip person={person} cards={cards}/> }
    <menus.MenuItem on.click={Server.shifts.set_break(person.id, not @is_resting)}>
      if @is_resting { "Is back from their break" } else { "Is taking a break" }
    </menus.MenuItem>
    <menus.MenuItem on.click={on.set_leaving()}>"Set leaving time"</menus.MenuItem>
    <menus.MenuItem on.click={await send_home(person.id, person.name)}>
      "Is going home"
    </menus.MenuItem>
  </menus.Menu>
}

view Chip(person: OnDuty, cards: [Card]) {
  live held = cards.first_where(card => card.holder?.id == person.id)

  <span class="pill" class.free={@held is none and person.duty == :working}>
    <Avatar name={person.name}/>
    <span>
      <b>{person.name}</b>
      <small>
        match @held {
          some(card) if card.phase == :reviewing => "Reviewing {card.ticket}"
          some(card) => "Preparing {card.ticket}"
          none => if person.duty == :on_break { "On a break" } else { "Free" }
        }
      </small>
    </span>
    <LeavingTag leaving={person.leaving}/>
  </span>
}
