// Who is on duty, and what each of them is doing.
import avatar { Avatar }
import ../../src/board { Board, OnDuty }
import ../../src/cards { Card }

pub view DutyStrip(shown: Board) {
  <section class="duty" aria-label="On duty">
    <ul>
      for person in shown.on_duty.sorted_by(it => it.name[..]) {
        <Chip person={person} cards={shown.cards}/>
      }
    </ul>
    if shown.on_duty.is_empty() {
      <p class="muted">
        "Nobody is on duty."
        if shown.is_coordinator {
          " To open the clinic, check its " <a href="/topics">"list of topics"</a> ", and then "
          <a href="/volunteers">"put volunteers on duty"</a> "."
        }
      </p>
    }
  </section>
}

view Chip(person: OnDuty, cards: [Card]) {
  live held = cards.first_where(card => card.holder?.id == person.id)

  <li class.free={@held is none and person.duty == :working}>
    <Avatar name={person.name}/>
    <div>
      <b>{person.name}</b>
      <small>
        match @held {
          some(card) if card.phase == :reviewing => "Reviewing {card.ticket}"
          some(card) => "Preparing {card.ticket}"
          none => if person.duty == :on_break { "On a break" } else { "Free" }
        }
      </small>
    </div>
  </li>
}
