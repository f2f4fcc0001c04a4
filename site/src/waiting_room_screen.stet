// Ticket numbers in large type, for a screen on the wall or a client's own phone.
import ../../src/waiting_room { Called }
import ./layout { Layout }

view WaitingRoom() at "/waiting-room" in Layout {
  live tickets = await Server.waiting_room.tickets()

  task live { await Server.follow_changes() }

  <title>"Waiting room"</title>
  <main class="room">
    <header>
      <h1>"Where's my return?"</h1>
      <p>
        "Each return goes to volunteers who are trained for it, so tickets may be called out of order."
      </p>
    </header>
    <Numbers
      class="phase-waiting"
      heading="Waiting"
      called={@tickets.filter(it => it.phase == :waiting)}
    />
    <Numbers
      class="phase-preparing"
      heading="With a preparer"
      called={@tickets.filter(it => it.phase == :preparing)}
    />
    <Numbers
      class="phase-reviewing"
      heading="Getting a second look"
      called={@tickets.filter(it => it.phase.is_prepared)}
    />
  </main>
}

view Numbers(heading: Str, called: [Called], ...section) {
  <section ...>
    <h2>{heading}</h2>
    <ul>
      for one in called { <li>"{one.ticket}"</li> }
    </ul>
    if called.is_empty() { <p>"No tickets"</p> }
  </section>
}
