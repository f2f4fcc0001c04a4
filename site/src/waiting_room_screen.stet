// Ticket numbers in large type, for a screen on the wall or a client's own phone.
import ../../src/waiting_room { Called }
import ./layout { Layout }
import ./wall_layout { WallLayout }

view WaitingRoom() at "/waiting-room" in Layout {
  live tickets = await Server.waiting_room.tickets()

  task live { await Server.follow_changes() }

  <title>"Waiting room"</title>
  <main class="room">
    <header>
      <h1>"Where's my return?"</h1>
      <p>
        "Each return goes to volunteers who are trained for it, so tickets may be called out of order."
      </p>
    </header>
    <Numbers
      class="phase-waiting"
      heading="Waiting"
      called={@tickets.filter(it => it.phase == :waiting)}
    />
    <Numbers
      class="phase-preparing"
      heading="With a preparer"
      called={@tickets.filter(it => it.phase == :preparing)}
    />
    <Numbers
      class="phase-reviewing"
      heading="Getting a second look"
      called={@tickets.filter(it => it.phase.is_prepared)}
    />
  </main>
}

// Every ticket is drawn, for a phone. On a wall, the style sheet hides those that don't fit.
view Numbers(heading: Str, called: [Called], ...section) {
  live wall = WallLayout(called.map(it => it.ticket))

  <section ...>
    <h2>{heading}</h2>
    <div class="space">
      <ul
        style.--list-width={@wall.width}
        style.--list-height={@wall.height}
        style.--list-gap="{wall_layout.gap}em"
        style.--ticket-type="{wall_layout.ticket_type}em"
        style.--line-height={wall_layout.line_height}
        style.--padding-above="{wall_layout.padding_above}em"
        style.--padding-beside="{wall_layout.padding_beside}em"
        style.--least-width="{wall_layout.least_width}em"
      >
        for i, one in called { <li class.left-out={i >= @wall.shown}>"{one.ticket}"</li> }
      </ul>
      if called.is_empty() { <p>"No tickets"</p> }
    </div>
    if called.size > @wall.shown { <p class="more">"and {called.size - @wall.shown} more"</p> }
  </section>
}
