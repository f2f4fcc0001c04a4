// The work board has a lane for each stage, and says who should take each return next.
import icons { Icon }
import locale
import ../../share/phase { Phase }
import ../../src/board { Board, OnDuty }
import ../../src/cards { Card }
import ./clock
import ./combining_parts { CombineTickets }
import ./duty_strip { DutyStrip, EndDay }
import ./layout { Shell }
import ./leaving_parts { LeavingForm }
import ./return_card { ReturnCard }
import ./slip_forms { ChangeTopics, CheckIn }
import ./your_turn { YourTurn }

view BoardScreen() at "/" in Shell {
  live shown = await Server.board.show()
  var is_checking_in = false
  var amended: Card? = none   // as it was when its dialog opened
  var kept: Card? = none      // likewise
  var leaver: OnDuty? = none  // likewise

  <title>"Board"</title>
  <main class="board">
    <header>
      <h1>"Board"</h1>
      <Figures shown={@shown}/>
      <div class="row">
        if @shown.is_coordinator and not @shown.on_duty.is_empty() {
          <EndDay on_duty={@shown.on_duty.map(it => copy it.id)}/>
        }
        <button class="primary" on.click={@is_checking_in = true}>
          <Icon name={icons.ticket_plus}/>"Check in a ticket"
        </button>
      </div>
    </header>
    <YourTurn shown={@shown} on.amend={@amended = value} on.combine={@kept = value}/>
    <DutyStrip shown={@shown} on.set_leaving={@leaver = value}/>
    <div class="lanes">
      for phase in Phase.all if phase.is_open {
        <Lane phase={phase} shown={@shown} on.amend={@amended = value} on.combine={@kept = value}/>
      }
    </div>
    if @is_checking_in { <CheckIn on.close={@is_checking_in = false}/> }

    // These are drawn here, and not in a card or a chip, so that they stay open if that moves or
    // leaves the board.
    if latest(@amended, @shown.cards, it => it.version.id) is some(card) {
      <ChangeTopics card={card} on.close={@amended = none}/>
    }
    if latest(@kept, @shown.cards, it => it.version.id) is some(card) {
      <CombineTickets card={card} on.close={@kept = none}/>
    }
    if latest(@leaver, @shown.on_duty, it => it.id) is some(person) {
      <LeavingForm
        id={person.id}
        name={person.name}
        leaves_at={person.leaving?.at}
        on.close={@leaver = none}
      />
    }
  </main>
}

// The row that a dialog was opened on, as it is now, or as it was then if it has left the board.
fn latest<Row: Copy>(opened: Row?, rows: [Row], id_of: fn(Row) -> Text) -> Row? {
  id = id_of(try opened)
  rows.first_where(it => id_of(it) == id) else opened
}

view Figures(shown: Board) {
  live today = locale.local_date(clock.now)
  live queued = shown.cards.filter(card => card.holder is none)

  <dl class="figures">
    <div><dt>"Open"</dt><dd>"{shown.cards.size}"</dd></div>
    <div>
      <dt>"Longest wait"</dt>
      <dd>
        if @queued.min_by(card => card.since) is some(card) {
          {clock.elapsed(card.since, clock.now)}
        } else {
          "None"
        }
      </dd>
    </div>
    <div>
      <dt>"Done today"</dt>
      <dd>"{shown.lately_done.count(at => locale.local_date(at) == @today)}"</dd>
    </div>
  </dl>
}

view Lane(phase: Phase, shown: Board, on.amend: Card, on.combine: Card) {
  live cards = shown.cards.filter(card => card.phase == phase)

  <section class="lane phase-{phase.name}" aria-label={phase.label} tabindex="-1">
    <h2>"{phase.label} " <span class="count">"{@cards.size}"</span></h2>
    for i, card in @cards key card.version.id {
      <ReturnCard
        card={card}
        viewer_id={shown.viewer_id}
        spot={:in_lane(phase, i)}
        on.amend={on.amend(card)}
        on.combine={on.combine(card)}
      />
    }
    if @cards.is_empty() { <p class="nothing">"No returns"</p> }
  </section>
}
