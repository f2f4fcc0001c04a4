// The button that gives a return to someone, or takes it. Being given a return can't be undone,
// since they then count as having helped, so a press counts only if it was meant for that person.
import calls { Seen }
import widgets/dialog
import ../../share/phase { Phase }
import ../../src/cards { Version }
import ../../src/details
import ../../src/work
import ./leaving_parts { who_leaves }

// Nobody can stop a press for a change that's newer than this.
const reaction_ms = 250.0

// Where a button is on the screen. If two buttons had the same spot, each would seem to have just
// replaced the other, and would ignore presses. So give any new place a case of its own.
pub type Spot =
  | in_lane(phase: Phase, position: Int)
  | in_banner
  | on_own_screen(return_id: Text)
  | among_candidates(return_id: Text, position: Int)

// Whom the button in each spot was last for.
var last_in_spot = Map<Spot, Text>()

// When a press last began on any of these buttons, until its click comes.
var pressed_at: F64? = none

// It has changed whom it's for if `to` has, and also if it has taken the spot of a button for
// someone else.
pub view GiveButton(seen: Seen<Version>, to: Text, spot: Spot, children: view(), ...button) {
  var last_to = to
  var changed_at: F64? = none

  task watch {
    restart on to, spot

    if @last_to != to or (@last_in_spot.get(spot) else to) != to { note_change() }
    @last_to = to
    @last_in_spot[spot] = to
  }

  // A change counts from when it's shown, which is later on a busy page.
  action note_change() {
    restart if running

    @changed_at = await Window.next_frame()
  }

  fn check_was_meant(began: F64) {
    if note_change.running or (@changed_at is some(at) and began <= at + reaction_ms) {
      fail calls.invalid(
        "That changed just as you pressed it, so nothing was done. Please check it and press again."
      )
    }
  }

  <button
    on.pointerdown={@pressed_at = event.time_stamp}
    on.keydown={
      if event.key is " " | "Enter" and not event.repeat { @pressed_at = event.time_stamp }
    }
    // No click comes if the press began on a button that this one has replaced.
    on.pointerup={if @pressed_at is some(began) { check_was_meant(began) }}
    // A screen reader clicks with no press.
    on.click={
      check_was_meant(@pressed_at.take() else event.time_stamp)
      give(seen, to)
    }
    ...
  >
    children()
  </button>
}

// This belongs to no view. When time runs out, the button that was pressed goes with its
// suggestion, and the question has to outlast it.
action give(seen: Seen<Version>, to: Text) {
  skip if running for to

  await Server.work.give(seen, to) catch e {
    if e.code != "short_of_time" { fail e }
    shown = await Server.details.show(seen.value.id)
    too_soon = shown.candidates.first_where(it => it.id == to)?.too_soon else []
    if await dialog.confirm(e.message, detail: who_leaves(too_soon), accept: "Give anyway") {
      await Server.work.give_anyway(seen, to)
    }
  }
}
