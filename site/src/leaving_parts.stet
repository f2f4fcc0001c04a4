// Showing and setting when someone leaves, in this device's time zone.
import calls
import locale
import time
import time { TimeOfDay }
import widgets/dialog
import ../../share/names { all_of }
import ../../src/cards { Card }
import ../../src/shifts
import ../../src/timing { Leaver }
import ../../src/volunteer { Leaving }
import ./layout { Field, FormButtons }

pub view LeavingTag(leaving: Leaving?) {
  if leaving is some(shown) {
    <span class="badge leaving" class.warning={shown.is_due}>
      if shown.is_due { "Due to leave · " } else { "Until " }
      {locale.moment_time(shown.at)}
    </span>
  }
}

// Those who leave together share a sentence, as in "Bo and Cy leave at 11:04 AM."
pub fn who_leaves(leavers: [Leaver]) -> Text {
  var by_time = Map<Moment, List<Text>>()
  for leaver in leavers { by_time.get_or_insert(leaver.at, []).push(leaver.name) }
  by_time
    .map((at, names) => {
      "{all_of(names)} {if names.size == 1 { "leaves" } else { "leave" }} at {locale.moment_time(at)}."
    })
    .join(" ")
}

// `is_yours` is for the holder's own banner.
pub view TimeWarnings(card: Card, is_yours: Bool = false) {
  if card.holder is some(holder) and card.cut_off_at is some(at) {
    <p class="time-warning">
      if is_yours { "You leave" } else { "{holder.name} leaves" }
      " at {locale.moment_time(at)}, before this is expected to end."
    </p>
  }
  if not card.lost_reviewers.is_empty() {
    <p class="time-warning">"No reviewer stays long enough. {who_leaves(card.lost_reviewers)}"</p>
  }
}

pub view LeavingForm(id: Str, name: Str, leaves_at: Moment?, on.close) {
  live decision = calls.deciding_on(leaves_at)

  fn save(at: Moment?) {
    await Server.shifts.set_leaving(id, @decision.seen, at)
    await on.close()
  }

  fn enter(of_day: TimeOfDay) { await save(moment_meant(of_day, Clock.now())) }

  <dialog.Dialog aria-label="Leaving time" on.close={on.close()}>
    // allow(unchecked-edit): The call says which time was seen, and is refused if that has changed.
    <form key={id} on.submit={await enter(form)}>
      <h2>"When does {name} leave?"</h2>
      <Field
        label="Leaves at"
        name="of_day"
        type="time"
        value={leaves_at.map(at => as_typed(at)) else ""}
        required
      />
      if leaves_at is not none {
        <div><button type="button" on.click={await save(none)}>"Clear the time"</button></div>
      }
      <FormButtons accept="Save" on.cancel={on.close()}/>
    </form>
  </dialog.Dialog>
}

const unknown_zone = "a device knows its own time zone"

// The server takes only the next 12 hours, by its own clock. Looking from 6 hours ago centers the
// search on those, so this device's clock can be that far out and still give the right day.
fn moment_meant(of_day: TimeOfDay, now: Moment) -> Moment {
  earliest = now - 6h
  day = locale.local_date(earliest) else panic(unknown_zone)
  first = locale.moment_at(day, of_day) else panic(unknown_zone)
  at = if first >= earliest {
    first
  } else {
    locale.moment_at(day.plus_days(1) else never, of_day) else panic(unknown_zone)
  }

  // When the clocks go back, an hour's times come twice.
  if at < now and as_typed(at + 1h) == as_typed(at) { at + 1h } else { at }
}

fn as_typed(at: Moment) -> Text {
  local = time.time_of_day(at + (locale.utc_offset(at) else panic(unknown_zone)))
  "{local.hour.zero_pad(2)}:{local.minute.zero_pad(2)}"
}
