// Combining two tickets, and showing where one went.
import calls
import calls { Seen }
import widgets/combobox
import widgets/dialog
import widgets/toasts
import ../../share/names { all_of }
import ../../src/cards { Card, Kept }
import ../../src/combining { Pairing }

// `card` is the return that's kept.
pub view CombineTickets(card: Card, on.close) {
  var typed = ""
  live latest = Server.combining.pairings(card.version.id, @typed)
  live offered = calls.keep_previous(@latest)

  action combine(pairing: Pairing) {
    skip if running

    (kept, other) = (pairing.kept, pairing.other)
    if await dialog.confirm(
      "Combine ticket {other.ticket} into ticket {kept.ticket}?",
      detail: outcome(pairing),
      accept: "Combine",
      is_destructive: true,
    ) {
      // allow(unchecked-edit): No refresh changes `pairing`, which is what they were asked about.
      await Server.combining.combine(Seen.of(kept.version), Seen.of(other.version))
      toasts.show("Ticket {other.ticket} is now part of ticket {kept.ticket}.", kind: :success)
      await on.close()
    }
  }

  <dialog.Dialog aria-label="Combine with another ticket" on.close={on.close()}>
    <div class="stack">
      <h2>"Combine ticket {card.ticket} with another"</h2>
      <p class="muted">"Ticket {card.ticket} is kept. Pick the one that goes into it."</p>
      <combobox.Combobox
        aria-label="The other ticket's number"
        placeholder="Ticket number"
        inputmode="numeric"
        mode={:always_open}
        text={@typed}
        options={@offered.value else []}
        no_options="No other open ticket has that number."
        popup_label="Open tickets"
        on.input={@typed = value}
        on.pick={combine(value)}
      >
        view row(pairing) {
          <b>"Ticket {pairing.other.ticket}"</b>
          <small class="muted">
            " {pairing.other.phase.label} · {all_of(pairing.other.topics)}"
          </small>
        }
      </combobox.Combobox>
      if @latest.failure is some(failure) {
        <p class="muted">{failure.message}</p>
      } else if @typed.is_empty() and @offered.value?.is_empty() == true {
        <p class="muted">"No other ticket is open."</p>
      }
      <footer class="row">
        <button type="button" class="end" on.click={on.close()}>"Cancel"</button>
      </footer>
    </div>
  </dialog.Dialog>
}

fn outcome(pairing: Pairing) -> Text {
  var words: Text = "Ticket {pairing.kept.ticket} will have {all_of(pairing.topics)}"
  if pairing.kept.phase.is_prepared { words.add(", and goes back for more preparation") }
  "{words}. Ticket {pairing.other.ticket} leaves the board, and can't be reopened."
}

pub view CombinedInto(kept: Kept) {
  <a class="combined-into" href="/returns/{kept.id}">"Combined into ticket {kept.ticket}"</a>
}
