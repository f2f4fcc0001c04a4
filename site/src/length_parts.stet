// How long the clinic allows for preparing and for reviewing.
import editing { Draft }
import widgets/dialog
import ../../src/lengths { Lengths }
import ../../src/shifts
import ./layout { Field, FormButtons }

pub view LengthsSection(lengths: Lengths, may_change: Bool) {
  var is_changing = false

  <section class="lengths">
    <header>
      <hgroup>
        <h2>"Lengths"</h2>
        <p>
          "The board allows {lengths.preparing} minutes to prepare a return, and {lengths.reviewing} to review it."
        </p>
      </hgroup>
      if may_change {
        <button on.click={@is_changing = true}>"Change lengths"</button>
      }
    </header>
  </section>
  if @is_changing {
    <LengthsForm lengths={lengths} on.close={@is_changing = false}/>
  }
}

view LengthsForm(lengths: Lengths, on.close) {
  var draft = Draft.of(lengths)

  <dialog.Dialog aria-label="Change the lengths" on.close={on.close()}>
    <form
      edits={edit @draft}
      key={1}
      on.submit={
        await Server.shifts.set_lengths(form)
        on.close()
      }
    >
      <h2>"Lengths"</h2>
      <Field label="Minutes to prepare" inputmode="numeric" value={edit @draft.preparing} required/>
      <Field label="Minutes to review" inputmode="numeric" value={edit @draft.reviewing} required/>
      <FormButtons accept="Save" on.cancel={on.close()}/>
    </form>
  </dialog.Dialog>
}
