// Several people work on the same rows at once, so any dialog may be open when its row changes.
// Add each new dialog to `Dialog`, in helpers/screens.tests.
import test_tabs { css }
import server/scenarios { wait }
import ./helpers/accounts { joined }
import ./helpers/clinic { Clinic, open_clinic }
import ./helpers/screens { Dialog, open_dialog }
import ./main { play }
import ./topics

with scenarios

type Interruption =
  | review_begins
  | return_is_approved
  | client_leaves
  | return_is_combined
  | day_ends
  | volunteer_leaves
  | topic_is_retired

test "a dialog keeps what was entered in it, whatever someone else does meanwhile" with test_tabs {
  set_time_limit(3m)
  play(() => {
    (clinic, form) = (open_clinic(), Dialog.all[each(0..Dialog.all.size)])
    clinic.check_in(7, ["Wages"])
    clinic.prepare(7, "Ann")
    tab = open_dialog(clinic, form, 7, "Ann")
    tab.type(form.field, form.typed)
    if form.has_topics { tab.click("Military") }
    ticks = tab.count(css("dialog input:checked"))

    interrupt(clinic, Interruption.all[each(0..Interruption.all.size)])
    wait(15s)
    expect tab.count(css("dialog")) == 1
    expect tab.value(form.field) == form.typed and tab.count(css("dialog input:checked")) == ticks

    tab.click("Cancel")
    expect tab.count(css("dialog")) == 0
  })
}

test "an open dialog's preview says so as soon as its topics can't be saved" with test_tabs {
  play(() => {
    clinic = open_clinic()
    clinic.check_in(7, ["Wages"])
    clinic.prepare(7, "Ann")
    tab = joined("Cy").open_tab("/")
    for control in ["More for ticket 7", "Change its topics", "Military"] { tab.click(control) }

    (interruption, reason) = each(
      (Interruption.review_begins, "Only a coordinator, or whoever has this return, can do that."),
      (Interruption.return_is_approved, "That return is already closed."),
      (Interruption.client_leaves, "That return is already closed."),
      (Interruption.topic_is_retired, "The topic Military has been retired."),
    )
    interrupt(clinic, interruption)
    wait(15s)
    expect tab.texts(css(".preview p")) == [reason]
  })
}

fn interrupt(clinic: Clinic, interruption: Interruption) {
  match interruption {
    :review_begins => clinic.give(7, "Bo")
    :return_is_approved => clinic.review(7, "Bo")
    :client_leaves => clinic.withdraw(7)
    :return_is_combined => {
      clinic.check_in(8, ["Wages"])
      clinic.combine(8, 7)
    }
    :day_ends => clinic.end_day()
    :volunteer_leaves => clinic.set_duty("Ann", :former)
    :topic_is_retired =>
      clinic.admin.send(Server.topics.set_retired(clinic.topic_ids(["Military"])[0], true))
  }
}
