// Several people work on the same rows at once, so any dialog may be open when its row changes.
// Add each new dialog to `Form`.
import test_tabs { BrowserTab, css }
import server/scenarios { wait }
import ./helpers/accounts { joined }
import ./helpers/clinic { Clinic, open_clinic }
import ./main { play }
import ./topics
import ./work

with scenarios

table Form       | field: Str                  | typed: Str | has_topics: Bool {
  check_in       | "Ticket number"             | "12"       | true
  amend_card     | "Ticket number"             | "12"       | true
  amend_screen   | "Ticket number"             | "12"       | true
  add_person     | "Their name"                | "12"       | true
  edit_person    | "Their name"                | "12"       | true
  rename_topic   | "Name"                      | "12"       | false
  set_lengths    | "Minutes to prepare"        | "12"       | false
  leave_board    | "Leaves at"                 | "12:00"    | false
  leave_roster   | "Leaves at"                 | "12:00"    | false
  combine_card   | "The other ticket's number" | "12"       | false
  combine_screen | "The other ticket's number" | "12"       | false
}

type Interruption =
  | review_begins
  | return_is_approved
  | client_leaves
  | return_is_combined
  | day_ends
  | volunteer_leaves
  | topic_is_retired

test "a dialog keeps what was entered in it, whatever someone else does meanwhile" with test_tabs {
  set_time_limit(3m)
  play(() => {
    (clinic, form) = (open_clinic(), Form.all[each(0..Form.all.size)])
    clinic.check_in(7, ["Wages"])
    clinic.prepare(7, "Ann")
    tab = open_form(clinic, form)
    tab.type(form.field, form.typed)
    if form.has_topics { tab.click("Military") }
    ticks = tab.count(css("dialog input:checked"))

    interrupt(clinic, Interruption.all[each(0..Interruption.all.size)])
    wait(15s)
    expect tab.count(css("dialog")) == 1
    expect tab.value(form.field) == form.typed and tab.count(css("dialog input:checked")) == ticks

    tab.click("Cancel")
    expect tab.count(css("dialog")) == 0
  })
}

test "an open dialog's preview says so as soon as its topics can't be saved" with test_tabs {
  play(() => {
    clinic = open_clinic()
    clinic.check_in(7, ["Wages"])
    clinic.prepare(7, "Ann")
    tab = joined("Cy").open_tab("/")
    for control in ["More for ticket 7", "Change its topics", "Military"] { tab.click(control) }

    (interruption, reason) = each(
      (Interruption.review_begins, "Only a coordinator, or whoever has this return, can do that."),
      (Interruption.return_is_approved, "That return is already closed."),
      (Interruption.client_leaves, "That return is already closed."),
      (Interruption.topic_is_retired, "The topic Military has been retired."),
    )
    interrupt(clinic, interruption)
    wait(15s)
    expect tab.texts(css(".preview p")) == [reason]
  })
}

fn open_form(clinic: Clinic, form: Form) -> BrowserTab {
  (address, controls): (Text, List<Text>) = match form {
    :check_in => ("/", ["Check in a ticket"])
    :amend_card => ("/", ["More for ticket 7", "Change its topics"])
    :amend_screen =>
      ("/returns/{clinic.card(7).version.id}", ["More for ticket 7", "Change its topics"])
    :combine_card => ("/", ["More for ticket 7", "Combine with another ticket"])
    :combine_screen =>
      ("/returns/{clinic.card(7).version.id}", ["More for ticket 7", "Combine with another ticket"])
    :add_person => ("/volunteers", ["Add a volunteer"])
    :edit_person => ("/volunteers", ["Change Ann", "Edit name and training"])
    :rename_topic => ("/topics", ["Rename Military"])
    :set_lengths => ("/volunteers", ["Change lengths"])
    :leave_board => ("/", ["Ann's duty", "Set leaving time"])
    :leave_roster => ("/volunteers", ["Change Ann", "Set leaving time"])
  }

  tab = clinic.admin.open_tab(address)
  for control in controls { tab.click(control) }
  tab
}

fn interrupt(clinic: Clinic, interruption: Interruption) {
  match interruption {
    :review_begins => clinic.give(7, "Bo")
    :return_is_approved => clinic.review(7, "Bo")
    :client_leaves => clinic.admin.send(Server.work.withdraw(clinic.seen(7)))
    :return_is_combined => {
      clinic.check_in(8, ["Wages"])
      clinic.combine(8, 7)
    }
    :day_ends => clinic.end_day()
    :volunteer_leaves => clinic.set_duty("Ann", :former)
    :topic_is_retired =>
      clinic.admin.send(Server.topics.set_retired(clinic.topic_ids(["Military"])[0], true))
  }
}
