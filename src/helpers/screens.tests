// Reading and working the page, as people do.
import test_tabs { BrowserTab, css }
import ./clinic { Clinic }

// ## The board

pub fn lane(tab: BrowserTab, phase: Str) -> List<Text> { tab.texts(css(".phase-{phase} h3")) }

pub fn on_card(tab: BrowserTab, ticket: Int, part: Str) -> List<Text> {
  tab.texts(css("#ticket-{ticket} {part}"))
}

// These two are about the banner that tells a volunteer what to do.
pub fn headline(tab: BrowserTab) -> Text { tab.texts(css(".your-turn h2")).join("") }
pub fn press_yours(tab: BrowserTab, label: Str) { tab.click(css(".your-turn button", text: label)) }

// ## Dialogs

// Each dialog, once for each screen that opens it, with one of its fields and something to type
// there. dialogs.tests tries all that are listed here.
pub table Dialog | field: Str                  | typed: Str | has_topics: Bool {
  check_in       | "Ticket number"             | "12"       | true
  amend_card     | "Ticket number"             | "12"       | true
  amend_screen   | "Ticket number"             | "12"       | true
  add_person     | "Their name"                | "12"       | true
  edit_person    | "Their name"                | "12"       | true
  rename_topic   | "Name"                      | "12"       | false
  set_lengths    | "Minutes to prepare"        | "12"       | false
  leave_board    | "Leaves at"                 | "12:00"    | false
  leave_roster   | "Leaves at"                 | "12:00"    | false
  combine_card   | "The other ticket's number" | "12"       | false
  combine_screen | "The other ticket's number" | "12"       | false
}

// The admin opens it. If it's about a return or a volunteer, that's this `ticket` or `name`.
pub fn open_dialog(clinic: Clinic, dialog: Dialog, ticket: Int, name: Str = "Bo") -> BrowserTab {
  (address, controls): (Text, List<Text>) = match dialog {
    :check_in => ("/", ["Check in a ticket"])
    :amend_card => ("/", ["More for ticket {ticket}", "Change its topics"])
    :amend_screen => (
      "/returns/{clinic.card(ticket).version.id}",
      ["More for ticket {ticket}", "Change its topics"],
    )
    :combine_card => ("/", ["More for ticket {ticket}", "Combine with another ticket"])
    :combine_screen => (
      "/returns/{clinic.card(ticket).version.id}",
      ["More for ticket {ticket}", "Combine with another ticket"],
    )
    :add_person => ("/volunteers", ["Add a volunteer"])
    :edit_person => ("/volunteers", ["Change {name}", "Edit name and training"])
    :rename_topic => ("/topics", ["Rename Military"])
    :set_lengths => ("/volunteers", ["Change lengths"])
    :leave_board => ("/", ["{name}'s duty", "Set leaving time"])
    :leave_roster => ("/volunteers", ["Change {name}", "Set leaving time"])
  }

  tab = clinic.admin.open_tab(address)
  for control in controls { tab.click(control) }
  tab
}
