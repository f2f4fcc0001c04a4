// A couple whose tickets were combined leave, and come back with any one of their numbers.
import test_tabs { css }
import server/scenarios
import ./clinic { open_clinic_at_ten }
import ./main { play }

with scenarios

test "a couple who come back with the other ticket aren't reviewed by their first preparer"
    with test_tabs {
  play(() => {
    clinic = open_clinic_at_ten()
    for ticket in [1, 2] { clinic.check_in(ticket, ["Wages"]) }
    clinic.give(1, "Ann")
    clinic.combine(1, 2)
    clinic.withdraw(1)

    tab = clinic.admin.open_tab("/")
    tab.click("Check in a ticket")
    tab.type("Ticket number", "2")
    for control in ["Wages", "Check in"] { tab.click(control) }
    expect tab.texts(css(".ticket h3")) == []
    expect tab.has_text(css(".question"), "Is the client who had ticket 2 back?")
    expect tab.has_text(css(".question"), "It was combined into ticket 1.")

    if each(true, false) {
      tab.click("Same client")
      expect tab.texts(css(".phase-waiting h3")) == ["Ticket 1"]
      clinic.prepare(1, "Bo")
      expect clinic.card(1).suggestion?.name == "Cy"
      expect clinic.give(1, "Ann") fails e and e.message.ends_with("They helped prepare it.")
    } else {
      tab.click("Different client")
      expect tab.texts(css(".ticket h3")) == ["Ticket 2"] and clinic.card(2).preparers.is_empty()
    }
  })
}
