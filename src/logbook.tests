import test_tabs { css }
import server/scenarios { wait }
import ./helpers/clinic { open_clinic }
import ./main { play }

with scenarios

test "the logbook says who worked on each return, and can be searched and sorted" with test_tabs {
  play(() => {
    clinic = open_clinic()
    expect clinic.admin.open_tab("/returns").is_visible("No tickets have been checked in yet.")
    clinic.check_in(7, ["Wages"])
    clinic.give(7, "Ann")
    clinic.prepare(7, "Bo")
    clinic.review(7, "Cy")

    // A ticket's number can be used again once its return is closed.
    for ticket in [17, 7, 3] {
      wait(1m)
      clinic.check_in(ticket, ["Pension"])
    }

    tab = clinic.admin.open_tab("/returns")
    tickets = css(".row-link")
    expect tab.texts(tickets) == ["Ticket 3", "Ticket 7", "Ticket 17", "Ticket 7"]
    expect tab.texts(css("tbody tr:last-child td"))[3..] == ["Wages", "Ann, Bo", "Cy"]
    tab.click("Ticket")
    expect tab.texts(tickets) == ["Ticket 3", "Ticket 7", "Ticket 7", "Ticket 17"]

    for (asked, stages) in [
      ("search=7", "Waiting Done"), ("search=ann", "Done"), ("filter=phase:done", "Done"),
    ] {
      tab.visit("/returns?{asked}")
      expect tab.texts(css(".phase-badge")).join(" ") == stages
    }

    tab.click("Ticket 7")
    expect tab.is_visible("Cy approved it")
  })
}
