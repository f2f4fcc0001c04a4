import calls { Seen }
import test_tabs { css }
import server/scenarios
import ./helpers/accounts { joined }
import ./helpers/clinic { open_clinic }
import ./main { play }
import ./work

with scenarios

test "a coordinator sees why each person can or can't take a return, and picks one" with test_tabs {
  play(() => {
    clinic = open_clinic()
    clinic.check_in(7, ["Pension"])
    tab = clinic.admin.open_tab("/")
    for control in ["More for ticket 7", "Choose who takes it"] { tab.click(control) }
    expect tab.texts(css(".candidates b")) == ["Bo", "Cy", "Ann"]
    expect tab.texts(css(".candidates small")) == [
      "Free, and trained in 2 topics · suggested for ticket 7",
      "Free, and trained in 3 topics",
      "They aren't trained in all of its topics.",
    ]

    cy = joined("Cy").open_tab(tab.address())
    expect cy.is_visible("Choose Cy") and not cy.is_visible("Choose Bo")
    tab.click("Choose Cy")
    expect clinic.card(7).holder?.name == "Cy"
  })
}

test "a client who comes back keeps their history, and their preparer still can't review"
    with test_tabs {
  play(() => {
    clinic = open_clinic()
    for ticket in [7, 8] { clinic.check_in(ticket, ["Wages"]) }
    clinic.give(7, "Bo")
    _ = clinic.admin.send(clinic.amending(7, ["Pension"]))
    id = clinic.card(7).version.id
    clinic.withdraw(7)

    tab = joined("Ann").open_tab("/returns/{id}")
    tab.type("Today's ticket number", "8")
    tab.click("Reopen")
    expect tab.is_visible("Ticket 8 is already on the board.")
    tab.type("Today's ticket number", "9")
    tab.click("Reopen")

    expect clinic.queue() == [8, 9]
    clinic.set_duty("Di", :working)
    clinic.prepare(9, "Cy")
    expect clinic.give(9, "Bo") fails e and e.message.ends_with("They helped prepare it.")
    clinic.review(9, "Di")
    tab.reload()
    expect tab.texts(css(".history p")) == [
      "Checked in with Wages",
      "Bo began preparing",
      "Took off Wages",
      "Added Pension",
      "The client left",
      "Reopened",
      "Renumbered from ticket 7",
      "Cy began preparing",
      "Cy sent it for review",
      "Di began reviewing",
      "Di approved it",
    ]
    expect tab.texts(css(".history small"))[5].ends_with("recorded by Ann")
    expect not tab.is_visible("Today's ticket number")
  })
}

test "only a closed return can be reopened, and a finished one only by a coordinator" {
  play(() => {
    clinic = open_clinic()
    clinic.check_in(7, ["Wages"])
    clinic.prepare(7, "Ann")
    expect clinic.admin.send(Server.work.reopen(clinic.seen(7), 7)) fails e and e.kind is :invalid

    reading = Server.details.show(clinic.card(7).version.id)
    clinic.review(7, "Bo")
    reopening = Server.work.reopen(Seen.of(clinic.admin.send(reading).card.version), 7)
    expect joined("Bo").send(reopening) fails e and e.kind is :forbidden
    clinic.admin.send(reopening)
    expect clinic.card(7).phase is :waiting
  })
}

test "the history says who had a return, even if a coordinator pressed the buttons" {
  play(() => {
    clinic = open_clinic()
    clinic.check_in(7, ["Wages"])
    clinic.prepare(7, "Ann")
    clinic.give(7, "Bo")
    clinic.admin.send(Server.work.put_back(clinic.seen(7)))
    clinic.give(7, "Cy")
    clinic.admin.send(Server.work.send_back(clinic.seen(7)))
    clinic.end_day()

    history = copy clinic.details(clinic.card(7).version.id).history
    expect history.all(entry => entry.recorded_by == "Admin")
    expect history[3..].map(entry => copy entry.text) == [
      "Bo began reviewing",
      "Went from Bo back to the queue",
      "Cy began reviewing",
      "Sent back for more work",
      "Ann began preparing",
      "Went from Ann back to the queue",
    ]
  })
}
