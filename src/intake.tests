import test_tabs { css }
import server/scenarios { wait }
import ./helpers/clinic { open_clinic, open_clinic_at_ten }
import ./helpers/screens { lane }
import ./main { play }
import ./topics

with scenarios

test "a return needs a ticket of its own, and a real topic" {
  play(() => {
    clinic = open_clinic()
    clinic.check_in(1, ["Wages"])
    expect clinic.check_in(1, ["Pension"]) fails e
      and e.message == "Ticket 1 is already on the board."
    expect clinic.check_in(2, []) fails e and e.message == "Tick at least one topic."
    personal = Slip { ticket: 2, topics: ["Jane Doe"] }
    expect clinic.admin.send(Server.intake.check_in(personal)) fails e
      and e.message == "There's no such topic."
  })
}

test "a number's leading zeros don't count" with test_tabs {
  play(() => {
    tab = open_clinic_at_ten().admin.open_tab("/")
    for typed in ["007", "7"] {
      tab.click("Check in a ticket")
      tab.type("Ticket number", typed)
      for control in ["Wages", "Check in"] { tab.click(control) }
      expect lane(tab, "waiting") == ["Ticket 7"]
      expect tab.is_visible("Ticket 7 is already on the board.") == (typed == "7")
    }
  })
}

test "a new return gets a suggestion, or the reason why it has none" {
  play(() => {
    clinic = open_clinic()
    for ticket in 1..=3 { clinic.check_in(ticket, ["Wages", "Pension"]) }
    clinic.check_in(4, ["Business"])
    clinic.check_in(5, ["Military"])
    expect clinic.card(1).suggestion?.name == "Bo" and clinic.card(1).reviewers == ["Cy"]
    expect clinic.card(2).suggestion?.name == "Cy" and clinic.card(2).reviewers == ["Bo"]
    expect clinic.card(3).waits_for == ["Bo", "Cy"] and clinic.card(3).why_stuck is none
    expect clinic.card(4).why_stuck
      == "Cy could prepare it, but nobody else on duty could review it. Trained but off duty: Di."
    expect clinic.card(5).why_stuck
      == "Nobody on duty is trained in all of its topics. Trained but off duty: Di."
    clinic.set_duty("Di", :former)
    expect clinic.card(5).why_stuck == "Nobody on duty is trained in all of its topics."
  })
}

test "the desk sees who would take a new ticket, and each form starts blank" with test_tabs {
  play(() => {
    clinic = open_clinic()
    clinic.check_in(1, ["Wages"])
    tab = clinic.admin.open_tab("/")
    tab.click("Check in a ticket")
    tab.type("Ticket number", "2")
    tab.click("Wages")
    expect tab.texts(css(".preview .next b")) == ["Bo"]

    tab.click(each("Check in", "Cancel"))
    tab.click("Check in a ticket")
    expect tab.value("Ticket number") == "" and not tab.is_checked("Wages")
  })
}

test "a topic that's retired during a check-in can be unticked" with test_tabs {
  play(() => {
    clinic = open_clinic()
    tab = clinic.admin.open_tab("/")
    tab.click("Check in a ticket")
    tab.type("Ticket number", "2")
    for topic in ["Wages", "Military"] { tab.click(topic) }
    clinic.admin.send(Server.topics.set_retired(clinic.topic_ids(["Military"])[0], true))
    wait(15s)

    tab.click("Check in")
    expect tab.has_text(css("dialog"), "The topic Military has been retired.")
    for control in ["Military", "Check in"] { tab.click(control) }
    expect clinic.card(2).topics == ["Wages"]
  })
}
