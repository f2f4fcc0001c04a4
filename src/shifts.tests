import test_tabs { css }
import server/scenarios { wait }
import ./helpers/accounts { account_id, joined }
import ./helpers/clinic { open_clinic, open_clinic_at_ten }
import ./main { play }
import ./people

with scenarios

test "a volunteer takes their own breaks, but can't put anyone on or off duty" {
  play(() => {
    (clinic, ann) = (open_clinic(), joined("Ann"))
    own = clinic.id("Ann")
    ann.send(Server.shifts.set_break(own, true))
    expect clinic.row("Ann").duty is :on_break
    expect ann.send(Server.shifts.set_break(clinic.id("Bo"), true)) fails e and e.kind is :forbidden
    expect ann.send(Server.shifts.set_duty(own, :off)) fails e and e.kind is :forbidden

    clinic.set_duty("Ann", :off)
    expect ann.send(Server.shifts.set_break(own, false)) fails e
      and e.message == "Ann isn't on duty."
  })
}

test "a coordinator is warned before a volunteer who is needed goes home" with test_tabs {
  play(() => {
    clinic = open_clinic()
    clinic.check_in(1, ["Wages"])
    clinic.check_in(2, ["Pension"])
    clinic.check_in(3, ["Military"])
    clinic.give(1, "Cy")
    clinic.give(2, "Bo")

    tab = clinic.admin.open_tab("/volunteers")
    tab.click("Cy is on duty")
    expect tab.is_visible(
      "Ticket 1 will go back in the queue. Those who are left won't be able to finish ticket 2."
    )
    tab.click("Cancel")
    expect tab.is_checked("Cy is on duty")

    for control in ["Cy is on duty", "Take off duty"] { tab.click(control) }
    expect not tab.is_checked("Cy is on duty")
    expect clinic.card(1).phase is :waiting and clinic.card(1).preparers == ["Cy"]
    expect clinic.card(2).why_stuck is not none

    // Cy helped prepare ticket 1, so the board doesn't offer them as its reviewer.
    clinic.set_duty("Bo", :off)
    expect clinic.card(1).why_stuck
      == "Ann could prepare it, but nobody else on duty could review it. Trained but off duty: Bo, Di."
  })
}

test "the warning lists every return that those who are left couldn't finish" with test_tabs {
  play(() => {
    clinic = open_clinic_at_ten()
    for ticket in [1, 2, 3] { clinic.check_in(ticket, ["Pension"]) }
    clinic.give(2, "Bo")
    tab = clinic.admin.open_tab("/")
    for control in ["Bo's duty", "Is going home"] { tab.click(control) }
    expect tab.is_visible(
      "Ticket 2 will go back in the queue. Those who are left won't be able to finish tickets 1, 2 and 3."
    )
  })
}

test "a coordinator records a break and a departure from the board" with test_tabs {
  play(() => {
    tab = open_clinic().admin.open_tab("/")
    for control in ["Ann's duty", "Is taking a break", "Bo's duty", "Is going home"] {
      tab.click(control)
    }

    expect tab.texts(css(".duty b")) == ["Ann", "Cy"]
    expect tab.texts(css(".duty small")) == ["On a break", "Free"]
  })
}

test "a day that nobody ended is pointed out, and ending it queues the unfinished work"
    with test_tabs {
  play(() => {
    clinic = open_clinic()
    for ticket in [1, 2] { clinic.check_in(ticket, ["Wages"]) }
    clinic.prepare(1, "Ann")
    clinic.give(1, "Bo")
    clinic.give(2, "Ann")
    wait(13h)
    clinic.set_duty("Cy", :on_break)
    clinic.set_duty("Di", :working)

    tab = clinic.admin.open_tab("/")
    expect tab.has_text(css(".overdue"), "Ann, Bo and Cy came on duty over 12 hours ago.")
    for control in ["End the day", "Send everyone home"] { tab.click(control) }
    expect tab.count(css(".duty li")) == 0
    expect clinic.card(1).phase is :prepared and clinic.card(2).phase is :waiting
  })
}

test "the day isn't ended by a volunteer, or from a screen that's out of date" {
  play(() => {
    clinic = open_clinic()
    ending = Server.shifts.end_day(Seen.of(["Cy", "Ann", "Bo"].map(name => clinic.id(name))))
    expect joined("Ann").send(ending) fails e and e.kind is :forbidden
    clinic.set_duty("Di", :working)
    expect clinic.admin.send(ending) fails e and e.code == "changed_elsewhere"
  })
}

test "someone whose account is disabled goes off duty, and gives up their return" {
  play(() => {
    (clinic, _) = (open_clinic(), joined("Ann"))
    clinic.check_in(1, ["Wages"])
    clinic.give(1, "Ann")
    clinic.admin.send(Server.people.set_disabled(account_id(clinic.admin, "Ann"), true))
    expect clinic.row("Ann").duty is :off and clinic.card(1).suggestion?.name == "Bo"
  })
}
