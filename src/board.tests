// These scenes read the board as people see it.
import test_tabs { css, open_blank_tab }
import server/scenarios { becomes_true, wait }
import ./helpers/accounts { joined, sign_in_by_form, signed_in }
import ./helpers/clinic { open_clinic }
import ./helpers/screens { headline, lane, on_card, press_yours }
import ./main { play }

with scenarios

test "a new clinic's board says how to begin" with test_tabs {
  play(() => {
    tab = signed_in("admin").open_tab("/")
    expect tab.texts(css(".figures dd")) == ["0", "None", "0"] and tab.count(css(".nothing")) == 4
    expect tab.is_visible("put volunteers on duty")
  })
}

test "the example in README.md goes as it says" with test_tabs {
  play(() => {
    tab = signed_in("admin").open_tab("/")
    for control in ["Topics", "Start with the usual ten", "Volunteers"] { tab.click(control) }
    for name in ["Ann", "Bo"] {
      tab.click("Add a volunteer")
      tab.type("Their name", name)
      if name == "Bo" { tab.click("Retirement") }
      for control in ["Wages", "Add to the roster", "{name} is on duty"] { tab.click(control) }
    }

    for control in ["Board", "Check in a ticket", "Wages"] { tab.click(control) }
    tab.type("Ticket number", "7")
    tab.click("Check in")
    expect on_card(tab, 7, ".next b") == ["Ann"] and on_card(tab, 7, ".note") == ["Bo can review"]
    for control in ["Give to Ann", "Send for review", "Give to Bo", "Approve", "Yes, it's done"] {
      wait(1s)
      tab.click(control)
    }

    tab.click("Returns")
    expect tab.texts(css(".phase-badge")) == ["Done"]
    expect tab.texts(css("tbody td"))[4..] == ["Ann", "Bo"]
  })
}

test "a volunteer checks a ticket in, after their mistakes are explained" with test_tabs {
  play(() => {
    (desk, tab) = (open_clinic().admin.open_tab("/"), joined("Ann").open_tab("/"))
    tab.click("Check in a ticket")
    tab.type("Ticket number", "123456789")
    tab.click("Check in")
    expect tab.is_visible("Enter a ticket number from 1 to 9,999,999.")
    tab.type("Ticket number", "12")
    tab.click("Check in")
    expect tab.is_visible("Tick at least one topic.")
    for control in ["Pension", "Wages", "Check in"] { tab.click(control) }

    expect becomes_true(15s, () => lane(desk, "waiting") == ["Ticket 12"])
    expect on_card(desk, 12, ".badge") == ["Wages", "Pension"]
    expect on_card(desk, 12, ".next b") == ["Bo"]
      and on_card(desk, 12, ".note") == ["Cy can review"]
  })
}

test "a ticket is checked in once, whatever the network does" with test_tabs {
  play(() => {
    tab = open_clinic().admin.open_tab("/")
    tab.click("Check in a ticket")
    tab.type("Ticket number", "12")
    tab.click("Wages")
    tab.set_network(each(:lost_request(1), :lost_reply(1), :repeat(5s)))
    tab.click("Check in")
    wait(45s)
    expect lane(tab, "waiting") == ["Ticket 12"] and tab.count(css("dialog")) == 0
  })
}

test "the board shows each return in its lane, in the order that they arrived" with test_tabs {
  play(() => {
    clinic = open_clinic()
    for ticket in [1, 2, 3, 9, 5] {
      clinic.check_in(ticket, ["Wages"])
      wait(10m)
    }

    for ticket in [1, 2] { clinic.prepare(ticket, "Ann") }
    clinic.give(1, "Cy")
    clinic.give(3, "Bo")
    clinic.set_duty("Di", :on_break)

    tab = clinic.admin.open_tab("/")
    expect tab.texts(css(".count")) == ["2", "1", "1", "1"]
    expect lane(tab, "waiting") == ["Ticket 9", "Ticket 5"]
      and lane(tab, "preparing") == ["Ticket 3"]
    expect lane(tab, "prepared") == ["Ticket 2"] and lane(tab, "reviewing") == ["Ticket 1"]
    expect tab.texts(css(".figures dd")) == ["5", "20 min", "0"]
    expect on_card(tab, 5, ".age") == ["10 min"] and on_card(tab, 2, ".age") == ["0 min"]
    expect on_card(tab, 9, ".next b") == ["Ann"]
    expect on_card(tab, 2, ".note") == ["Waiting for Bo, Cy or Di", "Ann helped prepare"]
    expect tab.texts(css(".duty b")) == ["Ann", "Bo", "Cy", "Di"]
    expect tab.texts(css(".duty small")) == ["Free", "Preparing 3", "Reviewing 1", "On a break"]
  })
}

test "a stuck card's reason is sent by the name that earlier pages know" {
  play(() => {
    clinic = open_clinic()
    clinic.check_in(1, ["Military"])
    expect clinic.admin.post("/_calls/board/show", "\{}").contains(`"shortage":"Nobody on duty`)
  })
}

test "the longest wait counts a wait for review, but not time spent with a volunteer"
    with test_tabs {
  play(() => {
    clinic = open_clinic()
    for ticket in [1, 2] { clinic.check_in(ticket, ["Wages"]) }
    clinic.give(1, "Ann")
    tab = clinic.admin.open_tab("/")
    wait(5m)
    clinic.prepare(2, "Bo")
    wait(210s)
    expect tab.texts(css(".figures dd"))[1] == "3 min" and on_card(tab, 1, ".age") == ["8 min"]
  })
}

test "today's count leaves out clients who left, and starts again at the reader's midnight"
    with test_tabs {
  play(() => {
    clinic = open_clinic()
    for ticket in [1, 2] { clinic.check_in(ticket, ["Wages"]) }
    clinic.prepare(1, "Ann")
    clinic.review(1, "Bo")
    clinic.withdraw(2)
    wait(16h)  // It's now 01:00 in London, and still the evening before in Chicago.

    (zone, done) = each(("America/Chicago", "1"), ("Europe/London", "0"))
    tab = open_blank_tab()
    tab.set_time_zone(zone)
    tab.visit("/")
    sign_in_by_form(tab, "admin", "a-password")
    expect tab.texts(css(".figures dd"))[2] == done
  })
}

// ## Its buttons

test "each volunteer is told what to do next, until the return is done" with test_tabs {
  play(() => {
    open_clinic().check_in(7, ["Wages"])
    (ann, bo) = (joined("Ann").open_tab("/"), joined("Bo").open_tab("/"))
    expect headline(bo) == "You're free, and nothing needs you yet"
      and not bo.is_visible("Give to Ann")
    for (tab, told, button) in [
      (ann, "You're next to prepare ticket 7", "Take ticket 7"),
      (ann, "You're preparing ticket 7", "Send for review"),
      (bo, "You're next to review ticket 7", "Take ticket 7"),
      (bo, "You're reviewing ticket 7", "Send back"),
      (ann, "You're preparing ticket 7", "Send for review"),
      (bo, "You're next to review ticket 7", "Take ticket 7"),
      (bo, "You're reviewing ticket 7", "Approve"),
    ] {
      expect becomes_true(15s, () => headline(tab) == told)
      press_yours(tab, button)
    }

    bo.click("Yes, it's done")
    expect bo.is_visible("Ticket 7 is done.") and bo.texts(css(".figures dd")) == ["0", "None", "1"]
  })
}

test "a volunteer who takes a break is passed over until they're back" with test_tabs {
  play(() => {
    open_clinic().check_in(7, ["Wages"])
    tab = joined("Ann").open_tab("/")
    tab.click("Take a break")
    expect headline(tab) == "You're on a break" and on_card(tab, 7, ".next b") == ["Bo"]
    tab.click("I'm back")
    expect on_card(tab, 7, ".next b") == ["Ann (you)"]
    expect headline(joined("Di").open_tab("/")) == "You're off duty"
  })
}

test "a coordinator gives a return out, puts it back, and takes it off the board" with test_tabs {
  play(() => {
    clinic = open_clinic()
    clinic.check_in(7, ["Wages"])
    tab = clinic.admin.open_tab("/")
    for control in ["Give to Ann", "More for ticket 7", "Put back in the queue"] {
      tab.click(control)
    }

    expect lane(tab, "waiting") == ["Ticket 7"]
    expect on_card(tab, 7, ".note") == ["Bo or Cy can review", "Ann helped prepare"]
    for control in ["More for ticket 7", "The client has left", "Take it off"] {
      tab.click(control)
    }

    expect tab.count(css(".ticket")) == 0
  })
}

test "a suggestion is refused if its reviewer goes home while it's on its way" with test_tabs {
  play(() => {
    clinic = open_clinic()
    clinic.check_in(7, ["Pension"])
    tab = joined("Bo").open_tab("/")
    tab.set_network(:late_request(2s))
    press_yours(tab, "Take ticket 7")
    clinic.set_duty("Cy", :off)
    refusal = "Bo can't take ticket 7. That would leave nobody on duty to review it."
    expect becomes_true(10s, () => tab.has_text(css("body"), refusal))
    expect clinic.card(7).preparers.is_empty()
  })
}

test "an approval is stopped if a topic is added while the reviewer is confirming it"
    with test_tabs {
  play(() => {
    clinic = open_clinic()
    clinic.check_in(7, ["Wages"])
    clinic.prepare(7, "Ann")
    clinic.give(7, "Bo")
    tab = joined("Bo").open_tab("/")
    press_yours(tab, "Approve")
    _ = clinic.admin.send(clinic.amending(7, ["Wages", "Pension"]))
    wait(15s)
    expect not tab.is_visible("Yes, it's done") and lane(tab, "waiting") == ["Ticket 7"]
  })
}

test "a review can't be recorded from a card that must change hands, or by its own preparer"
    with test_tabs {
  play(() => {
    clinic = open_clinic()
    clinic.train("Admin", ["Wages"])
    clinic.set_duty("Admin", :working)
    for (ticket, preparer) in [(1, "Ann"), (2, "Admin"), (3, "Ann")] {
      clinic.check_in(ticket, ["Wages"])
      clinic.prepare(ticket, preparer)
    }

    for (ticket, reviewer) in [(1, "Cy"), (2, "Ann"), (3, "Bo")] { clinic.give(ticket, reviewer) }
    clinic.train("Bo", ["Pension"])

    tab = clinic.admin.open_tab("/")
    for label in ["Approve", "Send back"] {
      expect [1, 2, 3].filter(ticket => on_card(tab, ticket, "button").has(label)) == [1]
    }

    expect tab.texts(css(".urgent h3")) == ["Ticket 3"]
  })
}
