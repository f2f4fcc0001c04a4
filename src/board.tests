// These scenes read the board as people see it.
import test_tabs { BrowserTab, css, open_blank_tab }
import server/scenarios { becomes_true, wait }
import ./account { joined, sign_in_by_form, signed_in }
import ./clinic { open_clinic }
import ./main { play }
import ./work

with scenarios

fn lane(tab: BrowserTab, phase: Str) -> List<Text> { tab.texts(css(".phase-{phase} h3")) }

pub fn on_card(tab: BrowserTab, ticket: Int, part: Str) -> List<Text> {
  tab.texts(css("#ticket-{ticket} {part}"))
}

test "a new clinic's board says how to begin" with test_tabs {
  play(() => {
    tab = signed_in("admin").open_tab("/")
    expect tab.texts(css(".figures dd")) == ["0", "None", "0"] and tab.count(css(".nothing")) == 4
    expect tab.is_visible("put volunteers on duty")
  })
}

test "a volunteer checks a ticket in, after their mistakes are explained" with test_tabs {
  play(() => {
    (desk, tab) = (open_clinic().admin.open_tab("/"), joined("Ann").open_tab("/"))
    tab.click("Check in a ticket")
    tab.type("Ticket number", "123456789")
    tab.click("Check in")
    expect tab.is_visible("Enter a ticket number from 1 to 9,999,999.")
    tab.type("Ticket number", "12")
    tab.click("Check in")
    expect tab.is_visible("Tick at least one topic.")
    for control in ["Pension", "Wages", "Check in"] { tab.click(control) }

    expect becomes_true(15s, () => lane(desk, "waiting") == ["Ticket 12"])
    expect on_card(desk, 12, ".badge") == ["Wages", "Pension"]
    expect on_card(desk, 12, ".next b") == ["Bo"]
      and on_card(desk, 12, ".note") == ["Cy can review"]
  })
}

test "a ticket is checked in once, whatever the network does" with test_tabs {
  play(() => {
    tab = open_clinic().admin.open_tab("/")
    tab.click("Check in a ticket")
    tab.type("Ticket number", "12")
    tab.click("Wages")
    tab.set_network(each(:lost_request(1), :lost_reply(1), :repeat(5s)))
    tab.click("Check in")
    wait(45s)
    expect lane(tab, "waiting") == ["Ticket 12"] and tab.count(css("dialog")) == 0
  })
}

test "the board shows each return in its lane, in the order that they arrived" with test_tabs {
  play(() => {
    clinic = open_clinic()
    for ticket in [1, 2, 3, 9, 5] {
      clinic.check_in(ticket, ["Wages"])
      wait(10m)
    }

    for ticket in [1, 2] { clinic.prepare(ticket, "Ann") }
    clinic.give(1, "Cy")
    clinic.give(3, "Bo")
    clinic.set_duty("Di", :on_break)

    tab = clinic.admin.open_tab("/")
    expect tab.texts(css(".count")) == ["2", "1", "1", "1"]
    expect lane(tab, "waiting") == ["Ticket 9", "Ticket 5"]
      and lane(tab, "preparing") == ["Ticket 3"]
    expect lane(tab, "prepared") == ["Ticket 2"] and lane(tab, "reviewing") == ["Ticket 1"]
    expect tab.texts(css(".figures dd")) == ["5", "20 min", "0"]
    expect on_card(tab, 5, ".age") == ["10 min"] and on_card(tab, 2, ".age") == ["0 min"]
    expect on_card(tab, 9, ".next b") == ["Ann"]
    expect on_card(tab, 2, ".note") == ["Waiting for Bo, Cy or Di", "Ann helped prepare"]
    expect tab.texts(css(".duty b")) == ["Ann", "Bo", "Cy", "Di"]
    expect tab.texts(css(".duty small")) == ["Free", "Preparing 3", "Reviewing 1", "On a break"]
  })
}

test "today's count leaves out clients who left, and starts again at the reader's midnight"
    with test_tabs {
  play(() => {
    clinic = open_clinic()
    for ticket in [1, 2] { clinic.check_in(ticket, ["Wages"]) }
    clinic.prepare(1, "Ann")
    clinic.review(1, "Bo")
    clinic.admin.send(Server.work.withdraw(clinic.seen(2)))
    wait(16h)  // It's now 01:00 in London, and still the evening before in Chicago.

    for (zone, done) in [("America/Chicago", "1"), ("Europe/London", "0")] {
      tab = open_blank_tab(browser: zone.replace("/", "-"))
      tab.set_time_zone(zone)
      tab.visit("/")
      sign_in_by_form(tab, "admin", "a-password")
      expect tab.texts(css(".figures dd"))[2] == done
    }
  })
}
