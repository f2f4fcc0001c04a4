// Combining two tickets, as people see it.
import test_tabs { BrowserTab, css }
import server/scenarios { wait }
import ./helpers/accounts { joined }
import ./helpers/clinic { open_clinic_at_ten }
import ./helpers/screens { on_card }
import ./main { play }

with scenarios, test_tabs

const menu_item = "Combine with another ticket"

fn pick(tab: BrowserTab, ticket: Int) { tab.click(css("[role=option] b", text: "Ticket {ticket}")) }

fn question(tab: BrowserTab) -> List<Text> { tab.texts(css("dialog.confirm :is(h2, p)")) }

test "a coordinator picks the other ticket, sees what will result, and confirms" {
  play(() => {
    clinic = open_clinic_at_ten()
    for (ticket, topic) in [(1, "Wages"), (2, "Wages"), (3, "Pension")] {
      clinic.check_in(ticket, [topic])
    }

    tab = clinic.admin.open_tab(
      if each(true, false) { "/" } else { "/returns/{clinic.card(3).version.id}" }
    )
    for control in ["More for ticket 3", menu_item] { tab.click(control) }
    expect tab.texts(css("[role=option] b")) == ["Ticket 1", "Ticket 2"]
    pick(tab, 2)
    tab.click(css("dialog.confirm button", text: "Cancel"))
    pick(tab, 1)
    expect question(tab) == [
      "Combine ticket 1 into ticket 3?",
      "Ticket 3 will have Wages and Pension. Ticket 1 leaves the board, and can't be reopened.",
    ]
    tab.click("Combine")
    expect tab.count(css("dialog")) == 0 and on_card(tab, 3, ".badge") == ["Wages", "Pension"]

    tab.visit("/")
    expect tab.texts(css(".lane h3")) == ["Ticket 3", "Ticket 2"]
    expect on_card(tab, 3, ".next b") == ["Bo"] and on_card(tab, 2, ".next b") == ["Ann"]
    tab.visit("/waiting-room")
    expect tab.texts(css("li")) == ["3", "2"]
  })
}

test "any other open ticket can be found by its number, from a coordinator's own banner too" {
  play(() => {
    clinic = open_clinic_at_ten()
    clinic.train("Admin", ["Wages"])
    clinic.set_duty("Admin", :working)
    clinic.check_in(5, ["Wages"])
    clinic.prepare(5, "Ann")
    clinic.give(5, "Admin")
    tab = clinic.admin.open_tab("/")
    tab.click(css(".your-turn button.icon"))
    tab.click(menu_item)
    expect tab.is_visible("No other ticket is open.")

    for ticket in [12, 21, 1, 13] { clinic.check_in(ticket, ["Pension"]) }
    clinic.give(12, "Bo")
    clinic.withdraw(13)
    tab.type("The other ticket's number", "1")
    expect tab.texts(css("[role=option]"))
      == ["Ticket 1 Waiting · Pension", "Ticket 12 Being prepared · Pension"]
    tab.press("enter")
    expect question(tab)[0] == "Combine ticket 1 into ticket 5?"
    expect question(tab)[1].contains("Wages and Pension, and goes back for more preparation.")
  })
}

test "a volunteer isn't offered combining, even on their own return" {
  play(() => {
    clinic = open_clinic_at_ten()
    for ticket in [1, 2] { clinic.check_in(ticket, ["Wages"]) }
    clinic.give(1, "Ann")
    tab = joined("Ann").open_tab("/")
    tab.click(css("#ticket-{each(1, 2)} button.icon"))
    expect tab.is_visible("Change its topics") and not tab.is_visible(menu_item)
  })
}

test "it's refused if either return changes while the coordinator is being asked" {
  play(() => {
    (clinic, changed) = (open_clinic_at_ten(), each(2, 1))
    for ticket in [1, 2] { clinic.check_in(ticket, ["Wages"]) }
    tab = clinic.admin.open_tab("/")
    for control in ["More for ticket 1", menu_item] { tab.click(control) }
    pick(tab, 2)
    _ = clinic.admin.send(clinic.amending(changed, ["Wages", "Pension"]))
    before = [clinic.card(1), clinic.card(2)]
    wait(each(0s, 15s))
    tab.click("Combine")
    expect tab.is_visible("Someone has just changed ticket {changed}. Take another look.")
    expect [clinic.card(1), clinic.card(2)] == before

    wait(1s)
    pick(tab, 2)
    expect question(tab)[1].starts_with("Ticket 1 will have Wages and Pension.")
    tab.click("Combine")
    expect tab.texts(css(".lane h3")) == ["Ticket 1"]
  })
}

test "Returns says where a combined ticket went, and each history names the other" {
  play(() => {
    clinic = open_clinic_at_ten()
    for (ticket, topic) in [(1, "Wages"), (2, "Wages"), (3, "Pension")] {
      clinic.check_in(ticket, [topic])
    }

    clinic.combine(3, 1)
    kept_address = "/returns/{clinic.card(3).version.id}"
    tab = each(copy clinic.admin, joined("Ann")).open_tab("/")
    expect tab.texts(css(".figures dd")) == ["2", "0 min", "0"]

    tab.visit("/returns?filter=phase:combined")
    expect tab.texts(css("tbody a")) == ["Ticket 1", "Combined into ticket 3"]
    tab.click("Combined into ticket 3")
    expect tab.address() == kept_address
    expect tab.texts(css(".history p"))[1] == "Combined with ticket 1"
    expect tab.texts(css(".history small"))[1].ends_with("recorded by Admin")

    tab.back()
    tab.click("Ticket 1")
    expect tab.texts(css(".history p")) == ["Checked in with Wages", "Combined into ticket 3"]
    expect tab.texts(css(".history small"))[1].ends_with("recorded by Admin")
    expect not tab.is_visible("Reopen")
    tab.click(css("hgroup a", text: "Combined into ticket 3"))
    expect tab.address() == kept_address
  })
}

test "the link still finds the kept return once its number is someone else's" {
  play(() => {
    clinic = open_clinic_at_ten()
    for ticket in [1, 2, 3] { clinic.check_in(ticket, ["Wages"]) }
    clinic.combine(2, 1)
    clinic.combine(3, 2)
    clinic.check_in(2, ["Pension"])

    tab = clinic.admin.open_tab("/returns")
    tab.click("Combined into ticket 2")
    expect tab.texts(css("hgroup > *")) == ["Ticket 2", "Combined into ticket 3"]
  })
}
