// Combining two tickets, as people see it.
import test_tabs { css }
import server/scenarios
import ./account { joined }
import ./clinic { open_clinic_at_ten }
import ./main { play }

with scenarios, test_tabs

test "Returns says where a combined ticket went, and each history names the other" {
  play(() => {
    clinic = open_clinic_at_ten()
    for (ticket, topic) in [(1, "Wages"), (2, "Wages"), (3, "Pension")] {
      clinic.check_in(ticket, [topic])
    }

    clinic.combine(3, 1)
    kept_address = "/returns/{clinic.card(3).version.id}"
    tab = each(copy clinic.admin, joined("Ann")).open_tab("/")
    expect tab.texts(css(".figures dd")) == ["2", "0 min", "0"]

    tab.visit("/returns?filter=phase:combined")
    expect tab.texts(css("tbody a")) == ["Ticket 1", "Combined into ticket 3"]
    tab.click("Combined into ticket 3")
    expect tab.address() == kept_address
    expect tab.texts(css(".history p"))[1] == "Combined with ticket 1"
    expect tab.texts(css(".history small"))[1].ends_with("recorded by Admin")

    tab.back()
    tab.click("Ticket 1")
    expect tab.texts(css(".history p")) == ["Checked in with Wages", "Combined into ticket 3"]
    expect tab.texts(css(".history small"))[1].ends_with("recorded by Admin")
    expect not tab.is_visible("Reopen")
    tab.click(css("hgroup a", text: "Combined into ticket 3"))
    expect tab.address() == kept_address
  })
}

test "the link still finds the kept return once its number is someone else's" {
  play(() => {
    clinic = open_clinic_at_ten()
    for ticket in [1, 2, 3] { clinic.check_in(ticket, ["Wages"]) }
    clinic.combine(2, 1)
    clinic.combine(3, 2)
    clinic.check_in(2, ["Pension"])

    tab = clinic.admin.open_tab("/returns")
    tab.click("Combined into ticket 2")
    expect tab.texts(css("hgroup > *")) == ["Ticket 2", "Combined into ticket 3"]
  })
}
