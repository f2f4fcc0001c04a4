import test_tabs { css }
import server/scenarios { anonymous }
import ./helpers/accounts { joined, signed_in }
import ./helpers/clinic { open_clinic }
import ./main { play }

with scenarios

test "a new clinic has no topics, and a visitor can't ask for them" with test_tabs {
  play(() => {
    expect joined("ann").open_tab("/topics").is_visible("There are no topics yet.")
    expect anonymous().send(Server.topics.list()) fails e and e.kind is :signed_out
  })
}

test "a coordinator adds, renames, retires and restores topics" with test_tabs {
  play(() => {
    tab = signed_in("admin").open_tab("/topics")
    for name in ["Wages", "Farms", "wages "] {
      tab.type("New topic", name)
      tab.click("Add topic")
    }

    expect tab.is_visible("There's already a topic called Wages.")
    tab.click("Rename Farms")
    tab.type("Name", "Farming")
    tab.click("Save")
    tab.click("Retire Wages")
    expect tab.texts(css("td:first-child")) == ["Farming"]
    expect tab.texts(css(".retired p")) == ["Wages"]
    tab.click("Restore Wages")
    expect tab.texts(css("td:first-child")) == ["Wages", "Farming"]
  })
}

test "a topic can't be renamed to another's name" {
  play(() => {
    clinic = open_clinic()
    id = copy clinic.topic_ids(["Pension"])[0]
    expect clinic.admin.send(Server.topics.rename(id, Edit.of("Pension", "wages"))) fails e
      and e.message == "There's already a topic called Wages."
    expect clinic.admin.send(Server.topics.rename(id, Edit.of("Pension", "PENSION"))) == "PENSION"
  })
}

test "the usual topics are added once, and only by a coordinator" {
  play(() => {
    (admin, ann) = (signed_in("admin"), joined("ann"))
    expect ann.send(Server.topics.add_usual()) fails e and e.kind is :forbidden
    admin.send(Server.topics.add("wages"))
    for _ in 0..2 { admin.send(Server.topics.add_usual()) }
    expect ann.send(Server.topics.list()).size == 10
  })
}

test "the usual topics leave one that's already there as it is, even if it's retired" {
  play(() => {
    admin = signed_in("admin")
    admin.send(Server.topics.add("wages"))
    admin.send(Server.topics.set_retired(admin.send(Server.topics.list())[0].id, true))
    admin.send(Server.topics.add_usual())
    listed = admin.send(Server.topics.list())
    expect listed.size == 10 and listed[0].name == "wages" and listed[0].is_retired
    expect not listed.any(it => it.name == "Wages")
  })
}

test "each topic shows whether those on duty can cover it" with test_tabs {
  play(() => {
    clinic = open_clinic()
    _ = joined("Ed")
    clinic.train("Ed", ["Military"])
    clinic.set_duty("Ed", :former)
    clinic.check_in(1, ["Wages", "Business"])
    for ticket in [2, 3] { clinic.check_in(ticket, ["Wages"]) }
    clinic.prepare(3, "Ann")
    clinic.review(3, "Bo")

    tab = joined("Ann").open_tab("/topics")
    expect tab.texts(css("td .status")) == ["Covered", "Covered", "No reviewer", "Not covered"]
    expect tab.texts(css("td:nth-child(3)")) == ["3", "2", "1", "0"]
    expect tab.texts(css("td:nth-child(4)")) == ["4", "3", "2", "1"]
    expect tab.texts(css("td:nth-child(5)")) == ["2", "0", "1", "0"]
    expect not tab.is_visible("Retire Wages")
  })
}

test "a topic isn't retired while it's on the board, or ticked once it's retired" {
  play(() => {
    clinic = open_clinic()
    clinic.check_in(1, ["Wages"])
    ids = clinic.topic_ids(["Wages", "Military"])
    expect clinic.admin.send(Server.topics.set_retired(ids[0], true)) fails e
      and e.message == "Wages can't be retired while it's on ticket 1."
    clinic.admin.send(Server.topics.set_retired(ids[1], true))
    expect clinic.check_in(2, ["Military"]) fails e
      and e.message == "The topic Military has been retired."
  })
}
