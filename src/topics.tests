import test_tabs { css }
import server/scenarios { anonymous }
import ./account { joined, signed_in }
import ./main { play }

with scenarios

test "a new clinic has no topics, and a visitor can't ask for them" with test_tabs {
  play(() => {
    expect joined("ann").open_tab("/topics").is_visible("There are no topics yet.")
    expect anonymous().send(Server.topics.list()) fails e and e.kind is :signed_out
  })
}

test "a coordinator adds, renames, retires and restores topics" with test_tabs {
  play(() => {
    tab = signed_in("admin").open_tab("/topics")
    for name in ["Wages", "Farms", "wages "] {
      tab.type("New topic", name)
      tab.click("Add topic")
    }

    expect tab.is_visible("There's already a topic called Wages.")
    tab.click("Rename Farms")
    tab.type("Name", "Farming")
    tab.click("Save")
    tab.click("Retire Wages")
    expect tab.texts(css("td:first-child")) == ["Farming"]
    expect tab.texts(css(".retired p")) == ["Wages"]
    tab.click("Restore Wages")
    expect tab.texts(css("td:first-child")) == ["Wages", "Farming"]
  })
}

test "the usual topics are added once, and only by a coordinator" {
  play(() => {
    (admin, ann) = (signed_in("admin"), joined("ann"))
    expect ann.send(Server.topics.add_usual()) fails e and e.kind is :forbidden
    admin.send(Server.topics.add("wages"))
    for _ in 0..2 { admin.send(Server.topics.add_usual()) }
    expect ann.send(Server.topics.list()).size == 10
  })
}
