import test_tabs
import server/scenarios { anonymous }
import ./account { joined }
import ./main { play }

with scenarios

test "a new clinic has no topics, and a visitor can't ask for them" with test_tabs {
  play(() => {
    expect joined("ann").open_tab("/").is_visible("There are no topics yet.")
    expect anonymous().send(Server.topics.list()) fails e and e.kind is :signed_out
  })
}
