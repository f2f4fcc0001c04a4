// A client leaves before their return is done, and their number is checked in again.
import test_tabs { BrowserTab, css }
import server/scenarios { wait }
import ./board { on_card }
import ./clinic { Clinic, open_small_clinic }
import ./main { play }

with scenarios

// Ann is given ticket 7, and its client leaves.
fn after_a_client_left() -> Clinic {
  clinic = open_small_clinic()
  clinic.check_in(7, ["Wages"])
  clinic.give(7, "Ann")
  clinic.withdraw(7)
  clinic
}

fn desk_checking_in(clinic: Clinic, topic: Str) -> BrowserTab {
  tab = clinic.admin.open_tab("/")
  tab.click("Check in a ticket")
  tab.type("Ticket number", "7")
  for control in [topic, "Check in"] { tab.click(control) }
  tab
}

test "a returning client's first preparer doesn't review their return" with test_tabs {
  play(() => {
    clinic = after_a_client_left()
    wait(1h)
    tab = desk_checking_in(clinic, "Wages")
    expect clinic.admin.send(Server.board.show()).cards.is_empty()

    tab.click("Same client")
    expect on_card(tab, 7, ".note").has("Ann helped prepare") and tab.count(css("dialog")) == 0
    tab.visit("/returns")
    expect tab.count(css("tbody tr")) == 1

    clinic.prepare(7, "Bo")
    expect clinic.card(7).suggestion?.name == "Cy"
    expect clinic.give(7, "Ann") fails e and e.message.ends_with("They helped prepare it.")
  })
}
