import test_tabs { css }
import server/scenarios { kill, start }
import ./helpers/accounts { joined }
import ./helpers/clinic { open_clinic }
import ./main { play }

with scenarios

test "a coordinator changes the lengths, within their limits, and they last" with test_tabs {
  play(() => {
    clinic = open_clinic()
    tab = clinic.admin.open_tab("/volunteers")
    expect tab.is_visible("The board allows 50 minutes to prepare a return, and 15 to review it.")
    tab.click("Change lengths")
    for (preparing, reviewing) in [("4", "15"), ("50", "241")] {
      tab.type("Minutes to prepare", preparing)
      tab.type("Minutes to review", reviewing)
      tab.click("Save")
      expect tab.is_visible("Enter whole minutes, from 5 to 240.")
    }

    tab.type("Minutes to prepare", "240")
    tab.type("Minutes to review", "5")
    tab.click("Save")
    expect tab.is_visible("The board allows 240 minutes to prepare a return, and 5 to review it.")
    kill()
    start([])
    expect clinic.lengths() == Lengths { preparing: 240, reviewing: 5 }
  })
}

test "the server refuses a length that isn't whole minutes from 5 to 240" {
  play(() => {
    clinic = open_clinic()
    for (minutes, status) in [("4", 400), ("241", 400), ("45.5", 400), ("45", 200)] {
      was = `{"preparing": 50, "reviewing": 15}`
      body = `{"change": {"was": ` + was + `, "now": ` + was.replace("50", minutes) + "}}"
      expect clinic.admin.post("/_calls/shifts/set_lengths", body).status() == status
    }
  })
}

test "a volunteer sees the lengths, but can't set them" with test_tabs {
  play(() => {
    (clinic, ann) = (open_clinic(), joined("Ann"))
    expect ann.send(clinic.allowing(Lengths { preparing: 45, reviewing: 15 })) fails e
      and e.kind is :forbidden
    tab = ann.open_tab("/volunteers")
    expect tab.has_text(css(".lengths"), "50 minutes") and not tab.is_visible("Change lengths")
  })
}
