// A return must change hands, and nobody can take it yet.
import test_tabs { css }
import server/scenarios { becomes_true }
import ./account { joined }
import ./board { headline, on_card, press_yours }
import ./clinic { open_small_clinic }
import ./main { play }

with scenarios

test "two volunteers who wait for each other are shown the way out" with test_tabs {
  play(() => {
    clinic = open_small_clinic()
    clinic.set_duty("Cy", :on_break)
    for (ticket, name, known, found) in [
      (1, "Ann", "Pension", "Rental"), (2, "Bo", "Rental", "Pension"),
    ] {
      clinic.train(name, ["Wages", known])
      clinic.check_in(ticket, ["Wages"])
      clinic.give(ticket, name)
      _ = clinic.admin.send(clinic.amending(ticket, ["Wages", found]))
    }

    (desk, ann) = (clinic.admin.open_tab("/"), joined("Ann").open_tab("/"))
    expect on_card(desk, 1, ".note").has("Waiting for Bo or Cy")
    expect on_card(desk, 2, ".note").has("Waiting for Ann or Cy")
    expect [1, 2].all(ticket => on_card(desk, ticket, "button").has("Put it back"))

    press_yours(ann, "Put it back")
    expect headline(ann) == "Bo needs to hand you ticket 2"
    expect becomes_true(15s, () => on_card(desk, 2, ".next b") == ["Ann"])
    expect desk.count(css(".way-out")) == 0 and not desk.is_visible("Put it back")

    desk.click("Give to Ann")
    expect on_card(desk, 1, ".next b") == ["Bo"]
  })
}
