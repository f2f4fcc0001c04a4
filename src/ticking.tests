// Someone ticks boxes in a dialog, while someone else changes the same return or volunteer.
import test_tabs { css }
import server/scenarios { wait }
import ./account { joined }
import ./clinic { open_clinic_at_ten }
import ./main { play }

with scenarios

test "adding a topic doesn't take off one that a combining has just brought" with test_tabs {
  play(() => {
    clinic = open_clinic_at_ten()
    clinic.check_in(1, ["Wages"])
    clinic.check_in(2, ["Pension"])
    tab = joined("Ann").open_tab("/")
    tab.click(css("#ticket-1 button.icon"))
    for control in ["Change its topics", "Rental"] { tab.click(control) }
    unticks_wages = each(false, true)
    if unticks_wages { tab.click("Wages") }
    clinic.combine(1, 2)
    wait(15s)

    tab.click("Save")
    expect tab.count(css("dialog")) == 0
    taken_off = clinic.history(1).filter(it => it.starts_with("Took off"))
    if unticks_wages {
      expect clinic.card(1).topics == ["Pension", "Rental"] and taken_off == ["Took off Wages"]
    } else {
      expect clinic.card(1).topics == ["Wages", "Pension", "Rental"] and taken_off == []
    }
  })
}

test "adding training doesn't give back any that has just been taken away" with test_tabs {
  play(() => {
    clinic = open_clinic_at_ten()
    tab = clinic.admin.open_tab("/volunteers")
    for control in ["Change Bo", "Edit name and training", "Rental"] { tab.click(control) }
    clinic.train("Bo", ["Wages"])
    wait(15s)

    tab.click("Save")
    expect tab.count(css("dialog")) == 0
    expect clinic.row("Bo").profile.training == clinic.topic_ids(["Wages", "Rental"])
  })
}
