// A button that gives or takes a return changes whom it's for, just as it's pressed.
import test_tabs
import server/scenarios { becomes_true, wait }
import ./clinic { open_clinic_at_ten }
import ./main { play }

with scenarios

const nothing_was_done = "That changed just as you pressed it, so nothing was done."

test "pressing Give to Ann, as she takes a break, doesn't give the return to Bo" with test_tabs {
  play(() => {
    clinic = open_clinic_at_ten()
    clinic.set_duty("Cy", :off)
    clinic.check_in(1, ["Wages"])
    tab = clinic.admin.open_tab("/")
    tab.hover("Give to Ann")
    tab.pointer_down()
    clinic.set_duty("Ann", :on_break)
    expect becomes_true(15s, () => tab.is_visible("Give to Bo"))
    tab.pointer_up()
    expect clinic.card(1).phase is :waiting and clinic.card(1).preparers.is_empty()
    expect tab.is_visible(nothing_was_done)

    wait(2s)
    tab.click("Give to Bo")
    expect clinic.card(1).holder?.name == "Bo" and not tab.is_visible(nothing_was_done)
  })
}
