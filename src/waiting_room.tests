import test_tabs { css, open_tab }
import server/scenarios { anonymous, becomes_true }
import server/two_worlds
import ./account { joined }
import ./clinic { open_clinic }
import ./main { play }

with scenarios

test "a visitor follows their ticket without signing in" with test_tabs {
  play(() => {
    clinic = open_clinic()
    for ticket in [1, 2, 3, 4, 9, 5] { clinic.check_in(ticket, ["Wages"]) }
    tab = open_tab("/waiting-room")
    for ticket in [1, 2, 3] { clinic.prepare(ticket, "Ann") }
    clinic.review(1, "Bo")
    clinic.give(2, "Bo")
    clinic.give(4, "Ann")
    expect becomes_true(15s, () => tab.texts(css(".phase-preparing li")) == ["4"])
    expect tab.texts(css(".phase-waiting li")) == ["9", "5"]
    expect tab.texts(css(".phase-reviewing li")) == ["2", "3"]
  })
}

test "a visitor can't tell what a return is about, or who has it" {
  set_time_limit(5m)
  two_worlds.run(play, worlds => {
    clinic = open_clinic()
    _ = worlds.secretly_either(
      owner: clinic.admin,
      outsiders: [anonymous()],
      () => {
        clinic.check_in(1, ["Wages"])
        clinic.admin.post_call(clinic.giving(1, "Ann"))
      },
      () => {
        clinic.check_in(1, ["Pension"])
        clinic.admin.post_call(clinic.giving(1, "Bo"))
      },
    )

    // A visitor can also accept an invitation, which the test can't do by itself.
    _ = joined("Cy")
  })
}
