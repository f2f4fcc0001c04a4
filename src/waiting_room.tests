import test_tabs { BoundingBox, css, open_tab }
import server/scenarios { anonymous, becomes_true }
import server/two_worlds
import ./account { joined }
import ./clinic { open_clinic }
import ./main { play }

with scenarios

test "a visitor follows their ticket without signing in" with test_tabs {
  play(() => {
    clinic = open_clinic()
    for ticket in [1, 2, 3, 4, 9, 5] { clinic.check_in(ticket, ["Wages"]) }
    tab = open_tab("/waiting-room")
    for ticket in [1, 2, 3] { clinic.prepare(ticket, "Ann") }
    clinic.review(1, "Bo")
    clinic.give(2, "Bo")
    clinic.give(4, "Ann")
    expect becomes_true(15s, () => tab.texts(css(".phase-preparing li")) == ["4"])
    expect tab.texts(css(".phase-waiting li")) == ["9", "5"]
    expect tab.texts(css(".phase-reviewing li")) == ["2", "3"]
  })
}

fn is_inside(box: BoundingBox, width: Int, height: Int) -> Bool {
  box.x >= 0.0
    and box.y >= 0.0
    and box.x + box.width <= F64(width)
    and box.y + box.height <= F64(height)
}

test "thirty long tickets are all in sight on a wall screen" with test_tabs {
  play(() => {
    clinic = open_clinic()
    for ticket in 4820101..=4820130 { clinic.check_in(ticket, ["Wages"]) }
    tab = open_tab("/waiting-room")
    for (width, height) in [(1920, 1080), (1280, 720)] {
      tab.resize(width, height)
      expect tab.bounding_boxes(css("li")).count(it => is_inside(it, width, height)) == 30
      expect is_inside(tab.bounding_box(css(".room")), width, height)
    }
  })
}

test "a visitor can't tell what a return is about, or who has it" {
  set_time_limit(5m)
  two_worlds.run(play, worlds => {
    clinic = open_clinic()
    _ = worlds.secretly_either(
      owner: clinic.admin,
      outsiders: [anonymous()],
      () => {
        clinic.check_in(1, ["Wages"])
        clinic.admin.post_call(clinic.giving(1, "Ann"))
      },
      () => {
        clinic.check_in(1, ["Pension"])
        clinic.admin.post_call(clinic.giving(1, "Bo"))
      },
    )

    // A visitor can also accept an invitation, which the test can't do by itself.
    _ = joined("Cy")
  })
}
