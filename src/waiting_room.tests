import test_tabs { BoundingBox, BrowserTab, css, open_tab }
import server/scenarios { anonymous, becomes_true }
import server/two_worlds
import ./helpers/accounts { joined }
import ./helpers/clinic { open_clinic, open_clinic_at_ten }
import ./intake { Slip }
import ./main { play }

with scenarios

test "a visitor follows their ticket without signing in" with test_tabs {
  play(() => {
    clinic = open_clinic()
    for ticket in [1, 2, 3, 4, 9, 5] { clinic.check_in(ticket, ["Wages"]) }
    tab = open_tab("/waiting-room")
    for ticket in [1, 2, 3] { clinic.prepare(ticket, "Ann") }
    clinic.review(1, "Bo")
    clinic.give(2, "Bo")
    clinic.give(4, "Ann")
    expect becomes_true(15s, () => tab.texts(css(".phase-preparing li")) == ["4"])
    expect tab.texts(css(".phase-waiting li")) == ["9", "5"]
    expect tab.texts(css(".phase-reviewing li")) == ["2", "3"]
  })
}

// ## On the wall

fn is_inside(box: BoundingBox, frame: BoundingBox) -> Bool {
  box.x >= frame.x
    and box.y >= frame.y
    and box.x + box.width <= frame.x + frame.width
    and box.y + box.height <= frame.y + frame.height
}

fn window(width: Int, height: Int) -> BoundingBox {
  BoundingBox { x: 0.0, y: 0.0, width: F64(width), height: F64(height) }
}

test "thirty long tickets are all in sight on a wall screen" with test_tabs {
  play(() => {
    clinic = open_clinic()
    for ticket in 4820101..=4820130 { clinic.check_in(ticket, ["Wages"]) }
    tab = open_tab("/waiting-room")
    for (width, height) in [(1920, 1080), (1280, 720)] {
      tab.resize(width, height)
      expect tab.bounding_boxes(css("li")).count(it => is_inside(it, window(width, height))) == 30
      expect is_inside(tab.bounding_box(css(".room")), window(width, height))
    }
  })
}

// Each of these tickets is whole and in sight, or else is counted after all those that are.
fn check_column(tab: BrowserTab, column: Str, tickets: [Int]) {
  shown = tab.texts(css("{column} li"))
  expect shown.size >= min(30, tickets.size) and shown == tickets[..shown.size].map(it => "{it}")
  rest = tickets.size - shown.size
  expect tab.texts(css("{column} .more")) == (if rest > 0 { ["and {rest} more"] } else { [] })

  (frame, boxes) = (tab.bounding_box(css(column)), tab.bounding_boxes(css("{column} :is(li, p)")))
  expect boxes.all(box => is_inside(box, frame) and boxes.count(it => it.overlaps(box)) == 1)
}

test "however many tickets there are, of whatever lengths, none runs off a wall screen"
    with test_tabs {
  set_time_limit(3m)
  play(() => {
    // The numbers are all short, all of middling length, all long, or suddenly get longer.
    (first, jump) = each((1, 0), (1001, 0), (8888001, 0), (1, 8888000))
    (clinic, tab) = (open_clinic(), open_tab("/waiting-room"))
    (wages, admin) = (clinic.topic_ids(["Wages"]), copy clinic.admin)
    var tickets = List<Int>()
    for count in [1, 5, 6, 11, 16, 25, 30, 37, 60, 99, 500] {
      while tickets.size < count {
        ticket = first + tickets.size + (if tickets.size >= 28 { jump } else { 0 })
        _ = admin.send(Server.intake.check_in(Slip { ticket, topics: wages }))
        tickets.push(ticket)
      }

      tab.reload()
      for (width, height) in [(1920, 1080), (1280, 720), (1920, 900), (1024, 768), (960, 540)] {
        tab.resize(width, height)
        check_column(tab, ".phase-waiting", tickets)
        expect is_inside(tab.bounding_box(css(".room")), window(width, height))
      }
    }

    // A phone lists them all, whichever way it's held.
    for (width, height) in [(390, 844), (844, 390)] {
      tab.resize(width, height)
      expect tab.count(css("li")) == 500 and tab.texts(css(".more")) == []
      tab.scroll_by(css("h1"), 0.0, 100000.0)
      expect tab.bounding_box(css("li:last-child")).y < F64(height)
      expect tab.bounding_boxes(css("li")).all(it => it.x + it.width <= F64(width))
    }
  })
}

test "a screen counts as a wall from 900 by 500 pixels" with test_tabs {
  play(() => {
    (clinic, tickets) = (open_clinic_at_ten(), List.filled_by(40, i => 4820101 + i))
    for ticket in tickets { clinic.check_in(ticket, ["Wages"]) }
    tab = open_tab("/waiting-room")
    tab.resize(900, 500)
    check_column(tab, ".phase-waiting", tickets)
    expect tab.texts(css("li")).size == 36 and tab.texts(css(".more")) == ["and 4 more"]
    for (width, height) in [(899, 500), (900, 499)] {
      tab.resize(width, height)
      expect tab.texts(css("li")).size == 40 and tab.texts(css(".more")) == []
    }
  })
}

test "all three columns can be full at once" with test_tabs {
  set_time_limit(3m)
  play(() => {
    clinic = open_clinic()
    for i in 0..40 {
      clinic.add_volunteer("V{i}", ["Wages"])
      for ticket in [1000000 + i, 2000000 + i, 3000000 + i] { clinic.check_in(ticket, ["Wages"]) }
      clinic.prepare(3000000 + i, "Ann")
      clinic.give(2000000 + i, "V{i}")
    }

    tab = open_tab("/waiting-room")
    for (width, height) in [(1920, 1080), (1280, 720)] {
      tab.resize(width, height)
      for (column, first) in [
        ("waiting", 1000000), ("preparing", 2000000), ("reviewing", 3000000),
      ] {
        check_column(tab, ".phase-{column}", List.filled_by(40, i => first + i))
      }

      expect is_inside(tab.bounding_box(css(".room")), window(width, height))
    }
  })
}

test "a few tickets are large enough to read from across the room" with test_tabs {
  play(() => {
    clinic = open_clinic()
    (first, count) = each((10, 15), (8888001, 5))
    for i in 0..count { clinic.check_in(first + i, ["Wages"]) }
    tab = open_tab("/waiting-room")
    for (width, height) in [(1920, 1080), (1280, 720)] {
      tab.resize(width, height)
      expect tab.bounding_boxes(css("li")).all(it => it.height > 0.11 * F64(height))
    }
  })
}

// ## What's kept from visitors

test "a visitor can't tell what a return is about, or who has it" {
  set_time_limit(5m)
  two_worlds.run(play, worlds => {
    clinic = open_clinic()
    _ = worlds.secretly_either(
      owner: clinic.admin,
      outsiders: [anonymous()],
      () => {
        clinic.check_in(1, ["Wages"])
        clinic.admin.post_call(clinic.giving(1, "Ann"))
      },
      () => {
        clinic.check_in(1, ["Pension"])
        clinic.admin.post_call(clinic.giving(1, "Bo"))
      },
    )

    // A visitor can also accept an invitation, which the test can't do by itself.
    _ = joined("Cy")
  })
}
