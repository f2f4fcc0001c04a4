// A couple whose tickets were combined leave, and come back with any one of their numbers.
import calls { Seen }
import test_tabs { css }
import server/scenarios
import ./board
import ./clinic { open_clinic_at_ten }
import ./intake { Slip }
import ./main { play }

with scenarios

test "a couple who come back with the other ticket aren't reviewed by their first preparer"
    with test_tabs {
  play(() => {
    clinic = open_clinic_at_ten()
    for ticket in [1, 2] { clinic.check_in(ticket, ["Wages"]) }
    clinic.give(1, "Ann")
    clinic.combine(1, 2)
    clinic.withdraw(1)

    tab = clinic.admin.open_tab("/")
    tab.click("Check in a ticket")
    tab.type("Ticket number", "2")
    for control in ["Wages", "Check in"] { tab.click(control) }
    expect tab.texts(css(".ticket h3")) == []
    expect tab.has_text(css(".question"), "Is the client who had ticket 2 back?")
    expect tab.has_text(css(".question"), "It was combined into ticket 1.")

    if each(true, false) {
      tab.click("Same client")
      expect tab.texts(css(".phase-waiting h3")) == ["Ticket 1"]
      clinic.prepare(1, "Bo")
      expect clinic.card(1).suggestion?.name == "Cy"
      expect clinic.give(1, "Ann") fails e and e.message.ends_with("They helped prepare it.")
    } else {
      tab.click("Different client")
      expect tab.texts(css(".ticket h3")) == ["Ticket 2"] and clinic.card(2).preparers.is_empty()
    }
  })
}

// This doesn't go by the rule for when the desk is asked. The desk just answers truthfully if it
// is.
test "however tickets were combined, and whichever comes back, their preparer can't review" (
  combinings: [(u8, u8); 3],
  started: u8,
  shown_at_the_desk: [u8; 2],
) {
  set_time_limit(2m)
  play(() => {
    clinic = open_clinic_at_ten()
    var open: List<Int> = [1, 2, 3, 4]
    for ticket in open { clinic.check_in(ticket, ["Wages"]) }
    clinic.give(1 + started % 4, "Ann")
    for (kept, other) in combinings {
      closed = open.remove(other % open.size)
      clinic.combine(open[kept % open.size], closed)
    }

    for shown in shown_at_the_desk {
      clinic.withdraw(open[0])
      slip = Slip { ticket: 1 + shown % 4, topics: clinic.topic_ids(["Wages"]) }
      _ = clinic.admin.send(Server.intake.check_in(slip)) catch e {
        asked = clinic.admin.send(Server.intake.earlier(slip.ticket)) else fail e
        _ = clinic.admin.send(Server.intake.check_in_again(Seen.of(asked.version), :same, slip))
      }

      open = clinic.admin.send(Server.board.show()).cards.map(it => Int(it.ticket))
      clinic.prepare(open[0], "Bo")
      expect clinic.give(open[0], "Ann") fails e and e.message.ends_with("They helped prepare it.")
    }
  })
}
