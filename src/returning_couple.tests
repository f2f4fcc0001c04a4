// A couple whose tickets were combined leave, and come back with any one of their numbers.
import calls { Seen }
import test_tabs { css }
import server/scenarios { kill, start }
import ./helpers/clinic { Clinic, open_clinic_at_ten, set_clock }
import ./intake { Client, Earlier, Slip }
import ./main { play }

with scenarios

test "a couple who come back with the other ticket aren't reviewed by their first preparer"
    with test_tabs {
  play(() => {
    clinic = open_clinic_at_ten()
    for ticket in [1, 2] { clinic.check_in(ticket, ["Wages"]) }
    clinic.give(1, "Ann")
    clinic.combine(1, 2)
    clinic.withdraw(1)

    tab = clinic.admin.open_tab("/")
    tab.click("Check in a ticket")
    tab.type("Ticket number", "2")
    for control in ["Wages", "Check in"] { tab.click(control) }
    expect tab.texts(css(".ticket h3")) == []
    expect tab.has_text(css(".question"), "Is the client who had ticket 2 back?")
    expect tab.has_text(css(".question"), "It was combined into ticket 1.")

    if each(true, false) {
      tab.click("Same client")
      expect tab.texts(css(".phase-waiting h3")) == ["Ticket 1"]
      clinic.prepare(1, "Bo")
      expect clinic.card(1).suggestion?.name == "Cy"
      expect clinic.give(1, "Ann") fails e and e.message.ends_with("They helped prepare it.")
    } else {
      tab.click("Different client")
      expect tab.texts(css(".ticket h3")) == ["Ticket 2"] and clinic.card(2).preparers.is_empty()
    }
  })
}

// Ticket 3 is combined into 2, and 2 into 1.
fn after_two_combinings(is_started: Bool = true) -> Clinic {
  clinic = open_clinic_at_ten()
  for ticket in [1, 2, 3] { clinic.check_in(ticket, ["Wages"]) }
  if is_started { clinic.give(3, "Ann") }
  clinic.combine(2, 3)
  clinic.combine(1, 2)
  clinic
}

fn Clinic.question(self, ticket: Int) -> Earlier {
  expect @check_in(ticket, ["Wages"]) fails e and e.code == "may_be_back"
  @admin.send(Server.intake.earlier(ticket)) else panic("not asked")
}

fn Clinic.answer(self, asked: Earlier, client: Client) {
  slip = Slip { ticket: asked.typed, topics: @topic_ids(["Wages"]) }
  _ = @admin.send(Server.intake.check_in_again(Seen.of(asked.version), client, slip))
}

test "a return is found through further combinings, and takes the typed number if its own is in use" {
  play(() => {
    clinic = after_two_combinings()
    id = copy clinic.card(1).version.id
    clinic.withdraw(1)
    if each(false, true) {
      kill()
      start([])
    }

    is_in_use = each(false, true)
    if is_in_use { clinic.answer(clinic.question(1), :different) }
    asked = clinic.question(3)
    expect asked.typed == 3 and asked.ticket == 1

    clinic.answer(asked, :same)
    card = clinic.card(if is_in_use { 3 } else { 1 })
    expect card.version.id == id and card.preparers == ["Ann"]
    expect clinic.board().cards.size == (if is_in_use { 2 } else { 1 })
  })
}

type Unasked = left_long_ago | has_not_left | was_not_started | was_approved

test "a combined ticket isn't asked about unless its return was started, and has just been left" {
  play(() => {
    reason = Unasked.all[each(0..Unasked.all.size)]
    clinic = after_two_combinings(is_started: reason is not :was_not_started)
    match reason {
      :left_long_ago => {
        clinic.withdraw(1)
        set_clock("21:59")
        expect clinic.question(3).ticket == 1
        set_clock("22:00")
      }
      :has_not_left => {}
      :was_not_started => clinic.withdraw(1)
      :was_approved => {
        clinic.prepare(1, "Bo")
        clinic.review(1, "Cy")
      }
    }

    clinic.check_in(3, ["Wages"])
    expect clinic.card(3).preparers.is_empty()
  })
}

test "a couple who are asked about at two desks get their return back once" {
  play(() => {
    clinic = after_two_combinings()
    clinic.withdraw(1)
    (first, second) = (clinic.question(2), clinic.question(3))
    clinic.answer(first, :same)
    expect clinic.answer(second, each(Client.same, :different)) fails e
      and e.message == "That return is already back on the board, as ticket 1."
  })
}

// This doesn't go by the rule for when the desk is asked. The desk just answers truthfully if it
// is.
test "however tickets were combined, and whichever comes back, their preparer can't review" (
  combinings: [(u8, u8); 3],
  started: u8,
  shown_at_the_desk: [u8; 2],
) {
  set_time_limit(2m)
  play(() => {
    clinic = open_clinic_at_ten()
    var open: List<Int> = [1, 2, 3, 4]
    for ticket in open { clinic.check_in(ticket, ["Wages"]) }
    clinic.give(1 + started % 4, "Ann")
    for (kept, other) in combinings {
      closed = open.remove(other % open.size)
      clinic.combine(open[kept % open.size], closed)
    }

    for shown in shown_at_the_desk {
      clinic.withdraw(open[0])
      slip = clinic.slip(1 + shown % 4, ["Wages"])
      _ = clinic.admin.send(Server.intake.check_in(slip)) catch e {
        asked = clinic.admin.send(Server.intake.earlier(slip.ticket)) else fail e
        _ = clinic.admin.send(Server.intake.check_in_again(Seen.of(asked.version), :same, slip))
      }

      open = clinic.queue()
      clinic.prepare(open[0], "Bo")
      expect clinic.give(open[0], "Ann") fails e and e.message.ends_with("They helped prepare it.")
    }
  })
}
