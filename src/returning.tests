// A client leaves before their return is done, and their number is checked in again.
import tasks
import test_tabs { BrowserTab, css }
import server/saved_state
import server/scenarios { checkpoint, kill, start, wait }
import ./helpers/accounts { joined }
import ./helpers/clinic { Clinic, open_clinic_at_ten, open_small_clinic, set_clock }
import ./helpers/screens { on_card }
import ./main { play }

with scenarios

// Ann is given ticket 7, and its client leaves.
fn after_a_client_left() -> Clinic {
  clinic = open_small_clinic()
  clinic.check_in(7, ["Wages"])
  clinic.give(7, "Ann")
  clinic.withdraw(7)
  clinic
}

fn desk_checking_in(clinic: Clinic, ticket: Int, topic: Str) -> BrowserTab {
  tab = clinic.admin.open_tab("/")
  tab.click("Check in a ticket")
  tab.type("Ticket number", "{ticket}")
  for control in [topic, "Check in"] { tab.click(control) }
  tab
}

test "a returning client's first preparer doesn't review their return" with test_tabs {
  play(() => {
    clinic = after_a_client_left()
    wait(1h)
    tab = desk_checking_in(clinic, 7, "Wages")
    expect clinic.board().cards.is_empty()
    expect tab.texts(css(".question .badge")) == ["Wages"]
    expect tab.has_text(css(".question"), "taken off the board on Mar 1, 2027, 9:00")

    tab.click("Same client")
    expect on_card(tab, 7, ".note").has("Ann helped prepare") and tab.count(css("dialog")) == 0
    tab.visit("/returns")
    expect tab.count(css("tbody tr")) == 1

    clinic.prepare(7, "Bo")
    expect clinic.card(7).suggestion?.name == "Cy"
    expect clinic.give(7, "Ann") fails e and e.message.ends_with("They helped prepare it.")
  })
}

test "the same client keeps their topics and gains those ticked, and a different one starts afresh"
    with test_tabs {
  play(() => {
    clinic = after_a_client_left()
    clinic.check_in(3, ["Wages"])
    wait(1h)
    (choice, topics, preparers, returns): (Text, List<Text>, List<Text>, Int) = each(
      ("Same client", ["Wages", "Pension"], ["Ann"], 2),
      ("Different client", ["Pension"], [], 3),
    )
    tab = desk_checking_in(clinic, 7, "Pension")
    tab.click(choice)
    expect tab.texts(css(".phase-waiting h3")) == ["Ticket 3", "Ticket 7"]
    expect clinic.card(7).topics == topics and clinic.card(7).preparers == preparers

    tab.click("Check in a ticket")
    expect tab.value("Ticket number") == "" and not tab.is_checked("Pension")
    tab.visit("/returns")
    expect tab.count(css("tbody tr")) == returns
  })
}

test "Enter doesn't choose for the desk, and another number isn't asked about" with test_tabs {
  play(() => {
    clinic = after_a_client_left()
    tab = desk_checking_in(clinic, 7, "Wages")
    tab.press_in("Ticket number", "enter")
    expect tab.is_visible("Same client") and tab.count(css(".ticket")) == 0

    tab.type("Ticket number", "17")
    expect not tab.is_visible("Same client")
    tab.click("Check in")
    expect clinic.card(17).preparers.is_empty()
  })
}

test "neither choice is saved if the return was reopened meanwhile" with test_tabs {
  play(() => {
    clinic = after_a_client_left()
    tab = desk_checking_in(clinic, 7, "Pension")
    joined("Bo").send(Server.work.reopen(Seen.of(clinic.question(7).version), 8))
    wait(15s)
    cards = clinic.board().cards

    tab.click(each("Same client", "Different client"))
    expect tab.has_text(css("dialog"), "That return is already back on the board, as ticket 8.")
    expect clinic.board().cards == cards
  })
}

test "the desk is asked again if the number has come and gone meanwhile" with test_tabs {
  play(() => {
    clinic = after_a_client_left()
    tab = desk_checking_in(clinic, 7, "Wages")
    client = each(Client.same, :different)
    _ = clinic.admin.send(clinic.answering(clinic.question(7), client, ["Wages", "Rental"]))
    clinic.train("Bo", ["Wages", "Rental"])
    clinic.give(7, "Bo")
    clinic.withdraw(7)

    tab.click(each("Same client", "Different client"))
    expect tab.has_text(css("dialog"), "Press Check in to take another look.")
    tab.click("Check in")
    expect tab.texts(css(".question .badge")) == ["Wages", "Rental"]
    tab.click("Same client")
    expect clinic.card(7).preparers.has("Bo")
  })
}

fn wait_until(time: Moment) { wait(Duration.from_ms(time.ms() - checkpoint().at)) }

test "the desk is asked for less than 12 hours, even after a restart" {
  play(() => {
    clinic = after_a_client_left()
    left_at = clinic.question(7).taken_off
    if each(false, true) {
      kill()
      start([])
    }

    wait_until(left_at + 11h + 59m)
    expect clinic.check_in(7, ["Wages"]) fails e and e.code == "may_be_back"
    wait_until(left_at + 12h)
    clinic.check_in(7, ["Wages"])
    expect clinic.card(7).preparers.is_empty()
  })
}

// A scene's requests take time, so it can't hit the very moment.
test "a client who left exactly 12 hours ago isn't asked about" {
  var db = state.sample_state()
  stamp = Stamp { at: Moment.epoch(), by: "ann" }
  started = Return("1", 7, ["wages"], stamp).given_to("ann", stamp)
  db.save_return(started.moved(:withdrawn, :withdrawn, stamp))

  viewer = db.actor(saved_state.fake_tx("ann", stamp.at))
  expect return_to_ask_about(db, viewer, 7, stamp.at + 12h - 1ms) is not none
  expect return_to_ask_about(db, viewer, 7, stamp.at + 12h) is none
}

test "the desk isn't asked if the number's last return was never started, or was approved" {
  play(() => {
    clinic = after_a_client_left()
    clinic.answer(clinic.question(7), :different)
    if each(false, true) {
      clinic.withdraw(7)
    } else {
      clinic.prepare(7, "Ann")
      clinic.review(7, "Bo")
    }

    clinic.check_in(7, ["Wages"])
    expect clinic.card(7).preparers.is_empty()
  })
}

test "of two desks that answer at once, one is refused" {
  play(() => {
    clinic = after_a_client_left()
    asked = clinic.question(7)
    tries = [
      (joined("Bo"), clinic.answering(asked, :same)),
      (copy clinic.admin, clinic.answering(asked, each(Client.same, :different))),
    ]
    simulate(only: [], () => {
      replies = tasks.map_index(tries.size, i => tries[i].0.post_call(tries[i].1))
      expect replies.count(reply => reply.status() == 200) == 1
      expect replies.count(
        reply => reply.contains("That return is already back")
          or reply.contains("Ticket 7 is already on the board.")
      ) == 1
    })

    expect clinic.board().cards.size == 1
  })
}

// ## A couple whose tickets were combined
// They leave, and come back with any one of their numbers.

// Ann is preparing ticket 1, which is kept and combined with 2.
fn after_one_combining() -> Clinic {
  clinic = open_clinic_at_ten()
  for ticket in [1, 2] { clinic.check_in(ticket, ["Wages"]) }
  clinic.give(1, "Ann")
  clinic.combine(1, 2)
  clinic
}

test "a couple who come back with the other ticket aren't reviewed by their first preparer"
    with test_tabs {
  play(() => {
    clinic = after_one_combining()
    clinic.withdraw(1)

    tab = desk_checking_in(clinic, 2, "Wages")
    expect tab.texts(css(".ticket h3")) == []
    expect tab.has_text(css(".question"), "Is the client who had ticket 2 back?")
    expect tab.has_text(css(".question"), "It was combined into ticket 1.")

    if each(true, false) {
      tab.click("Same client")
      expect tab.texts(css(".phase-waiting h3")) == ["Ticket 1"]
      clinic.prepare(1, "Bo")
      expect clinic.card(1).suggestion?.name == "Cy"
      expect clinic.give(1, "Ann") fails e and e.message.ends_with("They helped prepare it.")
    } else {
      tab.click("Different client")
      expect tab.texts(css(".ticket h3")) == ["Ticket 2"] and clinic.card(2).preparers.is_empty()
    }
  })
}

// Ticket 3 is combined into 2, and 2 into 1.
fn after_two_combinings(is_started: Bool = true) -> Clinic {
  clinic = open_clinic_at_ten()
  for ticket in [1, 2, 3] { clinic.check_in(ticket, ["Wages"]) }
  if is_started { clinic.give(3, "Ann") }
  clinic.combine(2, 3)
  clinic.combine(1, 2)
  clinic
}

test "a return is found through further combinings, and takes the typed number if its own is in use" {
  play(() => {
    clinic = after_two_combinings()
    id = copy clinic.card(1).version.id
    clinic.withdraw(1)
    if each(false, true) {
      kill()
      start([])
    }

    is_in_use = each(false, true)
    if is_in_use { clinic.answer(clinic.question(1), :different) }
    asked = clinic.question(3)
    expect asked.typed == 3 and asked.ticket == 1

    clinic.answer(asked, :same)
    card = clinic.card(if is_in_use { 3 } else { 1 })
    expect card.version.id == id and card.preparers == ["Ann"]
    expect clinic.board().cards.size == (if is_in_use { 2 } else { 1 })
  })
}

type Unasked = left_long_ago | has_not_left | was_not_started | was_approved

test "a combined ticket isn't asked about unless its return was started, and has just been left" {
  play(() => {
    reason = Unasked.all[each(0..Unasked.all.size)]
    clinic = after_two_combinings(is_started: reason is not :was_not_started)
    match reason {
      :left_long_ago => {
        clinic.withdraw(1)
        set_clock("21:59")
        expect clinic.question(3).ticket == 1
        set_clock("22:00")
      }
      :has_not_left => {}
      :was_not_started => clinic.withdraw(1)
      :was_approved => {
        clinic.prepare(1, "Bo")
        clinic.review(1, "Cy")
      }
    }

    clinic.check_in(3, ["Wages"])
    expect clinic.card(3).preparers.is_empty()
  })
}

test "a couple who are asked about at two desks get their return back once" {
  play(() => {
    clinic = after_two_combinings()
    clinic.withdraw(1)
    (first, second) = (clinic.question(2), clinic.question(3))
    clinic.answer(first, :same)
    expect clinic.answer(second, each(Client.same, :different)) fails e
      and e.message == "That return is already back on the board, as ticket 1."
  })
}

test "a couple aren't recognized by a number that another client has closed since" {
  play(() => {
    clinic = after_one_combining()
    clinic.check_in(2, ["Wages"])
    clinic.withdraw(2)
    clinic.withdraw(1)
    clinic.check_in(2, ["Wages"])
    expect clinic.card(2).preparers.is_empty() and clinic.question(1).ticket == 1
  })
}

test "a couple whose return was renumbered are recognized by the combined number, not the old one"
    with test_tabs {
  play(() => {
    clinic = after_one_combining()
    _ = clinic.admin.send(clinic.renumbering(1, 5))
    clinic.withdraw(5)
    expect clinic.admin.send(Server.intake.earlier(1)) is none

    tab = desk_checking_in(clinic, 2, "Wages")
    expect tab.has_text(css(".question"), "Is the client who had ticket 2 back?")
    expect tab.has_text(css(".question"), "It was combined into ticket 5.")
    tab.click("Same client")
    expect clinic.queue() == [5] and clinic.card(5).preparers == ["Ann"]
    tab.visit("/returns?filter=phase:combined")
    expect tab.texts(css("tbody a")) == ["Ticket 2", "Combined into ticket 1"]

    clinic.check_in(1, ["Wages"])
    expect clinic.card(1).preparers.is_empty()
  })
}

// This doesn't go by the rule for when the desk is asked. The desk just answers truthfully if it
// is.
test "however tickets were combined, and whichever comes back, their preparer can't review" (
  combinings: [(u8, u8); 3],
  started: u8,
  shown_at_the_desk: [u8; 2],
) {
  set_time_limit(2m)
  play(() => {
    clinic = open_clinic_at_ten()
    var open: List<Int> = [1, 2, 3, 4]
    for ticket in open { clinic.check_in(ticket, ["Wages"]) }
    clinic.give(1 + started % 4, "Ann")
    for (kept, other) in combinings {
      closed = open.remove(other % open.size)
      clinic.combine(open[kept % open.size], closed)
    }

    for shown in shown_at_the_desk {
      clinic.withdraw(open[0])
      slip = clinic.slip(1 + shown % 4, ["Wages"])
      _ = clinic.admin.send(Server.intake.check_in(slip)) catch e {
        asked = clinic.admin.send(Server.intake.earlier(slip.ticket)) else fail e
        clinic.answer(asked, :same)
      }

      open = clinic.queue()
      clinic.prepare(open[0], "Bo")
      expect clinic.give(open[0], "Ann") fails e and e.message.ends_with("They helped prepare it.")
    }
  })
}
