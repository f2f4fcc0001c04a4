// Combining two tickets, as the server does it.
import calls { Seen }
import tasks
import server/scenarios { anonymous, kill, start }
import ./helpers/accounts { joined }
import ./helpers/clinic { open_clinic, open_clinic_at_ten, set_clock }
import ./intake
import ./main { play }
import ./topics
import ./waiting_room
import ./work

with scenarios

// ## The kept return

test "the kept return gains the other's topics and the earlier place, even after a restart" {
  play(() => {
    // With the clock standing still, all three arrive in the same millisecond.
    (clinic, times) = (open_clinic_at_ten(), each(["10:00", "10:00"], ["10:01", "10:02"]))
    clinic.check_in(1, ["Wages"])
    set_clock(times[0])
    clinic.check_in(2, ["Wages"])
    set_clock(times[1])
    clinic.check_in(3, ["Pension"])
    clinic.combine(3, 1)

    if each(false, true) {
      kill()
      start([])
    }

    expect clinic.queue() == [3, 2] and clinic.card(3).topics == ["Wages", "Pension"]
    expect clinic.card(3).suggestion?.name == "Bo" and clinic.card(2).suggestion?.name == "Ann"
    expect anonymous().send(Server.waiting_room.tickets()).map(it => it.ticket) == [3, 2]
    expect clinic.history(3)[1..] == ["Combined with ticket 1", "Added Wages"]
  })
}

test "a place is kept if it's the earlier, is passed on, and is lost by reopening" {
  play(() => {
    clinic = open_clinic_at_ten()
    for ticket in 1..=5 { clinic.check_in(ticket, ["Wages"]) }
    clinic.combine(1, 3)
    expect clinic.queue() == [1, 2, 4, 5]
    clinic.combine(4, 1)
    clinic.combine(5, 4)
    expect clinic.queue() == [5, 2]

    id = clinic.card(5).version.id
    clinic.withdraw(5)
    clinic.admin.send(Server.work.reopen(Seen.of(clinic.details(id).card.version), 5))
    expect clinic.queue() == [2, 5]
  })
}

test "a return that's being prepared stays so, and may have to change hands" {
  play(() => {
    (clinic, topic) = (open_clinic_at_ten(), Text(each("Wages", "Pension")))
    clinic.check_in(1, ["Wages"])
    clinic.give(1, "Ann")
    clinic.check_in(2, [topic])
    clinic.combine(1, 2)

    card = clinic.card(1)
    expect card.phase is :preparing and card.holder?.name == "Ann"
    if topic == "Wages" {
      expect not card.must_change_hands and card.suggestion is none
    } else {
      expect card.must_change_hands and card.suggestion?.name == "Bo" and card.reviewers == ["Cy"]
    }
  })
}

test "a return that's been prepared goes back, even if it gains no topic" {
  play(() => {
    (clinic, is_ann_here) = (open_clinic_at_ten(), each(true, false))
    clinic.check_in(1, ["Wages"])
    clinic.prepare(1, "Ann")
    if each(true, false) { clinic.give(1, "Bo") }
    if not is_ann_here { clinic.set_duty("Ann", :off) }
    clinic.check_in(2, ["Wages"])
    clinic.combine(1, 2)

    card = clinic.card(1)
    if is_ann_here {
      expect card.phase is :preparing and card.holder?.name == "Ann"
      expect clinic.history(1).reversed()[..3]
        == ["Ann began preparing", "Sent back for more work", "Combined with ticket 2"]
      clinic.check_in(3, ["Wages"])
      expect clinic.card(3).suggestion?.name == "Bo"
    } else {
      expect card.phase is :waiting and card.suggestion?.name == "Bo"
    }
  })
}

test "it goes back to its own last preparer, even if they or someone else had the other" {
  play(() => {
    clinic = open_clinic_at_ten()
    for ticket in [1, 2] { clinic.check_in(ticket, ["Wages"]) }
    clinic.prepare(1, "Ann")
    clinic.give(2, each("Ann", "Bo"))
    clinic.combine(1, 2)
    expect clinic.card(1).holder?.name == "Ann"
  })
}

test "whoever helped prepare the other is free, and can't review the kept return" {
  play(() => {
    clinic = open_clinic_at_ten()
    for ticket in [1, 2, 3] { clinic.check_in(ticket, ["Wages"]) }
    clinic.give(1, "Ann")
    clinic.give(2, "Bo")
    clinic.combine(1, 2)
    expect clinic.card(1).preparers == ["Bo", "Ann"] and clinic.card(1).reviewers == ["Cy"]
    expect clinic.card(3).suggestion?.name == "Bo"

    clinic.admin.send(Server.work.finish(clinic.seen(1)))
    expect clinic.card(1).suggestion?.name == "Cy"
    expect clinic.give(1, "Bo") fails e and e.message.ends_with("They helped prepare it.")
  })
}

test "a topic that's been retired isn't lost" {
  play(() => {
    clinic = open_clinic_at_ten()
    clinic.check_in(1, ["Rental"])
    id = clinic.card(1).version.id
    clinic.withdraw(1)
    clinic.admin.send(Server.topics.set_retired(clinic.topic_ids(["Rental"])[0], true))
    clinic.admin.send(Server.work.reopen(Seen.of(clinic.details(id).card.version), 1))
    clinic.check_in(2, ["Wages"])
    clinic.combine(2, 1)
    expect clinic.card(2).topics == ["Wages", "Rental"]
  })
}

// ## The other

test "the other is closed for good, isn't done, and its number is free with no question" {
  play(() => {
    (clinic, wages) = (open_clinic_at_ten(), Text("Wages"))
    slip = clinic.slip(1, [wages])

    // The desk would ask about this earlier ticket 1, if it were still the last to be closed.
    clinic.check_in(1, [wages])
    clinic.give(1, "Ann")
    clinic.withdraw(1)
    id = clinic.admin.send(clinic.answering(clinic.question(1), :different))

    clinic.prepare(1, "Ann")
    clinic.check_in(3, [wages])
    clinic.combine(3, 1)
    other = clinic.details(id)
    expect other.card.phase is :combined and other.history.last()?.text == "Combined into ticket 3"
    expect clinic.board().lately_done.is_empty()

    (seen, reason) = (Seen.of(other.card.version), "That return was combined into ticket 3.")
    expect clinic.admin.send(Server.work.reopen(seen, 9)) fails e and e.message == reason
    expect clinic.admin.send(Server.intake.check_in_again(seen, :same, slip)) fails e
      and e.message == reason

    expect clinic.admin.send(Server.intake.check_in(slip)) != id
    expect clinic.card(1).preparers.is_empty() and clinic.details(id) == other
  })
}

// ## Refusals

test "a refusal changes neither return" {
  play(() => {
    (clinic, ann) = (open_clinic_at_ten(), joined("Ann"))
    for ticket in [1, 2, 3, 4, 5] { clinic.check_in(ticket, ["Wages"]) }
    ids = [1, 2, 3, 4, 5].map(ticket => clinic.card(ticket).version.id)
    stale = clinic.seen(2)
    _ = clinic.admin.send(clinic.amending(2, ["Wages", "Pension"]))
    clinic.withdraw(3)
    clinic.prepare(4, "Ann")
    clinic.review(4, "Bo")
    clinic.combine(2, 5)
    before = ids.map(id => clinic.details(id))

    expect ann.send(clinic.combining(1, 2)) fails e and e.kind is :forbidden
    (one, closed) = (clinic.seen(1), Text("That return is already closed."))
    for (seen, reason) in [
      (one, Text("A ticket can't be combined with itself.")),
      (stale, "Someone has just changed ticket 2. Take another look."),
      (Seen.of(before[2].card.version), closed),
      (Seen.of(before[3].card.version), closed),
      (Seen.of(before[4].card.version), closed),
    ] {
      for call in [Server.combining.combine(one, seen), Server.combining.combine(seen, one)] {
        expect clinic.admin.send(call) fails e and e.message == reason
      }
    }

    expect ids.map(id => clinic.details(id)) == before
  })
}

test "a coordinator can't send their own work back by combining, unless it gains a topic" {
  play(() => {
    (clinic, fay) = (open_clinic_at_ten(), joined("Fay", :coordinator))
    clinic.train("Admin", ["Wages"])
    clinic.set_duty("Admin", :working)
    for ticket in [1, 2] { clinic.check_in(ticket, ["Wages"]) }
    clinic.check_in(3, ["Pension"])
    clinic.prepare(1, "Admin")
    if each(true, false) { clinic.give(1, "Bo") }
    expect clinic.combine(1, 2) fails e and e.message.starts_with("You helped prepare ticket 1")
    expect clinic.queue() == [1, 2, 3] and clinic.card(1).phase.is_prepared

    (client, kept, other) =
      each((copy clinic.admin, 1, 3), (copy clinic.admin, 2, 1), (copy fay, 1, 2))
    client.send(clinic.combining(kept, other))
    expect not clinic.card(kept).phase.is_prepared and clinic.card(kept).preparers == ["Admin"]
  })
}

// ## Races and crashes

test "of two coordinators who combine with one ticket at once, one is refused" {
  play(() => {
    (clinic, fay) = (open_clinic_at_ten(), joined("Fay", :coordinator))
    for (ticket, topic) in [(1, "Wages"), (2, "Pension"), (3, "Rental")] {
      clinic.check_in(ticket, [topic])
    }

    (kept, other) = each((2, 1), (3, 2), (1, 3))
    tries = [(copy clinic.admin, clinic.combining(1, 2)), (fay, clinic.combining(kept, other))]
    simulate(only: [], () => {
      replies = tasks.map_index(tries.size, i => tries[i].0.post_call(tries[i].1))
      expect replies.count(reply => reply.status() == 200) == 1
      expect replies.count(reply => reply.contains("Someone has just changed ticket")) == 1
    })

    expect clinic.queue().size == 2 and clinic.queue().sum(it => clinic.card(it).topics.size) == 3
  })
}

test "a crash leaves both returns changed or neither, and the call can be sent again" {
  play(() => {
    clinic = open_clinic()  // With its clock stopped, the store wouldn't try a full disk again.
    clinic.check_in(1, ["Wages"])
    clinic.check_in(2, ["Pension"])
    (same_caller, call) =
      (clinic.admin.with_header("idempotency-key", "once"), clinic.combining(1, 2))
    _ = simulate(() => same_caller.post_call(call))
    expect (clinic.queue() == [1]) == (clinic.card(1).topics == ["Wages", "Pension"])
    same_caller.send(call)
    expect clinic.queue() == [1] and clinic.history(1).size == 3
  })
}
