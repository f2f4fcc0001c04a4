import tasks
import server/scenarios { anonymous, kill, start, wait }
import ./helpers/accounts { account_id, joined }
import ./helpers/clinic { Clinic, board_for, open_clinic }
import ./main { play }
import ./people

with scenarios

test "two volunteers prepare and review a return between them" {
  play(() => {
    (clinic, ann, bo) = (open_clinic(), joined("Ann"), joined("Bo"))
    clinic.check_in(1, ["Wages"])
    ann.send(clinic.giving(1, "Ann"))
    ann.send(Server.work.finish(clinic.seen(1)))
    expect clinic.card(1).suggestion?.name == "Bo"
    bo.send(clinic.giving(1, "Bo"))
    bo.send(Server.work.approve(clinic.seen(1)))
    shown = board_for(ann)
    expect shown.cards.is_empty() and shown.lately_done.size == 1
  })
}

test "nobody reviews a return they helped prepare, even after a handover and a restart" {
  play(() => {
    clinic = open_clinic()
    clinic.check_in(1, ["Wages"])
    clinic.give(1, "Ann")
    clinic.prepare(1, "Bo")
    kill()
    start([])
    expect clinic.card(1).suggestion?.name == "Cy"
    for name in ["Ann", "Bo"] {
      expect clinic.give(1, name) fails e
        and e.message == "{name} can't take ticket 1. They helped prepare it."
    }
  })
}

test "a coordinator who helped prepare a return can't record someone else's review of it" {
  play(() => {
    clinic = open_clinic()
    clinic.train("Admin", ["Wages"])
    clinic.set_duty("Admin", :working)
    clinic.check_in(1, ["Wages"])
    clinic.prepare(1, "Admin")
    clinic.give(1, "Bo")
    expect not clinic.card(1).may.has(:judge)
    for call in [Server.work.approve(clinic.seen(1)), Server.work.send_back(clinic.seen(1))] {
      expect clinic.admin.send(call) fails e and e.message.starts_with("You helped prepare")
    }
  })
}

test "not even a coordinator can give a return to someone who may not take it" {
  play(() => {
    clinic = open_clinic()
    clinic.check_in(1, ["Business"])
    for ticket in [2, 3] { clinic.check_in(ticket, ["Wages"]) }
    clinic.give(2, "Bo")
    clinic.set_duty("Ann", :on_break)
    for (ticket, name, reason) in [
      (1, "Ann", "They aren't trained in all of its topics."),
      (1, "Cy", "That would leave nobody on duty to review it."),
      (1, "Di", "They're off duty."),
      (3, "Bo", "They already have a return."),
      (3, "Ann", "They're on a break."),
    ] {
      expect clinic.give(ticket, name) fails e
        and e.message == "{name} can't take ticket {ticket}. {reason}"
    }
  })
}

test "a return that's put back keeps its last reviewer" {
  play(() => {
    clinic = open_clinic()
    clinic.check_in(1, ["Pension"])
    clinic.give(1, "Cy")
    clinic.admin.send(Server.work.put_back(clinic.seen(1)))
    expect clinic.card(1).suggestion?.name == "Cy"
    expect clinic.give(1, "Bo") fails e and e.message.ends_with("nobody on duty to review it.")
  })
}

test "a return that's sent back goes to its last preparer, or to the queue if they're busy" {
  play(() => {
    (clinic, is_busy) = (open_clinic(), each(false, true))
    for ticket in [1, 2] { clinic.check_in(ticket, ["Wages"]) }
    for name in ["Bo", "Ann"] { clinic.give(1, name) }
    clinic.prepare(1, "Bo")
    if is_busy { clinic.give(2, "Bo") }
    clinic.give(1, "Cy")
    clinic.admin.send(Server.work.send_back(clinic.seen(1)))
    card = clinic.card(1)
    expect card.preparers == ["Ann", "Bo"]
    if is_busy {
      expect card.phase is :waiting
    } else {
      expect card.phase is :preparing and card.holder?.name == "Bo"
    }
  })
}

test "of two equals, the one who has rested longer is next" {
  play(() => {
    clinic = open_clinic()
    clinic.train("Bo", ["Wages"])
    clinic.check_in(9, ["Wages"])
    for (ticket, name, next) in [(1, "Ann", "Bo"), (2, "Bo", "Ann")] {
      wait(1m)
      clinic.check_in(ticket, ["Wages"])
      clinic.prepare(ticket, name)
      expect clinic.card(9).suggestion?.name == next
    }
  })
}

type Parting =
  | moves_on
  | is_put_back
  | is_handed_over
  | client_leaves
  | goes_home
  | is_disabled
  | day_ends
  | is_sent_back
  | gains_a_topic

// Ann is before Bo on the roster, and took her return before he finished his. So she'd be next,
// unless her rest is counted from when she parts with it.
test "a rest begins when a return leaves someone's hands, whichever way it leaves" {
  set_time_limit(2m)
  play(() => {
    (clinic, parting) = (open_clinic(), Parting.all[each(0..Parting.all.size)])
    is_review = parting is :is_sent_back | :gains_a_topic or each(false, true)
    clinic.train("Bo", ["Wages"])
    for ticket in [9, 1, 2] { clinic.check_in(ticket, ["Wages"]) }
    if is_review { clinic.prepare(1, "Cy") }
    clinic.give(1, "Ann")
    wait(1s)
    clinic.prepare(2, "Bo")
    wait(1s)

    part_ann_from_ticket_1(clinic, parting, is_review)
    for name in ["Ann", "Bo"] { clinic.set_duty(name, :working) }
    expect clinic.card(9).suggestion?.name == "Bo"
    clinic.give(9, "Ann")  // She wasn't passed over for being busy.
  })
}

fn part_ann_from_ticket_1(clinic: Clinic, parting: Parting, is_review: Bool) {
  (admin, seen) = (clinic.admin, clinic.seen(1))
  match parting {
    :moves_on if is_review => admin.send(Server.work.approve(seen))
    :moves_on => admin.send(Server.work.finish(seen))
    :is_put_back => admin.send(Server.work.put_back(seen))
    :is_handed_over => {
      clinic.set_duty("Di", :working)
      clinic.give(1, "Di")
    }
    :client_leaves => admin.send(Server.work.withdraw(seen))
    :goes_home => clinic.set_duty("Ann", :off)
    :is_disabled => {
      _ = joined("Ann")
      admin.send(Server.people.set_disabled(account_id(admin, "Ann"), true))
    }
    :day_ends => clinic.end_day()
    :is_sent_back => admin.send(Server.work.send_back(seen))
    :gains_a_topic => _ = admin.send(clinic.amending(1, ["Wages", "Pension"]))
  }
}

test "no step can be skipped, and a closed return can't be given out" {
  play(() => {
    clinic = open_clinic()
    clinic.check_in(1, ["Wages"])
    expect clinic.admin.send(Server.work.finish(clinic.seen(1))) fails e and e.kind is :invalid
    clinic.prepare(1, "Ann")
    expect clinic.admin.send(Server.work.approve(clinic.seen(1))) fails e and e.kind is :invalid

    last = clinic.card(1).version
    clinic.admin.send(Server.work.withdraw(Seen.of(last)))
    closed = Seen.of(Version { ..last, revision: last.revision + 1 })
    expect clinic.admin.send(Server.work.give(closed, clinic.id("Bo"))) fails e
      and e.message == "That return is already closed."
  })
}

test "a volunteer can't touch someone else's return or give one out, and nor can a visitor" {
  play(() => {
    (clinic, bo) = (open_clinic(), joined("Bo"))
    clinic.check_in(1, ["Wages"])
    expect bo.send(clinic.giving(1, "Ann")) fails e and e.kind is :forbidden
    clinic.give(1, "Ann")
    expect board_for(bo).cards[0].may.is_empty()
    seen = clinic.seen(1)
    for call in [
      clinic.giving(1, "Bo"),
      Server.work.finish(seen),
      Server.work.approve(seen),
      Server.work.send_back(seen),
      Server.work.put_back(seen),
      Server.work.withdraw(seen),
    ] {
      expect bo.send(call) fails e and e.kind is :forbidden
      expect anonymous().send(call) fails e and e.kind is :signed_out
    }
  })
}

// ## Several people at once

test "of three volunteers who reach for one ticket, one gets it" {
  play(() => {
    (clinic, names) = (open_clinic(), ["Ann", "Bo", "Cy"])
    clinic.check_in(1, ["Wages"])
    tries = names.map(name => (joined(name), clinic.giving(1, name)))
    simulate(only: [], () => {
      replies = tasks.map_index(tries.size, i => tries[i].0.post_call(tries[i].1))
      expect replies.count(reply => reply.status() == 200) == 1
      expect replies.count(reply => reply.contains("Someone has just changed ticket 1")) == 2
    })

    expect clinic.card(1).preparers.size == 1
  })
}

test "a volunteer who is given a return as they take another ends up with one" {
  play(() => {
    (clinic, ann) = (open_clinic(), joined("Ann"))
    for ticket in [1, 2] { clinic.check_in(ticket, ["Wages"]) }
    tries = [(ann, clinic.giving(1, "Ann")), (copy clinic.admin, clinic.giving(2, "Ann"))]
    simulate(only: [], () => {
      replies = tasks.map_index(tries.size, i => tries[i].0.post_call(tries[i].1))
      expect replies.count(reply => reply.contains("They already have a return.")) == 1
    })

    expect [1, 2].count(ticket => clinic.card(ticket).phase is :preparing) == 1
  })
}

test "a return is given once, even if the server crashes and the call is sent again" {
  play(() => {
    clinic = open_clinic()
    clinic.check_in(1, ["Wages"])
    (same_caller, call) =
      (clinic.admin.with_header("idempotency-key", "once"), clinic.giving(1, "Ann"))
    _ = simulate(() => same_caller.post_call(call))
    same_caller.send(call)
    expect clinic.card(1).holder?.name == "Ann" and clinic.card(1).version.revision == 2
  })
}
