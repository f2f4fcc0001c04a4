// Setting when someone leaves, and who sees it.
import tasks
import server/scenarios { anonymous, kill, start }
import server/two_worlds
import ./account { joined }
import ./board
import ./clinic { open_clinic, open_clinic_at_ten, set_clock, today_at }
import ./main { play }
import ./people { invited }
import ./shifts

with scenarios

test "a volunteer can't set or clear a leaving time, even their own" {
  play(() => {
    (clinic, ann) = (open_clinic_at_ten(), joined("Ann"))
    for name in ["Ann", "Bo"] {
      expect ann.send(clinic.leaving(name, today_at("11:00"))) fails e and e.kind is :forbidden
      clinic.leaves(name, "12:00")
      expect ann.send(clinic.leaving(name, none)) fails e and e.kind is :forbidden
      expect clinic.row(name).leaving?.at == today_at("12:00")
    }
  })
}

test "a leaving time is within 12 hours, and is for someone on duty" {
  play(() => {
    clinic = open_clinic_at_ten()
    for of_day in ["09:59", "22:01"] {
      expect clinic.leaves("Ann", of_day) fails e
        and e.message == "Enter a time in the next 12 hours."
    }

    expect clinic.leaves("Admin", "11:00") fails e and e.message == "Admin isn't on duty."
    expect clinic.row("Ann").leaving is none and clinic.row("Admin").leaving is none
    clinic.leaves("Ann", "22:00")
    expect clinic.row("Ann").leaving?.at == today_at("22:00")
  })
}

test "a leaving time lasts through a break, a change of training and a restart" {
  play(() => {
    (clinic, ann) = (open_clinic_at_ten(), joined("Ann"))
    clinic.leaves("Ann", "22:00")
    for is_on_break in [true, false] {
      ann.send(Server.shifts.set_break(clinic.id("Ann"), is_on_break))
      clinic.set_duty("Ann", if is_on_break { :on_break } else { :working })
    }

    clinic.train("Ann", ["Pension"])
    kill()
    start([])
    expect clinic.row("Ann").leaving?.at == today_at("22:00")
  })
}

type WayOff = goes_home | has_left | is_disabled | day_ends

test "every way of going off duty clears a leaving time" {
  play(() => {
    (clinic, (_, account_id)) = (open_clinic_at_ten(), invited("Ann"))
    clinic.leaves("Ann", "22:00")
    match WayOff.all[each(0..WayOff.all.size)] {
      :goes_home => clinic.set_duty("Ann", :off)
      :has_left => clinic.set_duty("Ann", :former)
      :is_disabled => clinic.admin.send(Server.people.set_disabled(account_id, true))
      :day_ends => clinic.end_day()
    }

    clinic.set_duty("Ann", :working)
    expect clinic.row("Ann").leaving is none
  })
}

test "someone is due to leave from their leaving time on, and stays on duty" {
  play(() => {
    (clinic, bo) = (open_clinic_at_ten(), joined("Bo"))
    clinic.leaves("Ann", "10:30")
    for (of_day, is_due) in [("10:29:59", false), ("10:30", true), ("21:00", true)] {
      set_clock(of_day)
      ann = bo.send(Server.board.show()).on_duty.first_where(it => it.name == "Ann") else never
      expect ann.duty is :working and ann.leaving?.is_due == is_due
      expect clinic.row("Ann").leaving == ann.leaving
    }
  })
}

test "a visitor can't tell when anyone leaves" {
  set_time_limit(5m)
  two_worlds.run(play, worlds => {
    clinic = open_clinic()
    clinic.check_in(1, ["Wages"])
    _ = worlds.secretly_either(
      owner: clinic.admin,
      outsiders: [anonymous()],
      () => clinic.admin.post_call(clinic.leaving("Ann", today_at("09:30"))),
      () => clinic.admin.post_call(clinic.leaving("Ann", today_at("20:00"))),
    )

    // A visitor can also accept an invitation, which the test can't do by itself.
    _ = joined("Cy")
  })
}

test "of two coordinators who set one leaving time at once, one is told to look again" {
  play(() => {
    (clinic, (fay, _)) = (open_clinic(), invited("Fay", :coordinator))
    (clients, times) = ([copy clinic.admin, fay], [today_at("11:00"), today_at("12:00")])
    tries = times.map(at => clinic.leaving("Ann", at))
    simulate(only: [], () => {
      replies = tasks.map_index(tries.size, i => clients[i].post_call(tries[i]))
      winner = replies.find_where(reply => reply.status() == 200) else panic("neither was saved")
      expect replies[1 - winner].contains("Someone has just changed when Ann leaves")
      expect clinic.row("Ann").leaving?.at == times[winner]
    })
  })
}
