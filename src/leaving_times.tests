// Setting when someone leaves, and who sees it.
import tasks
import test_tabs { BrowserTab, css, open_blank_tab }
import time
import server/scenarios { anonymous, becomes_true, kill, move_clock, start, wait }
import server/two_worlds
import ./helpers/accounts { account_id, joined, sign_in_by_form, signed_in }
import ./helpers/clinic {
  board_for, open_clinic, open_clinic_at_ten, server_time, set_clock, today_at,
}
import ./main { play }
import ./people
import ./roster
import ./shifts

with scenarios

test "a volunteer can't set or clear a leaving time, even their own" {
  play(() => {
    (clinic, ann) = (open_clinic_at_ten(), joined("Ann"))
    for name in ["Ann", "Bo"] {
      expect ann.send(clinic.leaving(name, today_at("11:00"))) fails e and e.kind is :forbidden
      clinic.leaves(name, "12:00")
      expect ann.send(clinic.leaving(name, none)) fails e and e.kind is :forbidden
      expect clinic.row(name).leaving?.at == today_at("12:00")
    }
  })
}

test "a leaving time is within 12 hours, and is for someone on duty" {
  play(() => {
    clinic = open_clinic_at_ten()
    for of_day in ["09:59", "22:01"] {
      expect clinic.leaves("Ann", of_day) fails e
        and e.message == "Enter a time in the next 12 hours."
    }

    expect clinic.leaves("Admin", "11:00") fails e and e.message == "Admin isn't on duty."
    expect clinic.row("Ann").leaving is none and clinic.row("Admin").leaving is none
    clinic.leaves("Ann", "22:00")
    expect clinic.row("Ann").leaving?.at == today_at("22:00")
  })
}

test "a leaving time lasts through a break, a change of training and a restart" {
  play(() => {
    (clinic, ann) = (open_clinic_at_ten(), joined("Ann"))
    clinic.leaves("Ann", "22:00")
    for is_on_break in [true, false] {
      ann.send(Server.shifts.set_break(clinic.id("Ann"), is_on_break))
      clinic.set_duty("Ann", if is_on_break { :on_break } else { :working })
    }

    clinic.train("Ann", ["Pension"])
    kill()
    start([])
    expect clinic.row("Ann").leaving?.at == today_at("22:00")
  })
}

type WayOff = goes_home | has_left | is_disabled | day_ends

test "every way of going off duty clears a leaving time" {
  play(() => {
    (clinic, _) = (open_clinic_at_ten(), joined("Ann"))
    clinic.leaves("Ann", "22:00")
    match WayOff.all[each(0..WayOff.all.size)] {
      :goes_home => clinic.set_duty("Ann", :off)
      :has_left => clinic.set_duty("Ann", :former)
      :is_disabled =>
        clinic.admin.send(Server.people.set_disabled(account_id(clinic.admin, "Ann"), true))
      :day_ends => clinic.end_day()
    }

    clinic.set_duty("Ann", :working)
    expect clinic.row("Ann").leaving is none
  })
}

test "someone is due to leave from their leaving time on, and stays on duty" {
  play(() => {
    (clinic, bo) = (open_clinic_at_ten(), joined("Bo"))
    clinic.leaves("Ann", "10:30")
    for (of_day, is_due) in [("10:29:59", false), ("10:30", true), ("21:00", true)] {
      set_clock(of_day)
      ann = board_for(bo).on_duty.first_where(it => it.name == "Ann") else never
      expect ann.duty is :working and ann.leaving?.is_due == is_due
      expect clinic.row("Ann").leaving == ann.leaving
    }
  })
}

test "a visitor can't tell when anyone leaves" {
  set_time_limit(5m)
  two_worlds.run(play, worlds => {
    clinic = open_clinic()
    clinic.check_in(1, ["Wages"])
    _ = worlds.secretly_either(
      owner: clinic.admin,
      outsiders: [anonymous()],
      () => clinic.admin.post_call(clinic.leaving("Ann", today_at("09:30"))),
      () => clinic.admin.post_call(clinic.leaving("Ann", today_at("20:00"))),
    )

    // A visitor can also accept an invitation, which the test can't do by itself.
    _ = joined("Cy")
  })
}

test "of two coordinators who set one leaving time at once, one is told to look again" {
  play(() => {
    (clinic, fay) = (open_clinic(), joined("Fay", :coordinator))
    (clients, times) = ([copy clinic.admin, fay], [today_at("11:00"), today_at("12:00")])
    tries = times.map(at => clinic.leaving("Ann", at))
    simulate(only: [], () => {
      replies = tasks.map_index(tries.size, i => clients[i].post_call(tries[i]))
      winner = replies.find_where(reply => reply.status() == 200) else panic("neither was saved")
      expect replies[1 - winner].contains("Someone has just changed when Ann leaves")
      expect clinic.row("Ann").leaving?.at == times[winner]
    })
  })
}

// ## On the page

fn enter_time(tab: BrowserTab, menu: Str, of_day: Str) {
  for control in [menu, "Set leaving time"] { tab.click(control) }
  tab.type("Leaves at", of_day)
  tab.click("Save")
}

test "a coordinator sets, changes and clears a time, and a volunteer sees it" with test_tabs {
  play(() => {
    (address, menu) = each(("/", "Ann's duty"), ("/volunteers", "Change Ann"))
    clinic = open_clinic_at_ten()
    (desk, bo) = (clinic.admin.open_tab(address), joined("Bo").open_tab(address))
    enter_time(desk, menu, "22:00")
    expect becomes_true(15s, () => bo.texts(css(".leaving")) == ["Until 10:00 PM"])
    expect not bo.is_visible(menu)

    enter_time(desk, menu, "10:30")
    set_clock("10:30")
    expect becomes_true(1m, () => bo.texts(css(".leaving")) == ["Due to leave · 10:30 AM"])

    for control in [menu, "Set leaving time"] { desk.click(control) }
    expect desk.value("Leaves at") == "10:30"
    desk.click("Clear the time")
    expect desk.count(css("dialog")) == 0 and desk.count(css(".leaving")) == 0
    expect clinic.row("Ann").leaving is none
  })
}

test "a time that's typed is the next such time where the coordinator is" with test_tabs {
  play(() => {
    (zone, now, typed, meant): (Text, Text, Text, Text?) = each(
      ("UTC", "2027-03-01T10:00:00Z", "22:00", some("2027-03-01T22:00:00Z")),
      ("UTC", "2027-03-01T10:00:00Z", "22:01", none),
      ("UTC", "2027-03-01T10:00:00Z", "09:59", none),
      ("UTC", "2027-03-01T10:00:00Z", "03:00", none),
      ("Asia/Kolkata", "2027-03-01T10:00:00Z", "16:00", some("2027-03-01T10:30:00Z")),
      ("America/Chicago", "2027-03-02T05:00:00Z", "01:00", some("2027-03-02T07:00:00Z")),
      ("America/Chicago", "2027-03-02T07:00:00Z", "12:00", some("2027-03-02T18:00:00Z")),

      // The clocks go forward on the first of these nights, and back on the second.
      ("America/Chicago", "2027-03-14T04:00:00Z", "11:00", some("2027-03-14T16:00:00Z")),
      ("America/Chicago", "2027-11-07T06:45:00Z", "01:30", some("2027-11-07T07:30:00Z")),
    )
    _ = open_clinic_at_ten()
    move_clock((time.parse(now) else never) - server_time())
    tab = open_blank_tab()
    tab.set_time_zone(zone)
    tab.visit("/")
    sign_in_by_form(tab, "admin", "a-password")
    enter_time(tab, "Ann's duty", typed)
    expect tab.is_visible("Enter a time in the next 12 hours.") == (meant is none)
    row = signed_in("admin").send(Server.roster.list()).first_where(it => it.profile.name == "Ann")
    expect row?.leaving?.at == meant.map(text => time.parse(text) else never)
  })
}

test "a time isn't saved over one that was set while its dialog was open" with test_tabs {
  play(() => {
    clinic = open_clinic_at_ten()
    tab = clinic.admin.open_tab("/")
    for control in ["Ann's duty", "Set leaving time"] { tab.click(control) }
    tab.type("Leaves at", "12:00")
    clinic.leaves("Ann", "11:00")
    wait(15s)
    tab.click("Save")
    expect clinic.row("Ann").leaving?.at == today_at("11:00")
    wait(1s)
    tab.click("Save")
    expect clinic.row("Ann").leaving?.at == today_at("12:00")
  })
}
