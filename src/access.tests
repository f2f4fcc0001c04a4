import calls { Seen }
import server/access_test { Customer }
import server/scenarios { anonymous }
import server/two_worlds
import ./cards { Version }
import ./helpers/accounts { account_id, joined, signed_in }
import ./helpers/clinic { Clinic, open_clinic }
import ./intake { Slip }
import ./main { play }
import ./people
import ./shifts
import ./topics
import ./work

// This fails if a volunteer can use what's only for coordinators. It finds each export by itself.
// The whole clinic works on the same returns, so those routes are listed as shared.
test "each route keeps users apart" with scenarios {
  set_time_limit(5m)
  access_test.run(play, set_up_users, [
    :shared("/_calls/board/*"),
    :shared("/_calls/details/show"),
    :shared("/_calls/intake/*"),
    :shared("/_calls/logbook/list"),
    :shared("/_calls/reset/*"),
    :shared("/_calls/roster/list"),
    :shared("/_calls/shifts/lengths"),
    :shared("/_calls/topics/list"),
    :shared("/_calls/waiting_room/tickets"),
    :shared("/_calls/work/*"),
  ])
}

// The test above lets a `:shared` route send anything. This one plays a scene twice, changing only
// a secret, and fails if any route then sends an outsider something different.
test "only a coordinator can tell what a volunteer's email address is" with scenarios {
  set_time_limit(5m)
  two_worlds.run(play, worlds => {
    (clinic, bo) = (open_clinic(), joined("Bo"))
    admin = clinic.admin
    _ = worlds.secretly_either(
      owner: admin,
      outsiders: [bo, anonymous()],
      () => admin.post_call(Server.people.invite("Ann", "ann@example.com", :volunteer)),
      () => admin.post_call(Server.people.invite("Ann", "amy@example.com", :volunteer)),
    )

    // The test can't work out the arguments for these writes by itself.
    id = bo.send(Server.intake.check_in(clinic.slip(1, ["Wages"])))
    bo.send(Server.work.withdraw(Seen.of(Version { id, revision: 1 })))
    bo.send(Server.work.reopen(Seen.of(Version { id, revision: 2 }), 1))
    _ = bo.send(clinic.amending(1, ["Pension"]))
    admin.send(clinic.leaving("Bo", none))
    clinic.give(1, "Bo")
    bo.send(Server.work.finish(clinic.seen(1)))
    clinic.check_in(2, ["Wages"])
    clinic.prepare(2, "Ann")
    clinic.give(2, "Bo")
    bo.send(Server.work.send_back(clinic.seen(2)))
    admin.send(Server.work.finish(clinic.seen(2)))
    bo.send(clinic.giving_anyway(2, "Bo"))
    bo.send(Server.work.approve(clinic.seen(2)))
    clinic.give(1, "Cy")
    clinic.withdraw(1)
    earlier = bo.send(Server.intake.earlier(1)) else never
    _ = bo.send(Server.intake.check_in_again(Seen.of(earlier.version), :same, Slip { ticket: 1 }))
    clinic.check_in(3, ["Wages"])
    clinic.combine(1, 3)
    clinic.end_day()
  })
}

// List what a lower role may use after `except`, so that a route that's added later is refused too.
const only_for_admins = """
  /_calls/people/* except /_calls/people/list /_calls/people/invite /_calls/people/withdraw
  /_calls/people/set_disabled
  """

// This is called for each of two users, on one server. If the test can't make an export work, it
// prints a line to add here, and a release waits for that.
fn set_up_users(name: Str) -> Customer {
  (user, signed_out, admin) = (joined(name), joined("old-{name}"), signed_in("admin"))
  expect signed_out.post("/_calls/sign_out", "").status() == 204
  (clerk, leaver) = (joined("clerk-{name}", :coordinator), joined("left-{name}", :coordinator))
  leaver_id = account_id(admin, "left-{name}")
  former = joined("former-{name}", :coordinator)
  clinic = Clinic { admin }
  admin.send(Server.topics.add(name))
  clinic.train(name, [name])
  clinic.set_duty(name, :working)
  clinic.add_volunteer("helper-{name}", [name])
  clinic.check_in(name.size, [name])
  user.send(Server.shifts.set_break(clinic.id(name), true))
  clinic.end_day()
  Customer {
    people: [user],
    staff: [copy admin, copy clerk],  // They may see every user's data.
    staff_only: [
      "/_calls/combining/*",
      "/_calls/people/*",
      "/_calls/roster/* except /_calls/roster/list",
      "/_calls/shifts/* except /_calls/shifts/set_break /_calls/shifts/lengths",
      "/_calls/topics/* except /_calls/topics/list",
    ],
    refused: [(signed_out, "/_calls/account/my_name"), (clerk, only_for_admins)],
    leavers: [
      (leaver, admin.new_call(Server.people.set_disabled(leaver_id, true))),
      (former, admin.new_call(Server.shifts.set_duty(clinic.id("former-{name}"), :former))),
    ],
  }
}
