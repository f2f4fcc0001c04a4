// A volunteer leaves the clinic for good, or comes back to it.
import tasks
import test_tabs { css }
import server/scenarios { anonymous, becomes_true, checkpoint, wait }
import ./account
import ./helpers/accounts { account_id, joined, mailed_code }
import ./helpers/clinic { board_for, open_small_clinic }
import ./main { play }
import ./people
import ./reset
import ./shifts
import ./work

with scenarios

fn can_sign_in(name: Str) -> Bool {
  anonymous().post_call(Server.account.sign_in("{name}@example.com", "a-password")).status() == 200
}

test "someone who has left is shut out until they've come back and are enabled" {
  play(() => {
    (clinic, ann, fay) = (open_small_clinic(), joined("Ann"), joined("Fay", :coordinator))
    clinic.check_in(7, ["Wages"])
    clinic.give(7, "Ann")

    fay.send(Server.shifts.set_duty(clinic.id("Ann"), :former))
    expect clinic.card(7).phase is :waiting
    expect ann.send(Server.work.withdraw(clinic.seen(7))) fails e and e.kind is :signed_out
    expect board_for(ann) fails e and e.kind is :signed_out
    expect not can_sign_in("Ann")

    enabling = Server.people.set_disabled(account_id(fay, "Ann"), false)
    expect fay.send(enabling) fails e and e.message.contains("come back")
    fay.send(Server.shifts.set_duty(clinic.id("Ann"), :off))
    expect not can_sign_in("Ann")
    fay.send(enabling)
    expect can_sign_in("Ann")
  })
}

test "the roster says first what leaving will do, and the leaver's screen then signs them out"
    with test_tabs {
  play(() => {
    (clinic, fay) = (open_small_clinic(), joined("Fay", :coordinator))
    clinic.check_in(7, ["Wages"])
    clinic.give(7, "Ann")
    (office, own) = (fay.open_tab("/volunteers"), joined("Ann").open_tab("/"))
    for control in ["Change Ann", "Has left the clinic"] { office.click(control) }
    expect office.is_visible(
      "Their account will be disabled, and they'll be signed out. Ticket 7 will go back in the queue."
    )
    office.click("Cancel")
    expect clinic.card(7).holder?.name == "Ann" and can_sign_in("Ann")

    for control in ["Change Ann", "Has left the clinic", "Yes, they've left"] {
      office.click(control)
    }

    expect clinic.row("Ann").duty is :former and clinic.card(7).phase is :waiting
    expect becomes_true(15s, () => own.is_visible("Your session has ended."))

    office.visit("/people")
    office.click("Enable Ann@example.com")
    expect office.has_text(
      css("body"),
      "Ann has left the clinic. First mark them as having come back.",
    )
  })
}

test "leaving ends an invitation's link for good" with test_tabs {
  play(() => {
    (clinic, since) = (open_small_clinic(), checkpoint())
    clinic.admin.send(Server.people.invite("Bo", "Bo@example.com", :volunteer))
    accepting = Server.reset.set_password(mailed_code("Bo", since), "a-password")
    tab = clinic.admin.open_tab("/volunteers")
    for control in ["Change Bo", "Has left the clinic"] { tab.click(control) }
    expect tab.is_visible("The link in their invitation will stop working.")
    tab.click("Yes, they've left")
    expect anonymous().send(accepting) fails e and e.kind is :invalid

    clinic.set_duty("Bo", :off)
    tab.visit("/people")
    tab.click("Enable Bo@example.com")
    expect anonymous().send(accepting) fails e and e.kind is :invalid
    expect board_for(joined("Bo")).viewer_id == clinic.id("Bo")
  })
}

test "someone who has left isn't mailed a way back in" {
  play(() => {
    (clinic, _) = (open_small_clinic(), joined("Ann"))
    clinic.set_duty("Ann", :former)
    wait(1h)
    since = checkpoint()
    anonymous().send(Server.reset.send_link("Ann@example.com"))
    expect clinic.admin.send(
      Server.people.invite("Ann", each("Ann@example.com", "new@example.com"), :volunteer)
    ) fails e and e.message.starts_with("Ann has left the clinic.")
    wait(1m)
    expect since.outgoing_calls("MAIL").is_empty()
  })
}

test "a coordinator can't say that an admin, an equal or they themselves have left" {
  play(() => {
    (clinic, fay, _) =
      (open_small_clinic(), joined("Fay", :coordinator), joined("Gil", :coordinator))
    for name in ["Admin", "Fay", "Gil"] {
      clinic.set_duty(name, :working)
      expect fay.send(Server.shifts.set_duty(clinic.id(name), :former)) fails e
        and e.kind is :forbidden
        and e.message == "That would disable {name}'s account, which you may not do."
      expect clinic.row(name).duty is :working and can_sign_in(name)
    }

    expect clinic.set_duty("Admin", :former) fails e and e.kind is :forbidden
    fay.send(Server.shifts.set_duty(clinic.id("Bo"), :former))
    expect clinic.row("Bo").duty is :former
  })
}

test "someone who is enabled just as they're marked as having left ends up shut out" {
  play(() => {
    (clinic, _) = (open_small_clinic(), joined("Ann"))
    id = account_id(clinic.admin, "Ann")
    clinic.admin.send(Server.people.set_disabled(id, true))
    tries = [
      Server.shifts.set_duty(clinic.id("Ann"), :former),
      Server.people.set_disabled(id, false),
    ]
    simulate(only: [], () => {
      replies = tasks.map_index(tries.size, i => clinic.admin.post_call(tries[i]))
      expect replies[0].status() == 200 and replies[1].status() is 200 | 400
    })

    expect not can_sign_in("Ann")
  })
}
