// A volunteer changes their email address.
import tasks
import test_tabs { css }
import server/scenarios { anonymous, checkpoint, kill, start }
import ./helpers/accounts { account_id, joined, mailed_code, signed_in }
import ./helpers/clinic { open_small_clinic }
import ./main { play }
import ./people
import ./reset
import ./roster

with scenarios

test "a volunteer with a new address keeps her place, and can't review her own work" {
  play(() => {
    (clinic, _, fay) = (open_small_clinic(), joined("Ann"), joined("Fay", :coordinator))
    old_id = account_id(clinic.admin, "Ann")
    clinic.check_in(7, ["Wages"])
    clinic.prepare(7, "Ann")

    inviting = Server.people.invite("Ann", "new@example.com", :volunteer)
    expect clinic.admin.send(inviting) fails e and e.message.contains("To change their address")
    clinic.admin.send(Server.people.set_disabled(old_id, true))
    expect fay.send(inviting) fails e and e.message.contains("have an admin invite the new one")

    since = checkpoint()
    clinic.admin.send(inviting)
    anonymous().send(Server.reset.set_password(mailed_code("new", since), "a-password"))
    ann = signed_in("new")
    clinic.set_duty("Ann", :working)
    expect ann.send(Server.roster.list()).map(it => Text(it.profile.name))
      == ["Admin", "Ann", "Bo", "Cy", "Fay"]
    expect clinic.row("Ann").profile.training == clinic.topic_ids(["Wages"])
    expect ann.send(clinic.giving(7, "Ann")) fails e
      and e.message.ends_with("They helped prepare it.")
    expect clinic.admin.send(Server.people.set_disabled(old_id, false)) fails e
      and e.kind is :invalid
  })
}

test "Accounts shows that the old account was replaced, and the new one has the invitation's role"
    with test_tabs {
  play(() => {
    _ = joined("Ann", :admin)
    tab = signed_in("admin").open_tab("/people")
    tab.click("Disable Ann@example.com")
    tab.type("Their name", "Ann")
    tab.type("Their email", "new@example.com")
    tab.type("Their role", "coordinator")
    tab.click("Invite")

    expect tab.texts(css(".list b")) == ["Admin", "Ann", "Ann"]
    expect tab.texts(css(".list small"))[1..] == [
      "Ann@example.com · admin, disabled, replaced by a new address",
      "new@example.com · coordinator, invited",
    ]
    expect tab.count(css(".list li:nth-child(2) button")) == 0
  })
}

test "the server's settings don't bring back a first admin's old account" {
  play(() => {
    fay = joined("Fay", :admin)
    old_id = account_id(fay, "admin")
    fay.send(Server.people.set_disabled(old_id, true))
    fay.send(Server.people.invite("Admin", "new@example.com", :admin))
    kill()
    start([])

    expect fay.send(Server.people.list()).map(it => it.is_disabled) == [true, false, false]
    expect fay.send(Server.people.set_disabled(old_id, false)) fails e and e.kind is :invalid
  })
}

test "of two new addresses and the old one, all let in at once, just one gets the place" {
  play(() => {
    (_, admin) = (joined("Ann"), signed_in("admin"))
    old_id = account_id(admin, "Ann")
    admin.send(Server.people.set_disabled(old_id, true))
    tries = [
      Server.people.set_disabled(old_id, false),
      Server.people.invite("Ann", "home@example.com", :volunteer),
      Server.people.invite("Ann", "work@example.com", :volunteer),
    ]
    simulate(only: [], () => {
      replies = tasks.map_index(tries.size, i => admin.post_call(tries[i]))
      expect replies.map(reply => reply.status()).sorted() == [200, 400, 400]
    })

    expect admin.send(Server.people.list()).count(it => it.name == "Ann" and not it.is_disabled)
      == 1
  })
}
