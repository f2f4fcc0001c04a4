// A volunteer changes their email address.
import test_tabs { css }
import server/scenarios { anonymous, checkpoint }
import ./account { mailed_code, signed_in }
import ./clinic { open_small_clinic }
import ./main { play }
import ./people { invited }
import ./reset
import ./roster

with scenarios

test "a volunteer with a new address keeps her place, and can't review her own work" {
  play(() => {
    (clinic, (_, old_id), (fay, _)) =
      (open_small_clinic(), invited("Ann"), invited("Fay", :coordinator))
    clinic.check_in(7, ["Wages"])
    clinic.prepare(7, "Ann")

    inviting = Server.people.invite("Ann", "new@example.com", :volunteer)
    expect clinic.admin.send(inviting) fails _
    clinic.admin.send(Server.people.set_disabled(old_id, true))
    expect fay.send(inviting) fails _

    since = checkpoint()
    clinic.admin.send(inviting)
    anonymous().send(Server.reset.set_password(mailed_code("new", since), "a-password"))
    ann = signed_in("new")
    clinic.set_duty("Ann", :working)
    expect ann.send(Server.roster.list()).map(it => Text(it.profile.name))
      == ["Admin", "Ann", "Bo", "Cy", "Fay"]
    expect clinic.row("Ann").profile.training == clinic.topic_ids(["Wages"])
    expect ann.send(clinic.giving(7, "Ann")) fails e
      and e.message.ends_with("They helped prepare it.")
    expect clinic.admin.send(Server.people.set_disabled(old_id, false)) fails e
      and e.kind is :invalid
  })
}
