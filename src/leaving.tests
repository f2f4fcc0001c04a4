// A volunteer leaves the clinic.
import server/scenarios { anonymous }
import ./account
import ./board
import ./clinic { open_small_clinic }
import ./main { play }
import ./people { invited }
import ./shifts
import ./work

with scenarios

fn can_sign_in(name: Str) -> Bool {
  anonymous().post_call(Server.account.sign_in("{name}@example.com", "a-password")).status() == 200
}

test "someone who has left is shut out until they've come back and are enabled" {
  play(() => {
    (clinic, (ann, account_id), (fay, _)) =
      (open_small_clinic(), invited("Ann"), invited("Fay", :coordinator))
    clinic.check_in(7, ["Wages"])
    clinic.give(7, "Ann")

    fay.send(Server.shifts.set_duty(clinic.id("Ann"), :former))
    expect clinic.card(7).phase is :waiting
    expect ann.send(Server.work.withdraw(clinic.seen(7))) fails e and e.kind is :signed_out
    expect ann.send(Server.board.show()) fails e and e.kind is :signed_out
    expect not can_sign_in("Ann")

    enabling = Server.people.set_disabled(account_id, false)
    expect fay.send(enabling) fails e and e.message.contains("come back")
    fay.send(Server.shifts.set_duty(clinic.id("Ann"), :off))
    expect not can_sign_in("Ann")
    fay.send(enabling)
    expect can_sign_in("Ann")
  })
}
