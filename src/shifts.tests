import server/scenarios
import ./account { joined }
import ./clinic { open_clinic }
import ./main { play }

with scenarios

test "a volunteer takes their own breaks, but can't put anyone on or off duty" {
  play(() => {
    (clinic, ann) = (open_clinic(), joined("Ann"))
    own = clinic.id("Ann")
    ann.send(Server.shifts.set_break(own, true))
    expect clinic.row("Ann").duty is :on_break
    expect ann.send(Server.shifts.set_break(clinic.id("Bo"), true)) fails e and e.kind is :forbidden
    expect ann.send(Server.shifts.set_duty(own, :off)) fails e and e.kind is :forbidden

    clinic.set_duty("Ann", :off)
    expect ann.send(Server.shifts.set_break(own, false)) fails e
      and e.message == "Ann isn't on duty."
  })
}
