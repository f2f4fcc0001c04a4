import server/scenarios
import ./clinic { open_clinic }
import ./main { play }

with scenarios

test "a return needs a ticket of its own, and a real topic" {
  play(() => {
    clinic = open_clinic()
    clinic.check_in(1, ["Wages"])
    expect clinic.check_in(1, ["Pension"]) fails e
      and e.message == "Ticket 1 is already on the board."
    expect clinic.check_in(2, []) fails e and e.message == "Tick at least one topic."
    personal = Slip { ticket: 2, topics: ["Jane Doe"] }
    expect clinic.admin.send(Server.intake.check_in(personal)) fails e
      and e.message == "There's no such topic."
  })
}

test "a new return gets a suggestion, or the reason why it has none" {
  play(() => {
    clinic = open_clinic()
    for ticket in 1..=3 { clinic.check_in(ticket, ["Wages", "Pension"]) }
    clinic.check_in(4, ["Business"])
    clinic.check_in(5, ["Military"])
    expect clinic.card(1).suggestion?.name == "Bo" and clinic.card(1).reviewers == ["Cy"]
    expect clinic.card(2).suggestion?.name == "Cy" and clinic.card(2).reviewers == ["Bo"]
    expect clinic.card(3).waits_for == ["Bo", "Cy"] and clinic.card(3).shortage is none
    expect clinic.card(4).shortage
      == "Cy could prepare it, but nobody else on duty could review it. Trained but off duty: Di."
    expect clinic.card(5).shortage
      == "Nobody on duty is trained in all of its topics. Trained but off duty: Di."
  })
}
