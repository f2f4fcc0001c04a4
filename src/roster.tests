import test_tabs { css }
import server/scenarios { TestClient, checkpoint, kill, start, wait }
import ./helpers/accounts { joined, signed_in }
import ./helpers/clinic { open_clinic, open_small_clinic, renaming }
import ./main { play }
import ./people
import ./topics

with scenarios

fn names(client: TestClient) -> List<Text> {
  client.send(Server.roster.list()).map(row => Text(row.profile.name))
}

test "someone on the roster keeps their place when they're invited" {
  play(() => {
    admin = signed_in("admin")
    admin.send(Server.roster.add(Profile { name: "Ann" }))
    place = copy admin.send(Server.roster.list())[1].id
    _ = (joined("ann"), joined("bo"))
    expect names(admin) == ["Admin", "ann", "bo"]
    row = copy admin.send(Server.roster.list())[1]
    expect row.id == place and row.has_account
  })
}

test "nobody is on the roster twice, or is given someone else's place" {
  play(() => {
    (admin, _) = (signed_in("admin"), joined("ann"))
    refusal = "ann is already on the roster. If this is someone else, add an initial."
    expect admin.send(Server.roster.add(Profile { name: " ANN" })) fails e and e.message == refusal
    expect admin.send(Server.people.invite("Ann", "other@example.com", :volunteer)) fails e
      and e.message
        == "{refusal} To change their address, disable their account, and have an admin invite the new one."

    own = copy admin.send(Server.roster.list())[0]
    expect admin.send(renaming(own, "Ann")) fails e and e.message == refusal
  })
}

test "each admin who is added by the server's settings has a name of their own" {
  play(() => {
    for address in ["second", "third"] {
      kill()
      start(["ADMIN_EMAIL={address}@example.com"])
    }

    expect names(signed_in("third")) == ["Admin", "Admin 2", "Admin 3"]
  })
}

test "a stray space in an invitation doesn't let someone review their own work" {
  play(() => {
    clinic = open_clinic()
    clinic.add_volunteer("Ed Lee", ["Wages"])
    clinic.check_in(1, ["Wages"])
    clinic.prepare(1, "Ed Lee")
    place = clinic.id("Ed Lee")

    clinic.admin.send(Server.people.invite("Ed  Lee", "ed@example.com", :volunteer))
    expect clinic.id("Ed  Lee") == place
    expect clinic.give(1, "Ed  Lee") fails e and e.message.ends_with("They helped prepare it.")
  })
}

test "a curly apostrophe in an invitation doesn't let someone review their own work" {
  play(() => {
    (clinic, straight, curly) = (open_clinic(), Text("Pat O'Neil"), Text("Pat O’Neil"))
    wages = clinic.topic_ids(["Wages"])
    clinic.admin.send(Server.roster.add(Profile { name: straight, training: wages }))
    clinic.set_duty(straight, :working)
    clinic.check_in(1, ["Wages"])
    clinic.prepare(1, straight)
    (place, places) = (clinic.id(straight), names(clinic.admin).size)

    expect clinic.admin.send(Server.roster.add(Profile { name: curly })) fails e
      and e.message.starts_with("Pat O'Neil is already on the roster.")
    clinic.admin.send(Server.people.invite(curly, "pat@example.com", :volunteer))
    row = clinic.row(curly)
    expect row.id == place and row.has_account and row.profile.training == wages
    expect names(clinic.admin).size == places
    expect clinic.give(1, curly) fails e and e.message.ends_with("They helped prepare it.")
  })
}

test "a name can't have a line break, and names with their spaces in other places are different" {
  play(() => {
    admin = signed_in("admin")
    for name in ["Dana", "Dan A", "JoAnn", "Jo Ann"] {
      admin.send(Server.roster.add(Profile { name }))
    }

    expect admin.send(Server.roster.add(Profile { name: "Ed\nLee" })) fails e
      and e.message == "A name can't have a line break in it."
  })
}

test "an invitation to the wrong address can be withdrawn and sent again" {
  play(() => {
    admin = signed_in("admin")
    admin.send(Server.people.invite("ann", "typo@example.com", :volunteer))
    mistake = admin.send(Server.people.list()).first_where(it => it.is_invited) else never
    admin.send(Server.people.withdraw(mistake.id))
    expect names(joined("ann")) == ["Admin", "ann"]
  })
}

test "someone who is invited a second time still has one place" {
  play(() => {
    signed_in("admin").send(Server.people.invite("ann", "ann@example.com", :volunteer))
    wait(1h)
    expect names(joined("ann")) == ["Admin", "ann"]
  })
}

test "inviting an address again in another name doesn't hand over the first name's place" {
  play(() => {
    clinic = open_clinic()
    clinic.check_in(1, ["Business"])
    clinic.set_duty("Di", :working)
    clinic.prepare(1, "Cy")
    clinic.admin.send(Server.people.invite("Cy", "ed@example.com", :volunteer))

    correction = Server.people.invite("Ed", "ed@example.com", :volunteer)
    reply = clinic.admin.post_call(correction)
    expect clinic.card(1).preparers == ["Cy"]
    expect reply.contains(
      "That address was invited as Cy. Use that name, or delete the invitation first."
    )

    mistake = clinic.admin.send(Server.people.list()).first_where(it => it.is_invited) else never
    clinic.admin.send(Server.people.withdraw(mistake.id))
    clinic.admin.send(correction)
    expect clinic.row("Ed").profile.training.is_empty() and not clinic.row("Cy").has_account
  })
}

test "a newcomer isn't given the place of a namesake who has left" {
  play(() => {
    (clinic, since) = (open_small_clinic(), checkpoint())
    first_bo = clinic.id("Bo")
    clinic.set_duty("Bo", :former)
    expect clinic.admin.send(Server.people.invite("bo", "bo@example.com", :volunteer)) fails e
      and e.message
        == "Bo has left the clinic. If this is the same person, first mark them as having come back. If it's someone else, add an initial."
    wait(1m)
    expect since.outgoing_calls("MAIL").is_empty()

    clinic.admin.send(Server.people.invite("Bo K", "bok@example.com", :volunteer))
    expect clinic.id("Bo K") != first_bo and clinic.row("Bo K").profile.training.is_empty()

    clinic.set_duty("Bo", :off)
    clinic.admin.send(Server.people.invite("Bo", "bo@example.com", :volunteer))
    row = clinic.row("Bo")
    expect row.id == first_bo and row.has_account
    expect row.profile.training == clinic.topic_ids(["Wages"])
    wait(1m)
    expect since.outgoing_calls("MAIL").size == 2
  })
}

test "training is in real topics, each counted once" {
  play(() => {
    admin = signed_in("admin")
    admin.send(Server.topics.add("Wages"))
    wages = copy admin.send(Server.topics.list())[0].id
    expect admin.send(Server.roster.add(Profile { name: "Ann", training: ["made-up"] })) fails e
      and e.message == "There's no such topic."
    admin.send(Server.roster.add(Profile { name: "Ann", training: [wages, wages] }))
    expect admin.send(Server.roster.list())[1].profile.training == [wages]
  })
}

// ## Through the page

test "a coordinator adds a volunteer, trains them and puts them on duty" with test_tabs {
  play(() => {
    tab = open_clinic().admin.open_tab("/volunteers")
    expect tab.is_visible("3 of 5 on duty")
    tab.click("Add a volunteer")
    tab.type("Their name", "Ed")
    tab.click("Military")
    tab.click("Add to the roster")
    for control in ["Change Ed", "Edit name and training", "Wages", "Save", "Ed is on duty"] {
      tab.click(control)
    }

    expect tab.texts(css("td b")) == ["Admin", "Ann", "Bo", "Cy", "Di", "Ed"]
    expect tab.texts(css("tbody tr:last-child .badge")) == ["Wages", "Military"]
    expect tab.is_visible("4 of 6 on duty")
    tab.click("Change Ed")
    tab.click("Invite to sign in")
    expect tab.value("Their name") == "Ed"
  })
}

test "someone who has left is out of sight, and can come back" with test_tabs {
  play(() => {
    tab = open_clinic().admin.open_tab("/volunteers")
    for control in ["Change Di", "Has left the clinic"] { tab.click(control) }
    expect tab.is_visible("3 of 4 on duty") and not tab.is_visible("Di")
    for control in ["Show those who have left", "Change Di", "Has come back"] { tab.click(control) }
    expect tab.is_visible("3 of 5 on duty")
  })
}

test "a volunteer sees the roster, but can't change even their own training" with test_tabs {
  play(() => {
    (clinic, ann) = (open_clinic(), joined("Ann"))
    tab = ann.open_tab("/volunteers")
    expect tab.is_visible("Di")
      and not tab.is_visible("Change Ann")
      and not tab.is_visible("Ann is on duty")
    expect ann.send(clinic.training("Ann", ["Military"])) fails e and e.kind is :forbidden
  })
}
