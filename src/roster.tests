import server/scenarios { TestClient }
import ./account { signed_in }
import ./main { play }
import ./people { invited }
import ./topics

with scenarios

fn names(client: TestClient) -> List<Text> {
  client.send(Server.roster.list()).map(row => Text(row.profile.name))
}

test "someone on the roster keeps their place when they're invited" {
  play(() => {
    admin = signed_in("admin")
    admin.send(Server.roster.add(Profile { name: "Ann" }))
    place = copy admin.send(Server.roster.list())[1].id
    _ = (invited("ann"), invited("bo"))
    expect names(admin) == ["Admin", "ann", "bo"]
    row = copy admin.send(Server.roster.list())[1]
    expect row.id == place and row.has_account
  })
}

test "nobody is on the roster twice, or is given someone else's place" {
  play(() => {
    (admin, _) = (signed_in("admin"), invited("ann"))
    refusal = "ann is already on the roster. If this is someone else, add an initial."
    expect admin.send(Server.roster.add(Profile { name: " ANN" })) fails e and e.message == refusal
    expect admin.send(Server.people.invite("Ann", "other@example.com", :volunteer)) fails e
      and e.message == refusal

    own = copy admin.send(Server.roster.list())[0]
    renaming = Server.roster.update(own.id, Edit.of(own.profile, Profile { name: "Ann" }))
    expect admin.send(renaming) fails e and e.message == refusal
  })
}

test "an invitation to the wrong address can be withdrawn and sent again" {
  play(() => {
    admin = signed_in("admin")
    admin.send(Server.people.invite("ann", "typo@example.com", :volunteer))
    mistake = admin.send(Server.people.list()).first_where(it => it.is_invited) else never
    admin.send(Server.people.withdraw(mistake.id))
    expect names(invited("ann").0) == ["Admin", "ann"]
  })
}

test "training is in real topics, each counted once" {
  play(() => {
    admin = signed_in("admin")
    admin.send(Server.topics.add("Wages"))
    wages = copy admin.send(Server.topics.list())[0].id
    expect admin.send(Server.roster.add(Profile { name: "Ann", training: ["made-up"] })) fails e
      and e.message == "There's no such topic."
    admin.send(Server.roster.add(Profile { name: "Ann", training: [wages, wages] }))
    expect admin.send(Server.roster.list())[1].profile.training == [wages]
  })
}
