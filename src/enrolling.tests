import server/scenarios { wait }
import ./clinic { Clinic, open_clinic }
import ./main { play }
import ./people
import ./roster

with scenarios

// Ann and Bo are on the roster to begin with, and Ed isn't.
type Name = ann | bo | ed
type Address = home | work
type Errand = invite(Name, Address) | delete(Address) | disable(Address) | enable(Address)
type Errands = List<Errand> where it.size <= 12

fn Address.email(self) -> Text { "{@name}@example.com" }

// What a place on the roster says about its person.
fn places(clinic: Clinic) -> List<(Text, Text, List<Text>)> {
  clinic.admin.send(Server.roster.list()).map(row => {
    (copy row.id, row.profile.name.lower_ascii(), copy row.profile.training)
  })
}

test "whatever is done to accounts, each place on the roster stays with its person" (
  errands: Errands,
) {
  set_time_limit(2m)
  play(() => {
    clinic = open_clinic()
    var owners = Map<Text, Text>(), disabled = Set<Text>()  // by address
    for errand in errands {
      wait(1h)
      before = places(clinic)
      run(clinic, errand, edit owners, edit disabled)
      expect places(clinic)[..before.size] == before

      accounts = clinic.admin.send(Server.people.list()).filter(it => it.name != "Admin")
      expect accounts.map(it => (copy it.email, copy it.name)).sorted()
        == owners.map((email, name) => (copy email, copy name)).sorted()
    }
  })
}

fn run(clinic: Clinic, errand: Errand, edit owners: Map<Text, Text>, edit disabled: Set<Text>) {
  match errand {
    :invite(name, address) => {
      // An address is for one person, and a person has one address.
      is_fair = not disabled.has(address.email())
        and owners.all((email, owner) => (email == address.email()) == (owner == name.name))
      reply = clinic.admin.post_call(Server.people.invite(name.name, address.email(), :volunteer))
      expect (reply.status() == 200) == is_fair and reply.status() < 500
      if is_fair { owners[address.email()] = name.name }
    }
    :delete(address) => if account_id(clinic, address) is some(id) {
      clinic.admin.send(Server.people.withdraw(id))
      _ = (owners.swap_remove(address.email()), disabled.swap_remove(address.email()))
    }
    :disable(address) => if account_id(clinic, address) is some(id) {
      clinic.admin.send(Server.people.set_disabled(id, true))
      _ = disabled.add(address.email())
    }
    :enable(address) => if account_id(clinic, address) is some(id) {
      clinic.admin.send(Server.people.set_disabled(id, false))
      _ = disabled.swap_remove(address.email())
    }
  }
}

fn account_id(clinic: Clinic, address: Address) -> Text? {
  clinic.admin.send(Server.people.list()).first_where(it => it.email == address.email())?.id
}
