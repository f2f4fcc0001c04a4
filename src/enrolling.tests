// Whatever is done to accounts is done in a ledger too, which is written from NOTES.md.
import random
import server/scenarios { TestClient, anonymous, checkpoint, wait }
import ./account
import ./helpers/accounts { find_account, joined, mailed_code, signed_in }
import ./helpers/clinic { Clinic, board_for, open_clinic }
import ./main { play }
import ./people
import ./reset
import ./roster
import ./shifts

with scenarios

// Ann and Bo are on the roster to begin with, and Ed isn't.
type Name = ann | bo | ed
type Address = home | work | school | club
type Sender = admin | coordinator

type Errand =
  | invite(Sender, Name, Address)
  | accept(Address)
  | delete(Address)
  | disable(Address)
  | enable(Address)
  | leave(Name)
  | come_back(Name)

type Errands = List<Errand> where it.size <= 12

fn Address.email(self) -> Text { "{@name}@example.com" }

test "whatever is done to accounts, each place on the roster stays with its person" (
  errands: Errands,
) {
  set_time_limit(2m)
  play(() => { _ = run_all(errands) })
}

// A dozen errands seldom get as far as a change of address.
test "each place stays with its person through a week of errands" {
  set_time_limit(5m)
  var dice = random.new(each(1, 2, 3, 4)), errands = List<Errand>()
  for _ in 0..150 {
    (name, address) = (dice.choice(Name.all) else never, dice.choice(Address.all) else never)
    errands.push(match dice.below(16) {
      0..=3 => :invite(:admin, name, address)
      4..=5 => :invite(:coordinator, name, address)
      6 => :accept(address)
      7 => :delete(address)
      8..=9 => :disable(address)
      10..=11 => :enable(address)
      12 => :leave(name)
      else => :come_back(name)
    })
  }

  play(() => { expect run_all(errands).moved.size > 0 })
}

// ## The ledger

data Account {
  owner: Name,
  has_password: Bool = false,
  has_link: Bool = true,
  is_disabled: Bool = false,
  is_replaced: Bool = false,
}

data Ledger {
  accounts: Map<Address, Account> = Map(),
  roster: Set<Name> = Set.of([Name.ann, :bo]),
  moved: Set<Name> = Set(),
  left: Set<Name> = Set(),
}

fn Ledger.address_of(self, name: Name) -> Address? {
  Address.all.first_where(
    it => @accounts.get(it) is some(had) and had.owner == name and not had.is_replaced
  )
}

fn Ledger.allows(self, errand: Errand) -> Bool {
  match errand {
    :invite(sender, name, address) => {
      if @left.has(name) { return false }
      if @accounts.get(address) is some(taken) {
        return taken.owner == name and not taken.has_password and not taken.is_disabled
      }

      current = @address_of(name) else return sender is :admin or not @moved.has(name)
      sender is :admin and @accounts[current].is_disabled
    }
    :accept(address) => @accounts.get(address)?.has_link == true
    :delete(address) => @accounts.get(address)?.has_password == false
    :disable(address) => @accounts.has(address)
    :enable(address) =>
      @accounts.get(address) is some(had) and not had.is_replaced and not @left.has(had.owner)
    :leave(name) | :come_back(name) => @roster.has(name)
  }
}

fn Ledger.write(edit self, errand: Errand) {
  match errand {
    :invite(_, name, address) => {
      if @address_of(name) is some(current) and current != address {
        @accounts[current].is_replaced = true
        _ = @moved.add(name)
      }

      @accounts[address] = Account { owner: name }
      _ = @roster.add(name)
    }
    :accept(address) => @accounts[address] = Account {
      ..@accounts[address],
      has_password: true,
      has_link: false,
    }
    :delete(address) => _ = @accounts.swap_remove(address)
    :disable(address) => @accounts[address] = Account {
      ..@accounts[address],
      is_disabled: true,
      has_link: false,
    }
    :enable(address) => @accounts[address].is_disabled = false
    :leave(name) => {
      _ = @left.add(name)
      if @address_of(name) is some(address) { @write(:disable(address)) }
    }
    :come_back(name) => _ = @left.swap_remove(name)
  }
}

// ## The server

data Office { clinic: Clinic, coordinator: TestClient, codes: Map<Address, Text> = Map() }

fn run_all(errands: [Errand]) -> Ledger {
  var office = Office { clinic: open_clinic(), coordinator: joined("Fay", :coordinator) }
  var ledger = Ledger {}
  for errand in errands {
    wait(1h)
    before = places(office.clinic)
    is_saved = office.run(errand)
    expect is_saved == ledger.allows(errand)
    if is_saved { ledger.write(errand) }
    expect places(office.clinic)[..before.size] == before
    compare_accounts(office.clinic, ledger)
  }

  ledger
}

// Returns false if it's refused.
fn Office.run(edit self, errand: Errand) -> Bool {
  (admin, since) = (copy @clinic.admin, checkpoint())
  reply = match errand {
    :invite(sender, name, address) => {
      client = if sender is :admin { copy admin } else { copy @coordinator }
      client.post_call(Server.people.invite(name.name, address.email(), :volunteer))
    }
    :accept(address) =>
      anonymous().post_call(Server.reset.set_password(@codes.get(address) else "", "a-password"))
    :delete(address) | :disable(address) | :enable(address) => {
      id = find_account(admin, address.name)?.id else "nobody"
      if errand is :delete(_) {
        admin.post_call(Server.people.withdraw(id))
      } else {
        admin.post_call(Server.people.set_disabled(id, errand is :disable(_)))
      }
    }
    :leave(name) => admin.post_call(Server.shifts.set_duty(@place_id(name), :former))
    :come_back(name) => admin.post_call(Server.shifts.set_duty(@place_id(name), :off))
  }

  expect reply.status() < 500
  if reply.status() >= 400 { return false }
  if errand is :invite(_, _, address) { @codes[address] = mailed_code(address.name, since) }
  true
}

fn Office.place_id(self, name: Name) -> Text {
  places(@clinic).first_where(it => it.1 == name.name).map(it => copy it.0) else "nobody"
}

// What a place on the roster says about its person.
fn places(clinic: Clinic) -> List<(Text, Text, List<Text>)> {
  clinic.admin.send(Server.roster.list()).map(row => {
    (copy row.id, row.profile.name.lower_ascii(), copy row.profile.training)
  })
}

fn compare_accounts(clinic: Clinic, ledger: Ledger) {
  listed = clinic.admin.send(Server.people.list()).filter(it => it.name is not "Admin" | "Fay")
  expect listed.map(it => (copy it.email, copy it.name, it.is_disabled, it.is_replaced)).sorted()
    == ledger.accounts
      .map((address, it) => (address.email(), Text(it.owner.name), it.is_disabled, it.is_replaced))
      .sorted()

  // Whoever can sign in does so at their own place, and no place has two of them.
  var taken = Set<Text>()
  for address, had in ledger.accounts {
    if not had.has_password { continue }
    if had.is_disabled {
      expect anonymous().send(Server.account.sign_in(address.email(), "a-password")) fails e
        and e.kind is :forbidden
    } else {
      place = board_for(signed_in(address.name)).viewer_id
      expect place == clinic.id(had.owner.name) and taken.add(place)
    }
  }
}
