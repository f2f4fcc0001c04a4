// The clinic that most scenes start from, and helpers that name its people and topics.
import calls { Edit, ExportCall, Seen }
import time
import time { TimeOfDay }
import server/scenarios { TestClient, checkpoint, main_host, move_clock }
import ../../share/duty { Duty }
import ../../share/ticks { Ticks }
import ../board
import ../cards { Card, Version }
import ../combining
import ../details
import ../intake { Slip }
import ../lengths { Lengths }
import ../roster { Profile, RosterRow }
import ../shifts
import ../tax_return { Ticket }
import ../topics
import ../volunteer { VolunteerName }
import ../work
import ./accounts { signed_in }

pub data Clinic { admin: TestClient }

// Each volunteer has one more topic than the last, and all but Di are on duty. They have no
// accounts until a scene calls `joined`.
pub fn open_clinic() -> Clinic {
  clinic = Clinic { admin: signed_in("admin") }
  names: List<Text> = ["Wages", "Pension", "Business", "Military"]
  for name in names { clinic.admin.send(Server.topics.add(name)) }

  // They're added out of order, so that taking the first on the roster gives the wrong answer.
  for (name, breadth) in [("Cy", 3), ("Ann", 1), ("Di", 4), ("Bo", 2)] {
    clinic.admin.send(Server.roster.add(Profile {
      name,
      training: clinic.topic_ids(names[..breadth]),
    }))

    if name != "Di" { clinic.set_duty(name, :working) }
  }

  clinic
}

// Ann and Bo are equals, Cy is trained in everything, and all three are on duty.
pub fn open_small_clinic() -> Clinic {
  clinic = Clinic { admin: signed_in("admin") }
  names: List<Text> = ["Wages", "Pension", "Rental"]
  for name in names { clinic.admin.send(Server.topics.add(name)) }
  for (name, breadth) in [("Ann", 1), ("Bo", 1), ("Cy", 3)] {
    training = clinic.topic_ids(names[..breadth])
    clinic.admin.send(Server.roster.add(Profile { name, training }))
    clinic.set_duty(name, :working)
  }

  clinic
}

// Ann knows Wages, Bo also Pension, and Cy also Rental. All three are on duty, and the server's
// clock stands still at 10:00 UTC until `set_clock` moves it.
pub fn open_clinic_at_ten() -> Clinic {
  clinic = open_small_clinic()
  clinic.train("Bo", ["Wages", "Pension"])
  main_host().set_clock_speed(0)
  set_clock("10:00")
  clinic
}

pub fn server_time() -> Moment { Moment.from_ms(checkpoint().at) }

pub fn today_at(of_day: Str) -> Moment {
  time.date(server_time()).at(TimeOfDay.parse(of_day) else panic("not a time of day"))
}

pub fn set_clock(of_day: Str) { move_clock(today_at(of_day) - server_time()) }

pub fn Clinic.topic_ids(self, names: [Text]) -> List<Text> {
  @admin.send(Server.topics.list()).filter(it => names.has(it.name)).map(it => copy it.id)
}

pub fn Clinic.row(self, name: Str) -> RosterRow {
  everyone = @admin.send(Server.roster.list())
  copy (everyone.first_where(it => it.profile.name == name) else panic("not on the roster"))
}

pub fn Clinic.id(self, name: Str) -> Text { @row(name).id }

pub fn Clinic.set_duty(self, name: Str, duty: Duty) {
  @admin.send(Server.shifts.set_duty(@id(name), duty))
}

pub fn Clinic.leaving(self, name: Str, at: Moment?) -> ExportCall<()> {
  row = @row(name)
  Server.shifts.set_leaving(row.id, Seen.of(row.leaving?.at), at)
}

pub fn Clinic.leaves(self, name: Str, of_day: Str) { @admin.send(@leaving(name, today_at(of_day))) }

pub fn Clinic.lengths(self) -> Lengths { @admin.send(Server.shifts.lengths()) }

pub fn Clinic.allowing(self, lengths: Lengths) -> ExportCall<Lengths> {
  Server.shifts.set_lengths(Edit.of(@lengths(), lengths))
}

// The boxes to change, to get from one list of topics to the other.
pub fn ticks_between(was: [Text], now: [Text]) -> Ticks {
  Ticks { ticked: now.filter(id => not was.has(id)), unticked: was.filter(id => not now.has(id)) }
}

pub fn Clinic.training(self, name: Str, topic_names: [Text]) -> ExportCall<VolunteerName> {
  RosterRow { id, profile, .. } = @row(name)
  ticks = ticks_between(profile.training, @topic_ids(topic_names))
  Server.roster.update(id, ticks, Edit.of(profile.name, profile.name))
}

pub fn Clinic.train(self, name: Str, topic_names: [Text]) {
  _ = @admin.send(@training(name, topic_names))
}

pub fn renaming(row: RosterRow, name: VolunteerName) -> ExportCall<VolunteerName> {
  Server.roster.update(row.id, Ticks {}, Edit.of(row.profile.name, name))
}

pub fn Clinic.check_in(self, ticket: Int, topic_names: [Text]) {
  _ = @admin.send(Server.intake.check_in(Slip { ticket, topics: @topic_ids(topic_names) }))
}

pub fn Clinic.card(self, ticket: Int) -> Card {
  shown = @admin.send(Server.board.show())
  copy (shown.cards.first_where(it => it.ticket == ticket) else panic("not on the board"))
}

pub fn Clinic.seen(self, ticket: Int) -> Seen<Version> { Seen.of(@card(ticket).version) }

pub fn Clinic.giving(self, ticket: Int, name: Str) -> ExportCall<()> {
  Server.work.give(@seen(ticket), @id(name))
}

pub fn Clinic.giving_anyway(self, ticket: Int, name: Str) -> ExportCall<()> {
  Server.work.give_anyway(@seen(ticket), @id(name))
}

pub fn Clinic.history(self, ticket: Int) -> List<Text> {
  @admin.send(Server.details.show(@card(ticket).version.id)).history.map(it => copy it.text)
}

pub fn Clinic.amending(self, ticket: Int, topic_names: [Text]) -> ExportCall<Ticket> {
  card = @card(ticket)
  ticks = ticks_between(card.topic_ids, @topic_ids(topic_names))
  Server.intake.amend(card.version.id, ticks, Edit.of(card.ticket, card.ticket))
}

pub fn Clinic.give(self, ticket: Int, name: Str) { @admin.send(@giving(ticket, name)) }

pub fn Clinic.prepare(self, ticket: Int, name: Str) {
  @give(ticket, name)
  @admin.send(Server.work.finish(@seen(ticket)))
}

pub fn Clinic.review(self, ticket: Int, name: Str) {
  @give(ticket, name)
  @admin.send(Server.work.approve(@seen(ticket)))
}

pub fn Clinic.withdraw(self, ticket: Int) { @admin.send(Server.work.withdraw(@seen(ticket))) }

pub fn Clinic.combining(self, kept: Int, other: Int) -> ExportCall<()> {
  Server.combining.combine(@seen(kept), @seen(other))
}

pub fn Clinic.combine(self, kept: Int, other: Int) { @admin.send(@combining(kept, other)) }

pub fn Clinic.end_day(self) {
  on_duty = @admin.send(Server.board.show()).on_duty.map(it => copy it.id)
  @admin.send(Server.shifts.end_day(Seen.of(on_duty)))
}
