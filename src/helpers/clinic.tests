// The clinic that most scenes start from, and helpers that name its people and topics.
import calls { Edit, ExportCall, Seen }
import time
import time { TimeOfDay }
import server/scenarios { TestClient, checkpoint, main_host, move_clock }
import ../../share/duty { Duty }
import ../../share/ticks { Ticks }
import ../board { Board }
import ../cards { Card, Version }
import ../combining
import ../details { Details }
import ../intake { Client, Earlier, Slip }
import ../lengths { Lengths }
import ../roster { Profile, RosterRow }
import ../shifts
import ../tax_return { ReturnId, Ticket }
import ../topics
import ../volunteer { VolunteerName }
import ../work
import ./accounts { signed_in }

pub data Clinic { admin: TestClient }

// ## Opening it

// Each volunteer is trained in that many of the topics, from the first. They have no accounts until
// a scene calls `joined`.
fn clinic_of(topic_names: [Text], volunteers: [(Text, Int, Duty)]) -> Clinic {
  clinic = Clinic { admin: signed_in("admin") }
  for name in topic_names { clinic.admin.send(Server.topics.add(name)) }
  for (name, breadth, duty) in volunteers {
    clinic.add_volunteer(name, topic_names[..breadth], duty)
  }

  clinic
}

// Ann, Bo, Cy and Di each have one more topic than the last. They're added out of order, so that
// taking the first on the roster gives the wrong answer.
pub fn open_clinic() -> Clinic {
  clinic_of(
    ["Wages", "Pension", "Business", "Military"],
    [("Cy", 3, :working), ("Ann", 1, :working), ("Di", 4, :off), ("Bo", 2, :working)],
  )
}

// Ann and Bo are equals, and Cy is trained in everything.
pub fn open_small_clinic() -> Clinic {
  clinic_of(
    ["Wages", "Pension", "Rental"],
    [("Ann", 1, :working), ("Bo", 1, :working), ("Cy", 3, :working)],
  )
}

// Ann knows Wages, Bo also Pension, and Cy also Rental. All three are on duty, and the server's
// clock stands still at 10:00 UTC until `set_clock` moves it.
pub fn open_clinic_at_ten() -> Clinic {
  clinic = open_small_clinic()
  clinic.train("Bo", ["Wages", "Pension"])
  main_host().set_clock_speed(0)
  set_clock("10:00")
  clinic
}

// ## Its clock

pub fn server_time() -> Moment { Moment.from_ms(checkpoint().at) }

pub fn today_at(of_day: Str) -> Moment {
  time.date(server_time()).at(TimeOfDay.parse(of_day) else panic("not a time of day"))
}

pub fn set_clock(of_day: Str) { move_clock(today_at(of_day) - server_time()) }

// ## Its topics and volunteers

pub fn Clinic.topic_ids(self, names: [Text]) -> List<Text> {
  @admin.send(Server.topics.list()).filter(it => names.has(it.name)).map(it => copy it.id)
}

pub fn Clinic.add_volunteer(self, name: Str, topic_names: [Text], duty: Duty = :working) {
  @admin.send(Server.roster.add(Profile { name, training: @topic_ids(topic_names) }))
  if duty is not :off { @set_duty(name, duty) }
}

pub fn Clinic.row(self, name: Str) -> RosterRow {
  everyone = @admin.send(Server.roster.list())
  copy (everyone.first_where(it => it.profile.name == name) else panic("not on the roster"))
}

pub fn Clinic.id(self, name: Str) -> Text { @row(name).id }

pub fn Clinic.set_duty(self, name: Str, duty: Duty) {
  @admin.send(Server.shifts.set_duty(@id(name), duty))
}

pub fn Clinic.leaving(self, name: Str, at: Moment?) -> ExportCall<()> {
  row = @row(name)
  Server.shifts.set_leaving(row.id, Seen.of(row.leaving?.at), at)
}

pub fn Clinic.leaves(self, name: Str, of_day: Str) { @admin.send(@leaving(name, today_at(of_day))) }

pub fn Clinic.lengths(self) -> Lengths { @admin.send(Server.shifts.lengths()) }

pub fn Clinic.allowing(self, lengths: Lengths) -> ExportCall<Lengths> {
  Server.shifts.set_lengths(Edit.of(@lengths(), lengths))
}

// The boxes to change, to get from one list of topics to the other.
pub fn ticks_between(was: [Text], now: [Text]) -> Ticks {
  Ticks { ticked: now.filter(id => not was.has(id)), unticked: was.filter(id => not now.has(id)) }
}

pub fn Clinic.training(self, name: Str, topic_names: [Text]) -> ExportCall<VolunteerName> {
  RosterRow { id, profile, .. } = @row(name)
  ticks = ticks_between(profile.training, @topic_ids(topic_names))
  Server.roster.update(id, ticks, Edit.of(profile.name, profile.name))
}

pub fn Clinic.train(self, name: Str, topic_names: [Text]) {
  _ = @admin.send(@training(name, topic_names))
}

pub fn renaming(row: RosterRow, name: VolunteerName) -> ExportCall<VolunteerName> {
  Server.roster.update(row.id, Ticks {}, Edit.of(row.profile.name, name))
}

// ## Its returns

pub fn board_for(client: TestClient) -> Board { client.send(Server.board.show()) }

pub fn Clinic.board(self) -> Board { board_for(@admin) }

// The open tickets, in the board's order.
pub fn Clinic.queue(self) -> List<Int> { @board().cards.map(it => Int(it.ticket)) }

pub fn Clinic.card(self, ticket: Int) -> Card {
  copy (@board().cards.first_where(it => it.ticket == ticket) else panic("not on the board"))
}

pub fn Clinic.details(self, id: Text) -> Details { @admin.send(Server.details.show(id)) }

pub fn Clinic.slip(self, ticket: Int, topic_names: [Text]) -> Slip {
  Slip { ticket, topics: @topic_ids(topic_names) }
}

pub fn Clinic.check_in(self, ticket: Int, topic_names: [Text]) {
  _ = @admin.send(Server.intake.check_in(@slip(ticket, topic_names)))
}

// A check-in with this number is refused, and this is what the desk is then asked.
pub fn Clinic.question(self, ticket: Int) -> Earlier {
  expect @check_in(ticket, ["Wages"]) fails e and e.code == "may_be_back"
  @admin.send(Server.intake.earlier(ticket)) else panic("not asked")
}

pub fn Clinic.answering(
  self,
  asked: Earlier,
  client: Client,
  topic_names: [Text] = ["Wages"],
) -> ExportCall<ReturnId> {
  Server.intake.check_in_again(Seen.of(asked.version), client, @slip(asked.typed, topic_names))
}

pub fn Clinic.answer(self, asked: Earlier, client: Client) {
  _ = @admin.send(@answering(asked, client))
}

pub fn Clinic.seen(self, ticket: Int) -> Seen<Version> { Seen.of(@card(ticket).version) }

pub fn Clinic.giving(self, ticket: Int, name: Str) -> ExportCall<()> {
  Server.work.give(@seen(ticket), @id(name))
}

pub fn Clinic.giving_anyway(self, ticket: Int, name: Str) -> ExportCall<()> {
  Server.work.give_anyway(@seen(ticket), @id(name))
}

pub fn Clinic.history(self, ticket: Int) -> List<Text> {
  @details(@card(ticket).version.id).history.map(it => copy it.text)
}

pub fn Clinic.amending(self, ticket: Int, topic_names: [Text]) -> ExportCall<Ticket> {
  card = @card(ticket)
  ticks = ticks_between(card.topic_ids, @topic_ids(topic_names))
  Server.intake.amend(card.version.id, ticks, Edit.of(card.ticket, card.ticket))
}

pub fn Clinic.renumbering(self, ticket: Int, to: Int) -> ExportCall<Ticket> {
  Server.intake.amend(@card(ticket).version.id, Ticks {}, Edit.of(ticket, to))
}

pub fn Clinic.give(self, ticket: Int, name: Str) { @admin.send(@giving(ticket, name)) }

pub fn Clinic.prepare(self, ticket: Int, name: Str) {
  @give(ticket, name)
  @admin.send(Server.work.finish(@seen(ticket)))
}

pub fn Clinic.review(self, ticket: Int, name: Str) {
  @give(ticket, name)
  @admin.send(Server.work.approve(@seen(ticket)))
}

pub fn Clinic.withdraw(self, ticket: Int) { @admin.send(Server.work.withdraw(@seen(ticket))) }

pub fn Clinic.combining(self, kept: Int, other: Int) -> ExportCall<()> {
  Server.combining.combine(@seen(kept), @seen(other))
}

pub fn Clinic.combine(self, kept: Int, other: Int) { @admin.send(@combining(kept, other)) }

pub fn Clinic.end_day(self) {
  on_duty = @board().on_duty.map(it => copy it.id)
  @admin.send(Server.shifts.end_day(Seen.of(on_duty)))
}
