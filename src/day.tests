// These scenes do the same things on the server and in notepad.tests, and compare the two each
// time.
import calls { CallError, Edit, Seen }
import server/scenarios { TestClient, anonymous, main_host, move_clock, wait }
import ../share/ticks { Ticks }
import ./cards { Card }
import ./combining
import ./details
import ./helpers/accounts { account_id, joined, signed_in }
import ./helpers/clinic { Clinic, board_for, server_time, ticks_between }
import ./intake
import ./lengths { Lengths }
import ./main { play }
import ./notepad { Action, Line, Move, Notepad, Person, Refusal, all_topics }
import ./people
import ./roster
import ./shifts
import ./timing { Leaver }
import ./topics
import ./waiting_room
import ./work

with scenarios

// Some have the same training, some have as much in other topics, and the coordinators work too.
const cast: List<Person> = [
  Person { name: "Admin", training: ["Wages", "Pension"], is_coordinator: true, is_admin: true },
  Person { name: "Fay", training: ["Wages", "Business"], is_coordinator: true },
  Person { name: "Di", training: ["Wages", "Pension", "Business", "Military"] },
  Person { name: "Bo", training: ["Wages", "Pension"] },
  Person { name: "Ed", training: ["Pension", "Business"] },
  Person { name: "Ann", training: ["Wages", "Military"] },
  Person { name: "Cy", training: ["Wages", "Business"] },
]

pub data Day {
  notepad: Notepad,
  clinic: Clinic,
  opened: Moment,
  clients: List<TestClient>,    // in the order of the notepad's people
  return_ids: List<Text> = [],  // in the order of its jobs
}

pub fn open_day() -> Day {
  clinic = Clinic { admin: signed_in("admin") }
  for name in all_topics { clinic.admin.send(Server.topics.add(name)) }
  var clients: List<TestClient> = [copy clinic.admin]
  for person in cast[1..] {
    clients.push(joined(person.name, if person.is_coordinator { :coordinator } else { :volunteer }))
  }

  for person in cast {
    clinic.train(person.name, person.training)
    clinic.set_duty(person.name, :working)
  }

  Day { notepad: Notepad { people: cast }, clinic, opened: server_time(), clients }
}

// The server has to accept or refuse this as the notepad does, and then show what the notepad says.
pub fn Day.act(edit self, actor: Str, action: Action) -> Refusal? {
  @let_a_second_pass()
  var expected: Refusal? = none, refusal: Refusal? = none
  @notepad.apply(@notepad.person(actor), action) catch e { expected = e }
  @send(copy @clients[@notepad.place(actor)], action) catch e {
    refusal = match e.kind {
      :signed_out => :signed_out
      :forbidden => :forbidden
      :invalid if e.code == "short_of_time" => :short_of_time
      :invalid => :invalid
      else => fail e
    }
  }

  // The time and the action are here to be printed if this fails.
  expect (@notepad.now, action, refusal) == (@notepad.now, action, expected)
  @compare_screens(if @notepad.person(actor).is_disabled { "Admin" } else { actor })
  refusal
}

// The server's clock then stands still, so that it and the notepad agree even on the mark.
fn Day.let_a_second_pass(edit self) {
  main_host().set_clock_speed(100)
  wait(1s)
  main_host().set_clock_speed(0)
  @notepad.now += 1
  move_clock(@moment(@notepad.now) - server_time())
}

fn Day.moment(self, seconds: Int) -> Moment { @opened + 1s * seconds }

fn Day.send(edit self, client: TestClient, action: Action) {
  match action {
    :check_in(ticket, names) => {
      slip = @clinic.slip(ticket, names)
      @return_ids.push(
        save_as_previewed(client, none, ticket, Ticks { ticked: slip.topics }, () => {
          client.send(Server.intake.check_in(slip))
        })
      )
    }
    :check_in_again(ticket, names, is_same) => {
      asked = client.send(Server.intake.earlier(ticket)) else panic("the desk isn't asked")
      (seen, slip) = (Seen.of(asked.version), @clinic.slip(ticket, names))
      id = client.send(
        Server.intake.check_in_again(seen, if is_same { :same } else { :different }, slip)
      )
      if not is_same { @return_ids.push(id) }
    }
    :work_on(index, move) => @send_move(client, @return_ids[index], move)
    :combine(kept, other) => combine_as_shown(client, @return_ids[kept], @return_ids[other])
    :set_duty(name, duty) => client.send(Server.shifts.set_duty(@clinic.id(name), duty))
    :set_break(name, is_on) => client.send(Server.shifts.set_break(@clinic.id(name), is_on))
    :disable(name) => client.send(Server.people.set_disabled(account_id(@clinic.admin, name), true))
    :enable(name) => {
      client.send(Server.people.set_disabled(account_id(@clinic.admin, name), false))
      @clients[@notepad.place(name)] = signed_in(name)
    }
    :train(name, names) => _ = client.send(@clinic.training(name, names))
    :set_retired(name, is_retired) =>
      client.send(Server.topics.set_retired(@clinic.topic_ids([name])[0], is_retired))
    :end_day => {
      on_duty = board_for(client).on_duty.map(it => copy it.id)
      client.send(Server.shifts.end_day(Seen.of(on_duty)))
    }
    :set_leaving(name, leaves) => client.send(@clinic.leaving(name, leaves.map(at => @moment(at))))
    :set_lengths(preparing, reviewing) =>
      _ = client.send(@clinic.allowing(Lengths { preparing, reviewing }))
    :pass_minutes(minutes) => move_clock(1m * minutes)
  }
}

fn Day.send_move(self, client: TestClient, id: Text, move: Move) {
  card = client.send(Server.details.show(id)).card
  seen = Seen.of(card.version)
  match move {
    :give(to) => client.send(Server.work.give(seen, @clinic.id(to)))
    :give_anyway(to) => client.send(Server.work.give_anyway(seen, @clinic.id(to)))
    :finish => client.send(Server.work.finish(seen))
    :approve => client.send(Server.work.approve(seen))
    :send_back => client.send(Server.work.send_back(seen))
    :put_back => client.send(Server.work.put_back(seen))
    :withdraw => client.send(Server.work.withdraw(seen))
    :reopen(ticket) => client.send(Server.work.reopen(seen, ticket))
    :amend(ticket, names) => {
      ticks = ticks_between(card.topic_ids, @clinic.topic_ids(names))
      _ = save_as_previewed(client, id, ticket, ticks, () => {
        _ = client.send(Server.intake.amend(id, ticks, Edit.of(card.ticket, ticket)))
        copy id
      })
    }
  }
}

// The preview has to show the card that `save` leads to, or else refuse as it does. It isn't told
// the ticket's number, so it can't foresee a clash or a client who may be back.
fn save_as_previewed(
  client: TestClient,
  id: Text?,
  ticket: Int,
  ticks: Ticks,
  save: fn() -> Text fails CallError,
) -> Text {
  preview = client.send(Server.intake.preview(id, ticks))
  saved_id = save() catch e {
    expect preview == :refused(e.message)
      or e.message == "Ticket {ticket} is already on the board."
      or e.code == "may_be_back"
    fail e
  }

  expect preview is :saved_as(card)
    and Line { ..line_of(card), ticket } == line_of(client.send(Server.details.show(saved_id)).card)
  saved_id
}

// The kept return has to get the topics that the coordinator was shown.
fn combine_as_shown(client: TestClient, kept: Text, other: Text) {
  offered = client.send(Server.combining.pairings(kept, ""))
  seen = [kept, other].map(id => Seen.of(client.send(Server.details.show(id)).card.version))
  client.send(Server.combining.combine(seen[0], seen[1]))
  expect offered.first_where(it => it.other.version.id == other)?.topics
    == client.send(Server.details.show(kept)).card.topics
}

fn Day.compare_screens(self, viewer: Str) {
  (client, lines) = (@clients[@notepad.place(viewer)], @notepad.board(viewer))
  expect board_for(client).cards.map(line_of) == lines
  expect client.send(Server.roster.list()).map(it => (it.duty, it.leaving?.at))
    == @notepad.people.map(it => (it.duty, it.leaves.map(at => @moment(at))))
  expect anonymous().send(Server.waiting_room.tickets()).map(it => (it.ticket, it.phase))
    == lines.map(it => (it.ticket, it.phase))

  // A return's own screen ranks everyone, so it shows a wrong order that the board might not.
  for index, job in @notepad.jobs {
    if not job.is_open() { continue }
    shown = client.send(Server.details.show(@return_ids[index]))
    takers = shown.candidates.filter(it => it.obstacle is none)
    expect takers.map(it => copy it.name) == @notepad.takers(job)
    expect takers.all(it => names_of(it.too_soon) == @notepad.too_soon(it.name, job))
    expect shown.history.count(it => it.text == "Given short of time") == job.times_given_short
  }
}

fn names_of(leavers: [Leaver]) -> List<Text> { leavers.map(it => copy it.name).sorted() }

fn line_of(card: Card) -> Line {
  Line {
    ticket: card.ticket,
    phase: card.phase,
    topics: card.topics,
    holder: card.holder?.name,
    helpers: card.preparers,
    must_change_hands: card.must_change_hands,
    untrained: card.untrained_topics,
    next: card.suggestion?.name,
    waits_for: card.waits_for,
    reviewers: card.reviewers,
    is_stuck: card.why_stuck is not none,
    too_soon: names_of(card.too_soon),
    is_cut_off: card.cut_off_at is not none,
    lost_reviewers: names_of(card.lost_reviewers),
    may: card.may,
  }
}

// This also holds the notepad to answers that were worked out by hand.
test "one return passes through many hands, over two days" {
  play(() => {
    var day = open_day()
    steps: List<(Text, Action, Refusal?, Text)> = [
      ("Ann", :check_in(7, ["Wages"]), none, "Admin"),  // All else being equal, the roster decides.
      ("Fay", :work_on(0, :give("Fay")), none, ""),
      ("Fay", :work_on(0, :amend(7, ["Wages", "Pension"])), none, "Admin"),
      ("Fay", :work_on(0, :give("Bo")), none, ""),
      ("Bo", :work_on(0, :amend(7, ["Wages"])), :forbidden, ""),
      ("Bo", :work_on(0, :finish), none, "Admin"),
      ("Di", :work_on(0, :give("Di")), none, ""),
      ("Fay", :work_on(0, :approve), :forbidden, ""),
      ("Di", :work_on(0, :approve), none, ""),
      ("Fay", :set_retired("Pension", true), none, ""),
      ("Fay", :end_day, none, ""),
      ("Di", :work_on(0, :reopen(8)), :forbidden, ""),
      ("Fay", :work_on(0, :reopen(8)), none, ""),
      ("Fay", :set_duty("Cy", :working), none, ""),
      ("Fay", :set_duty("Admin", :working), none, ""),  // It still has Pension, which Cy lacks.
      ("Fay", :set_duty("Bo", :working), none, "Bo"),
      ("Admin", :work_on(0, :give("Admin")), :invalid, "Bo"),  // Bo helped yesterday.
    ]

    for (actor, action, refusal, next) in steps {
      expect day.act(actor, action) == refusal
      expect day.notepad.board(actor).filter_map(line => line.next).join("") == next
    }
  })
}
