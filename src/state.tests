// These tests break each rule in `State.rules` on purpose. The mutations never do, so nothing else
// would notice if a rule were weakened or removed.
import ../share/duty { Duty }
import ./tax_return { Event, Stage }

fn volunteer(id: Str, training: List<Text>) -> Volunteer {
  Volunteer { id, name: "Someone", training, duty: :working, account: Text(id) }
}

pub fn sample_state() -> State {
  var sample = State {}
  sample.save_topic(Topic { id: "wages", name: "Wages" })
  sample.save_topic(Topic { id: "farming", name: "Farming" })
  sample.save_volunteer(volunteer("ann", ["wages"]))
  sample.save_volunteer(volunteer("bo", ["wages", "farming"]))
  sample.save_volunteer(volunteer("cy", []))
  sample.save_volunteer(Volunteer { ..volunteer("di", ["wages", "farming"]), duty: :off })
  sample
}

// Returns whether the rules let `user_id` make this edit.
fn is_allowed(user_id: Str, role: Int = 0, make_edit: fn(edit State)) -> Bool {
  before = sample_state()
  var after = copy before, tx = saved_state.fake_tx(user_id, Moment.epoch(), role)
  make_edit(edit after)
  saved_state.run_rules(before, after, edit tx)
  tx.broken_rule is none  // It's an Error, whose text() is the rule's message, or else its name.
}

test "only a coordinator records training, who is on duty and when they leave" {
  ann = volunteer("ann", ["wages"])
  changed = each(
    Volunteer { ..ann, training: ["wages", "farming"] },
    Volunteer { ..ann, duty: :off },
    Volunteer { ..ann, name: "Anne" },
    Volunteer { ..ann, leaves_at: Moment.epoch() + 1h },
  )
  expect is_allowed("bo", Role.coordinator.rank(), db => db.save_volunteer(changed))
  expect not is_allowed(each("ann", "bo"), db => db.save_volunteer(changed))
  expect not is_allowed("new", db => db.save_volunteer(volunteer("new", ["wages"])))

  resting = Volunteer { ..ann, duty: :on_break }
  expect is_allowed("ann", db => db.save_volunteer(resting))
  expect not is_allowed("bo", db => db.save_volunteer(resting))
}

test "nobody is removed from the roster, and no account moves to another place on it" {
  rule = "no account moves"
  expect broken_by_edit(at(:waiting), db => db.volunteers.remove("ann")).contains(rule)

  unlinked = Volunteer { ..volunteer("ann", ["wages"]), account: none }
  for (account, is_fair) in [("ann", false), ("ed", true)] {
    broken = broken_by_edit(at(:waiting), db => {
      db.save_volunteer(unlinked)
      db.save_volunteer(Volunteer { id: "ed", name: "Ed", account: Text(account) })
    })

    expect if is_fair { broken == "" } else { broken.contains(rule) }
  }
}

test "only an admin replaces someone's account, and the old one is remembered" {
  moved = Volunteer { ..volunteer("ann", ["wages"]), account: "new" }
  for (role, marked, is_fair) in [
    (Role.admin, "ann", true),
    (Role.coordinator, "ann", false),
    (Role.admin, "bo", false),
  ] {
    broken = broken_by_edit(at(:waiting), role: role, db => {
      db.mark_replaced(marked, "ann")
      db.save_volunteer(moved)
    })

    expect if is_fair { broken == "" } else { broken.contains("only an admin replaces") }
  }

  var before = sample_state(), tx = saved_state.fake_tx("cy", Moment.epoch(), Role.admin.rank())
  before.mark_replaced("old", "ann")
  saved_state.run_rules(before, sample_state(), edit tx)
  expect tx.broken_rule is some(rule) and "{rule.text()}".contains("is remembered")
}

test "the place of someone who has left is given no account" {
  (duty, is_fair) = each((Duty.off, true), (Duty.former, false))
  var before = sample_state(), tx = saved_state.fake_tx("cy", Moment.epoch(), Role.admin.rank())
  before.save_volunteer(Volunteer { id: "ed", name: "Ed", duty })
  var after = copy before
  after.save_volunteer(Volunteer { id: "ed", name: "Ed", duty: each(duty, :off), account: "ed" })
  saved_state.run_rules(before, after, edit tx)
  broken = tx.broken_rule.map(rule => "{rule.text()}") else ""
  expect if is_fair { broken == "" } else { broken.contains("is given no account") }
}

test "marking someone as having left disables their account" {
  var before = sample_state(), tx = saved_state.fake_tx("cy", Moment.epoch(), Role.admin.rank())
  member = members.add_account(edit tx, "ed@example.com", members.no_password(), database)

  // Someone who was saved as having left can still be changed.
  (duty, is_fair) = each((Duty.former, true), (Duty.off, false))
  ed = Volunteer { id: "ed", name: "Ed", duty, account: copy member.id }
  before.save_volunteer(ed)
  var after = copy before
  after.save_volunteer(Volunteer { ..ed, name: "Ed K", duty: :former })
  saved_state.run_rules(before, after, edit tx)
  broken = tx.broken_rule.map(rule => "{rule.text()}") else ""
  expect if is_fair { broken == "" } else { broken.contains("disables their account") }
}

test "an account that's been replaced stays disabled" {
  var db = sample_state(), tx = saved_state.fake_tx("cy", Moment.epoch(), Role.admin.rank())
  member = members.add_account(edit tx, "ann@example.com", members.no_password(), database)
  db.mark_replaced(member.id, "ann")
  saved_state.run_rules(db, db, edit tx)
  expect tx.broken_rule is some(rule) and "{rule.text()}".contains("stays disabled")
}

test "nobody is given a name that's already on the roster, or has a line break" {
  newcomer = Volunteer { id: "ed", name: "Ed" }
  expect broken_by_edit(at(:waiting), db => db.save_volunteer(newcomer)) == ""
  namesake = Volunteer { ..newcomer, name: each("Someone", " SOMEONE", "Ed\nLee") }
  expect broken_by_edit(at(:waiting), db => db.save_volunteer(namesake))
    .contains("already on the roster")

  // Namesakes that are already saved, as the sample's are, can still be changed.
  expect broken_by_edit(at(:waiting), db => db.save_volunteer(volunteer("ann", []))) == ""
}

test "no topic is given a name that's already on the list, or has a line break" {
  (name, is_fair) = each(("Rentals", true), ("wages ", false), ("Rental\nincome", false))
  added = Topic { id: each("rentals", "farming"), name }
  broken = broken_by_edit(at(:waiting), db => db.save_topic(added))
  expect if is_fair { broken == "" } else { broken.contains("already on the list") }
}

test "nobody off duty has a leaving time" {
  (duty, is_fair) = each((Duty.on_break, true), (Duty.off, false))
  ann = Volunteer { ..volunteer("ann", ["wages"]), duty, leaves_at: Moment.epoch() + 1h }
  broken = broken_by_edit(at(:waiting), db => db.save_volunteer(ann))
  expect if is_fair { broken == "" } else { broken.contains("has a leaving time") }
}

test "only a coordinator changes the list of topics" {
  rentals = Topic { id: each("rentals", "farming"), name: "Rentals" }
  expect is_allowed("bo", Role.coordinator.rank(), db => db.save_topic(rentals))
  expect not is_allowed("bo", db => db.save_topic(rentals))
}

test "only a coordinator changes the lengths" {
  changed = each(Lengths { preparing: 45, reviewing: 15 }, Lengths { preparing: 50, reviewing: 20 })
  expect is_allowed("bo", Role.coordinator.rank(), db => db.save_lengths(changed))
  expect not is_allowed("bo", db => db.save_lengths(changed))
}

// ## Returns

fn at(stage: Stage, preparers: List<Text> = [], topics: List<Text> = ["wages"]) -> Return {
  Return {
    id: "1",
    ticket: 1,
    topics,
    stage,
    preparers,
    arrived: Moment.epoch(),
    since: Moment.epoch(),
  }
}

// Returns the name of the rule that this edit breaks, or else "". By default an admin makes it.
fn broken_by_edit(
  was: Return,
  by: Str = "cy",
  role: Role = :admin,
  make_edit: fn(edit State),
) -> Text {
  var before = sample_state()
  before.save_return(was)
  var after = copy before, tx = saved_state.fake_tx(by, Moment.epoch(), role.rank())
  make_edit(edit after)
  saved_state.run_rules(before, after, edit tx)
  if tx.broken_rule is some(rule) { "{rule.text()}" } else { "" }
}

// This adds to the history, as a mutation would.
fn broken_by(was: Return, now: Return, by: Str = "cy", role: Role = :admin) -> Text {
  broken_by_edit(was, by, role, db => db.save_return(logged(now, by)))
}

fn logged(take work: Return, by: Str) -> Return {
  work.record(:sent_back, Stamp { at: Moment.epoch(), by })
  work
}

test "nobody reviews a return they helped prepare" {
  expect broken_by(at(:prepared, ["ann"]), at(:reviewing("bo"), ["ann"])) == ""
  expect broken_by(at(:prepared, ["ann", "bo"]), at(:reviewing(each("ann", "bo")), ["ann", "bo"]))
    .contains("helped prepare")
}

test "a return's past is never erased" {
  expect broken_by(at(:waiting, ["ann"]), at(:waiting)).contains("never erased")
  expect broken_by_edit(at(:waiting), db => db.returns.remove("1")).contains("never erased")

  event = Event { at: Moment.epoch(), recorded_by: "ann", what: :reopened }
  was = Return { ..at(:waiting), history: [event] }
  rewritten = Return { ..was, history: [Event { ..event, recorded_by: "bo" }] }
  now = each(rewritten, at(:waiting))
  expect broken_by_edit(was, db => db.save_return(now)).contains("never erased")
}

test "each change to a return goes in its history, in the caller's name" {
  was = logged(at(:waiting), "cy")
  now = each(
    Return { ..was, stage: :withdrawn },
    Return { ..was, ticket: 2 },
    Return { ..was, topics: [] },
    Return { ..was, topics: ["wages", "farming"] },
  )
  expect broken_by(was, now) == ""
  for saved in [now, logged(now, "ann")] {
    expect broken_by_edit(was, db => db.save_return(saved)).contains("goes in its history")
  }
}

test "a return gains only topics from the clinic's list" {
  personal = at(:waiting, [], ["wages", "Jane Doe"])
  expect broken_by(at(:waiting), each(personal, Return { ..personal, id: "2", ticket: 2 }))
    .contains("the clinic's list")
  expect broken_by(at(:waiting), at(:waiting, [], ["wages", "farming"])) == ""
}

test "a return goes only to someone on duty who is trained in all of it" {
  id: Text = each("cy", "di", "nobody")
  expect broken_by(at(:waiting), at(:preparing(id), [id])).contains("goes only to")
  expect broken_by(at(:prepared, ["ann"]), at(:reviewing(id), ["ann"])).contains("goes only to")
}

test "a preparer gets a return only if someone else on duty could review it" {
  rule = "someone else on duty"
  expect broken_by(at(:waiting), at(:preparing("bo"), ["bo"])) == ""
  expect broken_by(at(:waiting), at(:preparing("bo"), [])).contains(rule)
  expect broken_by(at(:waiting), at(:preparing("bo"), ["bo"], ["farming"])).contains(rule)
  expect broken_by(at(:preparing("ann"), ["ann"]), at(:preparing("bo"), ["ann", "bo"]))
    .contains(rule)
}

test "a return is reviewed only once a trained preparer has finished all of it" {
  rule = "has finished all of it"
  expect broken_by(at(:preparing("ann"), ["ann"]), at(:prepared, ["ann"])) == ""
  was = at(each(Stage.waiting, Stage.preparing("ann"), Stage.prepared), ["ann"])
  expect broken_by(was, at(:prepared, ["ann"], ["wages", "farming"])).contains(rule)
}

test "a return is done only when its trained reviewer approves it" {
  rule = "reviewer approves"
  expect broken_by(at(:reviewing("bo")), at(:done("bo"))) == ""
  expect broken_by(at(each(Stage.prepared, Stage.reviewing("ann"))), at(:done("bo"))).contains(rule)
  expect broken_by(at(:reviewing("cy")), at(:done("cy"))).contains(rule)
}

test "a rest begins when a return leaves someone's hands" {
  (was, now) = each(
    (at(:preparing("ann"), ["ann"]), at(:waiting, ["ann"])),
    (at(:reviewing("ann")), at(:reviewing("bo"))),
  )
  expect broken_by(was, now) == ""
  expect broken_by_edit(was, db => db.returns.put("1", logged(now, "cy"))).contains("a rest begins")
  expect broken_by(was, Return { ..now, since: now.since - 1h }).contains("a rest begins")
}

test "nobody off duty has a return" {
  gone = Volunteer { ..volunteer("ann", ["wages"]), duty: :off }
  expect broken_by_edit(at(:prepared, ["ann"]), db => db.save_volunteer(gone)) == ""
  expect broken_by_edit(at(:preparing("ann"), ["ann"]), db => db.save_volunteer(gone))
    .contains("nobody off duty")
}

test "two open returns can't share a ticket or a volunteer" {
  var db = sample_state()
  db.save_return(at(:preparing("ann"), ["ann"]))
  expect db.returns.has_conflict("2", at(:waiting))
  expect db.returns.has_conflict("2", Return { ..at(:reviewing("ann")), ticket: 2 })
  expect not db.returns.has_conflict("2", at(:done("ann")))
}

// ## Who may change a return

test "nobody records the review of their own work" {
  was = at(:reviewing("bo"), ["ann", "di"])
  judged = Return { ..was, stage: each(Stage.done("bo"), Stage.waiting, Stage.preparing("ann")) }
  expect broken_by(was, judged, by: "cy") == ""
  expect broken_by(was, judged, by: each("ann", "di")).contains("their own work")

  for no_verdict in [
    Return { ..was, stage: :waiting, topics: ["wages", "farming"] },
    Return { ..was, stage: :prepared },
    Return { ..was, stage: :withdrawn },
  ] {
    expect broken_by(was, no_verdict, by: "ann") == ""
  }
}

test "only a coordinator takes a topic off a return that's been started" {
  (was, now) = (at(:waiting, ["ann"]), at(:waiting, ["ann"], ["farming"]))
  expect broken_by(was, now, role: :coordinator) == ""
  expect broken_by(was, now, role: :volunteer).contains("takes a topic off")
  expect broken_by(was, at(:waiting, ["ann"], ["wages", "farming"]), role: :volunteer) == ""
  expect broken_by(at(:waiting), at(:waiting, [], ["farming"]), role: :volunteer) == ""
}

test "only a coordinator reopens or changes a return that's done" {
  now = at(each(Stage.waiting, Stage.withdrawn))  // Anyone could reopen it once it's withdrawn.
  expect broken_by(at(:done("bo")), now, role: :coordinator) == ""
  expect broken_by(at(:done("bo")), now, by: "bo", role: :volunteer).contains("that's done")
  expect broken_by(at(:withdrawn), at(:waiting), role: :volunteer) == ""
}

test "only a coordinator changes someone else's return, or gives one out from the queue" {
  (was, now) = each(
    (at(:preparing("ann"), ["ann"]), at(:preparing("ann"), ["ann"], ["wages", "farming"])),
    (at(:reviewing("ann")), at(:reviewing("bo"))),
    (at(:waiting, ["ann"]), at(:preparing("ann"), ["ann"])),
    (at(:prepared, ["ann"]), at(:preparing("ann"), ["ann"])),
  )
  expect broken_by(was, now, role: :coordinator) == ""
  expect broken_by(was, now, by: "bo", role: :volunteer).contains("someone else's return")
}

test "a volunteer takes a return, hands theirs over, or finds a topic that sends one back" {
  (was, now) = each(
    (at(:waiting), at(:preparing("bo"), ["bo"])),
    (at(:reviewing("bo")), at(:reviewing("ann"))),
    (at(:prepared, ["ann"], []), at(:preparing("ann"), ["ann"])),
  )
  expect broken_by(was, now, by: "bo", role: :volunteer) == ""
}

// ## Combining

// Bo has had ticket 2, which is about farming.
fn second(stage: Stage = :waiting, arrived: Moment = Moment.epoch()) -> Return {
  Return { ..at(stage, ["bo"], ["farming"]), id: "2", ticket: 2, arrived }
}

fn joint() -> Return { logged(at(:waiting, ["bo"], ["wages", "farming"]), "cy") }

// Returns the rule that's broken by combining `other` into ticket 1, which then becomes `kept`.
fn broken_by_combining(
  other: Return,
  kept: Return,
  was_kept: Return = at(:waiting),
  role: Role = :coordinator,
) -> Text {
  var before = sample_state()
  for row in [was_kept, other] { before.save_return(row) }
  var after = copy before, tx = saved_state.fake_tx("cy", Moment.epoch(), role.rank())
  after.save_return(logged(Return { ..other, stage: :combined("1", 1) }, "cy"))
  after.save_return(kept)
  saved_state.run_rules(before, after, edit tx)
  if tx.broken_rule is some(rule) { "{rule.text()}" } else { "" }
}

test "only a coordinator combines tickets" {
  expect broken_by_combining(second(), joint()) == ""
  expect broken_by_combining(second(), joint(), role: :volunteer).contains("combines tickets")
}

test "combining changes both returns, and loses no topic, preparer or place in the queue" {
  (rule, earlier) = ("combining changes both", Moment.epoch() - 1h)
  for (other, kept) in [
    (second(), at(:waiting)),
    (second(), Return { ..joint(), topics: ["wages"] }),
    (second(), Return { ..joint(), topics: ["farming"] }),
    (second(), Return { ..joint(), preparers: [] }),
    (second(), Return { ..joint(), ticket: 2 }),
    (second(), Return { ..joint(), stage: :withdrawn }),
    (second(), Return { ..joint(), place_of: "2" }),
    (second(arrived: earlier), joint()),
    (second(:withdrawn), joint()),
  ] {
    expect broken_by_combining(other, kept).contains(rule)
  }

  expect broken_by_combining(second(arrived: earlier), Return { ..joint(), arrived: earlier }) == ""
  expect broken_by_combining(second(), joint(), was_kept: at(:withdrawn)).contains(rule)
  expect broken_by_combining(second(), joint(), was_kept: joint()).contains(rule)
  expect broken_by(at(:waiting), at(:combined(each("1", "missing"), 1))).contains(rule)
}

test "a return that's been combined is closed for good" {
  was = at(:combined("2", 2))
  expect broken_by(was, at(each(Stage.waiting, Stage.withdrawn))).contains("closed for good")
}
