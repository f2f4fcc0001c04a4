// These tests break each rule in `State.rules` on purpose. The mutations never do, so nothing else
// would notice if a rule were weakened or removed.

fn volunteer(id: Str, training: List<Text>) -> Volunteer {
  Volunteer { id, name: "Someone", training, duty: :working, account: Text(id) }
}

fn sample_state() -> State {
  var sample = State {}
  sample.save_volunteer(volunteer("ann", ["wages"]))
  sample
}

// Returns whether the rules let `user_id` make this edit.
fn is_allowed(user_id: Str, role: Int = 0, make_edit: fn(edit State)) -> Bool {
  before = sample_state()
  var after = copy before, tx = saved_state.fake_tx(user_id, Moment.epoch(), role)
  make_edit(edit after)
  saved_state.run_rules(before, after, edit tx)
  tx.broken_rule is none  // It's an Error, whose text() is the rule's message, or else its name.
}

test "only a coordinator records training, and who is on duty" {
  ann = volunteer("ann", ["wages"])
  changed = each(
    Volunteer { ..ann, training: ["wages", "farming"] },
    Volunteer { ..ann, duty: :off },
    Volunteer { ..ann, name: "Anne" },
  )
  expect is_allowed("bo", Role.coordinator.rank(), db => db.save_volunteer(changed))
  expect not is_allowed(each("ann", "bo"), db => db.save_volunteer(changed))
  expect not is_allowed("new", db => db.save_volunteer(volunteer("new", ["wages"])))

  resting = Volunteer { ..ann, duty: :on_break }
  expect is_allowed("ann", db => db.save_volunteer(resting))
  expect not is_allowed("bo", db => db.save_volunteer(resting))
}

test "only a coordinator changes the list of topics" {
  farming = Topic { id: "farming", name: "Farming" }
  expect is_allowed("bo", Role.coordinator.rank(), db => db.save_topic(farming))
  expect not is_allowed("bo", db => db.save_topic(farming))
}
