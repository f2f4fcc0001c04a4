// Each topic here is one letter, so "ab" is a return with two topics, or training in two.
import ../share/duty { Duty }
import ./tax_return { Stage }

fn letters(text: Str) -> List<Text> {
  var found = List<Text>()
  for letter in text.chars { found.push("{letter}") }
  found
}

fn trained(id: Str, topics: Str, duty: Duty = :working) -> Volunteer {
  Volunteer { id, name: "Someone", training: letters(topics), duty }
}

fn about(topics: Str, stage: Stage = :waiting, preparers: List<Text> = []) -> Return {
  now = Moment.epoch()
  Return {
    id: topics,
    ticket: 1,
    topics: letters(topics),
    stage,
    preparers,
    arrived: now,
    since: now,
  }
}

fn floor_of(volunteers: List<Volunteer>, returns: List<Return>) -> Floor {
  Floor {
    volunteers,
    returns,
    topics: letters("abcd"),
    lengths: Lengths { preparing: 50, reviewing: 15 },
  }
}

fn names(floor: Floor) -> Text {
  floor.suggestions(Moment.epoch()).map(it => Text(it?.id else "nobody")).join(" ")
}

fn suggested(volunteers: List<Volunteer>, returns: List<Return>) -> Text {
  names(floor_of(volunteers, returns))
}

test "the narrowest training that's enough goes first" {
  team: List<Volunteer> = [trained("ann", "abc"), trained("bo", "ab"), trained("cy", "a")]
  expect suggested(team, [about("a")]) == "cy"
  expect suggested(team, [about("ab")]) == "bo"
  expect suggested(team, []) == "" and suggested([], [about("a")]) == "nobody"
}

test "a return that arrived earlier has the first choice, and one that's stuck holds up nobody" {
  team: List<Volunteer> = [trained("ann", "abc"), trained("bo", "a")]
  expect suggested(team, [about("c"), about("a"), about("a"), about("a")]) == "nobody bo ann nobody"
}

test "one reviewer has to know every topic, since two can't share a review" {
  expect suggested([trained("ann", "ab"), trained("bo", "a"), trained("cy", "b")], [about("ab")])
    == "nobody"
}

test "a reviewer may be busy or on a break, but not off duty" {
  ann = trained("ann", "ab")
  expect suggested([ann, trained("bo", "a", :on_break)], [about("a")]) == "ann"
  expect suggested([ann, trained("bo", "a")], [about("a", :preparing("bo"), ["bo"]), about("a")])
    == "nobody ann"
  expect suggested([ann, trained("bo", "a", each(Duty.off, Duty.former))], [about("a")]) == "nobody"
}

test "the last possible reviewer is passed over, even if their training is narrower" {
  expect suggested([trained("ann", "abc"), trained("bo", "a")], [about("a", :waiting, ["ann"])])
    == "ann"
}

test "a review goes to none of those who helped prepare" {
  team: List<Volunteer> = [trained("ann", "a"), trained("bo", "ab"), trained("cy", "abc")]
  expect suggested(team, [about("a", :prepared, ["ann", "bo"])]) == "cy"
  expect suggested(team, [about("a", :prepared, ["ann", "bo", "cy"])]) == "nobody"
}

test "someone is suggested to take over only if the return must change hands" {
  team: List<Volunteer> = [trained("ann", "a"), trained("bo", "abc"), trained("cy", "ab")]
  expect suggested(team, [about("a", :preparing("ann"), ["ann"])]) == "nobody"
  expect suggested(team, [about("ab", :preparing("ann"), ["ann"])]) == "cy"
}

test "a tie goes to whoever knows the return, and then to whoever has rested longest" {
  var floor = floor_of([trained("ann", "a"), trained("bo", "a"), trained("cy", "a")], [about("a")])
  floor.last_worked["ann"] = Moment.epoch() + 3h
  floor.last_worked["bo"] = Moment.epoch() + 1h
  expect names(floor) == "cy"
  floor.last_worked["cy"] = Moment.epoch() + 2h
  expect names(floor) == "bo"
  floor.returns = [about("a", :waiting, ["ann"])]
  expect names(floor) == "ann"
}

test "training in a retired topic doesn't make someone broader" {
  expect suggested([trained("ann", "ab"), trained("bo", "axyz")], [about("a")]) == "bo"
}

fn until(person: Volunteer, stay: Duration) -> Volunteer {
  Volunteer { ..person, leaves_at: Moment.epoch() + stay }
}

test "leaving exactly on the mark is enough, and a moment sooner isn't" {
  (ann, bo, cy) = (trained("ann", "a"), trained("bo", "ab", :on_break), trained("cy", "abc"))
  (early, expected) = each((0s, "ann"), (1ms, "nobody"))
  expect suggested([until(ann, 50m - early), bo], [about("a")]) == expected
  expect suggested([ann, until(bo, 65m - early)], [about("a")]) == expected
  expect suggested([until(ann, 15m - early), cy], [about("a", :prepared, ["cy"])]) == expected
}

test "someone who stays is no use as a reviewer if they're untrained, or helped prepare" {
  team: List<Volunteer> = [trained("ann", "a"), until(trained("bo", "a", :on_break), 1h)]
  expect suggested(team + [trained("cy", "b")], [about("a")]) == "nobody"
  expect suggested(team + [trained("cy", "a", :on_break)], [about("a", :waiting, ["cy"])])
    == "nobody"
}

test "someone who hasn't time to prepare one return is still suggested to review a later one" {
  team: List<Volunteer> = [
    until(trained("ann", "a"), 20m),
    trained("bo", "ab"),
    trained("cy", "abc"),
  ]
  expect suggested(team, [about("a"), about("a", :prepared, ["bo"])]) == "bo ann"
}
