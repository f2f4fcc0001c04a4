import calls { Edit }
import server/scenarios
import ./helpers/accounts { signed_in }
import ./helpers/clinic { renaming }
import ./main { play }
import ./people
import ./roster { Profile }
import ./topics

with scenarios

// A page draws any of these as one space, or else as nothing.
const spaces: List<Text> = [" ", "  ", "\t", "\u{a0}", " \u{202f}", " \u{200b}"]
const unseen: List<Text> = ["", "\u{ad}", "\u{200b}", "\u{200e}", "\u{feff}"]

// A phone or a word processor puts in one of the last three for the first.
const apostrophes: List<Text> = ["'", "\u{2019}", "\u{2018}", "\u{2bc}"]

// Ways that "Zoë O'Lee" arrives when it's typed, or pasted from a mail or a spreadsheet.
fn lookalikes() -> List<Text> {
  var found: List<Text> = ["ZOË O’LEE", "Zoe\u{308} O'Lee"]
  for space in spaces {
    for mark in unseen {
      found.extend(["Zoë{space}O'L{mark}ee", "{mark}{space}Zoë{space}O'Lee{space}{mark}"])
    }

    for apostrophe in apostrophes { found.push("Zoë{space}O{apostrophe}Lee") }
  }

  found
}

const other_names: List<Text> = [
  "Zoe O'Lee", "ZoëO'Lee", "Zoë O'Lee B", "Zoë O'Le e", "O'Lee Zoë", "Zoë OLee",
]

test "names that look the same are one volunteer, however they're entered" {
  play(() => {
    admin = signed_in("admin")
    admin.send(Server.roster.add(Profile { name: "Zoë O'Lee" }))
    own = copy admin.send(Server.roster.list())[0]
    for name in lookalikes() {
      expect admin.send(Server.roster.add(Profile { name })) fails e and e.kind is :invalid
      expect admin.send(renaming(own, name)) fails e and e.kind is :invalid
      admin.send(Server.people.invite(name, "zoe@example.com", :volunteer))
      expect admin.send(Server.roster.list()).map(it => it.has_account) == [true, true]
    }

    for name in other_names { admin.send(Server.roster.add(Profile { name })) }
  })
}

// Otherwise training could be recorded in one of them, and returns ticked with the other.
test "names that look the same are one topic, however they're entered" {
  play(() => {
    admin = signed_in("admin")
    for name in ["Wages", "Zoë O'Lee"] { admin.send(Server.topics.add(name)) }
    id = copy admin.send(Server.topics.list())[0].id
    for name in lookalikes() {
      expect admin.send(Server.topics.add(name)) fails e and e.kind is :invalid
      expect admin.send(Server.topics.rename(id, Edit.of("Wages", name))) fails e
        and e.kind is :invalid
    }

    for name in other_names { admin.send(Server.topics.add(name)) }
  })
}

const new_line_marks: List<Text> = [
  "\n",
  "\r",
  "\r\n",
  "\u{b}",
  "\u{c}",
  "\u{85}",
  "\u{2028}",
  "\u{2029}",
]

test "no volunteer or topic is given a name with a line break, however it's entered" {
  play(() => {
    admin = signed_in("admin")
    admin.send(Server.roster.add(Profile { name: "Ed Lee" }))
    admin.send(Server.topics.add("Ed Lee"))
    (ed, topic) =
      (copy admin.send(Server.roster.list())[1], copy admin.send(Server.topics.list())[0])
    for mark in new_line_marks {
      for name in ["Ed{mark}Lee", "Al{mark}Lee", "{mark}Al", "Al{mark}"] {
        replies = [
          admin.post_call(Server.roster.add(Profile { name })),
          admin.post_call(renaming(ed, name)),
          admin.post_call(Server.people.invite(name, "ed@example.com", :volunteer)),
          admin.post_call(Server.topics.add(name)),
          admin.post_call(Server.topics.rename(topic.id, Edit.of(topic.name, name))),
        ]
        expect replies.all(it => it.status() == 400 and it.contains("line break"))
      }
    }
  })
}
