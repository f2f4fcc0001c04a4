import calls { Edit }
import server/scenarios
import ./account { signed_in }
import ./clinic { renaming }
import ./main { play }
import ./people
import ./roster { Profile }
import ./topics

with scenarios

// A page draws any of these as one space, or else as nothing.
const spaces: List<Text> = [" ", "  ", "\t", "\u{a0}", " \u{202f}", " \u{200b}"]
const unseen: List<Text> = ["", "\u{ad}", "\u{200b}", "\u{200e}", "\u{feff}"]

// Ways that "Zoë Lee" arrives when it's typed, or pasted from a mail or a spreadsheet.
fn lookalikes() -> List<Text> {
  var found: List<Text> = ["ZOË LEE", "Zoe\u{308} Lee"]
  for space in spaces {
    for mark in unseen {
      found.extend(["Zoë{space}L{mark}ee", "{mark}{space}Zoë{space}Lee{space}{mark}"])
    }
  }

  found
}

const other_names: List<Text> = ["Zoe Lee", "ZoëLee", "Zoë Lee B", "Zoë Le e", "Lee Zoë"]

test "names that look the same are one volunteer, however they're entered" {
  play(() => {
    admin = signed_in("admin")
    admin.send(Server.roster.add(Profile { name: "Zoë Lee" }))
    own = copy admin.send(Server.roster.list())[0]
    for name in lookalikes() {
      expect admin.send(Server.roster.add(Profile { name })) fails e and e.kind is :invalid
      expect admin.send(renaming(own, name)) fails e and e.kind is :invalid
      admin.send(Server.people.invite(name, "zoe@example.com", :volunteer))
      expect admin.send(Server.roster.list()).map(it => it.has_account) == [true, true]
    }

    for name in other_names { admin.send(Server.roster.add(Profile { name })) }
  })
}

// Otherwise training could be recorded in one of them, and returns ticked with the other.
test "names that look the same are one topic, however they're entered" {
  play(() => {
    admin = signed_in("admin")
    for name in ["Wages", "Zoë Lee"] { admin.send(Server.topics.add(name)) }
    id = copy admin.send(Server.topics.list())[0].id
    for name in lookalikes() {
      expect admin.send(Server.topics.add(name)) fails e and e.kind is :invalid
      expect admin.send(Server.topics.rename(id, Edit.of("Wages", name))) fails e
        and e.kind is :invalid
    }

    for name in other_names { admin.send(Server.topics.add(name)) }
  })
}
