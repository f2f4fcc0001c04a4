// A client leaves before their return is done, and their number is checked in again.
import calls { Seen }
import tasks
import test_tabs { BrowserTab, css }
import server/scenarios { checkpoint, kill, start, wait }
import ./helpers/accounts { joined }
import ./helpers/clinic { Clinic, open_small_clinic }
import ./helpers/screens { on_card }
import ./intake { Client, Earlier }
import ./main { play }
import ./work

with scenarios

// Ann is given ticket 7, and its client leaves.
fn after_a_client_left() -> Clinic {
  clinic = open_small_clinic()
  clinic.check_in(7, ["Wages"])
  clinic.give(7, "Ann")
  clinic.withdraw(7)
  clinic
}

fn desk_checking_in(clinic: Clinic, topic: Str) -> BrowserTab {
  tab = clinic.admin.open_tab("/")
  tab.click("Check in a ticket")
  tab.type("Ticket number", "7")
  for control in [topic, "Check in"] { tab.click(control) }
  tab
}

test "a returning client's first preparer doesn't review their return" with test_tabs {
  play(() => {
    clinic = after_a_client_left()
    wait(1h)
    tab = desk_checking_in(clinic, "Wages")
    expect clinic.board().cards.is_empty()
    expect tab.texts(css(".question .badge")) == ["Wages"]
    expect tab.has_text(css(".question"), "taken off the board on Mar 1, 2027, 9:00")

    tab.click("Same client")
    expect on_card(tab, 7, ".note").has("Ann helped prepare") and tab.count(css("dialog")) == 0
    tab.visit("/returns")
    expect tab.count(css("tbody tr")) == 1

    clinic.prepare(7, "Bo")
    expect clinic.card(7).suggestion?.name == "Cy"
    expect clinic.give(7, "Ann") fails e and e.message.ends_with("They helped prepare it.")
  })
}

test "the same client keeps their topics and gains those ticked, and a different one starts afresh"
    with test_tabs {
  play(() => {
    clinic = after_a_client_left()
    clinic.check_in(3, ["Wages"])
    wait(1h)
    (choice, topics, preparers, returns): (Text, List<Text>, List<Text>, Int) = each(
      ("Same client", ["Wages", "Pension"], ["Ann"], 2),
      ("Different client", ["Pension"], [], 3),
    )
    tab = desk_checking_in(clinic, "Pension")
    tab.click(choice)
    expect tab.texts(css(".phase-waiting h3")) == ["Ticket 3", "Ticket 7"]
    expect clinic.card(7).topics == topics and clinic.card(7).preparers == preparers

    tab.click("Check in a ticket")
    expect tab.value("Ticket number") == "" and not tab.is_checked("Pension")
    tab.visit("/returns")
    expect tab.count(css("tbody tr")) == returns
  })
}

test "Enter doesn't choose for the desk, and another number isn't asked about" with test_tabs {
  play(() => {
    clinic = after_a_client_left()
    tab = desk_checking_in(clinic, "Wages")
    tab.press_in("Ticket number", "enter")
    expect tab.is_visible("Same client") and tab.count(css(".ticket")) == 0

    tab.type("Ticket number", "17")
    expect not tab.is_visible("Same client")
    tab.click("Check in")
    expect clinic.card(17).preparers.is_empty()
  })
}

fn Clinic.earlier(self) -> Earlier {
  @admin.send(Server.intake.earlier(7)) else panic("not asked")
}

test "neither choice is saved if the return was reopened meanwhile" with test_tabs {
  play(() => {
    clinic = after_a_client_left()
    tab = desk_checking_in(clinic, "Pension")
    joined("Bo").send(Server.work.reopen(Seen.of(clinic.earlier().version), 8))
    wait(15s)
    cards = clinic.board().cards

    tab.click(each("Same client", "Different client"))
    expect tab.has_text(css("dialog"), "That return is already back on the board, as ticket 8.")
    expect clinic.board().cards == cards
  })
}

test "the desk is asked again if the number has come and gone meanwhile" with test_tabs {
  play(() => {
    clinic = after_a_client_left()
    tab = desk_checking_in(clinic, "Wages")
    slip = clinic.slip(7, ["Wages", "Rental"])
    seen = Seen.of(clinic.earlier().version)
    _ = clinic.admin.send(Server.intake.check_in_again(seen, each(Client.same, :different), slip))
    clinic.train("Bo", ["Wages", "Rental"])
    clinic.give(7, "Bo")
    clinic.withdraw(7)

    tab.click(each("Same client", "Different client"))
    expect tab.has_text(css("dialog"), "Press Check in to take another look.")
    tab.click("Check in")
    expect tab.texts(css(".question .badge")) == ["Wages", "Rental"]
    tab.click("Same client")
    expect clinic.card(7).preparers.has("Bo")
  })
}

fn wait_until(time: Moment) { wait(Duration.from_ms(time.ms() - checkpoint().at)) }

test "the desk is asked for less than 12 hours, even after a restart" {
  play(() => {
    clinic = after_a_client_left()
    left_at = clinic.earlier().taken_off
    if each(false, true) {
      kill()
      start([])
    }

    wait_until(left_at + 11h + 59m)
    expect clinic.check_in(7, ["Wages"]) fails e and e.code == "may_be_back"
    wait_until(left_at + 12h)
    clinic.check_in(7, ["Wages"])
    expect clinic.card(7).preparers.is_empty()
  })
}

test "the desk isn't asked if the number's last return was never started, or was approved" {
  play(() => {
    clinic = after_a_client_left()
    slip = clinic.slip(7, ["Wages"])
    seen = Seen.of(clinic.earlier().version)
    _ = clinic.admin.send(Server.intake.check_in_again(seen, :different, slip))
    if each(false, true) {
      clinic.withdraw(7)
    } else {
      clinic.prepare(7, "Ann")
      clinic.review(7, "Bo")
    }

    clinic.check_in(7, ["Wages"])
    expect clinic.card(7).preparers.is_empty()
  })
}

test "of two desks that answer at once, one is refused" {
  play(() => {
    clinic = after_a_client_left()
    slip = clinic.slip(7, ["Wages"])
    seen = Seen.of(clinic.earlier().version)
    tries = [(joined("Bo"), Client.same), (copy clinic.admin, each(Client.same, :different))]
    simulate(only: [], () => {
      replies = tasks.map_index(tries.size, i => {
        tries[i].0.post_call(Server.intake.check_in_again(seen, tries[i].1, slip))
      })

      expect replies.count(reply => reply.status() == 200) == 1
      expect replies.count(
        reply => reply.contains("That return is already back")
          or reply.contains("Ticket 7 is already on the board.")
      ) == 1
    })

    expect clinic.board().cards.size == 1
  })
}
