// What the board says once people have leaving times.
import test_tabs { BrowserTab, css }
import server/scenarios { becomes_true, main_host, wait }
import ./helpers/accounts { joined }
import ./helpers/clinic { open_clinic_at_ten, set_clock, today_at }
import ./helpers/screens { on_card, press_yours }
import ./lengths { Lengths }
import ./main { play }
import ./work

with scenarios, test_tabs

test "a board that's left open passes someone over once their time runs out" {
  play(() => {
    clinic = open_clinic_at_ten()
    clinic.check_in(1, ["Wages"])
    clinic.leaves("Ann", "10:50")
    tab = clinic.admin.open_tab("/")
    expect on_card(tab, 1, ".next b") == ["Ann"]
    expect on_card(tab, 1, ".note") == ["Bo or Cy can review"]

    main_host().set_clock_speed(100)
    wait(1m)
    expect on_card(tab, 1, ".next b") == ["Bo"] and on_card(tab, 1, ".note") == ["Cy can review"]
    clinic.admin.send(clinic.leaving("Ann", none))
    expect becomes_true(15s, () => on_card(tab, 1, ".next b") == ["Ann"])
  })
}

test "a preparer needs a reviewer who stays for both lengths" {
  play(() => {
    clinic = open_clinic_at_ten()
    clinic.check_in(2, ["Pension"])
    clinic.leaves("Cy", "11:05")
    expect clinic.card(2).suggestion?.name == "Bo" and clinic.card(2).reviewers == ["Cy"]
    clinic.leaves("Cy", "11:04")
    expect clinic.card(2).suggestion?.name == "Cy" and clinic.card(2).reviewers == ["Bo"]

    clinic.leaves("Bo", "11:04")
    tab = clinic.admin.open_tab("/")
    short: List<Text> = ["Short of time. Bo and Cy leave at 11:04 AM."]
    expect on_card(tab, 2, "p") == short and clinic.card(2).why_stuck is none

    tab.click("Check in a ticket")
    tab.type("Ticket number", "3")
    tab.click("Pension")
    expect tab.texts(css(".preview p")) == short
    tab.click("Check in")
    expect on_card(tab, 3, "p") == short

    _ = clinic.admin.send(clinic.allowing(Lengths { preparing: 45, reviewing: 15 }))
    expect clinic.card(2).suggestion?.name == "Bo" and clinic.card(3).suggestion?.name == "Cy"
  })
}

test "a review waits only for those who have time" {
  play(() => {
    clinic = open_clinic_at_ten()
    clinic.check_in(1, ["Wages"])
    clinic.prepare(1, "Cy")
    clinic.leaves("Ann", "10:14")
    clinic.leaves("Bo", "10:15")
    expect clinic.card(1).suggestion?.name == "Bo"

    clinic.set_duty("Bo", :on_break)
    expect clinic.card(1).waits_for == ["Bo"] and clinic.card(1).too_soon.is_empty()
    clinic.set_duty("Bo", :off)
    expect on_card(clinic.admin.open_tab("/"), 1, "p")
      == ["Short of time. Ann leaves at 10:14 AM.", "Cy helped prepare"]
  })
}

test "a return that must change hands is offered only to someone who has time" {
  play(() => {
    clinic = open_clinic_at_ten()
    clinic.check_in(1, ["Wages"])
    clinic.give(1, "Ann")
    clinic.leaves("Bo", "10:30")
    _ = clinic.admin.send(clinic.amending(1, ["Wages", "Pension"]))

    tab = clinic.admin.open_tab("/")
    expect on_card(tab, 1, ".problem") == [
      "Must change hands. Ann isn't trained in Pension.",
      "Short of time. Bo leaves at 10:30 AM.",
    ]
    expect on_card(tab, 1, ".next").is_empty() and on_card(tab, 1, "button").has("Put it back")
    clinic.leaves("Bo", "11:05")
    expect becomes_true(15s, () => on_card(tab, 1, ".next b") == ["Bo"])
  })
}

test "a return that's stuck isn't called short of time, whoever is leaving" {
  play(() => {
    clinic = open_clinic_at_ten()
    clinic.check_in(1, ["Rental"])
    clinic.leaves("Cy", "10:05")
    expect on_card(clinic.admin.open_tab("/"), 1, ".problem")
      == ["Cy could prepare it, but nobody else on duty could review it."]
  })
}

test "a return goes back to its last preparer with no question, until their leaving time has come" {
  play(() => {
    clinic = open_clinic_at_ten()
    clinic.check_in(1, ["Wages"])
    clinic.train("Ann", ["Wages", "Pension"])
    clinic.prepare(1, "Ann")
    clinic.give(1, "Bo")
    clinic.leaves("Ann", "10:30")

    (of_day, is_due) = each(("10:20", false), ("10:29:59", false), ("10:30", true))
    set_clock(of_day)
    if each(false, true) {
      _ = clinic.admin.send(clinic.amending(1, ["Wages", "Pension"]))
    } else {
      clinic.admin.send(Server.work.send_back(clinic.seen(1)))
    }

    card = clinic.card(1)
    if is_due {
      expect card.phase is :waiting and card.suggestion?.name == "Bo"
    } else {
      expect card.holder?.name == "Ann" and clinic.history(1).last() == "Ann began preparing"
    }
  })
}

// ## Work under way

fn in_banner(tab: BrowserTab) -> List<Text> { tab.texts(css(".your-turn .time-warning")) }

test "a holder who leaves too soon is warned, and can still finish once they're due to leave" {
  play(() => {
    (clinic, ann) = (open_clinic_at_ten(), joined("Ann"))
    clinic.check_in(1, ["Wages"])
    clinic.leaves("Ann", "10:30")
    ann.send(clinic.giving_anyway(1, "Ann"))
    tab = ann.open_tab("/")
    expect on_card(tab, 1, ".time-warning")
      == ["Ann leaves at 10:30 AM, before this is expected to end."]
    expect in_banner(tab) == ["You leave at 10:30 AM, before this is expected to end."]

    set_clock("10:31")
    wait(1m)
    expect tab.texts(css(".duty .leaving")) == ["Due to leave · 10:30 AM"]
    expect clinic.row("Ann").duty is :working and clinic.card(1).holder?.name == "Ann"
    press_yours(tab, "Send for review")
    expect clinic.card(1).phase is :prepared and tab.count(css(".time-warning")) == 0
  })
}

test "the warning that no reviewer stays comes and goes with their time, and with the clock" {
  play(() => {
    clinic = open_clinic_at_ten()
    clinic.check_in(2, ["Pension"])
    clinic.give(2, "Bo")
    tab = joined("Bo").open_tab("/")
    for (now, leaves, is_warned) in [
      ("10:00", "11:00", true),
      ("10:00", "11:10", false),
      ("10:55", "11:10", false),
      ("10:56", "11:10", true),
    ] {
      if clinic.row("Cy").leaving?.at != today_at(leaves) { clinic.leaves("Cy", leaves) }
      set_clock(now)
      wait(1m)
      warning: Text = "No reviewer stays long enough. Cy leaves at {leaves} AM."
      warnings: List<Text> = if is_warned { [warning] } else { [] }
      expect on_card(tab, 2, ".time-warning") == warnings and in_banner(tab) == warnings
      expect on_card(tab, 2, ".note").has("Cy can review") != is_warned
      expect clinic.card(2).holder?.name == "Bo" and clinic.card(2).too_soon.is_empty()
    }
  })
}

test "while a return is being prepared, only those who stay for its review can review it" {
  play(() => {
    clinic = open_clinic_at_ten()
    clinic.check_in(1, ["Wages"])
    clinic.give(1, "Ann")
    tab = clinic.admin.open_tab("/")
    for (now, leaves, note) in [
      ("10:00", "11:04", "Cy can review"),
      ("10:00", "11:05", "Bo or Cy can review"),
      ("10:50", "11:05", "Bo or Cy can review"),
      ("10:51", "11:05", "Cy can review"),
    ] {
      if clinic.row("Bo").leaving?.at != today_at(leaves) { clinic.leaves("Bo", leaves) }
      set_clock(now)
      wait(1m)
      expect on_card(tab, 1, ".note") == [note]
    }
  })
}

test "a review is expected to end its own length after its present holder was given it" {
  play(() => {
    clinic = open_clinic_at_ten()
    clinic.check_in(1, ["Wages"])
    clinic.prepare(1, "Ann")
    clinic.give(1, "Cy")
    set_clock("10:10")
    clinic.give(1, "Bo")
    set_clock("10:20")
    for (leaves, is_warned) in [("10:24", true), ("10:25", false)] {
      for name in ["Bo", "Cy"] { clinic.leaves(name, leaves) }
      expect (clinic.card(1).cut_off_at is not none) == is_warned
      expect clinic.card(1).lost_reviewers.is_empty()
    }

    set_clock("10:26")
    expect clinic.card(1).cut_off_at == today_at("10:25")
  })
}
