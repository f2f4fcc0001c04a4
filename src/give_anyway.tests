// Choosing someone who hasn't time.
import tasks
import test_tabs { css }
import server/scenarios { main_host, wait }
import ./helpers/accounts { joined }
import ./helpers/clinic { Clinic, open_clinic, open_clinic_at_ten, today_at }
import ./main { play }

with scenarios

fn clinic_where_ann_leaves(of_day: Str) -> Clinic {
  clinic = open_clinic_at_ten()
  clinic.check_in(1, ["Wages"])
  clinic.leaves("Ann", of_day)
  clinic
}

test "a volunteer who leaves too soon is told so, and has the return once they confirm"
    with test_tabs {
  play(() => {
    clinic = clinic_where_ann_leaves("10:30")
    tab = joined("Ann").open_tab("/")
    for control in ["More for ticket 1", "Choose who takes it"] { tab.click(control) }
    expect tab.texts(css(".candidates b")) == ["Bo", "Cy", "Ann"]
    expect tab.texts(css(".candidates small")).last()
      == "Free, and trained in 1 topic · Short of time. Ann leaves at 10:30 AM."

    for (answer, expected) in [("Cancel", 1), ("Give anyway", 3)] {
      tab.click("Choose Ann")
      expect tab.is_visible("Ann leaves too soon for ticket 1.")
        and tab.is_visible("Ann leaves at 10:30 AM.")
      expect clinic.card(1).holder is none and clinic.card(1).preparers.is_empty()
      tab.click(answer)
      expect clinic.history(1).size == expected
    }

    expect clinic.card(1).holder?.name == "Ann"
    expect tab.texts(css(".history p"))[1..] == ["Ann began preparing", "Given short of time"]
  })
}

test "the question is asked if time ran out after the screen was drawn" with test_tabs {
  play(() => {
    clinic = clinic_where_ann_leaves("10:50")
    (client, button) = each(
      (joined("Ann"), css(".your-turn button", text: "Take ticket 1")),
      (copy clinic.admin, Text("Give to Ann")),
    )
    tab = client.open_tab("/")
    tab.set_network(:late_request(each(1s, 8s)))
    tab.click(button)
    main_host().set_clock_speed(100)
    tab.set_network(:ok)
    wait(15s)
    expect tab.count(css("dialog")) == 1 and tab.is_visible("Ann leaves at 10:50 AM.")
    expect tab.texts(css("body"))[0].split_text("too soon for ticket 1").list().size == 2
    expect clinic.card(1).holder is none and clinic.card(1).suggestion?.name == "Bo"
    tab.click("Give anyway")
    expect clinic.card(1).holder?.name == "Ann" and clinic.history(1).has("Given short of time")
  })
}

test "a second press gives a return once, or asks once" with test_tabs {
  play(() => {
    (name, questions) = each(("Bo", 0), ("Ann", 1))
    clinic = clinic_where_ann_leaves("10:30")
    tab = clinic.admin.open_tab("/returns/{clinic.card(1).version.id}")
    tab.set_network(:late_request(3s))
    tab.click("Choose {name}")
    wait(1s)
    tab.click("Choose {name}")
    tab.set_network(:ok)
    wait(15s)
    expect tab.count(css("dialog")) == questions
    if questions == 1 { tab.click("Give anyway") }
    expect clinic.card(1).holder?.name == name and tab.count(css("dialog")) == 0
    expect not tab.has_text(css("body"), "just changed")
  })
}

test "the refusal names whoever leaves too soon, which may be just the reviewers" {
  play(() => {
    (of_day, names) = each(("10:50", "Cy and Bo"), ("10:49", "Cy, Ann and Bo"))
    clinic = clinic_where_ann_leaves(of_day)
    clinic.leaves("Bo", "11:04")
    clinic.leaves("Cy", "10:20")
    expect clinic.give(1, "Ann") fails e and e.message == "{names} leave too soon for ticket 1."
  })
}

test "confirming waives no other rule" {
  play(() => {
    (clinic, ann, bo) = (clinic_where_ann_leaves("10:30"), joined("Ann"), joined("Bo"))
    expect bo.send(clinic.giving_anyway(1, "Ann")) fails e and e.kind is :forbidden
    stale = clinic.giving_anyway(1, "Ann")
    _ = clinic.admin.send(clinic.amending(1, ["Pension"]))
    expect ann.send(stale) fails e and e.code == "changed_elsewhere"
    expect ann.send(clinic.giving_anyway(1, "Ann")) fails e and e.message.contains("aren't trained")

    clinic.check_in(2, ["Wages"])
    for name in ["Bo", "Cy"] { clinic.set_duty(name, :off) }
    for call in [clinic.giving(2, "Ann"), clinic.giving_anyway(2, "Ann")] {
      expect ann.send(call) fails e and e.message.ends_with("nobody on duty to review it.")
    }
  })
}

test "a review can be given anyway, but not to its preparer" {
  play(() => {
    clinic = clinic_where_ann_leaves("10:14")
    clinic.prepare(1, "Cy")
    clinic.set_duty("Bo", :off)
    expect clinic.give(1, "Ann") fails e and e.code == "short_of_time"
    expect clinic.admin.send(clinic.giving_anyway(1, "Cy")) fails e
      and e.message.ends_with("They helped prepare it.")
    clinic.admin.send(clinic.giving_anyway(1, "Ann"))
    expect clinic.history(1)[3..] == ["Ann began reviewing", "Given short of time"]
  })
}

test "a return isn't recorded as short of time if there's enough by the time that it's confirmed" {
  play(() => {
    clinic = clinic_where_ann_leaves("10:30")
    confirming = clinic.giving_anyway(1, "Ann")
    clinic.leaves("Ann", "10:50")
    clinic.admin.send(confirming)
    expect clinic.history(1).last() == "Ann began preparing"
  })
}

test "someone who takes a return as their shift is cut short either has it or is asked" {
  play(() => {
    (clinic, ann) = (open_clinic(), joined("Ann"))
    clinic.check_in(1, ["Wages"])
    tries = [
      (ann, clinic.giving(1, "Ann")),
      (copy clinic.admin, clinic.leaving("Ann", today_at("09:30"))),
    ]
    simulate(only: [], () => {
      replies = tasks.map_index(tries.size, i => tries[i].0.post_call(tries[i].1))
      expect replies[1].status() == 200
      expect replies[0].contains("Ann leaves too soon") == (replies[0].status() != 200)
      expect clinic.history(1).size == if replies[0].status() == 200 { 2 } else { 1 }
    })
  })
}
