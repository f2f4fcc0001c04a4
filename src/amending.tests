import test_tabs { css }
import server/scenarios { wait }
import ./helpers/accounts { joined }
import ./helpers/clinic { open_clinic, open_clinic_at_ten }
import ./helpers/screens { headline, on_card, open_dialog, press_yours }
import ./main { play }

with scenarios

test "a mistyped number can be corrected, but not to one that's in use" with test_tabs {
  play(() => {
    clinic = open_clinic()
    for ticket in [1, 22] { clinic.check_in(ticket, ["Wages"]) }
    tab = clinic.admin.open_tab("/")
    for control in ["More for ticket 22", "Change its topics"] { tab.click(control) }
    tab.type("Ticket number", "1")
    tab.click("Save")
    expect tab.is_visible("Ticket 1 is already on the board.")
    tab.type("Ticket number", "2")
    tab.click("Save")
    expect tab.texts(css(".ticket h3")) == ["Ticket 1", "Ticket 2"]
  })
}

test "a new number and new topics are saved together, or not at all" with test_tabs {
  play(() => {
    clinic = open_clinic_at_ten()
    for ticket in [1, 2] { clinic.check_in(ticket, ["Wages"]) }
    tab = open_dialog(clinic, :amend_card, 1)
    for topic in ["Wages", "Pension"] { tab.click(topic) }
    tab.type("Ticket number", "2")
    tab.click("Save")
    expect tab.is_visible("Ticket 2 is already on the board.")
      and clinic.card(1).topics == ["Wages"]

    tab.type("Ticket number", "3")
    tab.click("Save")
    expect clinic.history(3)
      == ["Checked in with Wages", "Renumbered from ticket 1", "Took off Wages", "Added Pension"]
  })
}

test "a save that changes nothing, or just the number, leaves a review as it is" with test_tabs {
  play(() => {
    clinic = open_clinic_at_ten()
    clinic.check_in(1, ["Wages"])
    clinic.prepare(1, "Ann")
    clinic.give(1, "Bo")
    before = clinic.history(1)
    tab = open_dialog(clinic, :amend_card, 1)
    tab.click("Save")
    expect tab.count(css("dialog")) == 0 and clinic.history(1) == before

    for control in ["More for ticket 1", "Change its topics"] { tab.click(control) }
    tab.type("Ticket number", "4")
    tab.click("Save")
    expect clinic.card(4).phase is :reviewing and clinic.card(4).holder?.name == "Bo"
    expect clinic.history(4) == before + ["Renumbered from ticket 1"]
  })
}

// ## Finding another topic

test "a preparer finds a topic that's beyond them, and hands the return over" with test_tabs {
  play(() => {
    (clinic, ann) = (open_clinic(), joined("Ann"))
    clinic.check_in(7, ["Wages"])
    clinic.give(7, "Ann")
    tab = ann.open_tab("/")
    for control in ["I found another topic", "Pension"] { tab.click(control) }
    warning = "Must change hands. Ann isn't trained in Pension."
    expect tab.texts(css(".preview .handover")) == [warning] and clinic.card(7).topics == ["Wages"]

    tab.click("Save")
    expect on_card(tab, 7, ".handover") == [warning]
      and on_card(tab, 7, ".badge.danger") == ["Pension"]
    expect headline(tab) == "Your ticket, 7, must change hands"
      and not tab.is_visible("Send for review")
    expect ann.send(Server.work.finish(clinic.seen(7))) fails e
      and e.message.ends_with("must change hands.")

    expect headline(joined("Bo").open_tab("/")) == "Ann needs to hand you ticket 7"
    press_yours(tab, "Give to Bo")
    expect on_card(tab, 7, ".holder b") == ["Bo"]
    expect on_card(tab, 7, ".note") == ["Cy can review", "Ann helped prepare"]
  })
}

test "a preparer who knows the new topic keeps the return, and is told if it loses its reviewer"
    with test_tabs {
  play(() => {
    clinic = open_clinic()
    clinic.check_in(7, ["Wages"])
    clinic.give(7, "Cy")
    tab = joined("Cy").open_tab("/")
    for control in ["I found another topic", "Pension"] { tab.click(control) }
    expect tab.texts(css(".preview p"))
      == ["Cy is trained in all of these, and can keep it.", "Bo can review"]
    for control in ["Business", "Save"] { tab.click(control) }
    expect on_card(tab, 7, ".problem")
      == ["Nobody on duty can review it, since Cy helped prepare it. Trained but off duty: Di."]
  })
}

test "a return isn't handed to the only person who could review it" {
  play(() => {
    clinic = open_clinic()
    clinic.check_in(7, ["Wages"])
    clinic.give(7, "Ann")
    _ = clinic.admin.send(clinic.amending(7, ["Wages", "Business"]))
    expect clinic.card(7).untrained_topics == ["Business"] and clinic.card(7).suggestion is none
    clinic.set_duty("Di", :working)
    expect clinic.card(7).suggestion?.name == "Cy" and clinic.card(7).reviewers == ["Di"]
  })
}

test "a topic that's found in review sends the return back, and stops a late approval"
    with test_tabs {
  play(() => {
    clinic = open_clinic()
    clinic.check_in(7, ["Wages"])
    clinic.prepare(7, "Bo")
    clinic.give(7, "Cy")
    late_approval = Server.work.approve(clinic.seen(7))

    (found, place) = each(("Pension", "Bo"), ("Business", "the queue"))
    tab = clinic.admin.open_tab("/")
    for control in ["More for ticket 7", "Change its topics", found] { tab.click(control) }
    expect tab.is_visible("It goes back to {place}, to have the new part prepared.")
    tab.click("Save")
    expect clinic.admin.send(late_approval) fails e and e.code == "changed_elsewhere"
    expect not clinic.card(7).phase.is_prepared
      and (clinic.card(7).holder?.name else "the queue") == place
  })
}

test "the preview of a topic that's found in review suggests whom the board then will" {
  play(() => {
    clinic = open_clinic()
    clinic.train("Cy", ["Wages", "Pension"])  // Cy now equals Bo, and is first on the roster.
    clinic.check_in(7, ["Wages"])
    clinic.prepare(7, "Ann")
    clinic.give(7, "Cy")

    (id, ticks) = (clinic.card(7).version.id, Ticks { ticked: clinic.topic_ids(["Pension"]) })
    expect clinic.admin.send(Server.intake.preview(id, ticks)) is :saved_as(card)
      and card.suggestion?.name == "Bo"
    _ = clinic.admin.send(clinic.amending(7, ["Wages", "Pension"]))
    expect clinic.card(7).suggestion?.name == "Bo"
  })
}

test "only a coordinator can take a topic off a return that's been started" {
  play(() => {
    (clinic, ann, bo) = (open_clinic(), joined("Ann"), joined("Bo"))
    clinic.check_in(7, ["Wages", "Pension", "Military"])
    _ = ann.send(clinic.amending(7, ["Wages", "Pension"]))
    clinic.give(7, "Bo")
    expect bo.send(clinic.amending(7, ["Wages"])) fails e and e.kind is :forbidden
    expect ann.send(clinic.amending(7, ["Wages", "Pension", "Military"])) fails e
      and e.kind is :forbidden
    _ = clinic.admin.send(clinic.amending(7, ["Wages"]))
    expect clinic.card(7).topics == ["Wages"]
  })
}

test "a preparer isn't told that they can keep a return by unticking a topic" with test_tabs {
  play(() => {
    clinic = open_clinic()
    clinic.check_in(7, ["Wages"])
    clinic.give(7, "Ann")
    _ = clinic.admin.send(clinic.amending(7, ["Wages", "Pension"]))
    tab = joined("Ann").open_tab("/")
    for control in ["I found another topic", "Pension"] { tab.click(control) }
    expect tab.texts(css(".preview p")) == [
      "Only a coordinator can take a topic off a return that's been started, or reopen one that's done.",
    ]
  })
}

test "a reviewer whose training is corrected can't approve, and the review changes hands" {
  play(() => {
    clinic = open_clinic()
    clinic.check_in(7, ["Wages"])
    clinic.prepare(7, "Ann")
    clinic.give(7, "Bo")
    clinic.train("Bo", ["Pension"])
    expect clinic.admin.send(Server.work.approve(clinic.seen(7))) fails e
      and e.message.ends_with("must change hands.")
    expect clinic.card(7).suggestion?.name == "Cy"
    clinic.review(7, "Cy")
  })
}

test "a topic that's being ticked isn't lost when someone else takes the return" with test_tabs {
  play(() => {
    clinic = open_clinic()
    clinic.check_in(7, ["Wages"])
    tab = clinic.admin.open_tab("/")
    for control in ["More for ticket 7", "Change its topics", "Pension"] { tab.click(control) }
    clinic.give(7, "Ann")
    wait(15s)
    tab.click("Save")
    expect clinic.card(7).untrained_topics == ["Pension"]
  })
}

test "someone who is ticking a topic is told if the return is approved meanwhile" with test_tabs {
  play(() => {
    clinic = open_clinic()
    clinic.check_in(7, ["Wages"])
    clinic.prepare(7, "Ann")
    tab = clinic.admin.open_tab("/")
    for control in ["More for ticket 7", "Change its topics", "Pension"] { tab.click(control) }
    clinic.review(7, "Bo")
    wait(15s)
    expect tab.is_visible("Topics on ticket 7") and tab.is_checked("Pension")
    tab.click("Save")
    expect tab.has_text(css("dialog"), "That return is already closed.")
  })
}
