// A return must change hands, and nobody can take it yet.
import test_tabs { css }
import server/scenarios { becomes_true }
import ./helpers/accounts { joined }
import ./helpers/clinic { Clinic, board_for, open_small_clinic }
import ./helpers/screens { headline, on_card, press_yours }
import ./main { play }

with scenarios

test "two volunteers who wait for each other are shown the way out" with test_tabs {
  play(() => {
    clinic = open_small_clinic()
    clinic.set_duty("Cy", :on_break)
    for (ticket, name, known, found) in [
      (1, "Ann", "Pension", "Rental"), (2, "Bo", "Rental", "Pension"),
    ] {
      clinic.train(name, ["Wages", known])
      clinic.check_in(ticket, ["Wages"])
      clinic.give(ticket, name)
      _ = clinic.admin.send(clinic.amending(ticket, ["Wages", found]))
    }

    (desk, ann) = (clinic.admin.open_tab("/"), joined("Ann").open_tab("/"))
    expect on_card(desk, 1, ".note").has("Waiting for Bo or Cy")
    expect on_card(desk, 2, ".note").has("Waiting for Ann or Cy")
    expect [1, 2].all(ticket => on_card(desk, ticket, "button").has("Put it back"))

    press_yours(ann, "Put it back")
    expect headline(ann) == "Bo needs to hand you ticket 2"
    expect becomes_true(15s, () => on_card(desk, 2, ".next b") == ["Ann"])
    expect desk.count(css(".way-out")) == 0 and not desk.is_visible("Put it back")

    desk.click("Give to Ann")
    expect on_card(desk, 1, ".next b") == ["Bo"]
  })
}

// Who could take over the return that Ann has.
type Relief = not_needed | free | busy | on_break | wanted_for_an_earlier_return | nobody

// Di prepared ticket 7 if Ann is reviewing it, and otherwise waits to review it.
fn clinic_where(relief: Relief, is_review: Bool) -> Clinic {
  clinic = open_small_clinic()
  clinic.add_volunteer("Di", ["Wages"])
  clinic.set_duty("Cy", :off)
  if relief is :busy | :wanted_for_an_earlier_return { clinic.check_in(6, ["Wages"]) }
  clinic.check_in(7, ["Wages"])
  if is_review { clinic.prepare(7, "Di") }
  clinic.give(7, "Ann")
  clinic.set_duty("Di", :on_break)
  match relief {
    :busy => clinic.give(6, "Bo")
    :on_break => clinic.set_duty("Bo", :on_break)
    :nobody => clinic.set_duty("Bo", :off)
    else => {}
  }

  if relief is not :not_needed { clinic.train("Ann", ["Pension"]) }
  clinic
}

test "whoever is held up by a return is told that it can go back, wherever it's shown"
    with test_tabs {
  set_time_limit(3m)
  play(() => {
    (relief, is_review) = (Relief.all[each(0..Relief.all.size)], each(false, true))
    clinic = clinic_where(relief, is_review)
    clinic.check_in(8, ["Rental"])
    is_held_up = relief is not :not_needed | :free
    advice: List<Text> = if is_held_up {
      ["Putting it back frees Ann, and it keeps its place in the queue."]
    } else {
      []
    }

    (ann, bo) = (joined("Ann"), joined("Bo"))
    for (client, may_put_back) in [(copy ann, true), (copy clinic.admin, true), (bo, false)] {
      for address in ["/", "/returns/{clinic.card(7).version.id}"] {
        tab = client.open_tab(address)
        expect on_card(tab, 7, ".way-out") == advice
        expect on_card(tab, 7, "button").has("Put it back") == (is_held_up and may_put_back)
        tab.close()
      }
    }

    tab = ann.open_tab("/")
    expect tab.texts(css(".your-turn .way-out")) == advice.map(it => it.replace("Ann", "you"))
    expect tab.texts(css(".your-turn button")).has("Put it back") == is_held_up
    expect clinic.card(7).holder?.name == "Ann"
    if is_held_up {
      press_yours(tab, "Put it back")
      queue = board_for(ann).cards.map(it => Int(it.ticket))
      expect clinic.card(7).holder is none and queue.ends_with([7, 8])
    }
  })
}
