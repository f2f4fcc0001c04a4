// A button that gives or takes a return changes whom it's for, just as it's pressed.
import test_tabs { BrowserTab, css }
import server/scenarios { becomes_true, wait }
import ./helpers/accounts { joined }
import ./helpers/clinic { Clinic, open_clinic_at_ten }
import ./main { play }
import ./work

with scenarios

const nothing_was_done =
  "That changed just as you pressed it, so nothing was done. Please check it and press again."

test "pressing Give to Ann, as she takes a break, doesn't give the return to Bo" with test_tabs {
  play(() => {
    clinic = open_clinic_at_ten()
    clinic.set_duty("Cy", :off)
    clinic.check_in(1, ["Wages"])
    tab = clinic.admin.open_tab("/")
    tab.hover("Give to Ann")
    tab.pointer_down()
    clinic.set_duty("Ann", :on_break)
    expect becomes_true(15s, () => tab.is_visible("Give to Bo"))
    tab.pointer_up()
    expect clinic.card(1).phase is :waiting and clinic.card(1).preparers.is_empty()
    expect tab.is_visible(nothing_was_done)

    wait(2s)
    tab.click("Give to Bo")
    expect clinic.card(1).holder?.name == "Bo" and not tab.is_visible(nothing_was_done)
  })
}

// ## Any such button, pressed in any way

// Add any new button that gives or takes a return. Each is for Ann, until she takes a break.
table Button | for_ann: Str                | for_bo: Str {
  on_card    | "#ticket-1 .primary"        | "#ticket-1 .primary"
  take       | "#ticket-1 .primary"        | "#ticket-1 .primary"
  in_banner  | ".your-turn .primary"       | ".your-turn .primary"
  on_screen  | ".ticket .primary"          | ".ticket .primary"
  choose     | "[aria-label='Choose Ann']" | "[aria-label='Choose Bo']"
}

type Way = mouse | finger | space | enter

// Ticket 1 needs a preparer, and Ann is suggested.
fn open_with(clinic: Clinic, button: Button) -> BrowserTab {
  clinic.check_in(1, ["Wages"])
  match button {
    :on_card => clinic.admin.open_tab("/")
    :take => joined("Bo", :coordinator).open_tab("/")
    :in_banner => {
      clinic.train("Admin", ["Wages"])
      clinic.set_duty("Admin", :working)
      clinic.give(1, "Admin")
      clinic.train("Admin", [])
      clinic.admin.open_tab("/")
    }
    :on_screen | :choose => clinic.admin.open_tab("/returns/{clinic.card(1).version.id}")
  }
}

fn press_down(tab: BrowserTab, way: Way, target: Str) {
  match way {
    :mouse => {
      tab.hover(target)
      tab.pointer_down()
    }
    :finger => tab.finger_down(target, 10.0, 10.0)
    :space | :enter => {
      tab.focus(target)
      tab.key_down(way.name)
    }
  }
}

fn let_go(tab: BrowserTab, way: Way) {
  match way {
    :mouse => tab.pointer_up()
    :finger => tab.finger_up()
    :space | :enter => tab.key_up(way.name)
  }
}

// Returns within 10 ms of the page's showing it.
fn until_suggested(tab: BrowserTab, names: [Text]) {
  for _ in 0..500 {
    if tab.texts(css(".next b")).map(it => it.replace(" (you)", "")) == names { return }
    wait(10ms)
  }

  panic("the page didn't follow")
}

test "a press that began before its button changed gives the return to nobody" with test_tabs {
  set_time_limit(3m)
  play(() => {
    (clinic, button) = (open_clinic_at_ten(), Button.all[each(0..Button.all.size)])
    (tab, way) = (open_with(clinic, button), each(Way.mouse, :finger, :space))
    before = clinic.card(1).version
    wait(2s)
    press_down(tab, way, css(button.for_ann))
    clinic.set_duty("Ann", :on_break)
    until_suggested(tab, ["Bo"])
    wait(each(0ms, 2s))
    if way is :mouse { tab.point_at(css(button.for_bo), 10.0, 10.0) }  // It's now in that spot.
    let_go(tab, way)
    wait(100ms)
    expect clinic.card(1).version == before

    // A key goes with the focus, which was on a button that has gone and not on one that's changed.
    expect tab.is_visible(nothing_was_done) or (button is :choose and way is :space)
  })
}

test "a press counts only if it begins over a quarter of a second after its button changed"
    with test_tabs {
  set_time_limit(3m)
  play(() => {
    (clinic, button) = (open_clinic_at_ten(), Button.all[each(0..Button.all.size)])
    (tab, way) = (open_with(clinic, button), Way.all[each(0..Way.all.size)])
    before = clinic.card(1).version
    wait(2s)
    clinic.set_duty("Ann", :on_break)
    until_suggested(tab, ["Bo"])
    (delay, hold) = each((0ms, 0ms), (100ms, 1s), (230ms, 0ms), (2s, 100ms))
    wait(delay)
    press_down(tab, way, css(button.for_bo))
    wait(hold)
    let_go(tab, way)
    wait(100ms)
    if delay <= 250ms {
      expect clinic.card(1).version == before and tab.is_visible(nothing_was_done)
    } else {
      expect clinic.card(1).holder?.name == "Bo" and not tab.is_visible(nothing_was_done)
    }
  })
}

// The page drops a mouse's click on a control that has just moved, but not a tap.
test "a tap doesn't count on a card that has just taken the place of one for someone else"
    with test_tabs {
  play(() => {
    (clinic, is_put_back) = (open_clinic_at_ten(), each(false, true))
    for ticket in [1, 2] { clinic.check_in(ticket, ["Wages"]) }
    if is_put_back { clinic.give(1, "Ann") }
    tab = clinic.admin.open_tab("/")
    wait(2s)
    if is_put_back {
      clinic.admin.send(Server.work.put_back(clinic.seen(1)))
      until_suggested(tab, ["Ann", "Bo"])
    } else {
      clinic.give(1, "Ann")
      until_suggested(tab, ["Bo"])
    }

    (first, before) = (if is_put_back { 1 } else { 2 }, clinic.board().cards)
    wait(100ms)
    tab.tap(css("#ticket-{first} .primary"))
    expect clinic.board().cards == before and tab.is_visible(nothing_was_done)
  })
}

test "a press counts if only another ticket's button has changed" with test_tabs {
  play(() => {
    (clinic, is_during) = (open_clinic_at_ten(), each(false, true))
    for ticket in [1, 2] { clinic.check_in(ticket, ["Wages"]) }
    tab = clinic.admin.open_tab("/")
    if is_during { press_down(tab, :mouse, "Give to Ann") }
    clinic.set_duty("Bo", :on_break)
    until_suggested(tab, ["Ann", "Cy"])
    if not is_during { press_down(tab, :mouse, "Give to Ann") }
    let_go(tab, :mouse)
    expect clinic.card(1).holder?.name == "Ann"
  })
}

test "a press doesn't count if its button was for someone else, or for nobody, on the way"
    with test_tabs {
  play(() => {
    (clinic, is_gone) = (open_clinic_at_ten(), each(false, true))
    clinic.set_duty("Cy", :off)
    if is_gone { clinic.set_duty("Bo", :on_break) }
    tab = open_with(clinic, :on_card)
    press_down(tab, :mouse, "Give to Ann")
    clinic.set_duty("Ann", :on_break)
    wait(3s)
    clinic.set_duty(if is_gone { "Bo" } else { "Ann" }, :working)
    wait(3s)
    tab.point_at(css("#ticket-1 .primary"), 5.0, 5.0)
    let_go(tab, :mouse)
    expect clinic.card(1).preparers.is_empty() and tab.is_visible(nothing_was_done)
  })
}
