// Someone ticks boxes in a dialog, while someone else changes the same return or volunteer.
import calls { Edit }
import test_tabs { BrowserTab, css }
import server/scenarios { wait }
import ./helpers/accounts { joined }
import ./helpers/clinic { Clinic, open_clinic, open_clinic_at_ten, renaming }
import ./helpers/screens { Dialog, open_dialog }
import ./main { play }
import ./topics

with scenarios

test "adding a topic doesn't take off one that a combining has just brought" with test_tabs {
  play(() => {
    clinic = open_clinic_at_ten()
    clinic.check_in(1, ["Wages"])
    clinic.check_in(2, ["Pension"])
    tab = joined("Ann").open_tab("/")
    tab.click(css("#ticket-1 button.icon"))
    for control in ["Change its topics", "Rental"] { tab.click(control) }
    unticks_wages = each(false, true)
    if unticks_wages { tab.click("Wages") }
    clinic.combine(1, 2)
    wait(15s)

    tab.click("Save")
    expect tab.count(css("dialog")) == 0
    taken_off = clinic.history(1).filter(it => it.starts_with("Took off"))
    if unticks_wages {
      expect clinic.card(1).topics == ["Pension", "Rental"] and taken_off == ["Took off Wages"]
    } else {
      expect clinic.card(1).topics == ["Wages", "Pension", "Rental"] and taken_off == []
    }
  })
}

test "adding training doesn't give back any that has just been taken away" with test_tabs {
  play(() => {
    clinic = open_clinic_at_ten()
    tab = clinic.admin.open_tab("/volunteers")
    for control in ["Change Bo", "Edit name and training", "Rental"] { tab.click(control) }
    clinic.train("Bo", ["Wages"])
    wait(15s)

    tab.click("Save")
    expect tab.count(css("dialog")) == 0
    expect clinic.row("Bo").profile.training == clinic.topic_ids(["Wages", "Rental"])
  })
}

test "the preview and the refusals are about what would be saved" with test_tabs {
  play(() => {
    clinic = open_clinic_at_ten()
    clinic.check_in(1, ["Wages", "Pension"])
    tab = open_dialog(clinic, :amend_card, 1)
    tab.click("Pension")
    expect tab.texts(css(".preview .next b")) == ["Ann"]

    _ = clinic.admin.send(clinic.amending(1, ["Wages", "Pension", "Rental"]))
    wait(3s)
    expect tab.has_text(css(".preview"), "Cy could prepare it, but nobody else")

    _ = clinic.admin.send(clinic.amending(1, ["Pension"]))
    wait(3s)
    tab.click("Save")
    expect tab.is_visible("Tick at least one topic.") and clinic.card(1).topics == ["Pension"]
  })
}

test "a volunteer can add a topic to work that's begun, and has just gained another"
    with test_tabs {
  play(() => {
    clinic = open_clinic_at_ten()
    clinic.check_in(1, ["Wages"])
    clinic.give(1, "Bo")
    tab = joined("Bo").open_tab("/")
    for control in ["I found another topic", "Rental"] { tab.click(control) }
    tab.set_network(:late_request(5s))
    tab.click("Save")
    clinic.switch(:topics, ["Pension"])
    wait(10s)
    expect clinic.card(1).topics == ["Wages", "Pension", "Rental"]
  })
}

test "a box that someone else has ticked can be unticked" with test_tabs {
  play(() => {
    (clinic, form) = (open_clinic_at_ten(), each(Form.topics, :training))
    clinic.check_in(1, ["Wages", "Pension"])
    tab = open_dialog(clinic, form.dialog, 1)
    if each(false, true) { tab.click("Rental") }
    clinic.switch(form, ["Rental"])
    wait(3s)
    for control in ["Rental", "Save"] { tab.click(control) }
    expect clinic.saved(form) == ["Wages", "Pension"] and tab.count(css("dialog")) == 0
  })
}

test "someone else's new name or number stops a save only if the person typed one too"
    with test_tabs {
  play(() => {
    (clinic, form) = (open_clinic_at_ten(), each(Form.topics, :training))
    clinic.check_in(1, ["Wages", "Pension"])
    (tab, has_typed) = (open_dialog(clinic, form.dialog, 1), each(false, true))
    tab.click("Rental")
    if has_typed { tab.type(form.dialog.field, "8") }
    _ = clinic.admin.send(clinic.renumbering(1, 7))
    _ = clinic.admin.send(renaming(clinic.row("Bo"), "7"))
    wait(3s)

    tab.click("Save")
    expect tab.is_visible("Keep mine") == has_typed
    if has_typed {
      for control in ["Keep mine", "Save"] { tab.click(control) }
    }

    kept = if has_typed { 8 } else { 7 }
    saved = if form is :topics {
      clinic.card(kept).topic_ids
    } else {
      clinic.row("{kept}").profile.training
    }

    expect saved == clinic.topic_ids(["Wages", "Pension", "Rental"])
  })
}

// ## Any boxes, at any time

// Add any new dialog whose boxes stand for something that's saved.
table Form | dialog: Dialog {
  topics   | :amend_card
  training | :edit_person
}

// What happens to one topic. Someone else may switch it before the person clicks its box, after
// they have, and while their save is on its way.
data Fate { is_there: Bool, before: Bool, clicks: Clicks, after: Bool, during_save: Bool }

type Clicks = not_at_all | once | twice

const drawn_topics: List<Text> = ["Pension", "Business", "Military"]

test "a box that was changed is saved as it was left, and any other stays as it's saved" (
  fates: [Fate; 3],
) with test_tabs {
  set_time_limit(3m)
  play(() => {
    (clinic, form) = (open_clinic(), each(Form.topics, :training))
    clinic.check_in(1, ["Wages"])
    clinic.train("Bo", ["Wages"])
    clinic.switch(form, those(fates, it => it.is_there))
    tab = open_dialog(clinic, form.dialog, 1)
    clinic.switch(form, those(fates, it => it.before))
    wait(3s)

    for topic in those(fates, it => it.clicks is not :not_at_all) { tab.click(topic) }
    for topic in those(fates, it => it.clicks is :twice) { tab.click(topic) }
    changed = those(fates, it => it.clicks is :once)
    wanted = changed.filter(topic => tab.is_checked(topic))
    clinic.switch(form, those(fates, it => it.after))
    wait(3s)
    expect ticked(tab) == merged(clinic.saved(form), changed, wanted)

    tab.set_network(:late_request(5s))
    tab.click("Save")
    clinic.switch(form, those(fates, it => it.during_save))
    expected = merged(clinic.saved(form), changed, wanted)
    wait(10s)
    expect clinic.saved(form) == expected and tab.count(css("dialog")) == 0
  })
}

fn those(fates: [Fate; 3], is_wanted: fn(Fate) -> Bool) -> List<Text> {
  [0, 1, 2].filter(i => is_wanted(fates[i])).map(i => copy drawn_topics[i])
}

fn merged(saved: [Text], changed: [Text], wanted: [Text]) -> List<Text> {
  ["Wages"]
    + drawn_topics.filter(it => if changed.has(it) { wanted.has(it) } else { saved.has(it) })
}

fn ticked(tab: BrowserTab) -> List<Text> {
  (["Wages"] + drawn_topics).filter(it => tab.is_checked(it))
}

fn Clinic.saved(self, form: Form) -> List<Text> {
  ids = if form is :topics { @card(1).topic_ids } else { @row("Bo").profile.training }
  @admin.send(Server.topics.list()).filter(it => ids.has(it.id)).map(it => Text(it.name))
}

// Someone else adds those of these that are missing, and takes off the rest.
fn Clinic.switch(self, form: Form, names: [Text]) {
  saved = @saved(form)
  switched = saved.filter(it => not names.has(it)) + names.filter(it => not saved.has(it))
  match form {
    :topics => _ = @admin.send(@amending(1, switched))
    :training => @train("Bo", switched)
  }
}
