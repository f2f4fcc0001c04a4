// The roster, where a coordinator records training and who is on duty.
import avatar { Avatar }
import fields
import icons { Icon }
import extra/data_table { DataTable }
import widgets/dialog
import widgets/menus
import ../../share/line_breaks
import ../../src/account
import ../../src/roster { RosterRow }
import ../../src/shifts
import ../../src/topics { ListedTopic }
import ./duty_strip { send_home }
import ./layout { Shell }
import ./leaving_parts { LeavingForm, LeavingTag }
import ./length_parts { LengthsSection }
import ./topic_parts { TopicTags }
import ./volunteer_forms { EditVolunteer, NewVolunteer }

// `training` is there for the table's search.
data Line { person: RosterRow, is_on_duty: Bool, topics: List<Text>, training: Text }

Line is fields.Fields

fn Line.new(person: RosterRow, current: [ListedTopic]) -> Line {
  names = current.filter(it => person.profile.training.has(it.id)).map(it => Text(it.name))
  Line { person, is_on_duty: person.duty.is_on, training: names.join(", "), topics: names }
}

view RosterScreen() at "/volunteers" in Shell {
  live everyone = await Server.roster.list()
  live all_topics = await Server.topics.list()
  live lengths = await Server.shifts.lengths()
  live is_coordinator = await Server.account.is_coordinator()
  var is_adding = false
  var edited_id: Text? = none
  var leaver_id: Text? = none
  var shows_former = false

  live current = @all_topics.filter(topic => not topic.is_retired)
  live lines =
    @everyone.filter(it => @shows_former or it.duty != :former).map(it => Line(it, @current))
  live columns = [
    data_table.column("person.profile.name", "Name"),
    data_table.column("is_on_duty", "Duty", width: 160),
    data_table.column("training", "Trained in", sortable: false, cell_class: "wrap"),
    data_table.actions_column("Changes"),
  ]
  live table =
    data_table.table(@lines, line => line.person.id, @columns, default_sort: "person.profile.name")

  <title>"Volunteers"</title>
  <main class="flow">
    <header>
      <hgroup>
        <h1>"Volunteers"</h1>
        <p>
          "{@everyone.count(it => it.duty.is_on)} of {@everyone.count(it => it.duty != :former)} on duty"
        </p>
      </hgroup>
      if @is_coordinator {
        <button class="primary" on.click={@is_adding = true}>"Add a volunteer"</button>
      }
    </header>
    <DataTable table={@table} label="Volunteers">
      view filters() {
        if @everyone.any(it => it.duty == :former) {
          <label>
            <input type="checkbox" checked={edit @shows_former}/>"Show those who have left"
          </label>
        }
      }
      view cell(line, field) {
        person = line.person
        match field {
          "is_on_duty" => <DutySwitch person={person} may_change={@is_coordinator}/>
          "training" => if line.topics.is_empty() {
            <span class="muted">"Nothing yet"</span>
          } else {
            <TopicTags names={line.topics}/>
          }
          "actions" => if @is_coordinator {
            <RowMenu
              person={person}
              on.edit={@edited_id = person.id}
              on.set_leaving={@leaver_id = person.id}
            />
          }
          else => <span class="person">
            <Avatar name={person.profile.name}/><b>{person.profile.name}</b>
            <LeavingTag leaving={person.leaving}/>
          </span>
        }
      }
    </DataTable>
    <LengthsSection lengths={@lengths} may_change={@is_coordinator}/>
    if @is_adding {
      <NewVolunteer all_topics={@all_topics} on.close={@is_adding = false}/>
    }
    if @everyone.first_where(it => it.id == @edited_id) is some(person) {
      <EditVolunteer person={person} all_topics={@all_topics} on.close={@edited_id = none}/>
    }
    if @everyone.first_where(it => it.id == @leaver_id) is some(person) {
      <LeavingForm
        id={person.id}
        name={person.profile.name}
        leaves_at={person.leaving?.at}
        on.close={@leaver_id = none}
      />
    }
  </main>
}

view DutySwitch(person: RosterRow, may_change: Bool) {
  // The switch shows what's being saved until the server replies.
  live duty = Server.shifts.set_duty.pending_for(person.id)?.duty else person.duty

  if may_change and @duty != :former {
    <label>
      <input
        type="checkbox"
        role="switch"
        aria-label="{person.profile.name} is on duty"
        checked={@duty.is_on}
        on.change={
          if checked {
            Server.shifts.set_duty(person.id, :working)
          } else {
            await send_home(person.id, person.profile.name)
          }
        }
      />
      {@duty.label}
    </label>
  } else {
    <span class="status" class.success={@duty.is_on}>{@duty.label}</span>
  }
}

view RowMenu(person: RosterRow, on.edit, on.set_leaving) {
  <menus.Menu class="ghost icon" aria-label="Change {person.profile.name}">
    view label() { <Icon name={icons.ellipsis}/> }
    <menus.MenuItem on.click={on.edit()}>"Edit name and training"</menus.MenuItem>
    if person.duty.is_on {
      <menus.MenuItem on.click={on.set_leaving()}>"Set leaving time"</menus.MenuItem>
    }
    if not person.has_account {
      name = line_breaks.for_a_field(person.profile.name)
      <menus.MenuLink href="/people?invite={name}">"Invite to sign in"</menus.MenuLink>
    }
    if person.duty == :former {
      <menus.MenuItem on.click={Server.shifts.set_duty(person.id, :off)}>
        "Has come back"
      </menus.MenuItem>
    } else {
      <menus.MenuItem on.click={await mark_as_left(person.id, person.profile.name)}>
        "Has left the clinic"
      </menus.MenuItem>
    }
  </menus.Menu>
}

// This asks first only if an account or a return would suffer.
fn mark_as_left(id: Str, name: Str) {
  var warnings = await Server.shifts.warnings(id)
  if await Server.shifts.account_warning(id) is some(warning) { warnings.insert(0, warning) }
  if warnings.is_empty()
      or await dialog.confirm(
        "Has {name} left the clinic?",
        detail: warnings.join(" "),
        accept: "Yes, they've left",
        is_destructive: true,
      ) {
    await Server.shifts.set_duty(id, :former)
  }
}
