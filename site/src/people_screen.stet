// The coordinators' list of accounts. For anyone else the query is refused, and they get the error
// page.
import widgets/toasts
import ../../src/account
import ../../src/people { Person }
import ../../src/roles { Role }
import ./layout { Field, Shell }

view PeopleScreen(edit invite: Text = "") at "/people" in Shell {
  live everyone = await Server.people.list()
  live is_admin = await Server.account.is_admin()

  <title>"Accounts"</title>
  <main class="flow">
    <header>
      <hgroup>
        <h1>"Accounts"</h1>
        <p>"A volunteer with an account can work the board from their own screen."</p>
      </hgroup>
    </header>
    <div class="columns">
      <ul class="list wide">
        for person in @everyone { <PersonRow person={person} is_admin={@is_admin}/> }
      </ul>
      // allow(unchecked-edit): The name is only a suggestion, from a link on the roster.
      <form
        class="card"
        on.submit={
          await Server.people.invite(form)
          @invite = ""
          form.reset()
          toasts.show("The invitation is on its way.", kind: :success)
        }
      >
        <h2>"Invite someone"</h2>
        <p class="muted">
          "If they're already on the roster, use the same name, so that they keep their place."
        </p>
        <Field label="Their name" name="name" value={@invite} required autocomplete="off"/>
        <Field
          label="Their email"
          name="email"
          type="email"
          required
          autocomplete="off"
          autofocus={not @invite.is_empty()}
        />
        <label>
          "Their role"
          <select name="role">
            for role in Role.all.filter(it => @is_admin or it is :volunteer) key role {
              <option value={role}>{role.name}</option>
            }
          </select>
        </label>
        if @is_admin {
          <p class="muted">"An admin can demote or disable any other admin, including you."</p>
        }
        <button class="primary">"Invite"</button>
      </form>
    </div>
  </main>
}

view PersonRow(person: Person, is_admin: Bool) {
  <li tabindex="-1">
    <div>
      <b>{person.name}</b>
      <small>
        "{person.email} · {person.role.name}"
        if person.is_disabled { ", disabled" }
        if person.is_invited { ", invited" }
        if person.is_replaced { ", replaced by a new address" }
      </small>
    </div>
    if person.may_change and not person.is_replaced {
      for role in Role.all.filter(it => is_admin and it != person.role) key role {
        <button
          aria-label="Make {person.email} {role.name}"
          on.click={await Server.people.set_role(person.id, role)}
        >
          "Make {role.name}"
        </button>
      }
      verb = if person.is_disabled { "Enable" } else { "Disable" }
      <button
        aria-label="{verb} {person.email}"
        on.click={await Server.people.set_disabled(person.id, not person.is_disabled)}
      >
        {verb}
      </button>
    }
    if person.may_change and person.is_invited {
      <button aria-label="Delete {person.email}" on.click={await Server.people.withdraw(person.id)}>
        "Delete"
      </button>
    }
  </li>
}
