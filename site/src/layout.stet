// What the screens share.
import avatar { Avatar }
import icons { Icon }
import router
import widgets/dialog
import widgets/menus
import widgets/toasts
import ../../src/account
import ./sign_in { SignInAgain }

// Goes around every screen.
pub view Layout(children: view()) {
  <title>"Tax clinic"</title>
  if Server.session_ended { <SignInAgain/> }

  // An invisible screen keeps its typing and its scroll position.
  <div class.signed-out={Server.session_ended}>children()</div>
  <dialog.ConfirmDialog/>
  <toasts.ToastList/>

  // The last title wins, and the screen's may be private.
  if Server.session_ended { <title>"Sign in again"</title> }
}

// Goes around the forms that a visitor can open.
pub view Doorway(children: view()) in Layout { <main class="flow narrow">children()</main> }

// Goes around the screens that need an account.
pub view Shell(children: view()) in Layout {
  live name = await Server.account.my_name()
  live is_coordinator = await Server.account.is_coordinator()

  task live { await Server.follow_changes() }

  <div class="shell">
    <header>
      <a class="brand" href="/"><Icon name={icons.library_big}/>"Tax clinic"</a>
      <nav>
        <NavLink section=""><Icon name={icons.square_kanban}/>"Board"</NavLink>
        <NavLink section="returns"><Icon name={icons.tickets}/>"Returns"</NavLink>
        <NavLink section="volunteers"><Icon name={icons.users}/>"Volunteers"</NavLink>
        <NavLink section="topics"><Icon name={icons.tags}/>"Topics"</NavLink>
        if @is_coordinator {
          <NavLink section="people"><Icon name={icons.key_round}/>"Accounts"</NavLink>
        }
      </nav>
      <div class="row">
        <menus.Menu class="ghost" aria-label="Signed in as {@name}">
          view label() {
            <Avatar name={@name}/><span class="wide-only">{@name}</span>
          }
          <menus.MenuLink href="/waiting-room">"Waiting room display"</menus.MenuLink>
          <menus.MenuLink href="/account">"Your account"</menus.MenuLink>
          <menus.MenuItem on.click={Server.sign_out("/")}>"Sign out"</menus.MenuItem>
        </menus.Menu>
      </div>
    </header>
    children()
  </div>
}

view NavLink(section: Str, children: view()) {
  live is_current = (router.segments().first() else "") == section

  <a
    href={if section.is_empty() { "/" } else { "/{section}" }}
    aria-current={if @is_current { "page" }}
  >
    children()
  </a>
}

// An input and its label. If what's typed is refused, Stet puts the reason after the label, inside
// the div.
pub view Field(label: Str, ...input) {<div><label>{label} <input .../></label></div>}

pub view FormButtons(accept: Str, on.cancel) {
  <footer>
    <button type="button" on.click={on.cancel()}>"Cancel"</button>
    <button class="primary">{accept}</button>
  </footer>
}
