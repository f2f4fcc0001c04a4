// The page. Each screen is a view with an address. To add one, write it in a file of its own and
// import that file here.
import calls { CallError }
import site
import ../../src/work
import ./layout { Layout }
import ./account_screen
import ./board_screen
import ./give_button
import ./logbook_screen
import ./people_screen
import ./reset_screens
import ./return_screen
import ./roster_screen
import ./sign_in { SignInForm }
import ./topics_screen
import ./waiting_room_screen

// Any other button could give a return to someone whom nobody chose.
claim never uses work.give except [give_button.GiveButton]
claim never uses work.give_anyway except [give_button.GiveButton]

// The page's settings, which an ordinary app leaves as they are.
const config = site.Config {}

// This takes a screen's place if there's no such address, or if a query that the screen awaits is
// refused.
view ErrorPage(error: CallError) at else in Layout {
  <main class="flow narrow">
    // If a session has just ended, the layout is already offering a sign-in.
    if error.kind is :signed_out and not Server.session_ended {
      <SignInForm/>
      <a class="for-clients" href="/waiting-room">"Holding a ticket? See where your return is."</a>
    } else {
      <h1>{error.message}</h1>
      <a href="/">"Go to the board"</a>
    }
  </main>
}
