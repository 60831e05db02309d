// The page. Each screen is a view with an address, in one of the files that's imported here.
import calls { CallError }
import site
import widgets/dialog
import ../../src/family
import ./layout { Layout }
import ./account_screen
import ./ask_screen
import ./book_screen
import ./edit_screen
import ./family_screen
import ./home_screen
import ./join_screen
import ./own_book_screen
import ./reset_screens
import ./sharing_screen
import ./shelf_screen
import ./sign_in { Welcome }
import ./subjects_screen
import ./write_screen

// No handler on any screen lets someone in or turns them away until she has said yes.
claim before Server.family.let_in(_) { dialog.confirm returned true }
claim before Server.family.turn_away(_) { dialog.confirm returned true }

const config = site.Config {}

// This takes a screen's place if there's no such address, or if a query that the screen awaits is
// refused.
view ErrorPage(error: CallError) at else in Layout {
  // If a session has just ended, the layout is already offering a sign-in.
  if error.kind is :signed_out and not Server.session_ended {
    <Welcome/>
  } else {
    <main class="flow narrow">
      <h1>{error.message}</h1>
      <p><a href="/">"Go to the first page"</a></p>
    </main>
  }
}
