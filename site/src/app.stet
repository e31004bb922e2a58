// The page. Each screen is a view with an address. To add one, write it in a file of its own and
// import that file here.
import calls { CallError }
import ./layout { Layout }
import ./account_screen
import ./commission_screen
import ./dining_room_screen
import ./evening_screen
import ./example_screen
import ./history_screen
import ./menu_screen
import ./people_screen
import ./piece_screen
import ./pieces_screen
import ./reset_screens
import ./what_if_screen
import ./welcome { Welcome }
import ./suggestion_list
import ../../src/suggestions
import ../../src/trials

// A change that's tried or suggested is only saved by the buttons that apply and accept it.
claim never uses trials.apply except [what_if_screen.ApplyButton]
claim never uses suggestions.accept except [suggestion_list.AcceptButton]

// This takes a screen's place if there's no such address, or if a query that the screen awaits is
// refused.
view ErrorPage(error: CallError) at else in Layout {
  // If a session has just ended, the layout is already offering a sign-in.
  if error.kind is :signed_out and not Server.session_ended {
    <Welcome/>
  } else {
    <main class="flow narrow">
      <h1>{error.message}</h1>
      <a href="/">"Back to the plan"</a>
    </main>
  }
}
