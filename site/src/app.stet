// The page. Each screen is a view with an address. To add one, write it in a file of its own and
// import that file here.
import calls { CallError }
import site
import ../../src/prizes
import ./layout { Layout }
import ./account_screen
import ./board_screen
import ./game_form
import ./games_screen
import ./handover_question
import ./people_screen
import ./prize_desk
import ./prizes_screen
import ./reset_screens
import ./sign_in { Welcome }
import ./tv_screen

// Staff can't undo a handover, so only the question that names its prizes and winner records one.
claim never uses prizes.hand_over except [handover_question.HandoverQuestion]

const config = site.Config {}

// This takes a screen's place if there's no such address, or if a query that the screen awaits is
// refused.
view ErrorPage(error: CallError) at else in Layout {
  // If a session has just ended, the layout is already offering a sign-in.
  if error.kind is :signed_out and not Server.session_ended {
    <Welcome/>
  } else {
    <main class="flow narrow">
      <h1>{error.message}</h1>
      <a href="/">"Go to the games"</a>
    </main>
  }
}
