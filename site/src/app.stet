// The page. Each screen is a view with an address. To add one, write it in a file of its own and
// import that file here.
import calls { CallError }
import site
import ./layout { Layout, Lobby }
import ./account_screen
import ./candidates_screen
import ./election_screen
import ./home_screen
import ./people_screen
import ./record_screen
import ./reset_screens
import ./rounds_screen
import ./rules_screen { Steps }
import ./sign_in { SignInForm }

// The page's settings, which an ordinary app leaves as they are.
const config = site.Config {}

// This takes a screen's place if there's no such address, or if a query that the screen awaits is
// refused.
view ErrorPage(error: CallError) at else in Layout {
  <Lobby>
    // If a session has just ended, the layout is already offering a sign-in.
    if error.kind is :signed_out and not Server.session_ended {
      <div class="welcome"><SignInForm/> <Steps/></div>
    } else {
      <div class="card stack">
        <h1>{error.message}</h1>
        <a href="/">"Go to the elections"</a>
      </div>
    }
  </Lobby>
}
