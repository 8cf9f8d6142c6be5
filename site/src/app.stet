// The page. Each screen is a view with an address. Each is in one of the files imported here.
import calls { CallError }
import site
import ./layout { Layout }
import ./account_screen
import ./bundles_screen
import ./child_screens
import ./home_screen
import ./matches_screen
import ./needs_screen
import ./overview_screen
import ./partners_screen
import ./people_screen
import ./reset_screens
import ./sizes_screen
import ./welcome { Welcome }

// The page's settings are the usual ones.
const config = site.Config {}

// This takes a screen's place if there's no such address, or if a query that the screen awaits is
// refused.
view ErrorPage(error: CallError) at else in Layout {
  // If a session has just ended, the layout is already offering a sign-in.
  if error.kind is :signed_out and not Server.session_ended {
    <Welcome/>
  } else {
    <main class="flow narrow">
      <h1>{error.message}</h1>
      <a href="/">"Go to the home page"</a>
    </main>
  }
}
