// The page. Each screen is a view with an address. To add one, write it in a file of its own and
// import that file here.
import calls { CallError }
import site
import ./layout { Layout }
import ./account_screen
import ./agenda_screen
import ./branch_screen
import ./branches_screen
import ./drafting_screens
import ./meetings_screen
import ./minutes_screen
import ./overview_screen
import ./paper_screen
import ./people_screen
import ./reset_screens
import ./resolution_screen
import ./welcome { Welcome }

// Every screen depends on who is signed in, so none is drawn ahead of time.
const config = site.Config { render: :in_browser }

// This takes a screen's place if there's no such address, or if a query that the screen awaits is
// refused.
view ErrorPage(error: CallError) at else in Layout {
  // If a session has just ended, the layout is already offering a sign-in.
  if error.kind is :signed_out and not Server.session_ended {
    <Welcome/>
  } else {
    <main class="flow narrow">
      <h1>{error.message}</h1>
      <a href="/">"Go to the resolutions"</a>
    </main>
  }
}
