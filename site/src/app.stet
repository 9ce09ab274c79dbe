// The page. Each screen is a view with an address, in one of the files that's imported here.
import calls { CallError }
import site
import ./layout { Layout }
import ./account_screen
import ./address_screen
import ./addresses_screen
import ./contractors_screen
import ./month_screen
import ./orders_screen
import ./overview_screen
import ./people_screen
import ./reports_screen
import ./reset_screens
import ./review_screen
import ./welcome { Waiting, Welcome }
import ./work_left_screen

const config = site.Config {}

// This takes a screen's place if there's no such address, or if a query that the screen awaits is
// refused.
view ErrorPage(error: CallError) at else in Layout {
  // If a session has just ended, the layout is already offering a sign-in.
  if error.kind is :signed_out and not Server.session_ended {
    <Welcome/>
  } else if error.code == "waiting" {
    <Waiting reason={error.message}/>
  } else {
    <main class="flow narrow">
      <h1>{error.message}</h1>
      <a href="/">"Go to the overview"</a>
    </main>
  }
}
