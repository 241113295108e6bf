// The page. Each screen is a view with an address, in one of the files that are imported here.
import calls { CallError }
import site
import ./frame { Entrance }
import ./account_screen
import ./coverage_screen
import ./draft_screen
import ./night_screen
import ./people_screen
import ./report_screens
import ./reset_screens
import ./revisions_screen
import ./sign_in { SignInForm }

// The page uses Stet's default settings.
const config = site.Config {}

// This takes a screen's place if there's no such address, or if a query that the screen awaits is
// refused.
view ErrorPage(error: CallError) at else in Entrance {
  // If a session has just ended, the layout is already offering a sign-in.
  if error.kind is :signed_out and not Server.session_ended {
    <SignInForm/>
  } else {
    <h1>{error.message}</h1>
    <a href="/">"Back to the tower"</a>
  }
}
