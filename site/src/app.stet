// The page. Each screen is a view with an address.
import calls { CallError }
import site
import ./layout { Porch }
import ./account_screen
import ./archive_screen
import ./board_screen
import ./new_task_screen
import ./people_screen
import ./plan_screen
import ./reset_screens
import ./sign_in { SignInForm }
import ./task_screen
import ./totals_screen

// The page's settings, which an ordinary app leaves as they are.
const config = site.Config {}

// This takes a screen's place if there's no such address, or if a query that the screen awaits is
// refused.
view ErrorPage(error: CallError) at else in Porch {
  // If a session has just ended, the layout is already offering a sign-in.
  if error.kind is :signed_out and not Server.session_ended {
    <p class="muted">
      "For work that bounces between people. See what you hold, what you're waiting to get back, and where the days went."
    </p>
    <SignInForm/>
  } else {
    <h1>{error.message}</h1>
    <a href="/">"Go to your moves"</a>
  }
}
