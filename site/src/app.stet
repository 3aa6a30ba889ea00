// The page. Each screen is a view with an address. To add one, write it in a file of its own and
// import that file here.
import calls { CallError }
import site
import ./layout { Layout, TitleCard }
import ./account_screen
import ./calls_screen
import ./log_screen
import ./people_screen
import ./puppet_screen
import ./puppets_screen
import ./reset_screens
import ./schedule_screen
import ./shot_screen
import ./sign_in { SignInForm }
import ./visits_screen

// The page's settings, which an ordinary app leaves as they are.
const config = site.Config {}

// This takes a screen's place if there's no such address, or if a query that the screen awaits is
// refused.
view ErrorPage(error: CallError) at else in Layout {
  // If a session has just ended, the layout is already offering a sign-in.
  if error.kind is :signed_out and not Server.session_ended {
    <TitleCard><SignInForm/></TitleCard>
  } else {
    <div class="dead-end">
      <h1>{error.message}</h1>
      <a href="/">"Back to the schedule"</a>
    </div>
  }
}
