// The page. Each screen is a view with an address. To add one, write it in a file of its own and
// import that file here.
import calls { CallError }
import site
import ./roster_screen
import ./terminals_screen
import ./rides_screen
import ./gaps_screen
import ./plan_screen
import ./trips_screen
import ./layout { Porch, PorchFrame }
import ./account_screen
import ./home_screen
import ./people_screen
import ./reset_screens
import ./sign_in { SignInForm }

const config = site.Config {}

// This takes a screen's place if there's no such address, or if a query that the screen awaits is
// refused.
view ErrorPage(error: CallError) at else in Porch {
  // If a session has just ended, the layout is already offering a sign-in.
  if error.kind is :signed_out and not Server.session_ended {
    // A visitor is refused by the Shell, so this is drawn in its place and not in the Porch.
    <PorchFrame><SignInForm/></PorchFrame>
  } else {
    <h1>{error.message}</h1>
    <a href="/">"Back to the board"</a>
  }
}
