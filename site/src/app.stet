// The page. Each screen is a view with an address. To add one, write it in a file of its own and
// import that file here.
import calls { CallError }
import site
import ./account_screen
import ./add_screen
import ./calls_screen
import ./comparison_screen
import ./corrections_screen
import ./costs_screen
import ./directory_screen
import ./layout { Plain }
import ./people_screen
import ./profile_screen
import ./reset_screens
import ./settings_screen
import ./sign_in { SignInForm }
import ./source_screen

// The page's settings.
const config = site.Config {}

// This takes a screen's place if there's no such address, or if a query that the screen awaits is
// refused.
view ErrorPage(error: CallError) at else in Plain {
  // If a session has just ended, the layout is already offering a sign-in.
  if error.kind is :signed_out and not Server.session_ended {
    <main class="welcome"><SignInForm/></main>
  } else {
    <h1>{error.message}</h1>
    <a href="/">"Go to the first screen"</a>
  }
}
