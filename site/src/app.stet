// The page. Each screen is a view with an address, in one of the files that's imported here.
import calls { CallError }
import site
import ./layout { Layout, Welcome }
import ./account_screen
import ./ask_screens
import ./book_screen
import ./chapters_screen
import ./home_screen
import ./names_screen
import ./people_screen
import ./pick_screen
import ./request_screen
import ./requests_screen
import ./reset_screens
import ./retakes_screen
import ./revise_screen
import ./script_screen
import ./text_screen
import ./sign_in { SignInForm }

const config = site.Config { stylesheets: ["style.css", "roadside.css"] }

// This takes a screen's place if there's no such address, or if a query that the screen awaits is
// refused.
view ErrorPage(error: CallError) at else in Layout {
  // If a session has just ended, the layout is already offering a sign-in.
  if error.kind is :signed_out and not Server.session_ended {
    <Welcome><SignInForm/></Welcome>
  } else {
    <main class="flow narrow">
      <h1>{error.message}</h1>
      <p><a class="button" href="/">"Go to your first screen"</a></p>
    </main>
  }
}
