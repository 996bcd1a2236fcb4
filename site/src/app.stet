// The page. Each screen is a view with an address. To add one, write it in a file of its own and
// import that file here.
import calls { CallError }
import site
import ./layout { Layout }
import ./account_screen
import ./overview_screen
import ./people_screen
import ./quantity_screen
import ./queue_screen
import ./reset_screens
import ./result_forms
import ./result_screen
import ./sign_in { SignInForm }

// The page's settings, which an ordinary app leaves as they are.
const config = site.Config {}

// This takes a screen's place if there's no such address, or if a query that the screen awaits is
// refused.
view ErrorPage(error: CallError) at else in Layout {
  // If a session has just ended, the layout is already offering a sign-in.
  if error.kind is :signed_out and not Server.session_ended {
    <main class="welcome">
      <hgroup>
        <h1>"Results Fit to Average"</h1>
        <p>
          "The working group grades each published calculation. Those that pass every criterion make up its recommended average."
        </p>
      </hgroup>
      <SignInForm/>
    </main>
  } else {
    <main class="flow narrow">
      <h1>{error.message}</h1>
      <a href="/">"Go to the averages"</a>
    </main>
  }
}
