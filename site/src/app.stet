// The page. Each screen is a view with an address, in one of the files that's imported here.
import calls { CallError }
import site
import ./layout { Layout, Porch }
import ./account_screen
import ./count_screens
import ./entry_screen
import ./log_screen
import ./overview_screen
import ./people_screen
import ./reset_screens
import ./sign_in { SignInForm }
import ./statement_screen
import ./terms_screen
import ./write_offs_screen

// The page uses Stet's usual settings.
const config = site.Config {}

// This takes a screen's place if there's no such address, or if a query that the screen awaits is
// refused.
view ErrorPage(error: CallError) at else in Layout {
  <Porch>
    // If a session has just ended, the layout is already offering a sign-in.
    if error.kind is :signed_out and not Server.session_ended {
      <SignInForm/>
    } else {
      <div class="card stack">
        <h2>{error.message}</h2>
        <a href="/">"Go to the overview"</a>
      </div>
    }
  </Porch>
}
