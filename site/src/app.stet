// The page. Each screen is a view with an address. To add one, write it in a file of its own and
// import that file here.
import calls { CallError }
import icons { Icon }
import router
import site
import ./layout { Layout, Masthead }
import ./account_screen
import ./dealerships_screen
import ./document_screen
import ./faults_screen
import ./machine_screen
import ./machines_screen
import ./people_screen
import ./reset_screens
import ./sign_in { SignInForm }
import ./statement_screens
import ./workshop_screen

// The page uses Stet's default settings.
const config = site.Config {}

// This takes a screen's place if there's no such address, or if a query that the screen awaits is
// refused.
view ErrorPage(error: CallError) at else in Layout {
  // If a session has just ended, the layout is already offering a sign-in.
  if error.kind is :signed_out and not Server.session_ended {
    <main class="flow doorway">
      <Masthead/>
      <SignInForm/>
    </main>
  } else {
    <main class="flow doorway">
      <div class="masthead">
        <Icon name={if error.kind is :forbidden { icons.lock } else { icons.search_x }}/>
        <h1>{error.message}</h1>
        if not router.segments().is_empty() { <a href="/">"Go to the machines"</a> }
      </div>
    </main>
  }
}
