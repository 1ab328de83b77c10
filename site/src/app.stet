// The page. Each screen is a view with an address, in one of the files that's imported here.
import calls { CallError }
import messages
import router
import site
import ./layout { Layout }
import ./account_screen
import ./coordinators/manage_screen
import ./delegates/ranking_screen
import ./people_screen
import ./reset_screens
import ./residents/budget_screen
import ./residents/district_screen
import ./residents/formula_screen
import ./residents/record_screen
import ./residents/theme_screen
import ./sign_in { SignInForm }
import ../../src/account

// A ranking is sealed, and delegates may share a computer.
const config = site.Config { erase_unsent_at_sign_out: true }

// Signing in loads this address afresh, and it then passes the person on to their work.
view SignInScreen() at "/sign-in" in Layout {
  live viewer = await Server.account.viewer()

  task pass_on {
    run while @viewer is not none

    router.replace(if @viewer?.is_coordinator == true { "/manage" } else { "/ranking" })
  }

  if @viewer is none { <SignInForm/> }
}

// This takes a screen's place if there's no such address, or if a query that the screen awaits is
// refused.
view ErrorPage(error: CallError) at else in Layout {
  // If a session has just ended, the layout is already offering a sign-in.
  if error.kind is :signed_out and not Server.session_ended {
    <SignInForm/>
  } else {
    <h1>{error.message}</h1>
    <a href="/">{say(:go_home)}</a>
  }
}

table Say | text: Literal? {
  go_home | `Go to the budget`
}

Say is translated
