// The page. Each screen is a view with an address, in one of the files that's imported here.
import calls { CallError }
import router
import site
import widgets/dialog
import ../../src/account
import ../../src/exits
import ./layout { Layout, Shell }
import ./account_screen
import ./board_screen
import ./hours_screens
import ./my_sheet_screen
import ./my_shifts_screen
import ./people_screen
import ./reset_screens
import ./review_screen
import ./runs_screen
import ./schedule_screen
import ./sheet_screen
import ./sign_in { Welcome }
import ./turns_screen

// An absence pays nothing, so no screen marks one without a yes to a question.
claim before Server.exits.mark_absent(_, _) { dialog.confirm returned true }

const config = site.Config {}

// This takes a screen's place if there's no such address, or if a query that the screen awaits is
// refused.
view ErrorPage(error: CallError) at else in Layout {
  // If a session has just ended, the layout is already offering a sign-in.
  if error.kind is :signed_out and not Server.session_ended {
    <Welcome/>
  } else {
    <main class="flow narrow">
      <h1>{error.message}</h1>
      <a href="/">"Back to Sent Home Early"</a>
    </main>
  }
}

// Sends each person on to the screen that they use most.
view Home() at "/" in Shell {
  live me = await Server.account.me()

  task start {
    router.replace(if @me.is_supervisor { "/tonight" } else { "/shifts" })
  }
}
