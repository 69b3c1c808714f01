// The page. A screen is only served if its file is imported here.
import calls { CallError }
import site
import ./layout { Shell }
import ./account_screen
import ./choice_screens
import ./coverage_screens
import ./draft_screen
import ./ending_screens
import ./ledger_screen
import ./notice_screen
import ./people_screen
import ./publish_screen
import ./purpose_screens
import ./receipt_screens
import ./record_screens
import ./reset_screens
import ./welcome { Welcome }

const config = site.Config {}

// This takes a screen's place if there's no such address, or if a query that the screen awaits is
// refused.
view ErrorPage(error: CallError) at else in Shell {
  // If a session has just ended, the layout is already offering a sign-in.
  if error.kind is :signed_out and not Server.session_ended {
    <Welcome/>
  } else {
    <div class="empty">
      <h1>{error.message}</h1>
      <a href="/">"Go to the first page"</a>
    </div>
  }
}
