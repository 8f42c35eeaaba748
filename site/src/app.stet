// The page. Each screen is a view with an address. To add one, write it in a file of its own and
// import that file here.
import calls { CallError }
import site
import ./layout { Entrance, Layout }
import ./account_screen
import ./checkouts_screen
import ./close_screen
import ./history_screen
import ./new_order_screen
import ./order_screen
import ./people_screen
import ./queue_screen
import ./reset_screens
import ./sheet_list_screen
import ./sheet_screen
import ./sign_in { SignInForm }
import ./stock_screen

// That helper takes a sign-in or another button for having seen a change. Use deciding.stet.
claim never uses calls.deciding_on

// The page's settings, which an ordinary app leaves as they are.
const config = site.Config {}

// This takes a screen's place if there's no such address, or if a query that the screen awaits is
// refused.
view ErrorPage(error: CallError) at else in Layout {
  // If a session has just ended, the layout is already offering a sign-in.
  if error.kind is :signed_out and not Server.session_ended {
    <Entrance><SignInForm/></Entrance>
  } else {
    <div class="empty">
      <h1>{error.message}</h1>
      <a href="/">"Go to the checkouts"</a>
    </div>
  }
}
