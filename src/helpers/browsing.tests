// What can happen to a tab while someone is working in it.
import test_tabs { BrowserTab, css }
import server/scenarios { wait }

// Hiding the tab ends the request for news that it had already sent. Its next one is held, and
// the page has no news until it asks in another way, some two seconds later.
pub fn stall(tab: BrowserTab) {
  tab.hide()
  tab.set_network(:late_request(1m), only: "/_calls/live", optional: true)
  tab.show()
}

pub fn go_offline(tab: BrowserTab) {
  tab.set_network(:offline, optional: true)
  wait(1m)
  tab.set_network(:ok)
}

pub type Way = back | reload | link

// Looks elsewhere while `meanwhile` happens, and returns to order 2.
pub fn Way.leave_and_return(self, tab: BrowserTab, meanwhile: fn(), elsewhere: Str = "Stock") {
  if self is :reload { tab.hide() } else { tab.click(elsewhere) }
  meanwhile()
  match self {
    :back => tab.back()
    :reload => {
      tab.reload()
      tab.show()
    }
    :link => for address in ["/queue", "/orders/2"] { tab.click(css("a[href='{address}']")) }
  }

  wait(1s)
}
