// What can happen to a tab while someone is working in it.
import test_tabs { BrowserTab, css }
import server/scenarios { wait }

// Hiding the tab ends the request for news that it had already sent. Its next one is held, and
// the page has no news until it asks in another way, some two seconds later.
pub fn stall(tab: BrowserTab) {
  tab.hide()
  tab.set_network(:late_request(1m), only: "/_calls/live", optional: true)
  tab.show()
}

pub fn go_offline(tab: BrowserTab) {
  tab.set_network(:offline, optional: true)
  wait(1m)
  tab.set_network(:ok)
}

// The ways to leave a page and return. A `link` is the one on To pack, so it only suits an order.
// Before a `reload` the page hears of what happens, and before a `hidden_reload` it doesn't.
pub type Way = back | link | address | reload | hidden_reload

// Looks elsewhere while `meanwhile` happens, and returns to the same page.
pub fn Way.leave_and_return(self, tab: BrowserTab, meanwhile: fn(), elsewhere: Str = "Stock") {
  address = tab.address()
  match self {
    :back | :link | :address => tab.click(elsewhere)
    :reload => {}
    :hidden_reload => tab.hide()
  }

  meanwhile()
  match self {
    :back => tab.back()
    :link => for href in ["/queue", address] { tab.click(css("a[href='{href}']")) }
    :address => tab.visit(address)
    :reload => tab.reload()
    :hidden_reload => {
      tab.reload()
      tab.show()
    }
  }

  wait(1s)
}
