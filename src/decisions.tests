// A form is only saved against the figures that the person worked from, unless they've been told.
import test_tabs { BrowserTab, css }
import extra/data_table { Query }
import server/scenarios { TestClient, becomes_true, wait }
import ../share/cash { dimes, quarters }
import ./helpers/accounts { end_session, invited, sign_in_by_form }
import ./helpers/browsing { go_offline, stall }
import ./helpers/cast { Cast, store_with_a_full_bag }
import ./helpers/lots { lot }
import ./helpers/reading { in_stock, log_size }
import ./helpers/sending { cancel_call, correct_call, pack_call, place_order }
import ./history
import ./machines
import ./main { play }
import ./orders { Details }
import ./receiving
import ./stock

with scenarios

table Job  | address: Str        | machine: Int | button: Str         | refusal: Str {
  recount  | "/stock"            | 2            | "Save the count"    | "changed while you were counting"
  sign_off | "/orders/1"         | 1            | "Sign off"          | "The count has been corrected"
  bag      | "/orders/2"         | 2            | "The bag is packed" | "Check the bag against the new list"
  order    | "/machines/2/order" | 2            | "Send the order"    | "Check that yours is still needed"
  cancel   | "/orders/2"         | 2            | "Cancel it"         | "changed"
}

// What the person types, by its field's label.
fn Job.entries(self) -> List<(Text, Text)> {
  match self {
    :recount => [("How many there are", "19"), ("Why (if it differs)", "one lost")]
    :sign_off => [("What you found", "Ten dollars short")]
    :bag => []
    :order => [("Dimes, $5 roll", "2")]
    :cancel => [(css("dialog [name='note']"), "Not needed")]
  }
}

// Returns a tab in which the person has done all but press the button.
fn Job.begin(self, cast: Cast, person: TestClient) -> BrowserTab {
  if self is :sign_off {
    cast.ann.send(Server.receiving.confirm(1, [lot(4, quarters)], ""))
  }

  if self is :bag | :cancel { _ = place_order(cast.ann, 2, [lot(5, quarters)]) }
  tab = person.open_tab(@address)
  if self is :recount { tab.click("Recount Dimes, $5 roll") }
  if self is :cancel { tab.click("Cancel the order") }
  for (field, text) in @entries() { tab.type(field, text) }
  tab
}

// Someone else changes what the job depends on.
fn Job.overtake(self, cast: Cast) {
  match self {
    :recount => cast.cal.send(pack_call(cast.cal, place_order(cast.ann, 2, [lot(5, dimes)])))
    :sign_off => cast.ann.send(correct_call(3))
    :bag => cast.cal.send(Server.stock.take_delivery([lot(10, quarters)], ""))
    :order => _ = place_order(cast.ann, 2, [lot(2, dimes)])
    :cancel => cast.cal.send(pack_call(cast.cal, 2))
  }
}

// Presses the button, which has to save nothing, say why, and keep what was typed.
fn Job.expect_stopped(self, cast: Cast, tab: BrowserTab) {
  before = records(cast.cal)
  tab.click(@button)
  expect records(cast.cal) == before
  expect tab.has_text(css(".form-error"), @refusal)
  for (field, text) in @entries() { expect tab.value(field) == text }
}

// Presses the button, which has to save the job against the figures as they now are.
fn Job.expect_saved(self, cast: Cast, tab: BrowserTab, is_overtaken: Bool) {
  if self is :recount and is_overtaken { tab.type("How many there are", "14") }
  tab.click(@button)
  (entries, saved) = records(cast.cal)
  left = in_stock(cast.cal).map(it => Int(it.count))
  match self {
    :recount => {
      expect left == if is_overtaken { [14, 4] } else { [19, 4] }
      expect entries == if is_overtaken { 5 } else { 4 }
    }
    :sign_off => {
      expect saved[0].summary.status is :signed_off
      expect saved[0].summary.difference == if is_overtaken { -20_00 } else { -10_00 }
    }
    :bag => expect left == if is_overtaken { [20, 9] } else { [18] }
    :order => expect saved.size == if is_overtaken { 3 } else { 2 }
    :cancel => expect saved[1].summary.status is :canceled and left == [20, 4]
  }
}

// The size of the stock's log, and every order.
fn records(clerk: TestClient) -> (Int, List<Details>) {
  count = clerk.send(Server.history.of_orders(Query {})).total
  saved = List.filled_by(count, i => clerk.send(Server.orders.one(i + 1)))
  (log_size(clerk), saved)
}

// Under --browser, a page that nobody has touched will have reloaded as a visitor's.
fn sign_in_again(tab: BrowserTab) {
  sign_in_by_form(tab, "di", "a-password")
  wait(1s)
}

fn clear_flag(tab: BrowserTab, machine: Int) {
  button: Text = "Machine {machine} is running again"
  tab.click(button)
  expect not tab.is_visible(button)
  wait(1s)
}

test "signing in again doesn't count as having seen a change" with test_tabs {
  set_time_limit(3m)
  (job, is_overtaken) = (each(Job.all), each(true, false))
  play(() => {
    cast = store_with_a_full_bag()
    tab = job.begin(cast, cast.di)
    end_session(cast.manager, "di")
    if is_overtaken { job.overtake(cast) }
    sign_in_again(tab)
    if is_overtaken { job.expect_stopped(cast, tab) }
    job.expect_saved(cast, tab, is_overtaken)
  })
}

test "signing in again doesn't let a newer flag be cleared unseen" with test_tabs {
  play(() => {
    cast = store_with_a_full_bag()
    cast.ann.send(Server.machines.flag_stopped(2, "Out of change"))
    (tab, button) = (cast.di.open_tab("/"), "Machine 2 is running again")
    tab.press("tab")
    end_session(cast.manager, "di")
    clear_flag(cast.ann.open_tab("/"), 2)
    cast.ann.send(Server.machines.flag_stopped(2, "Jammed"))
    sign_in_again(tab)
    tab.click(button)
    expect tab.is_visible("Stopped: Jammed")
    expect tab.has_text(css("body"), "Machine 2 has stopped again since you looked.")
    clear_flag(tab, 2)
  })
}

test "pressing “Running again” long after a change doesn't count as having seen it" with test_tabs {
  set_time_limit(3m)
  job = each<Job>(:sign_off, :bag, :order)
  play(() => {
    cast = store_with_a_full_bag()
    cast.ann.send(Server.machines.flag_stopped(job.machine, ""))
    tab = job.begin(cast, cast.di)
    job.overtake(cast)
    wait(11m)
    clear_flag(tab, job.machine)
    job.expect_stopped(cast, tab)
    job.expect_saved(cast, tab, true)
  })
}

test "pressing “Running again” while live updates have stalled doesn't hide a change"
    with test_tabs {
  set_time_limit(3m)
  (job, is_overtaken) = (each<Job>(:sign_off, :bag, :order), each(true, false))
  play(() => {
    cast = store_with_a_full_bag()
    cast.ann.send(Server.machines.flag_stopped(job.machine, ""))
    tab = job.begin(cast, if job is :order { invited("bo").0 } else { copy cast.di })
    stall(tab)
    shown = tab.texts(css(".list, .stats, .order-link"))
    if is_overtaken { job.overtake(cast) }
    wait(1s)
    expect tab.texts(css(".list, .stats, .order-link")) == shown
    clear_flag(tab, job.machine)
    if is_overtaken { job.expect_stopped(cast, tab) }
    job.expect_saved(cast, tab, is_overtaken)
    wait(1m)  // for the request that's held
  })
}

test "a change that the page only hears of with the refusal stops just one press" with test_tabs {
  set_time_limit(3m)
  job = each(Job.all)
  play(() => {
    cast = store_with_a_full_bag()
    tab = job.begin(cast, cast.di)
    stall(tab)
    job.overtake(cast)
    job.expect_stopped(cast, tab)
    job.expect_saved(cast, tab, true)
    wait(1m)  // for the request that's held
  })
}

test "an order that came and went doesn't stop another" with test_tabs {
  play(() => {
    cast = store_with_a_full_bag()
    tab = Job.order.begin(cast, cast.di)
    Job.order.overtake(cast)
    expect becomes_true(15s, () => tab.is_visible("Open order 2"))
    cast.ann.send(cancel_call(cast.ann, 2))
    wait(15s)
    tab.click("Send the order")
    expect tab.is_visible("Open order 3")
  })
}

test "following a link to another order cancels that one, with one press" with test_tabs {
  play(() => {
    cast = store_with_a_full_bag()
    for machine in [2, 1] { _ = place_order(cast.ann, machine, [lot(1, dimes)]) }
    cast.ann.send(Server.machines.flag_stopped(1, ""))
    tab = cast.di.open_tab("/orders/2")
    for target in ["Pack its bag first.", "Cancel the order", "Cancel it"] { tab.click(target) }
    expect records(cast.cal).1.map(it => it.summary.status) == [:packed, :waiting, :canceled]
  })
}

// ## Whatever happens between beginning a job and pressing its button

type Happening =
  | change
  | long_wait
  | session_ends
  | signs_in
  | updates_stall
  | goes_offline
  | looks_away
  | other_button

test "a press is stopped just once if the figures have changed, and otherwise never" (
  job: Job,
  happenings: [Happening; 5],
) with test_tabs {
  set_time_limit(5m)
  play(() => {
    cast = store_with_a_full_bag()
    cast.ann.send(Server.machines.flag_stopped(job.machine, ""))
    tab = job.begin(cast, cast.di)
    var is_overtaken = false, is_signed_out = false
    var has_other_button = job is :sign_off | :bag | :order  // The others are in dialogs.
    for happening in happenings {
      match happening {
        :change if not is_overtaken => {
          job.overtake(cast)
          is_overtaken = true
        }
        :long_wait => wait(11m)
        :session_ends => {
          end_session(cast.manager, "di")
          is_signed_out = true
        }
        :signs_in if is_signed_out => {
          sign_in_again(tab)
          is_signed_out = false
        }
        :updates_stall => stall(tab)
        :goes_offline => go_offline(tab)
        :looks_away => {
          tab.hide()
          wait(1m)
          tab.show()
        }
        :other_button if has_other_button and not is_signed_out => {
          clear_flag(tab, job.machine)
          has_other_button = false
        }
        else => {}
      }

      wait(1s)
    }

    if is_signed_out { sign_in_again(tab) }
    if is_overtaken { job.expect_stopped(cast, tab) }
    job.expect_saved(cast, tab, is_overtaken)
    wait(1m)  // for any request that's held
  })
}
