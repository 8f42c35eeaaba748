// A bag is saved as the clerk filled it, whatever she chooses and wherever she looks meanwhile.
import test_tabs { BrowserTab, css }
import server/scenarios { wait }
import ../share/bag
import ../share/cash { Count, Lot, dimes, nickels, quarters }
import ./helpers/accounts { end_session, sign_in_by_form }
import ./helpers/browsing { Way, stall }
import ./helpers/cast { Cast, store_with_a_full_bag }
import ./helpers/lots { lot }
import ./helpers/reading { in_stock }
import ./helpers/sending { place_order, recount_call }
import ./machines
import ./main { play }
import ./orders
import ./packing { list_has_changed }
import ./stock

with scenarios

const decline = "Mark short instead: Quarters, $10 roll"
const accept = "Use smaller coins for Quarters, $10 roll"
const save = "The bag is packed"

// What's saved as order 2's bag.
fn packed(cast: Cast) -> List<Lot>? { bag.contents(try cast.cal.send(Server.orders.one(2)).lines) }

fn expect_stopped(cast: Cast, tab: BrowserTab) {
  tab.click(save)
  expect packed(cast) is none and tab.is_visible(list_has_changed)
}

fn expect_saved(cast: Cast, tab: BrowserTab, lots: List<Lot>) {
  tab.click(save)
  expect packed(cast) == lots
}

test "declining one line's substitutes doesn't hide a change to another" with test_tabs {
  (is_delivered, is_stalled) = (each(true, false), each(true, false))
  play(() => {
    cast = store_with_a_full_bag()
    cast.cal.send(Server.stock.add_kind(:roll, 0.05, 2))
    _ = place_order(cast.ann, 2, [lot(2, nickels), lot(5, quarters)])
    tab = cast.di.open_tab("/orders/2")
    expect tab.texts(css(".times")) == ["× 2", "× 4"]
    if is_stalled { stall(tab) }
    if is_delivered {
      cast.cal.send(Server.stock.take_delivery([lot(2, nickels)], ""))
    }

    wait(1s)
    tab.click(decline)
    if is_delivered {
      expect_stopped(cast, tab)
      expect_saved(cast, tab, [lot(2, nickels), lot(4, quarters)])
    } else {
      expect_saved(cast, tab, [lot(4, quarters)])
    }

    wait(1m)  // for any request that's held
  })
}

test "going back to smaller coins doesn't hide that they're now other coins" with test_tabs {
  play(() => {
    cast = store_with_a_full_bag()
    cast.cal.send(Server.stock.add_kind(:roll, 0.05, 2))
    cast.cal.send(Server.stock.take_delivery([lot(5, nickels)], ""))
    _ = place_order(cast.ann, 2, [lot(5, quarters)])
    tab = cast.di.open_tab("/orders/2")
    tab.click(decline)
    cast.cal.send(recount_call(cast.cal, dimes, 0, why: "Lent out"))
    cast.cal.send(Server.stock.remove_kind(dimes))
    wait(15s)
    tab.click(accept)
    expect_stopped(cast, tab)
    expect_saved(cast, tab, [lot(5, nickels), lot(4, quarters)])
  })
}

// ## Leaving the order, and returning to it

// Di has opened order 2, which is for six rolls of quarters.
fn begin_six_quarters(cast: Cast) -> BrowserTab {
  _ = place_order(cast.ann, 2, [lot(6, quarters)])
  tab = cast.di.open_tab("/orders/2")
  expect tab.texts(css(".times, output")) == ["× 4", "× 4", "$60.00"]
  tab
}

test "a clerk's choice is still there when she returns to the order" with test_tabs {
  set_time_limit(3m)
  (way, takes_it_back) = (each(Way.all), each(false, true))
  play(() => {
    cast = store_with_a_full_bag()
    tab = begin_six_quarters(cast)
    tab.click(decline)
    if takes_it_back { tab.click(accept) }
    way.leave_and_return(tab, () => {})
    if takes_it_back {
      expect_saved(cast, tab, [lot(4, dimes), lot(4, quarters)])
      expect in_stock(cast.cal) == [lot(16, dimes)]
    } else {
      expect tab.is_visible("Quarters: short by $20.00")
      expect tab.texts(css(".times, output")) == ["× 4", "$40.00"]
      expect_saved(cast, tab, [lot(4, quarters)])
      expect in_stock(cast.cal) == [lot(20, dimes)]
    }
  })
}

test "a clerk is stopped once if she returns to another list" with test_tabs {
  set_time_limit(3m)
  (way, declines) = (each(Way.all), each(true, false))
  play(() => {
    cast = store_with_a_full_bag()
    tab = begin_six_quarters(cast)
    if declines { tab.click(decline) }
    way.leave_and_return(
      tab,
      () => cast.cal.send(Server.stock.take_delivery([lot(10, quarters)], "")),
    )
    expect tab.texts(css(".times")) == ["× 6"]
    expect_stopped(cast, tab)
    way.leave_and_return(tab, () => {})
    expect_saved(cast, tab, [lot(6, quarters)])
    expect in_stock(cast.cal) == [lot(20, dimes), lot(8, quarters)]
  })
}

test "a clerk who left with nothing to pack is stopped once if she returns to a list"
    with test_tabs {
  set_time_limit(3m)
  way = each<Way>(:back, :link, :address, :hidden_reload)  // In a `reload` she sees it come.
  play(() => {
    cast = store_with_a_full_bag()
    cast.cal.send(recount_call(cast.cal, dimes, 0, why: "Lent out"))
    _ = place_order(cast.ann, 2, [lot(1, dimes)])
    tab = cast.di.open_tab("/orders/2")
    way.leave_and_return(tab, () => cast.cal.send(Server.stock.take_delivery([lot(1, dimes)], "")))
    expect_stopped(cast, tab)
    expect_saved(cast, tab, [lot(1, dimes)])
  })
}

test "a clerk is stopped once by a new list, even if she reloads after her session ended"
    with test_tabs {
  play(() => {
    cast = store_with_a_full_bag()
    tab = begin_six_quarters(cast)
    tab.click(decline)
    end_session(cast.manager, "di")
    cast.cal.send(Server.stock.take_delivery([lot(1, quarters)], ""))
    tab.reload()
    sign_in_by_form(tab, "di", "a-password")
    expect_stopped(cast, tab)
    expect_saved(cast, tab, [lot(5, quarters)])
  })
}

test "a clerk's choice holds on the page even if the device can't store it" with test_tabs {
  play(() => {
    cast = store_with_a_full_bag()
    tab = begin_six_quarters(cast)
    tab.set_storage_full(true)
    tab.click(decline)
    cast.cal.send(Server.stock.take_delivery([lot(1, quarters)], ""))
    wait(15s)
    expect_stopped(cast, tab)
    expect_saved(cast, tab, [lot(5, quarters)])
  })
}

// As the release that first stored it wrote it, when the log had three entries.
const stored_progress = `{"declined":[QUARTERS],"seen":{"order":2,"declined":[QUARTERS],"lines":[{"wanted":{"kind":QUARTERS,"count":6},"given":4,"substitutes":[]}],"last_entry":3},"has_changed":true}`

test "what an earlier release stored in the tab is still read" with test_tabs {
  play(() => {
    cast = store_with_a_full_bag()
    tab = begin_six_quarters(cast)
    tab.click("Checkouts")
    kind = `{"form":"roll","face":25,"value":1000}`
    tab.store(:session, "bag 2", stored_progress.replace("QUARTERS", kind))
    tab.visit("/orders/2")
    expect_stopped(cast, tab)
    expect_saved(cast, tab, [lot(4, quarters)])
  })
}

test "a bag that's packed leaves nothing in the tab" with test_tabs {
  play(() => {
    cast = store_with_a_full_bag()
    tab = begin_six_quarters(cast)
    expect tab.stored_keys(area: :session).has("bag 2")
    expect_saved(cast, tab, [lot(4, dimes), lot(4, quarters)])
    expect not tab.stored_keys(area: :session).has("bag 2")
  })
}

test "a clerk's choice outlasts packing a stopped machine's bag first" with test_tabs {
  play(() => {
    cast = store_with_a_full_bag()
    tab = begin_six_quarters(cast)
    tab.click(decline)
    _ = place_order(cast.ann, 1, [lot(2, dimes)])
    cast.ann.send(Server.machines.flag_stopped(1, ""))
    wait(15s)
    tab.click("Pack its bag first.")
    tab.click(save)
    expect tab.address() == "/queue" and in_stock(cast.cal) == [lot(18, dimes), lot(4, quarters)]

    tab.click(css("a[href='/orders/2']"))
    expect tab.texts(css(".times, output")) == ["× 4", "$40.00"]
    expect_saved(cast, tab, [lot(4, quarters)])
    expect in_stock(cast.cal) == [lot(18, dimes)]
  })
}

test "a clerk is stopped again if the list changes after she was stopped" with test_tabs {
  play(() => {
    cast = store_with_a_full_bag()
    tab = begin_six_quarters(cast)
    for _ in 0..2 {
      cast.cal.send(Server.stock.take_delivery([lot(1, quarters)], ""))
      wait(15s)
      expect_stopped(cast, tab)
    }

    expect_saved(cast, tab, [lot(6, quarters)])
    expect in_stock(cast.cal) == [lot(20, dimes)]
  })
}

test "a clerk's choice doesn't follow her to another tab" with test_tabs {
  play(() => {
    cast = store_with_a_full_bag()
    begin_six_quarters(cast).click(decline)
    other = cast.di.open_tab("/orders/2")
    expect other.texts(css(".times, output")) == ["× 4", "× 4", "$60.00"]
    expect_saved(cast, other, [lot(4, dimes), lot(4, quarters)])
    expect in_stock(cast.cal) == [lot(16, dimes)]
  })
}

test "a clerk's choice isn't another order's, or the next person's" with test_tabs {
  signs_out = each(true, false)
  play(() => {
    cast = store_with_a_full_bag()
    tab = begin_six_quarters(cast)
    tab.click(decline)
    tab.visit("/orders/{place_order(cast.ann, 1, [lot(6, quarters)])}")
    expect tab.texts(css(".times, output")) == ["× 4", "× 4", "$60.00"]
    if signs_out {
      tab.click("Your account")
      tab.click("Sign out")
    } else {
      end_session(cast.manager, "di")
    }

    sign_in_by_form(tab, "cal", "a-password")
    tab.visit("/orders/2")
    expect_saved(cast, tab, [lot(4, dimes), lot(4, quarters)])
  })
}

// ## The page against a plain model of the clerk
// Order 2 is for two rolls of nickels and five of quarters.

data Rolls { nickels: Count, dimes: Count, quarters: Count }

fn lots_of(rolls: Rolls) -> List<Lot> {
  [lot(rolls.nickels, nickels), lot(rolls.dimes, dimes), lot(rolls.quarters, quarters)]
}

fn bag_from(held: Rolls, is_declined: Bool) -> Rolls {
  own = Rolls { nickels: min(held.nickels, 2), dimes: 0, quarters: min(held.quarters, 5) }
  if own.quarters == 5 or is_declined { return own }
  if held.dimes >= 2 { return Rolls { ..own, dimes: 2 } }
  if held.nickels >= 7 { Rolls { ..own, nickels: 7 } } else { own }
}

// Each of these takes one kind to its other level.
type Move = nickels | dimes | quarters

fn Rolls.after(self, move: Move) -> Rolls {
  match move {
    :nickels => Rolls { ..self, nickels: 7 - @nickels }
    :dimes => Rolls { ..self, dimes: 20 - @dimes }
    :quarters => Rolls { ..self, quarters: 18 - @quarters }
  }
}

fn set_stock(cast: Cast, held: Rolls) {
  for Lot { kind, count } in lots_of(held) {
    cast.cal.send(recount_call(cast.cal, kind, count, why: "Drawn"))
  }
}

// In `chooses_unaware`, the page first hears of the move with the answer to her choice.
type Step = moves(Move) | chooses | chooses_unaware(Move) | leaves(Way, meanwhile: Move?)

test "a bag is stopped once if it isn't what she began with and chose, and otherwise never" (
  has_nickels: Bool,
  steps: [Step; 5],
) with test_tabs {
  set_time_limit(5m)
  play(() => {
    cast = store_with_a_full_bag()
    cast.cal.send(Server.stock.add_kind(:roll, 0.05, 2))
    began = Rolls { nickels: if has_nickels { 7 } else { 0 }, dimes: 20, quarters: 4 }
    set_stock(cast, began)
    _ = place_order(cast.ann, 2, [lot(2, nickels), lot(5, quarters)])
    tab = cast.di.open_tab("/orders/2")

    var held = began, is_declined = false, last_seen = bag_from(began, false), has_changed = false
    for step in steps {
      button = if is_declined { accept } else { decline }
      is_choice = (step is :chooses | :chooses_unaware(_)) and tab.is_visible(button)
      if step is :moves(move) | :chooses_unaware(move) {
        if is_choice { stall(tab) }
        held = held.after(move)
        set_stock(cast, held)
      }

      if step is :leaves(way, meanwhile) {
        if meanwhile is some(move) { held = held.after(move) }
        way.leave_and_return(tab, () => set_stock(cast, held), elsewhere: "Checkouts")
      }

      if is_choice {
        tab.click(button)
        is_declined = not is_declined
      }

      wait(1m)
      listed = bag_from(held, is_declined)
      expect tab.texts(css(".times")) == cash.combined(lots_of(listed)).map(it => "× {it.count}")
      if listed != last_seen and not is_choice { has_changed = true }
      last_seen = listed
    }

    if has_changed or last_seen != bag_from(began, is_declined) { expect_stopped(cast, tab) }
    expect_saved(cast, tab, cash.combined(lots_of(last_seen)))
  })
}
