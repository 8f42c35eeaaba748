// A bag is saved as the clerk filled it, whatever she chooses and wherever she looks meanwhile.
import test_tabs { BrowserTab, css }
import server/scenarios { wait }
import ../share/cash { Lot, dimes, nickels, quarters }
import ./cast { Day, day_with_a_bag, in_stock, place_order, recount_call }
import ./decisions { stall }
import ./main { play }
import ./orders
import ./packing { list_has_changed }
import ./stock
import ./substitution { lot }
import ../share/bag

with scenarios

const decline = "Mark short instead: Quarters, $10 roll"
const accept = "Use smaller coins for Quarters, $10 roll"
const save = "The bag is packed"

// What's saved as order 2's bag.
fn packed(day: Day) -> List<Lot>? { bag.contents(try day.cal.send(Server.orders.one(2)).lines) }

fn expect_stopped(day: Day, tab: BrowserTab) {
  tab.click(save)
  expect packed(day) is none and tab.is_visible(list_has_changed)
}

fn expect_saved(day: Day, tab: BrowserTab, lots: List<Lot>) {
  tab.click(save)
  expect packed(day) == lots
}

test "declining one line's substitutes doesn't hide a change to another" with test_tabs {
  (is_delivered, is_stalled) = (each(true, false), each(true, false))
  play(() => {
    day = day_with_a_bag()
    day.cal.send(Server.stock.add_kind(:roll, 0.05, 2))
    _ = place_order(day.ann, 2, [lot(2, nickels), lot(5, quarters)])
    tab = day.di.open_tab("/orders/2")
    expect tab.texts(css(".times")) == ["× 2", "× 4"]
    if is_stalled { stall(tab) }
    if is_delivered {
      day.cal.send(Server.stock.take_delivery([lot(2, nickels)], ""))
    }

    wait(1s)
    tab.click(decline)
    if is_delivered {
      expect_stopped(day, tab)
      expect_saved(day, tab, [lot(2, nickels), lot(4, quarters)])
    } else {
      expect_saved(day, tab, [lot(4, quarters)])
    }

    wait(1m)  // for any request that's held
  })
}

test "nor does taking that back hide that the substitutes are now others" with test_tabs {
  play(() => {
    day = day_with_a_bag()
    day.cal.send(Server.stock.add_kind(:roll, 0.05, 2))
    day.cal.send(Server.stock.take_delivery([lot(5, nickels)], ""))
    _ = place_order(day.ann, 2, [lot(5, quarters)])
    tab = day.di.open_tab("/orders/2")
    tab.click(decline)
    day.cal.send(recount_call(day.cal, dimes, 0, why: "Lent out"))
    day.cal.send(Server.stock.remove_kind(dimes))
    wait(15s)
    tab.click(accept)
    expect_stopped(day, tab)
    expect_saved(day, tab, [lot(5, nickels), lot(4, quarters)])
  })
}
