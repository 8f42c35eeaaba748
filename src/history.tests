import test_tabs { BrowserTab, css }
import server/scenarios
import ../share/cash { dimes, quarters }
import ./helpers/cast { Cast, open_store, store_with_a_made_up_bag }
import ./helpers/lots { lot }
import ./helpers/reading { column }
import ./helpers/sending { pack_call, place_order, recount_call }
import ./machines
import ./main { play }
import ./receiving
import ./stock

with scenarios

test "the history says how each order went, and can be narrowed" with test_tabs {
  play(() => {
    Cast { ann, cal, .. } = store_with_a_made_up_bag()
    ann.send(Server.receiving.confirm(1, [lot(3, dimes), lot(1, quarters)], ""))
    cal.send(pack_call(cal, place_order(ann, 2, [lot(8, dimes)])))
    ann.send(Server.receiving.confirm(2, [lot(6, dimes)], ""))
    _ = place_order(cal, 2, [lot(1, quarters)])

    tab = ann.open_tab("/")
    tab.click("Orders")
    expect column(tab, "All orders", 2) == ["2", "2", "1"]
    expect column(tab, "All orders", 3) == ["Waiting", "Received", "Count differs"]
    expect column(tab, "All orders", 5) == ["$10.00", "$40.00", "$30.00"]
    expect column(tab, "All orders", 6) == ["–", "Short", "With smaller coins"]
    expect column(tab, "All orders", 7) == ["–", "$0.00", "−$5.00"]

    for (query, numbers) in [
      (Query {}.with_filter_value("machine", "2"), "3 2"),
      (Query {}.with_filter_value("status", "differs"), "1"),
      (Query { search: "ann" }, "2 1"),
    ] {
      expect ann.send(Server.history.of_orders(query)).rows.map(it => "{it.number}").join(" ")
        == numbers
    }

    expect cal.open_tab("/queue").is_visible("Order 1 · $30.00")
  })
}

test "the stock's log has each change, for the cash office alone" with test_tabs {
  play(() => {
    Cast { ann, cal, .. } = store_with_a_made_up_bag()
    tab = cal.open_tab("/stock")
    expect column(tab, "Log", 2) == ["−1", "−4", "+1", "+10"]
    expect column(tab, "Log", 3) == ["0", "6", "1", "10"]
    expect column(tab, "Log", 4)[1..3] == ["Packed for order 1", "Delivery"]
    second_page = Server.history.of_stock(Query { page: 2, page_size: 3 })
    expect cal.send(second_page).rows.map(entry => entry.change) == [10]
    expect ann.send(second_page) fails e and e.kind is :forbidden
  })
}

test "a clerk can't hide the log by writing off the stock and removing every kind" with test_tabs {
  play(() => {
    Cast { cal, manager, .. } = open_store([lot(90, dimes)])
    cal.send(recount_call(cal, dimes, 0, why: "Not found"))
    for kind in cash.usual_kinds { cal.send(Server.stock.remove_kind(kind)) }
    tab = manager.open_tab("/stock")
    expect tab.is_visible("Nothing is listed yet") and column(tab, "Log", 2) == ["−90", "+90"]
  })
}

test "whatever is removed from the lists, the log and the orders are shown as before"
    with test_tabs {
  set_time_limit(2m)
  play(() => {
    Cast { ann, cal, manager, .. } = store_with_a_made_up_bag()
    ann.send(Server.receiving.confirm(1, [lot(4, dimes), lot(1, quarters)], ""))
    cal.send(recount_call(cal, dimes, 0, why: "Not found"))
    tab = manager.open_tab("/")
    records = records_shown(tab)
    expect records.map(rows => rows.size) == [5, 1, 2]

    removals = List.filled_by(3, i => Server.machines.remove(i + 1))
      + cash.usual_kinds.map(kind => Server.stock.remove_kind(kind))
    for removal in removals {
      manager.send(removal)
      expect records_shown(tab) == records
    }
  })
}

fn records_shown(tab: BrowserTab) -> List<List<Text>> {
  var tables = List<List<Text>>()
  for (address, label) in [
    ("/stock", "Log"),
    ("/orders", "All orders"),
    ("/orders/1", "Rolls and bundles"),
  ] {
    tab.visit(address)
    tables.push(tab.texts(css("[aria-label='{label}'] tbody tr")))
  }

  tables
}
