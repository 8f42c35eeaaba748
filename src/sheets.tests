import test_tabs { BrowserTab, css }
import server/scenarios { TestClient, kill, move_clock, start, wait }
import ../share/cash { dimes, ones, quarters }
import ./closing
import ./helpers/accounts { signed_in }
import ./helpers/cast { Cast, open_store, store_after_a_day, store_with_a_count }
import ./helpers/lots { lot }
import ./helpers/reading { column, list_items, machine_rows, order_lists, safe_rows, table_rows }
import ./helpers/sending { at_once, close_call, correct_call, pack_call, place_order, recount_call }
import ./machines
import ./main { play }
import ./orders
import ./receiving
import ./stock

with scenarios

test "sheet 1 opens at zero, and shows the figures so far" {
  play(() => {
    cal = store_after_a_day().cal
    expect safe_rows(cal, 1)
      == [[0, 20, 6, 2, 0, 16], [0, 9, 9, 0, 0, 0], [0, 190_00, 120_00, 10_00, 0, 80_00]]
    expect machine_rows(cal, 1) == [[1, 0, 60, 10, 40, -10, 0], [2, 0, 60, 0, 0, 0, 60]]
    expect order_lists(cal, 1) == [[2], [1]]
    expect cal.send(Server.sheets.one(each(-1, 0, 2))) fails e and e.kind is :not_found
  })
}

test "a kind has a row if it's listed or has a figure, and a recount if it changed one" {
  play(() => {
    Cast { cal, di, .. } = store_after_a_day()
    cal.send(Server.stock.add_usual_kinds())
    cal.send(recount_call(cal, dimes, 16, why: "Agrees"))
    cal.send(recount_call(cal, ones, 2, why: "Found"))
    di.send(recount_call(di, ones, 0, why: "Not ours"))
    for kind in cash.usual_kinds.filter(kind => kind != dimes and kind != cash.pennies) {
      cal.send(Server.stock.remove_kind(kind))
    }

    shown = cal.send(Server.sheets.one(1)).figures
    expect shown.kinds.map(row => row.kind) == [cash.pennies, dimes, quarters]
    expect shown.recounts.map(it => "{it.change} {it.by.name} {it.reason}")
      == ["2 cal Found", "-2 di Not ours"]
  })
}

test "a difference that's worth nothing is listed, and a removed machine keeps its row" {
  play(() => {
    Cast { ann, cal, manager, .. } = store_after_a_day()
    ann.send(Server.receiving.confirm(2, [lot(2, dimes), lot(5, quarters)], ""))
    manager.send(Server.machines.remove(1))
    expect machine_rows(cal, 1) == [[1, 0, 60, 10, 40, -10, 0], [2, 0, 60, 0, 60, 0, 0]]
    expect cal.send(Server.sheets.one(1)).figures.unsigned == [
      OrderAmount { order: 1, machine: 1, cents: -10_00 },
      OrderAmount { order: 2, machine: 2, cents: 0 },
    ]
  })
}

// ## Corrections

test "a correction that's worth what was packed, in other kinds, waits to be signed off" {
  play(() => {
    Cast { ann, cal, .. } = store_with_a_count(4)
    ann.send(Server.receiving.correct(1, [lot(4, quarters), lot(2, dimes)], "Two were dimes"))
    order = ann.send(Server.orders.one(1)).summary
    expect order.status is :differs and order.difference == 0
    expect machine_rows(cal, 1) == [[1, 0, 50, 0, 50, 0, 0]] and order_lists(cal, 1) == [[], [1]]
  })
}

test "a count can be corrected after a restart, and after its machine is removed" {
  play(() => {
    Cast { ann, cal, manager, .. } = store_with_a_count(4)
    kill()
    start([])
    manager.send(Server.machines.remove(1))
    ann.send(correct_call(5))
    expect ann.send(Server.orders.one(1)).summary.status is :received
    expect machine_rows(cal, 1) == [[1, 0, 50, 0, 50, 0, 0]] and order_lists(cal, 1) == [[], []]
  })
}

test "a correction leaves a closed sheet alone, and goes on the open one, whatever the clock says" {
  (first, corrected, change, unsigned) =
    each<(cash.Count, cash.Count, Int, List<Int>)>((4, 5, 10, []), (5, 3, -20, [1]))
  play(() => {
    Cast { ann, cal, manager, .. } = store_with_a_count(first)
    for _ in 0..2 { cal.send(close_call(cal, [20, 4])) }
    closed = [1, 2].map(number => cal.send(Server.sheets.one(number)))
    manager.send(Server.machines.remove(1))
    move_clock(each(0s, -2h))
    ann.send(correct_call(corrected))
    expect [1, 2].map(number => cal.send(Server.sheets.one(number))) == closed
    expect machine_rows(cal, 3) == [[1, 0, 0, 0, change, change, 0]]
    expect order_lists(cal, 3) == [[], unsigned]
    expect cal.send(Server.sheets.list(Query {})).rows.sum(row => row.difference)
      == ann.send(Server.orders.one(1)).summary.difference

    cal.send(close_call(cal, [20, 4]))
    expect machine_rows(cal, 3) == [[1, 0, 0, 0, change, change, 0]]
    expect machine_rows(cal, 4).is_empty()
  })
}

test "a correction that comes with a close doesn't stop it, and is on just one sheet" {
  play(() => {
    Cast { ann, cal, .. } = store_with_a_count(4)
    replies = at_once([(ann, correct_call(5)), (cal, close_call(cal, [20, 4]))])
    expect replies.all(reply => reply.status() == 200)
    expect machine_rows(cal, 1) + machine_rows(cal, 2)
      == if order_lists(cal, 1)[1].is_empty() {
        [[1, 0, 50, 0, 50, 0, 0]]
      } else {
        [[1, 0, 50, 0, 40, -10, 0], [1, 0, 0, 0, 10, 10, 0]]
      }
  })
}

// ## Through the page

test "the page shows the sheet's rows, totals and lists" with test_tabs {
  play(() => {
    tab = store_after_a_day().cal.open_tab("/sheets/1")
    expect table_rows(tab, "The safe") == [
      "Dimes, $5 roll | 0 | 20 | 6 | 2 | 0 | 16",
      "Quarters, $10 roll | 0 | 9 | 9 | 0 | 0 | 0",
      "Total | $0.00 | $190.00 | $120.00 | $10.00 | $0.00 | $80.00",
    ]
    expect table_rows(tab, "The machines") == [
      "Machine 1 | $0.00 | $60.00 | $10.00 | $40.00 | −$10.00 | $0.00",
      "Machine 2 | $0.00 | $60.00 | $0.00 | $0.00 | $0.00 | $60.00",
      "Total | $0.00 | $120.00 | $10.00 | $40.00 | −$10.00 | $60.00",
    ]
    expect tab.texts(css("[aria-label='The safe'] thead th")).join(", ")
      == "Kind, Opening, Delivered, Packed, Put back, Recounted, Closing"
    expect tab.texts(css("[aria-label='The machines'] thead th")).join(", ")
      == "Machine, Out at opening, Packed, Put back, Counted, Difference, Still out"
    expect list_items(tab, "Orders still out") == ["Order 2 for machine 2 $60.00"]
    expect list_items(tab, "Differences not signed off") == ["Order 1 for machine 1 −$10.00"]
    tab.click("Order 2")
    expect tab.address() == "/orders/2"
  })
}

test "a sheet can be read before anything has happened" with test_tabs {
  play(() => {
    tab = signed_in("admin").open_tab("/sheets/1")
    for label in ["The safe", "The machines"] {
      expect table_rows(tab, label) == ["Total{" | $0.00".repeat(6)}"]
    }

    expect tab.is_visible("None changed a figure.")
      and tab.count(css("p", text: "There are none.")) == 2
  })
}

test "the list has each sheet's close and totals, with the newest first" with test_tabs {
  play(() => {
    Cast { cal, di, .. } = store_after_a_day()
    cal.send(close_call(cal, [16, 0]))
    di.send(Server.closing.mark_checked(1, "Agreed"))
    di.send(close_call(di, [15, 2], why: "Miscounted"))
    tab = cal.open_tab("/")
    tab.click("Sheets")
    expect table_rows(tab, "All sheets").map(row => row.replace("\u{202f}", " ")) == [
      "Sheet 3 | Open | $95.00 | $0.00 | $0.00 | –",
      "Sheet 2 | Mar 1, 2027, 9:00 AM by di | $95.00 | +$15.00 | $0.00 | Not checked",
      "Sheet 1 | Mar 1, 2027, 9:00 AM by cal | $80.00 | $0.00 | −$10.00 | Checked",
    ]

    tab.visit("/sheets?page=2&page_size=2")
    expect column(tab, "All sheets", 1) == ["Sheet 1"]
    tab.click("Sheet 1")
    expect tab.address() == "/sheets/1"
    expect cal.send(Server.sheets.list(Query { page: each(3, 0xff_ffff), page_size: 2 })).rows
      .is_empty()
  })
}

test "an attendant isn't offered the sheets, and can't tell which there are" with test_tabs {
  play(() => {
    Cast { ann, cal, .. } = store_after_a_day()
    cal.send(close_call(cal, [16, 0]))
    (words, books) = ("That's only for the cash office.", cal.send(Server.closing.books()))
    tallies = books.lots.map(it => closing.Tally { count: it.count, reason: "" })
    expect ann.send(Server.sheets.list(Query {})) fails e and e.message == words
    expect ann.send(Server.closing.books()) fails e and e.message == words
    for number in 0..=3 {
      expect ann.send(Server.sheets.one(number)) fails e and e.message == words
      for call in [
        Server.closing.close(closing.SafeBooks { ..books, sheet: number }, tallies),
        Server.closing.mark_checked(number, ""),
      ] {
        expect ann.send(call) fails e and e.kind is :forbidden and e.message == words
      }
    }

    tab = ann.open_tab("/")
    expect tab.is_visible("Orders") and not tab.is_visible("Sheets")
    for address in ["/sheets", "/sheets/1", "/sheets/9", "/sheets/2/close"] {
      tab.visit(address)
      expect tab.texts(css("h1")) == [words]
    }
  })
}

test "a sheet fits a phone, and prints without menus or buttons" with test_tabs {
  play(() => {
    Cast { cal, manager, .. } = store_after_a_day()
    cal.send(close_call(cal, [15, 0], why: "W".repeat(200)))
    (address, button) =
      each(("/sheets/1", "Mark as checked"), ("/sheets/2", "Count the safe and close"))
    tab = manager.open_tab(address)
    tab.resize(360, 800)
    for part in ["html", "[aria-label='The safe']", "[aria-label='The machines']"] {
      expect not tab.overflows_horizontally(css(part))
    }

    controls = ["Your account", "Sheets", button]
    expect controls.all(control => tab.is_visible(control))
    tab.resize(720, 1_000)
    tab.set_printing(true)
    expect not controls.any(control => tab.is_visible(control))
    expect table_rows(tab, "The safe").size == 3 and tab.is_visible("Order 2")
  })
}

test "a printout of the open sheet says when it was made, and not when it was opened"
    with test_tabs {
  set_time_limit(2m)
  play(() => {
    tab = store_after_a_day().cal.open_tab("/sheets/1")
    for time in ["9:05 AM", "9:10 AM"] {
      expect not tab.screen().contains("Printed")
      wait(5m)
      tab.set_printing(true)
      expect tab.screen().replace("\u{202f}", " ").contains("Printed Mar 1, 2027, {time}")
      tab.set_printing(false)
    }
  })
}

test "a list that's drawn in parts has every order, on paper too" with test_tabs {
  set_time_limit(2m)
  play(() => {
    Cast { ann, cal, .. } = open_store([lot(201, dimes)])
    for number in 1..=201 {
      cal.send(pack_call(cal, place_order(ann, 1, [lot(1, dimes)])))
      ann.send(Server.receiving.confirm(number, [lot(0, dimes)], ""))
    }

    tab = cal.open_tab("/sheets/1")
    tab.set_printing(true)
    expect list_items(tab, "Differences not signed off")
      == List.filled_by(201, i => "Order {i + 1} for machine 1 −$5.00")
  })
}

test "each of many machines can be scrolled to on a phone, and is printed" with test_tabs {
  set_time_limit(2m)
  play(() => {
    Cast { ann, cal, manager, .. } = open_store([lot(40, dimes)])
    for number in reverse 1..=40 {
      if number > 3 { manager.send(Server.machines.add(number, "")) }
      cal.send(pack_call(cal, place_order(ann, number, [lot(1, dimes)])))
    }

    tab = cal.open_tab("/sheets/1")
    tab.resize(360, 800)
    tab.focus("Order 1")
    expect table_rows(tab, "The machines").last()?.ends_with("$200.00") == true

    tab.reload()
    tab.set_printing(true)
    expect column(tab, "The machines", 1) == List.filled_by(40, i => "Machine {i + 1}") + ["Total"]
  })
}
