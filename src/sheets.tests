import test_tabs { BrowserTab, css }
import server/scenarios { TestClient }
import ../share/cash { dimes, ones, quarters }
import ./account { signed_in }
import ./cast { Day, recount_call, trial_day }
import ./main { play }
import ./substitution { lot }
import ./machines
import ./receiving
import ./stock

with scenarios

// Each kind's row, and then the total in cents.
pub fn safe_rows(clerk: TestClient, number: Int) -> List<List<Int>> {
  shown = clerk.send(Server.sheets.one(number)).figures
  (shown.kinds.map(row => row.figures) + [shown.safe_total]).map(it => [
    it.opening,
    it.delivered,
    it.packed,
    it.put_back,
    it.recounted,
    it.closing,
  ])
}

// Each machine's number, and then its figures in whole dollars.
pub fn machine_rows(clerk: TestClient, number: Int) -> List<List<Int>> {
  clerk.send(Server.sheets.one(number)).figures.machines
    .map((MachineRow { machine, figures: it }) => {
      cents = [it.opening, it.packed, it.put_back, it.counted, it.difference, it.still_out]
      expect cents.all(amount => amount % 100 == 0)
      [machine] + cents.map(amount => amount / 100)
    })
}

// The orders that are out, and those that aren't signed off.
pub fn order_lists(clerk: TestClient, number: Int) -> List<List<Int>> {
  shown = clerk.send(Server.sheets.one(number)).figures
  [shown.out.map(it => it.order), shown.unsigned.map(it => it.order)]
}

test "sheet 1 opens at zero, and shows the figures so far" {
  play(() => {
    cal = trial_day().cal
    expect safe_rows(cal, 1)
      == [[0, 20, 6, 2, 0, 16], [0, 9, 9, 0, 0, 0], [0, 190_00, 120_00, 10_00, 0, 80_00]]
    expect machine_rows(cal, 1) == [[1, 0, 60, 10, 40, -10, 0], [2, 0, 60, 0, 0, 0, 60]]
    expect order_lists(cal, 1) == [[2], [1]]
    expect cal.send(Server.sheets.one(each(-1, 0, 2))) fails e and e.kind is :not_found
  })
}

test "a kind has a row if it's listed or has a figure, and a recount if it changed one" {
  play(() => {
    Day { cal, di, .. } = trial_day()
    cal.send(Server.stock.add_usual_kinds())
    cal.send(recount_call(cal, dimes, 16, why: "Agrees"))
    cal.send(recount_call(cal, ones, 2, why: "Found"))
    di.send(recount_call(di, ones, 0, why: "Not ours"))
    for kind in cash.usual_kinds.filter(kind => kind != dimes and kind != cash.pennies) {
      cal.send(Server.stock.remove_kind(kind))
    }

    shown = cal.send(Server.sheets.one(1)).figures
    expect shown.kinds.map(row => row.kind) == [cash.pennies, dimes, quarters]
    expect shown.recounts.map(it => "{it.change} {it.by.name} {it.reason}")
      == ["2 cal Found", "-2 di Not ours"]
  })
}

test "a difference that's worth nothing is listed, and a removed machine keeps its row" {
  play(() => {
    Day { ann, cal, manager, .. } = trial_day()
    ann.send(Server.receiving.confirm(2, [lot(2, dimes), lot(5, quarters)], ""))
    manager.send(Server.machines.remove(1))
    expect machine_rows(cal, 1) == [[1, 0, 60, 10, 40, -10, 0], [2, 0, 60, 0, 60, 0, 0]]
    expect cal.send(Server.sheets.one(1)).figures.unsigned == [
      Outstanding { order: 1, machine: 1, cents: -10_00 },
      Outstanding { order: 2, machine: 2, cents: 0 },
    ]
  })
}

// ## Through the page

// Reads across each row of the table that has this label.
pub fn table_rows(tab: BrowserTab, label: Str) -> List<Text> {
  width = tab.count(css("[aria-label='{label}'] thead th"))
  tab.texts(css("[aria-label='{label}'] tbody tr > *"))
    .chunks(width)
    .map(cells => cells.join(" | "))
}

pub fn list_items(tab: BrowserTab, label: Str) -> List<Text> {
  tab.texts(css("ul[aria-label='{label}'] li"))
}

test "the page shows the sheet's rows, totals and lists" with test_tabs {
  play(() => {
    tab = trial_day().cal.open_tab("/sheets/1")
    expect table_rows(tab, "The safe") == [
      "Dimes, $5 roll | 0 | 20 | 6 | 2 | 0 | 16",
      "Quarters, $10 roll | 0 | 9 | 9 | 0 | 0 | 0",
      "Total | $0.00 | $190.00 | $120.00 | $10.00 | $0.00 | $80.00",
    ]
    expect table_rows(tab, "The machines") == [
      "Machine 1 | $0.00 | $60.00 | $10.00 | $40.00 | −$10.00 | $0.00",
      "Machine 2 | $0.00 | $60.00 | $0.00 | $0.00 | $0.00 | $60.00",
      "Total | $0.00 | $120.00 | $10.00 | $40.00 | −$10.00 | $60.00",
    ]
    expect tab.texts(css("[aria-label='The safe'] thead th")).join(", ")
      == "Kind, Opening, Delivered, Packed, Put back, Recounted, Closing"
    expect tab.texts(css("[aria-label='The machines'] thead th")).join(", ")
      == "Machine, Out at opening, Packed, Put back, Counted, Difference, Still out"
    expect list_items(tab, "Orders still out") == ["Order 2 for machine 2 $60.00"]
    expect list_items(tab, "Differences not signed off") == ["Order 1 for machine 1 −$10.00"]
    tab.click("Order 2")
    expect tab.address() == "/orders/2"
  })
}

test "a sheet can be read before anything has happened" with test_tabs {
  play(() => {
    tab = signed_in("admin").open_tab("/sheets/1")
    for label in ["The safe", "The machines"] {
      expect table_rows(tab, label) == ["Total{" | $0.00".repeat(6)}"]
    }

    expect tab.is_visible("None changed a figure.")
      and tab.count(css("p", text: "There are none.")) == 2
  })
}
