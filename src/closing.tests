import calls { ExportCall }
import test_tabs { BrowserTab, css }
import server/scenarios { TestClient, kill, move_clock, start, wait }
import ../share/cash { dimes, quarters }
import ./helpers/accounts { signed_in }
import ./helpers/browsing { Way }
import ./helpers/cast { Cast, store_after_a_day }
import ./helpers/lots { lot }
import ./helpers/reading {
  column, in_stock, list_items, log_size, machine_rows, order_lists, safe_rows, table_rows,
}
import ./helpers/sending {
  at_once, cancel_call, close_call, only_one_saved, pack_call, place_order, recount_call,
  sign_off_call,
}
import ./machines
import ./main { play }
import ./receiving
import ./sheets
import ./stock

with scenarios

test "what's saved after a close goes on the next sheet, whatever the clock says" {
  play(() => {
    Cast { ann, cal, di, .. } = store_after_a_day()
    (before, entries) = (cal.send(Server.sheets.one(1)), log_size(cal))
    cal.send(close_call(cal, [16, 0], why: each<Note>("", "Agrees")))
    expect log_size(cal) == entries

    move_clock(each(0s, -2h))
    ann.send(Server.receiving.confirm(2, [lot(4, quarters), lot(3, dimes)], ""))
    di.send(sign_off_call(di, 1))
    after = cal.send(Server.sheets.one(1))
    expect after.closed?.name == "cal" and after.figures == before.figures
    expect safe_rows(cal, 2).last() == some([80_00, 0, 0, 0, 0, 80_00])
    expect machine_rows(cal, 2) == [[2, 60, 0, 0, 55, -5, 0]]
    expect order_lists(cal, 2) == [[], [2]]
  })
}

test "a closed sheet keeps the rows of what's removed, and both read the same after a restart" {
  play(() => {
    Cast { cal, di, manager, .. } = store_after_a_day()
    cal.send(close_call(cal, [16, 0]))
    first = cal.send(Server.sheets.one(1))
    manager.send(Server.machines.remove(1))
    manager.send(Server.stock.remove_kind(quarters))
    expect cal.send(Server.sheets.one(1)) == first
      and first.figures.kinds.size == first.figures.machines.size == 2
    expect cal.send(Server.sheets.one(2)).figures.kinds.map(row => row.kind) == [dimes]

    di.send(cancel_call(di, 2, why: "Not needed"))
    expect safe_rows(cal, 2)
      == [[16, 0, 0, 4, 0, 20], [0, 0, 0, 4, 0, 4], [80_00, 0, 0, 60_00, 0, 140_00]]
    expect machine_rows(cal, 2) == [[2, 60, 0, 60, 0, 0, 0]] and order_lists(cal, 2) == [[], [1]]

    second = cal.send(Server.sheets.one(2))
    kill()
    start([])
    expect cal.send(Server.sheets.one(1)) == first and cal.send(Server.sheets.one(2)) == second
  })
}

test "a close needs a figure for each kind, and a reason for each that differs" {
  play(() => {
    cal = store_after_a_day().cal
    (before, entries) = (cal.send(Server.sheets.one(1)), log_size(cal))
    for counts in [List<Count>(), [16], [16, 0, 0]] {
      expect cal.send(close_call(cal, counts)) fails e and e.message.contains("for every kind")
    }

    expect cal.send(close_call(cal, [15, 1], why: each<Note>("", "\u{a0}\t"))) fails e
      and e.field == "tallies[0].reason"
      and e.others?.first()?.field == "tallies[1].reason"
    expect cal.send(Server.sheets.one(1)) == before and log_size(cal) == entries
  })
}

const moved = "Came in, went out or was recounted"

test "a refusal names just the kinds that have moved, and how the list has changed" {
  play(() => {
    Cast { cal, di, .. } = store_after_a_day()
    closing = close_call(cal, [16, 0])
    changes = match each(0..4) {
      0 => {
        di.send(recount_call(di, quarters, 0))
        "{moved}: Quarters, $10 roll."
      }
      1 => {
        di.send(Server.stock.add_kind(:roll, 0.05, 2))
        "Added to the list of kinds: Nickels, $2 roll."
      }
      2 => {
        di.send(Server.stock.take_delivery([lot(1, dimes)], ""))
        di.send(Server.stock.remove_kind(quarters))
        "{moved}: Dimes, $5 roll. Taken off the list of kinds: Quarters, $10 roll."
      }
      else => {
        di.send(Server.stock.add_kind(:roll, 0.05, 2))
        di.send(Server.stock.take_delivery([lot(1, cash.nickels)], ""))
        di.send(recount_call(di, cash.nickels, 0, why: "Not ours"))
        di.send(Server.stock.remove_kind(cash.nickels))
        "{moved}: Nickels, $2 roll."
      }
    }

    expect cal.send(closing) fails e
      and e.message
        == "The books changed while you were counting. {changes} Check just those, and save again."
    expect cal.send(Server.sheets.one(1)).closed is none
  })
}

test "orders, counts and sign-offs don't stop a close, and are on the sheet that it closes" {
  play(() => {
    Cast { ann, cal, di, .. } = store_after_a_day()
    closing = close_call(cal, [16, 0])
    _ = place_order(ann, 1, [lot(1, dimes)])
    ann.send(Server.receiving.confirm(2, [lot(4, quarters), lot(4, dimes)], ""))
    di.send(sign_off_call(di, 1))
    cal.send(closing)
    expect machine_rows(cal, 1)[1] == [2, 0, 60, 0, 60, 0, 0] and order_lists(cal, 1) == [[], []]
  })
}

test "of two who close at once one is refused, and a bag that's packed then is on just one sheet" {
  play(() => {
    Cast { cal, di, manager, .. } = store_after_a_day()
    statuses = at_once([
      (cal, close_call(cal, [16, 0])),
      (di, close_call(di, [16, 0])),
      (manager, pack_call(manager, 4)),
    ]).map(reply => reply.status())
    expect in_stock(cal) == [lot(15, dimes)]
    if cal.send(Server.closing.books()).sheet == 1 {
      expect statuses.sorted() == [200, 400, 400] and safe_rows(cal, 1)[0] == [0, 20, 7, 2, 0, 15]
    } else {
      expect statuses.sorted() == [200, 200, 400] and safe_rows(cal, 1)[0] == [0, 20, 6, 2, 0, 16]
      expect safe_rows(cal, 2)[0] == [16, 0, 1, 0, 0, 15]
      expect cal.send(Server.sheets.one(2)).closed is none
    }
  })
}

// ## Through the page

const dimes_field = "Counted: Dimes, $5 roll"
const quarters_field = "Counted: Quarters, $10 roll"
const save = "Save the count and close"

fn begin_to_close(clerk: TestClient) -> BrowserTab {
  tab = clerk.open_tab("/sheets/1")
  count_as_on_the_books(tab)
  tab
}

fn count_as_on_the_books(tab: BrowserTab) {
  tab.click("Count the safe and close")
  expect typed(tab) == ["", ""]
  tab.type(dimes_field, "16")
  tab.type(quarters_field, "0")
}

fn typed(tab: BrowserTab) -> List<Text> { [tab.value(dimes_field), tab.value(quarters_field)] }
fn refusal(tab: BrowserTab) -> Text { tab.texts(css(".form-error")).join(" ") }
fn open_number(clerk: TestClient) -> Int { clerk.send(Server.closing.books()).sheet }

test "each box for a figure has a label that shows, on a phone too" with test_tabs {
  play(() => {
    tab = begin_to_close(store_after_a_day().cal)
    tab.resize(360, 800)
    expect tab.texts(css("label:has(input.count)")) == ["Counted", "Counted"]
    expect not tab.overflows_horizontally(css("html"))
  })
}

test "each kind that differs becomes a recount, once it has a reason" with test_tabs {
  play(() => {
    cal = store_after_a_day().cal
    (tab, entries) = (begin_to_close(cal), log_size(cal))
    tab.type(quarters_field, "")
    tab.click(save)
    expect tab.count(css("li:nth-child(2) .field-error")) == 1 and open_number(cal) == 1

    tab.type(dimes_field, "15")
    tab.type("Why (if it differs): Dimes, $5 roll", "Roll not found")
    tab.type(quarters_field, "1")
    tab.type("Why (if it differs): Quarters, $10 roll", "   ")
    tab.click(save)
    expect tab.count(css(".field-error")) == 1
    expect tab.texts(css("li:nth-child(2) .reason .field-error"))
      == ["Say why the count differs from the books."]
    expect typed(tab) == ["15", "1"]
    expect in_stock(cal) == [lot(16, dimes)] and log_size(cal) == entries

    tab.type("Why (if it differs): Quarters, $10 roll", "Behind the tray")
    tab.click(save)
    expect tab.address() == "/sheets/1"
      and tab.has_text(css("main > header"), "Closed by cal, Mar 1")
    expect table_rows(tab, "The safe") == [
      "Dimes, $5 roll | 0 | 20 | 6 | 2 | −1 | 15",
      "Quarters, $10 roll | 0 | 9 | 9 | 0 | +1 | 1",
      "Total | $0.00 | $190.00 | $120.00 | $10.00 | +$5.00 | $85.00",
    ]
    recounts = list_items(tab, "Recounts")
    expect recounts.size == 2
    expect recounts[0].contains("Roll not found") and recounts[0].ends_with("by cal −1")
    expect recounts[1].contains("Behind the tray") and recounts[1].ends_with("by cal +1")

    tab.visit("/stock")
    expect column(tab, "Log", 4)[..2] == ["Recount: Behind the tray", "Recount: Roll not found"]
    expect column(tab, "Log", 5)[..2].all(when => when.ends_with("by cal"))
    expect safe_rows(cal, 2).last() == some([85_00, 0, 0, 0, 0, 85_00])
    expect machine_rows(cal, 2) == [[2, 60, 0, 0, 0, 0, 60]]
  })
}

test "a clerk is told which kinds went out and came back, and can save again" with test_tabs {
  play(() => {
    Cast { ann, cal, di, manager } = store_after_a_day()
    tab = begin_to_close(cal)
    tab.set_network(each(:ok, :offline), optional: true)
    di.send(pack_call(di, 4))
    manager.send(cancel_call(manager, 4, why: "Not needed"))
    tab.set_network(:ok)
    wait(1m)
    tab.double_click(save)  // The second click mustn't count as having read the refusal.
    expect refusal(tab).contains("Dimes") and not refusal(tab).contains("Quarters")
    expect typed(tab) == ["16", "0"] and open_number(cal) == 1

    ann.send(Server.receiving.confirm(2, [lot(4, quarters), lot(4, dimes)], ""))
    tab.click(save)
    expect open_number(cal) == 2 and safe_rows(cal, 1)[0] == [0, 20, 7, 3, 0, 16]
    expect machine_rows(cal, 1)[1] == [2, 0, 65, 5, 60, 0, 0]
  })
}

test "after a refusal the form has the new list, and a later change is refused too" with test_tabs {
  play(() => {
    Cast { cal, di, .. } = store_after_a_day()
    tab = begin_to_close(cal)
    di.send(Server.stock.add_kind(:roll, 0.05, 2))
    tab.click(save)
    expect refusal(tab).contains("Added to the list of kinds: Nickels")
    expect typed(tab) == ["16", "0"] and tab.value("Counted: Nickels, $2 roll") == ""

    di.send(Server.stock.take_delivery([lot(3, quarters)], ""))
    tab.type("Counted: Nickels, $2 roll", "0")
    tab.click(save)
    expect refusal(tab).contains("Quarters") and not refusal(tab).contains("Nickels")
    tab.click(save)
    expect tab.count(css("li:nth-child(3) .field-error")) == 1

    tab.type(quarters_field, "3")
    tab.click(save)
    expect safe_rows(cal, 1).map(row => row[5]) == [0, 16, 3, 110_00] and open_number(cal) == 2
  })
}

test "a count that began on a sheet which has been closed never closes the next" with test_tabs {
  play(() => {
    Cast { cal, di, .. } = store_after_a_day()
    (first, second) = (begin_to_close(cal), begin_to_close(di))
    first.click(save)
    for _ in 0..2 {
      second.click(save)
      expect refusal(second) == "Sheet 1 has already been closed, so this count wasn't saved."
      expect typed(second) == ["16", "0"] and open_number(di) == 2
    }

    second.click("Sheet 2 is the open one.")
    count_as_on_the_books(second)
    second.click(save)
    expect safe_rows(di, 2).last() == some([80_00, 0, 0, 0, 0, 80_00])
    expect machine_rows(di, 2) == [[2, 60, 0, 0, 0, 0, 60]] and open_number(di) == 3
  })
}

test "a count that was left only comes back if nothing has moved since" with test_tabs {
  play(() => {
    Cast { cal, di, .. } = store_after_a_day()
    (tab, way, has_moved) = (begin_to_close(cal), each<Way>(:back, :reload), each(true, false))
    way.leave_and_return(
      tab,
      () => if has_moved { di.send(recount_call(di, dimes, 16)) },
      elsewhere: "Orders",
    )
    expect typed(tab) == if has_moved { ["", ""] } else { ["16", "0"] }
  })
}

test "a new kind doesn't stop a count from coming back, and its box is blank" with test_tabs {
  set_time_limit(2m)
  play(() => {
    Cast { cal, di, .. } = store_after_a_day()
    (tab, way) = (begin_to_close(cal), each<Way>(:back, :reload, :address))
    adding = Server.stock.add_kind(:roll, 0.05, 2)
    way.leave_and_return(tab, () => di.send(adding), elsewhere: "Orders")
    expect typed(tab) == ["16", "0"] and tab.value("Counted: Nickels, $2 roll") == ""
  })
}

test "a close whose reply is lost closes one sheet, even with no kinds listed" with test_tabs {
  play(() => {
    manager = signed_in("admin")
    tab = manager.open_tab("/sheets/1/close")
    tab.set_network(:lost_reply(1), only: "/_calls/closing/close")
    tab.click(save)
    wait(1m)
    expect tab.address() == "/sheets/1" and open_number(manager) == 2
  })
}

// ## Checking

test "someone other than the closer checks a closed sheet, once" with test_tabs {
  play(() => {
    Cast { cal, di, manager, .. } = store_after_a_day()
    (checking, tab) = (Server.closing.mark_checked(1, ""), di.open_tab("/sheets/1"))
    expect not tab.is_visible("Mark as checked")
    expect di.send(checking) fails e and e.message == "Only a closed sheet can be checked."

    cal.send(close_call(cal, [16, 0]))
    (figures, own_tab) = (cal.send(Server.sheets.one(1)).figures, cal.open_tab("/sheets/1"))
    expect own_tab.is_visible("Not checked") and not own_tab.is_visible("Mark as checked")
    expect cal.send(checking) fails e and e.message.contains("someone else has to check it")

    wait(2m)
    tab.type("Note (optional)", "Agreed")
    tab.click("Mark as checked")
    expect tab.texts(css("main > header p")).map(line => line.replace("\u{202f}", " "))
      == ["Closed by cal, Mar 1, 2027, 9:00 AM", "Checked by di, Mar 1, 2027, 9:02 AM: Agreed"]
    expect not tab.is_visible("Mark as checked")
    expect cal.send(Server.sheets.one(1)).figures == figures
    expect manager.send(checking) fails e and e.message == "This sheet has already been checked."
  })
}

test "of two who check a sheet at once, only one is saved" {
  play(() => {
    Cast { cal, di, manager, .. } = store_after_a_day()
    cal.send(close_call(cal, [16, 0]))
    checking = Server.closing.mark_checked(1, "")
    replies = at_once([(di, checking), (manager, checking)])
    first = only_one_saved(replies)
    expect replies[1 - first].contains("already been checked")
    expect cal.send(Server.sheets.one(1)).check?.by.name == ["di", "Manager"][first]
  })
}
