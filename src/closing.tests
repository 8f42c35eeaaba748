import calls { ExportCall }
import tasks
import extra/data_table { Query }
import server/scenarios { TestClient, kill, move_clock, start }
import ../share/cash { dimes, quarters }
import ./cast { Day, cancel_call, in_stock, pack_call, place_order, recount_call, trial_day }
import ./main { play }
import ./sheets { machine_rows, order_lists, safe_rows }
import ./substitution { lot }
import ./history
import ./machines
import ./receiving
import ./stock

with scenarios

// The call that saves a count of the safe which the clerk begins now.
pub fn close_call(clerk: TestClient, counts: [Count], why: Note = "") -> ExportCall<()> {
  Server.closing.close(
    clerk.send(Server.closing.books()),
    counts.map(count => Tally { count, reason: why }),
  )
}

fn log_size(clerk: TestClient) -> Int { clerk.send(Server.history.of_stock(Query {})).total }

test "what's saved after a close goes on the next sheet, whatever the clock says" {
  play(() => {
    Day { ann, cal, di, .. } = trial_day()
    (before, entries) = (cal.send(Server.sheets.one(1)), log_size(cal))
    cal.send(close_call(cal, [16, 0], why: each<Note>("", "Agrees")))
    expect log_size(cal) == entries

    move_clock(each(0s, -2h))
    ann.send(Server.receiving.confirm(2, [lot(4, quarters), lot(3, dimes)], ""))
    di.send(Server.receiving.sign_off(1, "Found it"))
    after = cal.send(Server.sheets.one(1))
    expect after.closed?.name == "cal"
      and after == sheets.Details { ..before, closed: after.closed }
    expect safe_rows(cal, 2).last() == some([80_00, 0, 0, 0, 0, 80_00])
    expect machine_rows(cal, 2) == [[2, 60, 0, 0, 55, -5, 0]]
    expect order_lists(cal, 2) == [[], [2]]
  })
}

test "a closed sheet keeps the rows of what's removed, and both read the same after a restart" {
  play(() => {
    Day { cal, di, manager, .. } = trial_day()
    cal.send(close_call(cal, [16, 0]))
    first = cal.send(Server.sheets.one(1))
    manager.send(Server.machines.remove(1))
    manager.send(Server.stock.remove_kind(quarters))
    expect cal.send(Server.sheets.one(1)) == first and first.kinds.size == first.machines.size == 2
    expect cal.send(Server.sheets.one(2)).kinds.map(row => row.kind) == [dimes]

    di.send(cancel_call(di, 2, why: "Not needed"))
    expect safe_rows(cal, 2)
      == [[16, 0, 0, 4, 0, 20], [0, 0, 0, 4, 0, 4], [80_00, 0, 0, 60_00, 0, 140_00]]
    expect machine_rows(cal, 2) == [[2, 60, 0, 60, 0, 0, 0]] and order_lists(cal, 2) == [[], [1]]

    second = cal.send(Server.sheets.one(2))
    kill()
    start([])
    expect cal.send(Server.sheets.one(1)) == first and cal.send(Server.sheets.one(2)) == second
  })
}

test "a close needs a figure for each kind, and a reason for each that differs" {
  play(() => {
    cal = trial_day().cal
    (before, entries) = (cal.send(Server.sheets.one(1)), log_size(cal))
    for counts in [List<Count>(), [16], [16, 0, 0]] {
      expect cal.send(close_call(cal, counts)) fails e and e.message.contains("for every kind")
    }

    expect cal.send(close_call(cal, [15, 1], why: each<Note>("", "\u{a0}\t"))) fails e
      and e.field == "tallies[0].reason"
      and e.others?.first()?.field == "tallies[1].reason"
    expect cal.send(Server.sheets.one(1)) == before and log_size(cal) == entries
  })
}

const moved = "Came in, went out or was recounted"

test "a refusal names just the kinds that have moved, and how the list has changed" {
  play(() => {
    Day { cal, di, .. } = trial_day()
    closing = close_call(cal, [16, 0])
    changes = match each(0..4) {
      0 => {
        di.send(recount_call(di, quarters, 0))
        "{moved}: Quarters, $10 roll."
      }
      1 => {
        di.send(Server.stock.add_kind(:roll, 0.05, 2))
        "Added to the list of kinds: Nickels, $2 roll."
      }
      2 => {
        di.send(Server.stock.take_delivery([lot(1, dimes)], ""))
        di.send(Server.stock.remove_kind(quarters))
        "{moved}: Dimes, $5 roll. Taken off the list of kinds: Quarters, $10 roll."
      }
      else => {
        di.send(Server.stock.add_kind(:roll, 0.05, 2))
        di.send(Server.stock.take_delivery([lot(1, cash.nickels)], ""))
        di.send(recount_call(di, cash.nickels, 0, why: "Not ours"))
        di.send(Server.stock.remove_kind(cash.nickels))
        "{moved}: Nickels, $2 roll."
      }
    }

    expect cal.send(closing) fails e
      and e.message
        == "The books changed while you were counting. {changes} Check just those, and save again."
    expect cal.send(Server.sheets.one(1)).closed is none
  })
}

test "orders, counts and sign-offs don't stop a close, and are on the sheet that it closes" {
  play(() => {
    Day { ann, cal, di, .. } = trial_day()
    closing = close_call(cal, [16, 0])
    _ = place_order(ann, 1, [lot(1, dimes)])
    ann.send(Server.receiving.confirm(2, [lot(4, quarters), lot(4, dimes)], ""))
    di.send(Server.receiving.sign_off(1, "Found it"))
    cal.send(closing)
    expect machine_rows(cal, 1)[1] == [2, 0, 60, 0, 60, 0, 0] and order_lists(cal, 1) == [[], []]
  })
}

test "of two who close at once one is refused, and a bag that's packed then is on just one sheet" {
  play(() => {
    Day { cal, di, manager, .. } = trial_day()
    people = [copy cal, copy di, copy manager]
    steps = [close_call(cal, [16, 0]), close_call(di, [16, 0]), pack_call(manager, 4)]
    first = each(0..3)
    statuses = tasks
      .map_index(3, i => people[(first + i) % 3].post_call(steps[(first + i) % 3]))
      .map(reply => reply.status())
    expect in_stock(cal) == [lot(15, dimes)]
    if cal.send(Server.closing.books()).sheet == 1 {
      expect statuses.sorted() == [200, 400, 400] and safe_rows(cal, 1)[0] == [0, 20, 7, 2, 0, 15]
    } else {
      expect statuses.sorted() == [200, 200, 400] and safe_rows(cal, 1)[0] == [0, 20, 6, 2, 0, 16]
      expect safe_rows(cal, 2)[0] == [16, 0, 1, 0, 0, 15]
      expect cal.send(Server.sheets.one(2)).closed is none
    }
  })
}
