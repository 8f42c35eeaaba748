// Counting the whole safe, which closes the open sheet, and checking a sheet that's closed.
import calls
import server/backend { Tx, User }
import server/private_rows { Private, Reader }
import ../share/cash { Count, Lot }
import ../share/words
import ./access
import ./balancing
import ./order { Remark }
import ./safe
import ./sheet { Closed }
import ./stamp { Note, Stamp }
import ./state { State }

// What the books say as a count begins. `lots` has every listed kind. A figure can change and
// change back, so this also has the number of the log's last entry.
pub data SafeBooks { sheet: Int, lots: List<Lot>, last_entry: Int }

export query books(user: User, db: State) -> SafeBooks {
  lots = safe.contents(db, access.office(user))
  SafeBooks { sheet: db.sheets.size() + 1, lots, last_entry: db.stock_log.size() }
}

pub data Tally { count: Count, reason: Note }

// `tallies` has one for each of the lots in `began`, in the same order.
export mutation close(
  user: User,
  edit db: State,
  edit tx: Tx,
  began: SafeBooks,
  tallies: List<Tally>,
) {
  (reader, current) = (access.office(user), books(user, db))
  if began.sheet != current.sheet {
    problem = if 1 <= began.sheet < current.sheet {
      "has already been closed"
    } else {
      "isn't open"
    }

    fail calls.invalid("Sheet {began.sheet} {problem}, so this count wasn't saved.")
  }

  if began != current {
    fail calls.invalid(what_changed(db, reader, began, current)).with_code("books_changed")
  }

  check_tallies(current.lots, tallies)
  for i, Lot { kind, count } in current.lots {
    Tally { count: found, reason } = tallies[i]
    if found != count {
      safe.move(edit db, reader, kind, found - count, :recount, Stamp(tx), note: reason)
    }
  }

  closed = Closed { sheet: balancing.open_sheet(db, user), stamp: Stamp(tx) }
  db.sheets.insert(current.sheet, Private(safe.office, closed))
}

// This names every kind that has moved, since the clerk checks just those and saves again.
fn what_changed(db: State, reader: Reader, began: SafeBooks, current: SafeBooks) -> Text {
  (was, now) = (cash.kinds_in(began.lots), cash.kinds_in(current.lots))
  moved = safe.entries_after(db, reader, began.last_entry).map(entry => entry.kind)
  var message: Text = "The books changed while you were counting."
  for (change, kinds) in [
    ("Came in, went out or was recounted", cash.in_till_order(moved)),
    ("Added to the list of kinds", now.filter(kind => not was.has(kind))),
    ("Taken off the list of kinds", was.filter(kind => not now.has(kind))),
  ] {
    names = kinds.map(kind => words.full_name(kind))
    if not names.is_empty() { message.add(" {change}: {names.join("; ")}.") }
  }

  "{message} Check just those, and save again."
}

fn check_tallies(lots: [Lot], tallies: [Tally]) {
  if tallies.size != lots.size { fail calls.invalid("Enter a figure for every kind, even 0.") }
  var problems = List<calls.CallError>()
  for i, tally in tallies {
    if tally.count != lots[i].count and tally.reason.is_blank() {
      field = "tallies[{i}].reason"
      problems.push(calls.invalid("Say why the count differs from the books.", field: field))
    }
  }

  if not problems.is_empty() { fail calls.invalid_fields(problems) }
}

// A closed sheet never changes, so its number is enough to say what the person saw.
export mutation mark_checked(user: User, edit db: State, edit tx: Tx, number: Int, note: Note) {
  if access.refusal_to_check(db, user, number) is some(reason) { fail calls.forbidden(reason) }
  db.sheet_checks.insert(number, Private(safe.office, Remark { note, stamp: Stamp(tx) }))
}
