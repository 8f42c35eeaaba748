// Counting the whole safe, which closes the open sheet, and checking a sheet that's closed.
import calls
import server/backend { Tx, User }
import server/private_rows { Private, Reader }
import ../share/cash { Count, Kind, Lot }
import ../share/words
import ./access
import ./balancing
import ./order { Remark }
import ./roles { Role }
import ./safe
import ./sheet { Closed }
import ./stamp { Note, Stamp }
import ./state { State }
import ./stock

// What the books say as a count begins. `lots` has every listed kind. A figure can change and
// change back, so this also has the number of the log's last entry.
pub data SafeBooks { sheet: Int, lots: List<Lot>, last_entry: Int }

export query books(user: User, db: State) -> SafeBooks {
  lots = safe.contents(db, access.office(user))
  SafeBooks { sheet: balancing.open_number(db), lots, last_entry: db.stock_log.size() }
}

pub data Tally { count: Count, reason: Note }

// `tallies` has one for each of the lots in `began`, in the same order.
export mutation close(
  user: User,
  edit db: State,
  edit tx: Tx,
  began: SafeBooks,
  tallies: List<Tally>,
) {
  // The count began on this sheet, and nothing has been logged since.
  claim if succeeds {
    began.sheet == (old db).sheets.size() + 1 and began.last_entry == (old db).stock_log.size()
  }

  // Every listed kind was counted, and the stock is now just what was entered.
  claim if succeeds {
    every kind: Kind {
      if safe.is_listed(old db, kind) { began.lots.any(lot => lot.kind == kind) }
    }
  }

  claim if succeeds {
    is_as_counted(db, access.office(user), began.lots, tallies, began.lots.size)
  }

  // A kind that agrees with the books adds nothing to the log.
  claim if succeeds {
    log_only_gained_recounts(db, old db, access.office(user), Stamp { by: tx.user_id, at: tx.now })
  }

  (reader, current) = (access.office(user), books(user, db))
  if began.sheet != current.sheet {
    problem = if 1 <= began.sheet < current.sheet {
      "has already been closed"
    } else {
      "isn't open"
    }

    fail calls.invalid("Sheet {began.sheet} {problem}, so this count wasn't saved.")
  }

  if began != current {
    fail calls.invalid(what_changed(db, reader, began, current)).with_code("books_changed")
  }

  check_tallies(current.lots, tallies)
  recount_differences(edit db, reader, current.lots, tallies, Stamp(tx))
  closed = Closed { sheet: balancing.open_sheet(db, user), stamp: Stamp(tx) }
  db.sheets.insert(current.sheet, Private(safe.office, closed))
}

// This names every kind that has moved, since the clerk checks just those and saves again.
fn what_changed(db: State, reader: Reader, began: SafeBooks, current: SafeBooks) -> Text {
  (was, now) = (cash.kinds_in(began.lots), cash.kinds_in(current.lots))
  moved = safe.entries_after(db, reader, began.last_entry).map(entry => entry.kind)
  var message: Text = "The books changed while you were counting."
  for (change, kinds) in [
    ("Came in, went out or was recounted", cash.in_till_order(moved)),
    ("Added to the list of kinds", now.filter(kind => not was.has(kind))),
    ("Taken off the list of kinds", was.filter(kind => not now.has(kind))),
  ] {
    names = kinds.map(kind => words.full_name(kind))
    if not names.is_empty() { message.add(" {change}: {names.join("; ")}.") }
  }

  "{message} Check just those, and save again."
}

spec fn has_reasons(lots: [Lot], tallies: [Tally]) -> Bool {
  tallies.size == lots.size and every i in 0..lots.size {
    tallies[i].count == lots[i].count or not tallies[i].reason.is_blank()
  }
}

fn check_tallies(lots: [Lot], tallies: [Tally]) {
  claim succeeds == has_reasons(lots, tallies)

  if tallies.size != lots.size { fail calls.invalid("Enter a figure for every kind, even 0.") }
  var problems = List<calls.CallError>()
  for i, tally in tallies {
    if tally.count != lots[i].count and tally.reason.is_blank() {
      field = "tallies[{i}].reason"
      problems.push(calls.invalid("Say why the count differs from the books.", field: field))
    }
  }

  if not problems.is_empty() { fail calls.invalid_fields(problems) }
}

fn recount_differences(
  edit db: State,
  reader: Reader,
  lots: [Lot],
  tallies: [Tally],
  stamp: Stamp,
) {
  proved require reader.owner == safe.office and has_reasons(lots, tallies)
  proved require every lot in lots { lot.count == safe.held(db, reader, lot.kind.key()) }
  require not cash.has_repeats(lots)

  claim if succeeds { is_as_counted(db, reader, lots, tallies, lots.size) }
  claim if succeeds { safe.gains_are_listed(db, old db, reader) }
  claim if succeeds { log_only_gained_recounts(db, old db, reader, stamp) }
  claim if succeeds { safe.log_explains_stock(db, old db, reader) }

  for i, Lot { kind, count } in lots {
    invariant every later in lots[i..] { later.count == safe.held(db, reader, later.kind.key()) }
    invariant is_as_counted(db, reader, lots, tallies, i)
    invariant log_only_gained_recounts(db, old db, reader, stamp)
    invariant safe.log_explains_stock(db, old db, reader)

    Tally { count: found, reason } = tallies[i]
    if found != count {
      stock.check_listed(db, kind)
      safe.move(edit db, reader, kind, found - count, :recount, stamp, note: reason)
    }
  }
}

// The office holds just what was counted of the first `done` lots.
spec fn is_as_counted(db: State, reader: Reader, lots: [Lot], tallies: [Tally], done: Int) -> Bool {
  done <= min(lots.size, tallies.size) and every i in 0..done {
    safe.held(db, reader, lots[i].kind.key()) == tallies[i].count
  }
}

// Every row of the log is as it was, apart from new recounts that change a figure and say why.
spec fn log_only_gained_recounts(db: State, was: State, reader: Reader, stamp: Stamp) -> Bool {
  db.stock_log.has_same_origin(was.stock_log) and every id: Int {
    identical(db.stock_log.row(id), was.stock_log.row(id))
      or (was.stock_log.row(id) is none
        and db.stock_log.row(id) is some(row)
        and row.read(reader) is some(movement)
        and movement.stamp == stamp
        and movement.cause is :recount
        and movement.change != 0
        and not movement.note.is_blank())
  }
}

// A closed sheet never changes, so its number is enough to say what the person saw.
export mutation mark_checked(user: User, edit db: State, edit tx: Tx, number: Int, note: Note) {
  // A check is refused just when NOTES.md says so, and is saved with the note that was given.
  claim succeeds
    == (user.role >= Role.clerk.rank()
      and (old db).sheets.row(number) is some(row)
      and row.read(access.office(user))?.stamp.by != user.id
      and (old db).sheet_checks.row(number) is none)
  claim if succeeds {
    db.sheet_checks.row(number)?.read(access.office(user))?.note == note
  }

  if access.refusal_to_check(db, user, number) is some(reason) { fail calls.forbidden(reason) }
  db.sheet_checks.insert(number, Private(safe.office, Remark { note, stamp: Stamp(tx) }))
}
