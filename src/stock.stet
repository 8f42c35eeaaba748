// The cash office's list of rolls and bundles, and how many it has of each.
import calls { Seen }
import json { Json }
import server/backend { Tx, User }
import ../share/cash { Cents, Count, Form, Kind, Lot }
import ../share/words
import ./access
import ./safe { Listing }
import ./stamp { Note, Stamp }
import ./state { State }

pub type Dollars = Decimal(2)

export query list(user: User, db: State) -> List<Lot> { safe.contents(db, access.office(user)) }

// ## The list of kinds

export mutation add_kind(
  user: User,
  edit db: State,
  wrapping: Form,
  face: Dollars,
  value: Dollars,
) {
  _ = access.office(user)
  (each_piece, whole) = (in_cents(face, field: "face"), in_cents(value, field: "value"))
  if whole % each_piece != 0 {
    fail calls.invalid("That isn't a multiple of {words.dollars(each_piece)}.", field: "value")
  }

  kind = Kind { form: wrapping, face: each_piece, value: whole }
  if db.kinds.has(kind.key()) {
    fail calls.invalid("That {wrapping.name} is already listed.")
  }

  db.kinds.insert(kind.key(), Listing { kind })
}

fn in_cents(amount: Dollars, field: Str) -> Cents {
  Cents.of(amount.units) else fail calls.invalid("Enter from $0.01 to $10,000.", field: field)
}

export mutation add_usual_kinds(user: User, edit db: State) {
  _ = access.office(user)
  for kind in cash.usual_kinds { db.kinds.put(kind.key(), Listing { kind }) }
}

export mutation remove_kind(user: User, edit db: State, kind: Kind) {
  if safe.on_hand(db, access.office(user), kind) > 0 {
    fail calls.invalid("{words.name(kind)} are still in stock, so they stay on the list.")
  }

  db.kinds.remove(kind.key())
}

pub fn check_listed(db: State, kind: Kind) {
  if not db.kinds.has(kind.key()) {
    fail calls.invalid("The cash office doesn't list “{words.full_name(kind)}”.")
  }
}

// ## How many there are

export mutation take_delivery(
  user: User,
  edit db: State,
  edit tx: Tx,
  lots: List<Lot>,
  note: Note,
) {
  claim if succeeds { safe.has_moved(db, old db, access.office(user), lots, 1) }

  reader = access.office(user)
  safe.move_lots(edit db, reader, entered_lots(db, lots), :delivery, Stamp(tx), note: note)
}

// Returns the lots that aren't empty, from a form that has a field for each listed kind.
pub fn entered_lots(db: State, lots: [Lot]) -> List<Lot> {
  check_each_kind_once(lots)
  entered = cash.combined(lots)
  if entered.is_empty() { fail calls.invalid("Enter at least one roll or bundle.") }
  for lot in entered { check_listed(db, lot.kind) }
  entered
}

pub fn check_each_kind_once(lots: [Lot]) {
  if cash.has_repeats(lots) { fail calls.invalid("Enter each kind only once.") }
}

// What the books say as a recount begins. A figure can change and change back, as when a bag is
// packed and put back, so this also has the number of the kind's last entry in the log.
pub data Books { lot: Lot, last_entry_of_kind: Int }

// Tabs that were opened before a deploy send it under this name.
pub Books is Json { last_entry_of_kind as "last_entry" }

export query books_for(user: User, db: State, kind: Kind) -> Books {
  // A number past the log's end would let a recount ignore the entries that come next.
  claim if succeeds { result.last_entry_of_kind <= db.stock_log.size() }

  reader = access.office(user)
  Books {
    lot: Lot { kind, count: safe.on_hand(db, reader, kind) },
    last_entry_of_kind: safe.last_entry_of_kind(db, reader, kind),
  }
}

// If a bag was packed during the count, nobody knows whether the count includes it. So this takes
// the books as the clerk saw them, and refuses if any of the kind has moved since.
export mutation recount(
  user: User,
  edit db: State,
  edit tx: Tx,
  seen: Seen<Books>,
  count: Count,
  note: Note,
) {
  claim if succeeds {
    safe.held(db, access.office(user), seen.value.lot.kind.key()) == count
  }

  claim if succeeds {
    safe.is_unmoved_since(
      old db,
      access.office(user),
      seen.value.lot.kind,
      seen.value.last_entry_of_kind,
    )
  }

  // The log's newest entry is a recount, with the reason that was given.
  claim if succeeds {
    db.stock_log.row(db.stock_log.size())?.read(access.office(user)) is some(entry)
      and entry.cause is :recount
      and entry.note == note
  }

  reader = access.office(user)
  kind = seen.value.lot.kind
  check_listed(db, kind)
  books = books_for(user, db, kind)
  seen.check_unchanged(
    books,
    message: "The stock changed while you were counting. Check your count, and save it again.",
  )
  if count != books.lot.count and note.is_blank() {
    fail calls.invalid("Say why the count differs from the books.", field: "note")
  }

  safe.move(edit db, reader, kind, count - books.lot.count, :recount, Stamp(tx), note: note)
}
