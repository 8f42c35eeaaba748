// Counting a bag when it arrives, correcting that count, and signing off one that differs.
import calls { Seen }
import server/backend { Tx, User }
import ../share/bag
import ../share/cash { Lot }
import ../share/words
import ./access
import ./order { Receipt, Remark }
import ./orders { Summary }
import ./stamp { Note, Stamp }
import ./state { State }
import ./stock

// A packed bag never changes, so its number is enough to say what the person saw.
export mutation confirm(
  user: User,
  edit db: State,
  edit tx: Tx,
  number: Int,
  counted: List<Lot>,
  note: Note,
) {
  // What's saved as the count is what was entered, whatever was packed.
  claim if succeeds {
    db.orders.row(number)?.receipt is some(receipt) and cash.same_cash(receipt.counted, counted)
  }

  var order = access.order_for(db, user, number, :count)
  packed = order.bag else panic("only a packed order can be counted")
  check_count(db, bag.contents(packed.lines), counted)
  order.receipt = Receipt { counted: cash.combined(counted), note, stamp: Stamp(tx) }
  db.orders.put(number, order)
}

export mutation correct(
  user: User,
  edit db: State,
  edit tx: Tx,
  number: Int,
  counted: List<Lot>,
  note: Note,
) {
  // What's saved is what was entered, with the reason that was given, and isn't the first count.
  claim if succeeds {
    db.orders.row(number) is some(saved)
      and saved.correction is some(correction)
      and cash.same_cash(correction.counted, counted)
      and correction.note == note
      and saved.receipt is some(first)
      and not cash.same_cash(first.counted, counted)
  }

  var order = access.order_for(db, user, number, :correct)
  packed = order.bag else panic("only a packed order can be counted")
  first = order.receipt?.counted else panic("only a count can be corrected")
  check_count(db, bag.contents(packed.lines), counted)
  kinds = cash.kinds_in(first + counted)
  if kinds.all(kind => cash.count_of(counted, kind) == cash.count_of(first, kind)) {
    fail calls.invalid("That's the same as your first count, so there's nothing to correct.")
  }

  if note.is_blank() {
    fail calls.invalid("Say why the count has changed.", field: "note")
  }

  order.correction = Receipt { counted: cash.combined(counted), note, stamp: Stamp(tx) }
  db.orders.put(number, order)
  db.corrections.insert(db.corrections.size() + 1, number)
}

// Each kind that was packed needs a count, even of zero. Others may have got in by mistake.
fn check_count(db: State, packed: [Lot], counted: [Lot]) {
  stock.check_each_kind_once(counted)
  (expected, entered) = (cash.kinds_in(packed), cash.kinds_in(counted))
  if expected.first_where(kind => not entered.has(kind)) is some(skipped) {
    fail calls.invalid("Count the {words.name(skipped).lower_ascii()} too, even if there are none.")
  }

  for Lot { kind, count } in counted {
    if count > 0 and not expected.has(kind) { stock.check_listed(db, kind) }
  }
}

export query differences(user: User, db: State) -> List<Summary> {
  access.orders_that_are(db, user, :differs)
    .map(((number, order)) => orders.summary(db, number, order))
}

const count_was_corrected =
  "The count has been corrected since you saw it. Check the new figures before you sign off."

// Says that a difference has been looked into. Every figure stays as it was. A count can only
// change by its one correction, so `is_corrected` is enough to say which the signer saw.
export mutation sign_off(
  user: User,
  edit db: State,
  edit tx: Tx,
  number: Int,
  is_corrected: Seen<Bool>,
  note: Note,
) {
  // Nobody signs off a correction that they haven't seen.
  claim if succeeds {
    db.orders.row(number) is some(saved) and is_corrected.value == (saved.correction is not none)
  }

  var order = access.order_for(db, user, number, :sign_off)
  is_corrected.check_unchanged(order.correction is not none, message: count_was_corrected)
  if note.is_blank() { fail calls.invalid("Say what you found.", field: "note") }
  order.sign_off = Remark { note, stamp: Stamp(tx) }
  db.orders.put(number, order)
}
