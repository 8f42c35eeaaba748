// The cash that the office holds, and the log of each change to it. Both are private, so reading
// either takes the Reader that `access.office` gives.
import calls
import server/private_rows { Private, Reader }
import ../share/cash { Count, Kind, KindKey, Lot }
import ../share/words
import ./stamp { Note, Stamp }
import ./state { State }

// The owner of the private rows.
pub const office = "cash office"

// A kind that can be ordered.
pub data Listing { kind: Kind }

pub type Change = Int where -9_999 <= it <= 9_999
pub type Cause = delivery | recount | packed(order: Int) | put_back(order: Int)

pub data Movement {
  kind: Kind,
  change: Change,
  left: Count,
  cause: Cause,
  stamp: Stamp,
  note: Note,
}

// A recount that changes the figure says why. So that no other cause can stand in for one, a
// delivery only adds, and a bag only moves as its order takes a step.
pub fn Movement.is_explained(self, took_step: fn(Int) -> Bool) -> Bool {
  match @cause {
    :recount => @change == 0 or not @note.is_blank()
    :delivery => @change >= 0
    :packed(order) | :put_back(order) => took_step(order)
  }
}

// What the claims mean by how many the office holds of the kind with this key.
pub spec fn held(db: State, reader: Reader, key: KindKey) -> Int {
  row = db.stock.row(key) else return 0
  row.read(reader) else 0
}

pub fn on_hand(db: State, reader: Reader, kind: Kind) -> Count {
  claim result == held(db, reader, kind.key())

  row = db.stock.get(kind.key()) else return 0
  row.read(reader) else panic("the office owns all of the stock")
}

pub spec fn is_listed(db: State, kind: Kind) -> Bool { db.kinds.row(kind.key())?.kind == kind }

// Has a lot for each kind that's listed, even if there's none of it.
pub fn contents(db: State, reader: Reader) -> List<Lot> {
  claim every kind: Kind {
    if is_listed(db, kind) {
      any lot in result {
        lot.kind == kind and lot.count == held(db, reader, kind.key())
      }
    }
  }

  claim every lot in result { lot.count == held(db, reader, lot.kind.key()) }

  db.kinds.all().values().map((Listing { kind }) => Lot { kind, count: on_hand(db, reader, kind) })
}

// Returns the number of the kind's newest entry in the log, or 0 if it has none.
pub fn last_entry_of_kind(db: State, reader: Reader, kind: Kind) -> Int {
  claim is_unmoved_since(db, reader, kind, result)

  for id in reverse 1..=db.stock_log.size() {
    if db.stock_log.get(id)?.read(reader)?.kind == kind { return id }
  }

  0
}

pub spec fn is_unmoved_since(db: State, reader: Reader, kind: Kind, entry: Int) -> Bool {
  every id in 1..=db.stock_log.size() {
    id <= entry or db.stock_log.row(id)?.read(reader)?.kind != kind
  }
}

// Returns the log's entries that are newer than this one, with the oldest first.
pub fn entries_after(db: State, reader: Reader, entry: Int) -> List<Movement> {
  db.stock_log.all()
    .after(entry)
    .values()
    .map(row => row.read(reader) else panic("the office owns the whole log"))
}

// Returns the stock as it was when this entry was the log's last.
pub fn contents_at(db: State, reader: Reader, entry: Int) -> List<Lot> {
  var counts = Map.of(contents(db, reader), lot => (lot.kind, lot.count))
  for movement in reverse entries_after(db, reader, entry) {
    counts[movement.kind] = movement.left - movement.change
  }

  counts.map((kind, count) => Lot { kind, count })
}

// Changes how many of a kind there are, and logs it.
pub fn move(
  edit db: State,
  reader: Reader,
  kind: Kind,
  change: Change,
  cause: Cause,
  stamp: Stamp,
  note: Note = "",
) {
  left = Count.of(on_hand(db, reader, kind) + change) else fail calls.invalid(
    "The stock of {words.name(kind).lower_ascii()} has to stay between 0 and 9,999."
  )

  db.stock.put(kind.key(), Private(office, left))
  movement = Movement { kind, change, left, cause, stamp, note }
  db.stock_log.insert(db.stock_log.size() + 1, Private(office, movement))
}

// Moves each of the lots, which go out if they're being packed and otherwise come in.
pub fn move_lots(
  edit db: State,
  reader: Reader,
  lots: [Lot],
  cause: Cause,
  stamp: Stamp,
  note: Note = "",
) {
  proved require reader.owner == office
  proved require cause is :packed(_)
    or every lot in lots { db.kinds.row(lot.kind.key()) is not none }

  spec direction = if cause is :packed(_) { -1 } else { 1 }
  claim if succeeds { has_moved(db, old db, reader, lots, direction) }
  claim if succeeds { gains_are_listed(db, old db, reader) }
  claim if succeeds { log_only_grew(db, old db, reader, stamp, cause, direction) }
  claim if succeeds { log_explains_stock(db, old db, reader) }

  for done, lot in lots {
    invariant has_moved(db, old db, reader, lots[..done], direction)
    invariant gains_are_listed(db, old db, reader)
    invariant log_only_grew(db, old db, reader, stamp, cause, direction)
    invariant log_explains_stock(db, old db, reader)

    change: Change = if cause is :packed(_) { -lot.count } else { lot.count }
    move(edit db, reader, lot.kind, change, cause, stamp, note: note)
  }
}

// The stock of every kind has changed by just these lots, in this direction.
pub spec fn has_moved(db: State, was: State, reader: Reader, lots: [Lot], direction: Int) -> Bool {
  every kind: Kind {
    held(db, reader, kind.key())
      == held(was, reader, kind.key()) + direction * cash.number_in(lots, kind)
  }
}

// Whatever the office now has more of is on the list.
pub spec fn gains_are_listed(db: State, was: State, reader: Reader) -> Bool {
  every key: KindKey {
    db.kinds.row(key) is not none or held(db, reader, key) <= held(was, reader, key)
  }
}

// Every row of the log is as it was, apart from new ones that have this stamp, cause and direction.
pub spec fn log_only_grew(
  db: State,
  was: State,
  reader: Reader,
  stamp: Stamp,
  cause: Cause,
  direction: Int,
) -> Bool {
  db.stock_log.has_same_origin(was.stock_log) and every id: Int {
    identical(db.stock_log.row(id), was.stock_log.row(id))
      or (was.stock_log.row(id) is none
        and db.stock_log.row(id) is some(row)
        and row.read(reader) is some(movement)
        and movement.stamp == stamp
        and movement.cause == cause
        and movement.change * direction >= 0)
  }
}

// The stock of each kind has changed by just as much as its rows in the log have.
pub spec fn log_explains_stock(db: State, was: State, reader: Reader) -> Bool {
  db.stock.has_same_origin(was.stock) and every key: KindKey {
    db.stock_log.sum_change(was.stock_log, row => {
      if (row.read(reader)?.kind.key() else (0, 0, 0)) == key {
        row.read(reader)?.change else 0
      } else {
        0
      }
    }) == held(db, reader, key) - held(was, reader, key)
  }
}
