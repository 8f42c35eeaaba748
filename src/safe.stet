// The cash that the office holds, and the log of each change to it. Both are private, so reading
// either takes the Reader that `access.office` gives.
import calls
import server/private_rows { Private, Reader }
import ../share/cash { Count, Kind, Lot }
import ../share/words
import ./stamp { Note, Stamp }
import ./state { State }

// The owner of the private rows.
pub const office = "cash office"

// A kind that can be ordered.
pub data Listing { kind: Kind }

pub type Change = Int where -9_999 <= it <= 9_999
pub type Cause = delivery | recount | packed(order: Int) | put_back(order: Int)

pub data Movement {
  kind: Kind,
  change: Change,
  left: Count,
  cause: Cause,
  stamp: Stamp,
  note: Note,
}

pub fn on_hand(db: State, reader: Reader, kind: Kind) -> Count {
  row = db.stock.get(kind.key()) else return 0
  row.read(reader) else panic("the office owns all of the stock")
}

// Has a lot for each kind that's listed, even if there's none of it.
pub fn contents(db: State, reader: Reader) -> List<Lot> {
  db.kinds.all().values().map((Listing { kind }) => Lot { kind, count: on_hand(db, reader, kind) })
}

// Changes how many of a kind there are, and logs it.
pub fn move(
  edit db: State,
  reader: Reader,
  kind: Kind,
  change: Change,
  cause: Cause,
  stamp: Stamp,
  note: Note = "",
) {
  left = Count.of(on_hand(db, reader, kind) + change) else fail calls.invalid(
    "The stock of {words.name(kind).lower_ascii()} has to stay between 0 and 9,999."
  )

  db.stock.put(kind.key(), Private(office, left))
  movement = Movement { kind, change, left, cause, stamp, note }
  db.stock_log.insert(db.stock_log.size() + 1, Private(office, movement))
}
