// Works out the open sheet, from the one before it and all that has been saved since.
import server/backend { User }
import ../share/cash { Kind, Lot }
import ./access
import ./safe { Movement }
import ./sheet { KindRow, SafeFigures, Sheet }
import ./state { State }

pub fn sheet_after(db: State, user: User, previous: Sheet) -> Sheet {
  reader = access.office(user)
  entries = safe.entries_after(db, reader, previous.last_entry)
  listed = cash.kinds_in(safe.contents(db, reader))
  kinds = listed + previous.kinds.map(row => row.kind) + entries.map(entry => entry.kind)
  rows = cash.in_till_order(kinds)
    .map(kind => kind_row(kind, previous.closing_of(kind), entries, safe.on_hand(db, reader, kind)))

  Sheet {
    kinds: rows.filter(row => listed.has(row.kind) or row.figures != SafeFigures {}),
    recounts: entries.filter(entry => entry.cause is :recount and entry.change != 0),
    last_entry: db.stock_log.size(),
  }
}

fn kind_row(kind: Kind, opening: Int, entries: [Movement], closing: Int) -> KindRow {
  own = entries.filter(entry => entry.kind == kind)
  figures = SafeFigures {
    opening,
    delivered: own.sum(entry => if entry.cause is :delivery { Int(entry.change) } else { 0 }),
    packed: own.sum(entry => if entry.cause is :packed(_) { -Int(entry.change) } else { 0 }),
    put_back: own.sum(entry => if entry.cause is :put_back(_) { Int(entry.change) } else { 0 }),
    recounted: own.sum(entry => if entry.cause is :recount { Int(entry.change) } else { 0 }),
    closing,
  }

  KindRow { kind, figures }
}
