// The record of past orders and of the stock, a page at a time and with the newest first.
import fields
import text_search
import extra/data_table { Query, ServerPage }
import server/backend { User }
import ../share/cash { Kind }
import ./access
import ./account
import ./orders { Summary }
import ./safe { Cause }
import ./stamp { Signature }
import ./state { State }

export query of_orders(user: User, db: State, query: Query) -> ServerPage<Summary> {
  (words, statuses, machines) =
    (query.search_words(), query.filter_values("status"), query.filter_values("machine"))
  var found = List<Summary>()
  for number in reverse 1..=db.orders.size() {
    order = orders.summary(db, number, access.order(db, user, number))
    is_match = (statuses.is_empty() or statuses.has(order.status.name))
      and (machines.is_empty() or machines.has("{order.machine}"))
      and words.all(word => text_search.contains("{number} {order.placed.name}", word))
    if is_match { found.push(order) }
  }

  query.page_of(found)
}

pub data LogEntry {
  id: Int,
  kind: Kind,
  change: Int,
  left: Int,
  cause: Cause,
  by: Signature,
  note: Text,
}

pub LogEntry is fields.Fields

export query of_stock(user: User, db: State, query: Query) -> ServerPage<LogEntry> {
  reader = access.office(user)
  total = db.stock_log.size()
  saved =
    db.stock_log.all().through(total - query.offset()).reversed().limit(query.limit()).to_list()
  rows = saved.map(((id, row)) => {
    safe.Movement { kind, change, left, cause, stamp, note } =
      row.read(reader) else panic("the office owns the whole log")
    LogEntry { id, kind, change, left, cause, by: account.signature(db, stamp), note }
  })

  ServerPage { rows, total, query }
}
