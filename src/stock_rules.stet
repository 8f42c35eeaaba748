// How the list of kinds, the stock and its log may change. `State.rules` applies these to every
// change, whatever made it. order_rules.stet ties the stock to the bags.
import server/private_rows { Reader }
import server/saved_state { Tx }
import ./roles { Role }
import ./stamp { Stamp }
import ./state { State }

pub fn of_who_changes_it(before: State, after: State, edit tx: Tx) {
  is_in_office = tx.role >= Role.clerk.rank()
  same_stock = keeps_kinds_and_log(before, after)
  kept_stock = tx.keeps_rule("only the cash office changes the stock", same_stock or is_in_office)
  proved require kept_stock
}

pub fn keeps_kinds_and_log(before: State, after: State) -> Bool {
  after.kinds.all_changes(before.kinds, (_, _, _) => false)
    and after.stock_log.all_changes(before.stock_log, (_, _, _) => false)
}

// `State.rules` and `State.invariants` add that the stock is the sum of its log.
pub fn of_the_log(before: State, after: State, reader: Reader, edit tx: Tx) {
  own_stamp = Stamp(tx)
  only_grows = after.stock_log.all_changes(before.stock_log, (_, was, now) => {
    was is none and now is some(row) and row.read(reader)?.stamp == own_stamp
  })

  kept_log = tx.keeps_rule("the log is only added to, and in one's own name", only_grows)
  proved require kept_log

  has_reasons = after.stock_log.all_changes(before.stock_log, (_, _, now) => {
    now?.read(reader) is some(movement)
      and movement.is_explained(number => after.orders.get(number) != before.orders.get(number))
  })

  kept_reasons = tx.keeps_rule("the stock only changes for a saved reason", has_reasons)
  proved require kept_reasons
}

pub fn of_the_list_of_kinds(before: State, after: State, reader: Reader, edit tx: Tx) {
  // Only listed kinds are planned with, so a line would be short of cash that's in the safe.
  stays_listed = after.kinds.all_changes(before.kinds, (key, _, now) => {
    if now is some(listing) {
      listing.kind.key() == key
    } else {
      (after.stock.get(key)?.read(reader) else 0) == 0
    }
  })

  comes_in_listed = after.stock.all_changes(before.stock, (key, was, now) => {
    after.kinds.has(key) or (now?.read(reader) else 0) <= (was?.read(reader) else 0)
  })

  kept_listed = tx.keeps_rule("a kind that's in stock is listed", stays_listed and comes_in_listed)
  proved require kept_listed
}
