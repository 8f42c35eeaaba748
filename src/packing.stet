// The cash office's queue, and packing a bag.
import calls { Seen }
import json { Json }
import server/backend { Tx, User }
import server/private_rows { Reader }
import ../share/bag { Line, Outcome }
import ../share/cash { Kind, Lot }
import ./access
import ./bag_plan
import ./machines { Flag }
import ./order { Bag, Order }
import ./orders { Summary }
import ./safe
import ./stamp { Stamp }
import ./state { State }

// `outlook` is how the bag would turn out if it were the next to be packed.
pub data Waiting { summary: Summary, flag: Flag?, wanted: List<Lot>, note: Text, outlook: Outcome }

export query queue(user: User, db: State) -> List<Waiting> {
  // It has the orders that are waiting, and no others.
  claim if succeeds {
    every number: Int {
      is_waiting(db, number) == result.any(entry => entry.summary.number == number)
    }
  }

  claim if succeeds {
    every later in 0..result.size {
      every earlier in 0..later {
        goes_before(db, result[earlier].summary.number, result[later].summary.number)
      }
    }
  }

  stock = safe.contents(db, access.office(user))
  waiting = access.orders_that_are(db, user, :waiting).map(((number, order)) => Waiting {
    summary: orders.summary(db, number, order),
    flag: machines.flag_of(db, order.request.machine),
    wanted: order.request.lots,
    note: order.request.note,
    outlook: bag.outcome(bag_plan.plan(order.request.lots, stock)),
  })

  most_urgent_first(waiting)
}

spec fn is_waiting(db: State, number: Int) -> Bool {
  db.orders.row(number) is some(order) and order.bag is none and order.cancellation is none
}

// Stopped machines come first, and then the older order, which has the lower number.
spec fn goes_before(db: State, first: Int, second: Int) -> Bool {
  if is_urgent(db, first) == is_urgent(db, second) { first < second } else { is_urgent(db, first) }
}

spec fn is_urgent(db: State, number: Int) -> Bool {
  db.orders.row(number) is some(order) and machines.has_stopped(db, order.request.machine)
}

fn most_urgent_first(waiting: [Waiting]) -> List<Waiting> {
  claim is_permutation(result, waiting)
  claim every i in 1..result.size {
    if result[i - 1].flag is none { result[i].flag is none }
  }

  waiting.sorted_by(entry => (entry.flag is none, entry.summary.number))
}

// What to pack, going by the stock as it is now, when `last_entry` is the last in its log.
// `declined` has the kinds for which the clerk doesn't want substitutes.
pub data Proposal { order: Int, declined: List<Kind>, lines: List<Line>, last_entry: Int }

export query proposal(user: User, db: State, number: Int, declined: List<Kind>) -> Proposal {
  claim if succeeds {
    is_planned_from(db, access.office(user), result.lines, declined)
  }

  stock = safe.contents(db, access.office(user))
  wanted = access.order(db, user, number).request.lots
  lines = bag_plan.plan(wanted, stock, declined: declined)
  Proposal { order: number, declined, lines, last_entry: db.stock_log.size() }
}

// Each line has all that the office holds of its own kind, and no substitutes that were declined.
pub spec fn is_planned_from(db: State, reader: Reader, lines: [Line], declined: [Kind]) -> Bool {
  bag_plan.respects(lines, declined) and every line in lines {
    if safe.is_listed(db, line.wanted.kind) {
      line.given == min(line.wanted.count, safe.held(db, reader, line.wanted.kind.key()))
    }
  }
}

pub const list_has_changed = "The stock has just changed. Check the bag against the new list."

// What the clerk filled a bag from: her choice, the list that she last saw, and how far the log had
// got when she began.
pub data Filling { order: Int, declined: List<Kind>, lines: List<Line>, last_entry_at_start: Int }

// Tabs that were opened before a deploy have stored it, and send it, under this name.
pub Filling is Json { last_entry_at_start as "last_entry" }

// The lines that the browser sends are only compared. What's saved is planned afresh. Only the page
// can tell that its list changed under her, since the list may have changed back, so it says so in
// `has_changed`.
export mutation pack(
  user: User,
  edit db: State,
  edit tx: Tx,
  seen: Seen<Filling>,
  has_changed: Bool = false,
) {
  // What's saved is the bag that the clerk was shown.
  claim if succeeds {
    db.orders.row(seen.value.order)?.bag is some(packed)
      and packed.lines == seen.value.lines
      and not has_changed
      and is_planned_from(old db, access.office(user), packed.lines, seen.value.declined)
  }

  (reader, filling) = (access.office(user), seen.value)
  var order = access.order_for(db, user, filling.order, :pack)
  planned = proposal(user, db, filling.order, filling.declined)
  if has_changed
      or filling.lines != planned.lines
      or differed_at_start(db, reader, order, filling) {
    fail calls.invalid(list_has_changed).with_code("changed_elsewhere")
  }

  contents = bag.contents(planned.lines)
  if contents.is_empty() { fail calls.invalid("There's nothing to put in this bag.") }
  safe.move_lots(edit db, reader, contents, :packed(filling.order), Stamp(tx))

  order.bag = Bag { lines: planned.lines, stamp: Stamp(tx) }
  db.orders.put(filling.order, order)
}

// Her own choice brings a new list, which may have someone else's change in it too. So the stock
// that she began with has to give the same bag.
fn differed_at_start(db: State, reader: Reader, order: Order, filling: Filling) -> Bool {
  if filling.last_entry_at_start == db.stock_log.size() { return false }
  at_start = safe.contents_at(db, reader, filling.last_entry_at_start)
  bag_plan.plan(order.request.lots, at_start, declined: filling.declined) != filling.lines
}
