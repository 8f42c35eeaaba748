// The cash office's queue, and packing a bag.
import calls { Seen }
import server/backend { Tx, User }
import server/private_rows { Reader }
import ../share/bag { Line, Outcome }
import ../share/cash { Kind, Lot }
import ./access
import ./bag_plan
import ./machines { Flag }
import ./order { Bag }
import ./orders { Summary }
import ./safe
import ./stamp { Stamp }
import ./state { State }

// `outlook` is how the bag would turn out if it were the next to be packed.
pub data Waiting { summary: Summary, flag: Flag?, wanted: List<Lot>, note: Text, outlook: Outcome }

export query queue(user: User, db: State) -> List<Waiting> {
  // It has the orders that are waiting, and no others.
  claim if succeeds {
    every number: Int {
      is_waiting(db, number) == result.any(entry => entry.summary.number == number)
    }
  }

  claim if succeeds {
    every later in 0..result.size {
      every earlier in 0..later {
        goes_before(db, result[earlier].summary.number, result[later].summary.number)
      }
    }
  }

  stock = safe.contents(db, access.office(user))
  waiting = access.orders_that_are(db, user, :waiting).map(((number, order)) => Waiting {
    summary: orders.summary(db, number, order),
    flag: machines.flag_of(db, order.request.machine),
    wanted: order.request.lots,
    note: order.request.note,
    outlook: bag.outcome(bag_plan.plan(order.request.lots, stock)),
  })

  most_urgent_first(waiting)
}

spec fn is_waiting(db: State, number: Int) -> Bool {
  db.orders.row(number) is some(order) and order.bag is none and order.cancellation is none
}

// Stopped machines come first, and then the older order, which has the lower number.
spec fn goes_before(db: State, first: Int, second: Int) -> Bool {
  if is_urgent(db, first) == is_urgent(db, second) { first < second } else { is_urgent(db, first) }
}

spec fn is_urgent(db: State, number: Int) -> Bool {
  db.orders.row(number) is some(order) and machines.has_stopped(db, order.request.machine)
}

fn most_urgent_first(waiting: [Waiting]) -> List<Waiting> {
  claim is_permutation(result, waiting)
  claim every i in 1..result.size {
    if result[i - 1].flag is none { result[i].flag is none }
  }

  waiting.sorted_by(entry => (entry.flag is none, entry.summary.number))
}

// `declined` has the kinds for which the clerk doesn't want substitutes. `last_entry` is the
// number of the log's last entry, and the page sends back the one from when she began.
pub data Proposal { order: Int, declined: List<Kind>, lines: List<Line>, last_entry: Int }

export query proposal(user: User, db: State, number: Int, declined: List<Kind>) -> Proposal {
  claim if succeeds {
    is_planned_from(db, access.office(user), result.lines, declined)
  }

  stock = safe.contents(db, access.office(user))
  wanted = access.order(db, user, number).request.lots
  lines = bag_plan.plan(wanted, stock, declined: declined)
  Proposal { order: number, declined, lines, last_entry: db.stock_log.size() }
}

// Each line has all that the office holds of its own kind, and no substitutes that were declined.
pub spec fn is_planned_from(db: State, reader: Reader, lines: [Line], declined: [Kind]) -> Bool {
  bag_plan.respects(lines, declined) and every line in lines {
    if safe.is_listed(db, line.wanted.kind) {
      line.given == min(line.wanted.count, safe.held(db, reader, line.wanted.kind.key()))
    }
  }
}

pub const list_has_changed = "The stock has just changed. Check the bag against the new list."

// The lines that the browser sends are only compared. What's saved is planned afresh.
export mutation pack(user: User, edit db: State, edit tx: Tx, seen: Seen<Proposal>) {
  // What's saved is the bag that the clerk was shown.
  claim if succeeds {
    db.orders.row(seen.value.order)?.bag is some(packed)
      and packed.lines == seen.value.lines
      and is_planned_from(old db, access.office(user), packed.lines, seen.value.declined)
  }

  (reader, number) = (access.office(user), seen.value.order)
  var order = access.order_for(db, user, number, :pack)
  planned = proposal(user, db, number, seen.value.declined)
  began_at = seen.value.last_entry
  seen.check_unchanged(Proposal { ..planned, last_entry: began_at }, message: list_has_changed)

  // Her own choice brings a new list, which may have someone else's change in it too. So the stock
  // that she began with has to give the same bag.
  if began_at != planned.last_entry {
    at_start = safe.contents_at(db, reader, began_at)
    lines = bag_plan.plan(order.request.lots, at_start, declined: planned.declined)
    seen.check_unchanged(Proposal { ..seen.value, lines }, message: list_has_changed)
  }

  contents = bag.contents(planned.lines)
  if contents.is_empty() { fail calls.invalid("There's nothing to put in this bag.") }
  safe.move_lots(edit db, reader, contents, :packed(number), Stamp(tx))

  order.bag = Bag { lines: planned.lines, stamp: Stamp(tx) }
  db.orders.put(number, order)
}
