// Ordering change, and following an order.
import calls { Seen }
import fields
import server/backend { Tx, User }
import ../share/bag { Line, Outcome }
import ../share/cash { Kind, Lot }
import ../share/words
import ./access { Step }
import ./account
import ./machines { Flag, MachineCard }
import ./order { Order, Remark, Request, Status }
import ./safe
import ./stamp { Note, Signature, Stamp }
import ./state { State }
import ./stock

// ## Placing an order

export query kinds(_user: User, db: State) -> List<Kind> {
  db.kinds.all().values().map(listing => listing.kind)
}

pub data OrderForm { machine: MachineCard, kinds: List<Kind> }

export query form_for(user: User, db: State, machine: Int) -> OrderForm {
  OrderForm {
    machine: machines.card_for(db, user, machine, access.machine(db, user, machine)),
    kinds: kinds(user, db),
  }
}

// `on_order` has the numbers of the machine's open orders as the person saw them, so that two
// people can't order for one machine without knowing of each other.
export mutation place(
  user: User,
  edit db: State,
  edit tx: Tx,
  machine: Int,
  on_order: Seen<List<Int>>,
  lots: List<Lot>,
  note: Note,
) -> Int {
  // The order is a new one, and asks for just what was entered.
  claim if succeeds {
    (old db).orders.row(result) is none
      and db.orders.row(result)?.request is some(request)
      and request.machine == machine
      and cash.same_cash(request.lots, lots)
  }

  _ = access.machine(db, user, machine)
  on_order.check_unchanged(
    access.open_orders_for(db, user, machine).map(((number, _)) => number),
    message: "The orders for machine {machine} have just changed. Check that yours is still needed.",
  )
  wanted = stock.entered_lots(db, lots)
  if cash.total(wanted) > cash.max_value {
    fail calls.invalid("One order can be for up to {words.short_amount(cash.max_value)}.")
  }

  number = db.orders.size() + 1
  db.orders.insert(number, Order {
    request: Request { machine, lots: wanted, note, stamp: Stamp(tx) },
  })

  number
}

// ## Canceling one

export mutation cancel(user: User, edit db: State, edit tx: Tx, seen: Seen<Summary>, note: Note) {
  // The reason that's saved is the one that was given.
  claim if succeeds { db.orders.row(seen.value.number)?.cancellation?.note == note }

  number = seen.value.number
  var order = access.order_for(db, user, number, :cancel)
  seen.check_unchanged(summary(db, number, order))
  if order.bag is some(packed) {
    if note.is_blank() {
      fail calls.invalid("Say why this bag is going back into the stock.", field: "note")
    }

    (reader, contents) = (access.office(user), bag.contents(packed.lines))

    // A kind may have run out and been taken off the list meanwhile.
    for lot in contents {
      db.kinds.put(lot.kind.key(), safe.Listing { kind: lot.kind })
    }

    safe.move_lots(edit db, reader, contents, :put_back(number), Stamp(tx))
  }

  order.cancellation = Remark { note, stamp: Stamp(tx) }
  db.orders.put(number, order)
}

// ## What the page shows

// An order in a list. `value` is what was ordered, and `outcome` is none until it's packed.
// `difference` is the value of the count, as corrected, less the value that was packed.
pub data Summary {
  key number: Int,
  machine: Int,
  status: Status,
  placed: Signature,
  value: Int,
  outcome: Outcome?,
  difference: Int?,
}

pub Summary is fields.Fields

pub fn summary(db: State, number: Int, order: Order) -> Summary {
  Summary {
    number,
    machine: order.request.machine,
    status: order.status(),
    placed: account.signature(db, order.request.stamp),
    value: cash.total(order.request.lots),
    outcome: order.bag.map(packed => bag.outcome(packed.lines)),
    difference: order.difference(),
  }
}

pub data Event { key verb: Text, by: Signature, note: Text }

// `lines` is none until the order is packed, and `counted` until it's received. That stays the
// first count, even if there's a `corrected` one.
pub data Details {
  summary: Summary,
  flag: Flag?,
  wanted: List<Lot>,
  lines: List<Line>?,
  counted: List<Lot>?,
  corrected: List<Lot>?,
  events: List<Event>,
  steps: List<Step>,  // what this person may do now
}

export query one(user: User, db: State, number: Int) -> Details {
  // The page is sent each figure as it was saved, with the count beside what was packed.
  claim if succeeds {
    db.orders.row(number) is some(saved)
      and result.wanted == saved.request.lots
      and result.lines == saved.bag?.lines
      and result.counted == saved.receipt?.counted
      and result.corrected == saved.correction?.counted
  }

  order = access.order(db, user, number)
  Details {
    summary: summary(db, number, order),
    flag: machines.flag_of(db, order.request.machine),
    wanted: order.request.lots,
    lines: order.bag?.lines,
    counted: order.receipt?.counted,
    corrected: order.correction?.counted,
    events: events_of(db, order),
    steps: access.steps_open_to(user, order),
  }
}

fn events_of(db: State, order: Order) -> List<Event> {
  var events: List<Event> = [Event(db, "Ordered", order.request.stamp, order.request.note)]
  if order.bag is some(step) { events.push(Event(db, "Packed", step.stamp, "")) }
  if order.receipt is some(step) { events.push(Event(db, "Counted", step.stamp, step.note)) }
  if order.correction is some(step) { events.push(Event(db, "Corrected", step.stamp, step.note)) }
  if order.sign_off is some(step) { events.push(Event(db, "Signed off", step.stamp, step.note)) }
  if order.cancellation is some(step) { events.push(Event(db, "Canceled", step.stamp, step.note)) }
  events
}

fn Event.new(db: State, verb: Str, stamp: Stamp, note: Str) -> Event {
  Event { verb, by: account.signature(db, stamp), note }
}
