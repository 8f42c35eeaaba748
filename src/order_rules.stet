// How an order may change. `State.rules` applies these to every change, whatever made it.
import server/private_rows { Reader }
import ../share/bag
import ../share/cash { Kind, Lot, count_of }
import ./order { Order }
import ./safe
import ./stamp { Stamp }
import ./state { State }

// A step that has been taken stays as it was.
pub fn keeps_earlier_steps(was: Order, now: Order) -> Bool {
  now.request == was.request
    and (was.bag is none or now.bag == was.bag)
    and (was.receipt is none or now.receipt == was.receipt)
    and (was.correction is none or now.correction == was.correction)
    and (was.sign_off is none or now.sign_off == was.sign_off)
    and (was.cancellation is none or now.cancellation == was.cancellation)
}

// Each step that's new has this stamp. `was` is none for an order that's being placed.
pub fn is_stamped(was: Order?, now: Order, own: Stamp) -> Bool {
  (was is not none or now.request.stamp == own)
    and is_old_or_own(was?.bag?.stamp, now.bag?.stamp, own)
    and is_old_or_own(was?.receipt?.stamp, now.receipt?.stamp, own)
    and is_old_or_own(was?.correction?.stamp, now.correction?.stamp, own)
    and is_old_or_own(was?.sign_off?.stamp, now.sign_off?.stamp, own)
    and is_old_or_own(was?.cancellation?.stamp, now.cancellation?.stamp, own)
}

fn is_old_or_own(was: Stamp?, now: Stamp?, own: Stamp) -> Bool { now == was or now == own }

pub fn has_second_counter(order: Order) -> Bool {
  receipt = order.receipt else return true
  order.bag is some(packed) and packed.stamp.by != receipt.stamp.by
}

pub fn has_second_canceler(order: Order) -> Bool {
  canceler = order.cancellation?.stamp.by else return true
  order.bag?.stamp.by != canceler
}

pub fn has_reason_if_put_back(order: Order) -> Bool {
  cancellation = order.cancellation else return true
  order.bag is none or not cancellation.note.is_blank()
}

pub fn may_be_corrected_by(order: Order, user_id: Str) -> Bool {
  order.receipt?.stamp.by == user_id and order.correction is none and order.sign_off is none
}

pub fn has_reason_if_corrected(order: Order) -> Bool {
  correction = order.correction else return true
  not correction.note.is_blank()
}

pub fn has_third_signer(order: Order) -> Bool {
  signer = order.sign_off?.stamp.by else return true
  order.receipt is some(receipt) and receipt.stamp.by != signer and order.bag?.stamp.by != signer
}

// An order begins with no steps, and then takes one at a time.
pub fn is_in_sequence(was: Order?, now: Order) -> Bool {
  earlier = was else return now == Order { request: now.request }
  is_cancellation = now == Order { ..earlier, cancellation: now.cancellation }
  is_correction = now == Order { ..earlier, correction: now.correction }
  match earlier.status() {
    :waiting => is_cancellation or now == Order { ..earlier, bag: now.bag }
    :packed => is_cancellation or now == Order { ..earlier, receipt: now.receipt }
    :received => is_correction
    :differs => is_correction or now == Order { ..earlier, sign_off: now.sign_off }
    :signed_off | :canceled => now == earlier
  }
}

// All that someone outside the cash office may cancel.
pub fn is_own_and_unpacked(order: Order, user_id: Str) -> Bool {
  order.request.stamp.by == user_id and order.bag is none
}

// For each kind in the bag, the stock loses what the bag gains, and gains what it loses.
pub fn keeps_cash(was: Order?, now: Order?, stock_change: fn(Kind) -> Int) -> Bool {
  (earlier, later) = (cash_out(was), cash_out(now))
  cash.kinds_in(earlier + later)
    .all(kind => stock_change(kind) == count_of(earlier, kind) - count_of(later, kind))
}

fn cash_out(order: Order?) -> List<Lot> {
  if order?.cancellation is not none { return [] }
  bag.contents(order?.bag?.lines else return [])
}

// Of each kind, the stock has lost just what the bags have gained, or gained what they've lost.
pub spec fn conserves_cash(db: State, was: State, reader: Reader) -> Bool {
  every kind: Kind {
    db.orders.sum_change(was.orders, order => number_out(order, kind))
      == safe.held(was, reader, kind.key()) - safe.held(db, reader, kind.key())
  }
}

spec fn number_out(order: Order, kind: Kind) -> Int {
  if order.bag is some(packed) and order.cancellation is none {
    bag.number_in(packed.lines, kind)
  } else {
    0
  }
}
