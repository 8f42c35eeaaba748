// How an order may change. `State.rules` applies these to every change, whatever made it.
import server/private_rows { Reader }
import server/saved_state { Tx }
import ../share/bag
import ../share/cash { Kind, Lot, count_of }
import ./order { Order }
import ./roles { Role }
import ./safe
import ./stamp { Stamp }
import ./state { State }
import ./stock_rules

// ## Every step

pub fn of_every_step(before: State, after: State, edit tx: Tx) {
  own_stamp = Stamp(tx)
  is_only_added_to = after.orders.all_changes(before.orders, (_, was, now) => {
    earlier = was else return true
    now is some(later) and keeps_earlier_steps(earlier, later)
  })

  kept_steps = tx.keeps_rule("what was ordered, packed or counted never changes", is_only_added_to)
  proved require kept_steps

  // So the lower of two numbers is the older order.
  is_numbered = after.orders.all_changes(before.orders, (number, was, _) => {
    was is not none or before.orders.size() < number <= after.orders.size()
  })

  kept_numbers = tx.keeps_rule("a new order gets the next number", is_numbered)
  proved require kept_numbers

  is_own = after.orders.all_changes(before.orders, (_, was, now) => {
    now is some(later) and is_stamped(was, later, own_stamp)
  })

  kept_stamps = tx.keeps_rule("nobody takes a step in someone else's name", is_own)
  proved require kept_stamps
}

// A step that has been taken stays as it was.
fn keeps_earlier_steps(was: Order, now: Order) -> Bool {
  now.request == was.request
    and (was.bag is none or now.bag == was.bag)
    and (was.receipt is none or now.receipt == was.receipt)
    and (was.correction is none or now.correction == was.correction)
    and (was.sign_off is none or now.sign_off == was.sign_off)
    and (was.cancellation is none or now.cancellation == was.cancellation)
}

// Each step that's new has this stamp. `was` is none for an order that's being placed.
fn is_stamped(was: Order?, now: Order, own: Stamp) -> Bool {
  (was is not none or now.request.stamp == own)
    and is_old_or_own(was?.bag?.stamp, now.bag?.stamp, own)
    and is_old_or_own(was?.receipt?.stamp, now.receipt?.stamp, own)
    and is_old_or_own(was?.correction?.stamp, now.correction?.stamp, own)
    and is_old_or_own(was?.sign_off?.stamp, now.sign_off?.stamp, own)
    and is_old_or_own(was?.cancellation?.stamp, now.cancellation?.stamp, own)
}

fn is_old_or_own(was: Stamp?, now: Stamp?, own: Stamp) -> Bool { now == was or now == own }

// ## Packing and counting

// `State.invariants` adds that a bag has just the lines that were ordered.
pub fn of_packing(before: State, after: State, edit tx: Tx) {
  is_in_office = tx.role >= Role.clerk.rank()
  same_bags = after.orders.all_changes(before.orders, (_, was, now) => was?.bag == now?.bag)
  kept_packers = tx.keeps_rule("only the cash office packs bags", same_bags or is_in_office)
  proved require kept_packers
}

pub fn of_counting(before: State, after: State, edit tx: Tx) {
  has_two_people = after.orders.all_changes(before.orders, (_, was, now) => {
    was?.receipt is not none or (now is some(later) and has_second_counter(later))
  })

  kept_two_people = tx.keeps_rule("whoever packed a bag can't confirm it", has_two_people)
  proved require kept_two_people
}

fn has_second_counter(order: Order) -> Bool {
  receipt = order.receipt else return true
  order.bag is some(packed) and packed.stamp.by != receipt.stamp.by
}

// ## Correcting a count

pub fn of_correcting(before: State, after: State, edit tx: Tx) {
  own_stamp = Stamp(tx)
  corrects_own = after.orders.all_changes(before.orders, (_, was, now) => {
    was?.correction == now?.correction
      or (was is some(earlier) and may_be_corrected_by(earlier, own_stamp.by))
  })

  kept_correctors =
    tx.keeps_rule("only its counter corrects a count, once, before a sign-off", corrects_own)
  proved require kept_correctors

  says_why_corrected = after.orders.all_changes(before.orders, (_, was, now) => {
    was?.correction is not none or (now is some(later) and has_reason_if_corrected(later))
  })

  kept_correction_reasons =
    tx.keeps_rule("a count is only corrected with a reason", says_why_corrected)
  proved require kept_correction_reasons
}

fn may_be_corrected_by(order: Order, user_id: Str) -> Bool {
  order.receipt?.stamp.by == user_id and order.correction is none and order.sign_off is none
}

fn has_reason_if_corrected(order: Order) -> Bool {
  correction = order.correction else return true
  not correction.note.is_blank()
}

pub fn of_what_a_correction_touches(before: State, after: State, edit tx: Tx) {
  same_corrections =
    after.orders.all_changes(before.orders, (_, was, now) => was?.correction == now?.correction)
  leaves_stock = stock_rules.keeps_kinds_and_log(before, after)
    and after.stock.all_changes(before.stock, (_, _, _) => false)
  kept_apart =
    tx.keeps_rule("a correction doesn't change the stock", same_corrections or leaves_stock)
  proved require kept_apart

  // Otherwise a correction would be on no sheet, or on two.
  next_correction = before.corrections.size() + 1
  is_listed = after.orders.all_changes(before.orders, (number, was, now) => {
    was?.correction == now?.correction or after.corrections.get(next_correction) == number
  })

  lists_no_other = after.corrections.all_changes(before.corrections, (turn, was, now) => {
    turn == next_correction
      and was is none
      and now is some(number)
      and after.orders.get(number)?.correction != before.orders.get(number)?.correction
  })

  kept_corrections =
    tx.keeps_rule("each correction is listed once, in turn", is_listed and lists_no_other)
  proved require kept_corrections
}

// ## Signing off

pub fn of_signing_off(before: State, after: State, edit tx: Tx) {
  is_in_office = tx.role >= Role.clerk.rank()
  has_three_people = after.orders.all_changes(before.orders, (_, was, now) => {
    was?.sign_off is not none or (now is some(later) and has_third_signer(later))
  })

  kept_three_people = tx.keeps_rule("a third person signs off a difference", has_three_people)
  proved require kept_three_people

  same_sign_offs =
    after.orders.all_changes(before.orders, (_, was, now) => was?.sign_off == now?.sign_off)
  kept_signers = tx.keeps_rule("only the cash office signs off", same_sign_offs or is_in_office)
  proved require kept_signers
}

fn has_third_signer(order: Order) -> Bool {
  signer = order.sign_off?.stamp.by else return true
  order.receipt is some(receipt) and receipt.stamp.by != signer and order.bag?.stamp.by != signer
}

// ## Which step may follow which

pub fn of_the_sequence(before: State, after: State, edit tx: Tx) {
  // These two say what would do harm, and don't rest on `Order.status` as the sequence does.
  stays_canceled = after.orders.all_old_rows(before.orders, order => order.cancellation is none)
  kept_canceled = tx.keeps_rule("nothing more is done with a canceled order", stays_canceled)
  proved require kept_canceled

  stays_delivered = after.orders.all_changes(before.orders, (_, _, now) => {
    now?.receipt is none or now?.cancellation is none
  })

  kept_delivered = tx.keeps_rule("a counted bag is never canceled", stays_delivered)
  proved require kept_delivered

  is_next = after.orders.all_changes(before.orders, (_, was, now) => {
    now is some(later) and is_in_sequence(was, later)
  })

  kept_sequence = tx.keeps_rule("an order's steps are taken in sequence", is_next)
  proved require kept_sequence
}

// An order begins with no steps, and then takes one at a time.
fn is_in_sequence(was: Order?, now: Order) -> Bool {
  earlier = was else return now == Order { request: now.request }
  is_cancellation = now == Order { ..earlier, cancellation: now.cancellation }
  is_correction = now == Order { ..earlier, correction: now.correction }
  match earlier.status() {
    :waiting => is_cancellation or now == Order { ..earlier, bag: now.bag }
    :packed => is_cancellation or now == Order { ..earlier, receipt: now.receipt }
    :received => is_correction
    :differs => is_correction or now == Order { ..earlier, sign_off: now.sign_off }
    :signed_off | :canceled => now == earlier
  }
}

// ## Canceling

// This says who may cancel, and the sequence above says when.
pub fn of_canceling(before: State, after: State, edit tx: Tx) {
  own_stamp = Stamp(tx)
  is_in_office = tx.role >= Role.clerk.rank()
  cancels_own = after.orders.all_changes(before.orders, (_, was, now) => {
    was?.cancellation == now?.cancellation
      or (was is some(earlier) and is_own_and_unpacked(earlier, own_stamp.by))
  })

  kept_cancelers = tx.keeps_rule(
    "an attendant cancels only their own order, before it's packed",
    cancels_own or is_in_office,
  )
  proved require kept_cancelers

  has_other_canceler = after.orders.all_changes(before.orders, (_, _, now) => {
    now is some(later) and has_second_canceler(later)
  })

  kept_other_canceler = tx.keeps_rule("whoever packed a bag can't cancel it", has_other_canceler)
  proved require kept_other_canceler

  says_why_canceled = after.orders.all_changes(before.orders, (_, _, now) => {
    now is some(later) and has_reason_if_put_back(later)
  })

  kept_cancel_reasons = tx.keeps_rule("a bag only goes back with a reason", says_why_canceled)
  proved require kept_cancel_reasons
}

// All that someone outside the cash office may cancel.
fn is_own_and_unpacked(order: Order, user_id: Str) -> Bool {
  order.request.stamp.by == user_id and order.bag is none
}

fn has_second_canceler(order: Order) -> Bool {
  canceler = order.cancellation?.stamp.by else return true
  order.bag?.stamp.by != canceler
}

fn has_reason_if_put_back(order: Order) -> Bool {
  cancellation = order.cancellation else return true
  order.bag is none or not cancellation.note.is_blank()
}

// ## The cash that packing takes and canceling puts back

pub fn of_the_cash_in_bags(before: State, after: State, reader: Reader, edit tx: Tx) {
  comes_from_stock = after.orders.all_changes(before.orders, (_, was, now) => {
    keeps_cash(was, now, kind => {
      safe.on_hand(after, reader, kind) - safe.on_hand(before, reader, kind)
    })
  })

  tx.guard_rule("what's in a bag has come out of the stock", comes_from_stock)

  // That only tests the kinds in one bag. This covers every kind, and any number of bags.
  if not tx.skips_proof {
    proved require identical(after.orders, before.orders) or conserves_cash(after, before, reader)
  }
}

// For each kind in the bag, the stock loses what the bag gains, and gains what it loses.
fn keeps_cash(was: Order?, now: Order?, stock_change: fn(Kind) -> Int) -> Bool {
  (earlier, later) = (cash_out(was), cash_out(now))
  cash.kinds_in(earlier + later)
    .all(kind => stock_change(kind) == count_of(earlier, kind) - count_of(later, kind))
}

fn cash_out(order: Order?) -> List<Lot> {
  if order?.cancellation is not none { return [] }
  bag.contents(order?.bag?.lines else return [])
}

// Of each kind, the stock has lost just what the bags have gained, or gained what they've lost.
spec fn conserves_cash(db: State, was: State, reader: Reader) -> Bool {
  every kind: Kind {
    db.orders.sum_change(was.orders, order => number_out(order, kind))
      == safe.held(was, reader, kind.key()) - safe.held(db, reader, kind.key())
  }
}

spec fn number_out(order: Order, kind: Kind) -> Int {
  if order.bag is some(packed) and order.cancellation is none {
    bag.number_in(packed.lines, kind)
  } else {
    0
  }
}
