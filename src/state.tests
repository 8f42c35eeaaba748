// These tests break each rule on purpose. The mutations never do, so nothing else would notice if a
// rule were weakened or removed.
import ../share/bag { Line }
import ../share/cash { dimes, ones }
import ./helpers/lots { lot }
import ./order { Bag, Receipt, Remark, Request }
import ./sheet { BagFigures, KindRow, MachineRow, OrderAmount, SafeFigures, Sheet }
import ./stamp { Stamp }

// Ann has placed three orders. Cal has packed the second and the third, and Ann has counted the
// third.
fn sample_state() -> State {
  var sample = State {}
  sample.machines.insert(1, Machine { place: "" })
  deliver_dimes(edit sample, "cal")
  sample.orders.insert(1, order_by("ann"))
  sample.orders.insert(2, Order { ..order_by("ann"), bag: bag_by("cal", 2) })
  sample.orders.insert(3, Order {
    ..order_by("ann"),
    bag: bag_by("cal", 2),
    receipt: count_by("ann", 1),
  })

  sample
}

fn order_by(user_id: Str) -> Order {
  Order {
    request: Request { machine: 1, lots: [lot(2, dimes)], note: "", stamp: stamp_of(user_id) },
  }
}

fn bag_by(user_id: Str, given: Count) -> Bag {
  Bag { lines: [Line { wanted: lot(2, dimes), given }], stamp: stamp_of(user_id) }
}

fn count_by(user_id: Str, count: Count) -> Receipt {
  Receipt { counted: [lot(count, dimes)], note: "", stamp: stamp_of(user_id) }
}

fn remark_by(user_id: Str) -> Remark { Remark { note: "Checked", stamp: stamp_of(user_id) } }

// Returns the name of the rule that refuses this edit of the sample, or "" if none does.
fn broken_by(user_id: Str, role: Role, make_edit: fn(edit State)) -> Text {
  before = sample_state()
  var after = copy before
  make_edit(edit after)
  broken_between(before, after, user_id, role)
}

fn broken_between(before: State, after: State, user_id: Str, role: Role) -> Text {
  var tx = saved_state.fake_tx(user_id, Moment.epoch(), role.rank())
  saved_state.run_rules(before, after, edit tx)
  if tx.broken_rule is some(rule) { "{rule.text()}" } else { "" }
}

test "only a manager can set someone else's name" {
  rule = "only a manager can set someone else's name"
  expect broken_by("ann", :attendant, db => db.names.put("ann", "Ann")) == ""
  expect broken_by("max", :manager, db => db.names.put("ann", "Ann")) == ""
  expect broken_by("cal", :clerk, db => db.names.put("ann", "Ann")) == rule
}

test "nobody is given a name that another account has" {
  rule = "nobody is given a name that another account has"
  var before = State {}
  for (id, name) in [("ann", "Ann B"), ("twin", "Ann B"), ("cal", "Cal")] {
    before.names.put(id, name)
  }

  for (id, name, expected) in [
    ("new", "Ann", ""),
    ("new", " CAL", rule),
    ("cal", "ann  b", rule),
    ("twin", "Cal", rule),
    ("twin", "ANN B", ""),  // An older release let these two share a name.
  ] {
    var after = copy before
    after.names.put(id, name)
    expect broken_between(before, after, "max", :manager) == expected
  }

  expect rule == broken_by("max", :manager, db => {
    for id in ["one", "two"] { db.names.put(id, "Eve") }
  })
}

test "only a manager sets up machines" {
  rule = "only a manager sets up machines"
  moved = Machine { place: "Deli" }
  expect broken_by("max", :manager, db => db.machines.put(2, moved)) == ""
  expect broken_by("cal", :clerk, db => db.machines.put(each(1, 2), moved)) == rule
  expect broken_by("cal", :clerk, db => db.machines.remove(1)) == rule
}

fn stamp_of(user_id: Str) -> Stamp { Stamp { by: user_id, at: Moment.epoch() } }

test "nobody flags a machine in someone else's name" {
  stopped = Machine { place: "", stop: machine.Stop { stamp: stamp_of("ann"), reason: "" } }
  expect broken_by("ann", :attendant, db => db.machines.put(1, stopped)) == ""
  expect broken_by("max", :manager, db => db.machines.put(1, stopped))
    == "nobody flags a machine in someone else's name"
}

fn deliver_dimes(edit db: State, by: Str) {
  db.kinds.put(dimes.key(), Listing { kind: dimes })
  safe.move(edit db, private_rows.read_as(safe.office), dimes, 9, :delivery, stamp_of(by))
}

test "only the cash office changes the stock" {
  rule = "only the cash office changes the stock"
  expect broken_by("cal", :clerk, db => deliver_dimes(edit db, "cal")) == ""
  expect broken_by("ann", :attendant, db => deliver_dimes(edit db, "ann")) == rule
  expect broken_by("ann", :attendant, db => db.kinds.put(ones.key(), Listing { kind: ones }))
    == rule
}

test "the log is only added to, and in one's own name" {
  rule = "the log is only added to, and in one's own name"
  expect broken_by("max", :manager, db => deliver_dimes(edit db, "cal")) == rule
  expect rule == broken_by("cal", :clerk, db => {
    db.stock_log.remove(1)
    db.stock.remove(dimes.key())
  })
}

fn moving_dimes(change: safe.Change, cause: safe.Cause, note: Str) -> Text {
  broken_by("cal", :clerk, db => {
    safe.move(
      edit db,
      private_rows.read_as(safe.office),
      dimes,
      change,
      cause,
      stamp_of("cal"),
      note: note,
    )
  })
}

test "the stock only changes for a saved reason" {
  rule = "the stock only changes for a saved reason"
  for change in [-1, 1] {
    expect moving_dimes(change, :recount, "Miscounted") == ""
    for blank in ["", "   ", "\u{a0}\t"] { expect moving_dimes(change, :recount, blank) == rule }
  }

  expect moving_dimes(0, :recount, "") == ""
  expect moving_dimes(-1, :delivery, "") == rule
  expect moving_dimes(-2, :packed(1), "") == rule and moving_dimes(2, :put_back(2), "") == rule
}

test "the stock is the sum of its log" {
  expect broken_by("cal", :clerk, db => db.stock.remove(dimes.key()))
    == "the stock is the sum of its log"
}

test "a kind that's in stock is listed" {
  rule = "a kind that's in stock is listed"
  reader = private_rows.read_as(safe.office)
  expect broken_by("cal", :clerk, db => db.kinds.remove(dimes.key())) == rule
  expect broken_by("cal", :clerk, db => db.kinds.put(dimes.key(), Listing { kind: ones })) == rule
  expect rule == broken_by("cal", :clerk, db => {
    safe.move(edit db, reader, ones, 1, :delivery, stamp_of("cal"))
  })

  expect "" == broken_by("cal", :clerk, db => {
    safe.move(edit db, reader, dimes, -9, :recount, stamp_of("cal"), note: "Lost")
    db.kinds.remove(dimes.key())
  })
}

// ## Orders

fn broken_in_order(number: Int, user_id: Str, role: Role, make_edit: fn(edit Order)) -> Text {
  broken_by(user_id, role, db => { _ = db.orders.update(number, order => make_edit(edit order)) })
}

test "what was ordered, packed or counted never changes" {
  rule = "what was ordered, packed or counted never changes"
  expect broken_by("max", :manager, db => db.orders.remove(1)) == rule
  expect broken_in_order(1, "ann", :manager, order => { order.request.lots = [] }) == rule
  expect broken_in_order(3, "cal", :manager, order => { order.bag = bag_by("cal", 1) }) == rule
  expect broken_in_order(3, "ann", :manager, order => { order.receipt = count_by("ann", 2) })
    == rule
}

test "a new order gets the next number" {
  number = each(0, 4, 5)
  expect broken_by("ann", :attendant, db => db.orders.put(number, order_by("ann")))
    == if number == 4 { "" } else { "a new order gets the next number" }
}

test "nobody takes a step in someone else's name" {
  rule = "nobody takes a step in someone else's name"
  expect broken_by("max", :manager, db => db.orders.put(4, order_by("ann"))) == rule
  expect broken_in_order(1, "max", :manager, order => { order.bag = bag_by("cal", 0) }) == rule
  expect broken_in_order(2, "cal", :manager, order => { order.receipt = count_by("ann", 2) })
    == rule
  expect broken_in_order(3, "cal", :manager, order => { order.sign_off = remark_by("max") }) == rule
  expect broken_in_order(1, "cal", :manager, order => { order.cancellation = remark_by("ann") })
    == rule
}

test "whoever packed a bag can't confirm it" {
  expect broken_in_order(2, "ann", :attendant, order => { order.receipt = count_by("ann", 2) })
    == ""
  expect broken_in_order(each(1, 2), "cal", :manager, order => {
    order.receipt = count_by("cal", 2)
  }) == "whoever packed a bag can't confirm it"
}

test "only the cash office packs bags" {
  expect broken_in_order(1, "ann", :attendant, order => { order.bag = bag_by("ann", 0) })
    == "only the cash office packs bags"
}

test "what's in a bag has come out of the stock" {
  taken = each(0..4)
  broken = broken_by("cal", :clerk, db => {
    db.orders.put(1, Order { ..order_by("ann"), bag: bag_by("cal", 2) })
    safe.move(
      edit db,
      private_rows.read_as(safe.office),
      dimes,
      -taken,
      :packed(1),
      stamp_of("cal"),
    )
  })

  expect broken == if taken == 2 { "" } else { "what's in a bag has come out of the stock" }
}

test "a third person signs off a difference" {
  signer = each("ann", "cal", "max")
  broken = broken_in_order(3, signer, :manager, order => { order.sign_off = remark_by(signer) })
  expect broken == if signer == "max" { "" } else { "a third person signs off a difference" }
}

test "a canceled bag has to go back in the stock" {
  expect broken_in_order(2, "di", :clerk, order => { order.cancellation = remark_by("di") })
    == "what's in a bag has come out of the stock"
}

// ## An order's sequence, and who takes each step

// Like `broken_by`, for a change of one order from `was` to `now`. The stock follows its bag.
fn broken_by_step(was: Order?, now: Order, user_id: Str, role: Role) -> Text {
  var before = State {}
  deliver_dimes(edit before, "cal")
  if was is some(earlier) { before.orders.insert(1, earlier) }
  var after = copy before
  after.orders.put(1, now)
  if now.correction != was?.correction { after.corrections.insert(1, 1) }
  change = dimes_out(was) - dimes_out(now)
  if change != 0 {
    cause: safe.Cause = if change < 0 { :packed(1) } else { :put_back(1) }
    safe.move(
      edit after,
      private_rows.read_as(safe.office),
      dimes,
      change,
      cause,
      stamp_of(user_id),
    )
  }

  broken_between(before, after, user_id, role)
}

fn dimes_out(order: Order?) -> Int {
  if order?.cancellation is not none { return 0 }
  order?.bag?.lines.sum(line => Int(line.given)) else 0
}

fn packed_order() -> Order { Order { ..order_by("ann"), bag: bag_by("cal", 2) } }

fn counted_order(count: Count) -> Order {
  Order { ..packed_order(), receipt: count_by("ann", count) }
}

fn canceling(order: Order, user_id: Str, role: Role) -> Text {
  broken_by_step(order, Order { ..order, cancellation: remark_by(user_id) }, user_id, role)
}

fn signing_off(order: Order, user_id: Str, role: Role) -> Text {
  broken_by_step(order, Order { ..order, sign_off: remark_by(user_id) }, user_id, role)
}

test "an attendant cancels only their own order, before it's packed" {
  rule = "an attendant cancels only their own order, before it's packed"
  expect canceling(order_by("ann"), "ann", :attendant) == ""
  expect canceling(each(order_by("ann"), packed_order()), "di", :clerk) == ""
  expect canceling(order_by("ann"), "bo", :attendant) == rule
  expect broken_in_order(2, "ann", :attendant, order => { order.cancellation = remark_by("ann") })
    == rule
}

test "whoever packed a bag can't cancel it" {
  own_order = Order { ..order_by("cal"), bag: bag_by("cal", 2) }
  expect canceling(each(packed_order(), own_order), "cal", each<Role>(:clerk, :manager))
    == "whoever packed a bag can't cancel it"
}

test "a bag only goes back with a reason" {
  cancellation = Remark { note: each("", "   ", "\u{a0}\t"), stamp: stamp_of("di") }
  expect broken_by_step(packed_order(), Order { ..packed_order(), cancellation }, "di", :clerk)
    == "a bag only goes back with a reason"
  expect broken_by_step(order_by("ann"), Order { ..order_by("ann"), cancellation }, "di", :clerk)
    == ""
}

test "only the cash office signs off" {
  expect signing_off(counted_order(1), "di", :clerk) == ""
  expect signing_off(counted_order(1), "di", :attendant) == "only the cash office signs off"
}

test "a counted bag is never canceled" {
  expect canceling(counted_order(each(1, 2)), "max", :manager) == "a counted bag is never canceled"
}

test "nothing more is done with a canceled order" {
  rule = "nothing more is done with a canceled order"
  unpacked = Order { ..order_by("ann"), cancellation: remark_by("ann") }
  expect broken_by_step(unpacked, Order { ..unpacked, bag: bag_by("cal", 2) }, "cal", :clerk)
    == rule
  put_back = Order { ..packed_order(), cancellation: remark_by("cal") }
  counted = Order { ..put_back, receipt: count_by("ann", 2) }
  expect broken_by_step(put_back, counted, "ann", :attendant) == rule
}

test "an order's steps are taken in sequence" {
  rule = "an order's steps are taken in sequence"
  expect broken_by_step(none, order_by("cal"), "cal", :clerk) == ""
  expect broken_by_step(none, Order { ..order_by("cal"), bag: bag_by("cal", 2) }, "cal", :clerk)
    == rule
  two_steps = Order { ..packed_order(), cancellation: remark_by("cal") }
  expect broken_by_step(order_by("ann"), two_steps, "cal", :clerk) == rule
  expect signing_off(counted_order(2), "max", :manager) == rule  // It has no difference.
}

fn correction_by(user_id: Str) -> Receipt { Receipt { ..count_by(user_id, 3), note: "Found more" } }

fn correcting(order: Order, correction: Receipt?, user_id: Str) -> Text {
  broken_by_step(order, Order { ..order, correction }, user_id, :manager)
}

test "only its counter corrects a count, once, before a sign-off" {
  rule = "only its counter corrects a count, once, before a sign-off"
  counted = counted_order(each(1, 2))
  expect correcting(counted, correction_by("ann"), "ann") == ""
  for other in ["cal", "max"] {
    expect correcting(counted, correction_by(other), other) == rule
  }

  for order in [packed_order(), Order { ..counted, sign_off: remark_by("di") }] {
    expect correcting(order, correction_by("ann"), "ann") == rule
  }

  expect correcting(counted, correction_by("ann"), "max")
    == "nobody takes a step in someone else's name"
  corrected = Order { ..counted, correction: correction_by("ann") }
  for again in [none, some(Receipt { ..correction_by("ann"), counted: [] })] {
    expect correcting(corrected, again, "ann")
      == "what was ordered, packed or counted never changes"
  }
}

test "a count is only corrected with a reason" {
  correction = Receipt { ..correction_by("ann"), note: each("", "   ", "\u{a0}\t") }
  expect correcting(counted_order(1), correction, "ann")
    == "a count is only corrected with a reason"
}

test "a correction doesn't change the stock" {
  expect "a correction doesn't change the stock" == broken_by("ann", :clerk, db => {
    _ = db.orders.update(3, order => { order.correction = correction_by("ann") })
    deliver_dimes(edit db, "ann")
  })
}

test "each correction is listed once, in turn" {
  rule = "each correction is listed once, in turn"
  listed = each<List<(Int, Int)>>([(1, 3)], [], [(2, 3)], [(1, 2)], [(1, 3), (2, 3)])
  broken = broken_by("ann", :attendant, db => {
    _ = db.orders.update(3, order => { order.correction = correction_by("ann") })
    for (turn, number) in listed { db.corrections.insert(turn, number) }
  })

  expect broken == if listed == [(1, 3)] { "" } else { rule }
  expect broken_by("ann", :attendant, db => db.corrections.insert(1, 3)) == rule
}

test "a bag has just the lines that were ordered" {
  right = Line { wanted: lot(2, dimes), given: 2 }
  expect broken_by_step(order_by("ann"), packed_order(), "cal", :clerk) == ""
  lines = each<List<Line>>([], [right, right], [Line { ..right, wanted: lot(3, dimes) }])
  packed = Order { ..order_by("ann"), bag: Bag { lines, stamp: stamp_of("cal") } }
  expect broken_by_step(order_by("ann"), packed, "cal", :clerk)
    == "a bag has just the lines that were ordered"
}

// ## Balance sheets

// The sample's nine rolls of dimes were all delivered on sheet 1.
fn first_sheet() -> Sheet { with_dimes(SafeFigures { delivered: 9, closing: 9 }) }

fn closed_by(user_id: Str, figures: Sheet) -> Private<Closed> {
  Private(safe.office, Closed { sheet: figures, stamp: stamp_of(user_id) })
}

// Like `broken_by`, once Cal has closed sheet 1.
fn broken_after_close(user_id: Str, role: Role, make_edit: fn(edit State)) -> Text {
  var before = sample_state()
  before.sheets.insert(1, closed_by("cal", first_sheet()))
  var after = copy before
  make_edit(edit after)
  broken_between(before, after, user_id, role)
}

test "a closed sheet never changes" {
  rule = "a closed sheet never changes"
  edited = Sheet { ..first_sheet(), unsigned: [OrderAmount { order: 3, machine: 1, cents: 0 }] }
  expect broken_by("cal", :clerk, db => db.sheets.put(1, closed_by("cal", first_sheet()))) == ""
  expect broken_after_close("cal", :manager, db => db.sheets.put(1, closed_by("cal", edited)))
    == rule
  expect broken_after_close("cal", :manager, db => db.sheets.remove(1)) == rule
}

test "only the open sheet is closed, and in one's own name" {
  rule = "only the open sheet is closed, and in one's own name"
  expect broken_by("cal", :clerk, db => db.sheets.put(each(0, 2), closed_by("cal", first_sheet())))
    == rule
  expect broken_by("max", :manager, db => db.sheets.put(1, closed_by("cal", first_sheet()))) == rule
}

fn closing_second(figures: Sheet) -> Text {
  broken_after_close("di", :clerk, db => db.sheets.put(2, closed_by("di", figures)))
}

fn with_dimes(figures: SafeFigures) -> Sheet {
  Sheet { kinds: [KindRow { kind: dimes, figures }], last_entry: 1 }
}

test "a sheet opens with what the one before closed with" {
  rule = "a sheet opens with what the one before closed with"
  quiet = with_dimes(SafeFigures { opening: 9, closing: 9 })
  expect closing_second(quiet) == ""
  expect closing_second(each(first_sheet(), Sheet { last_entry: 1 })) == rule
  never_out = MachineRow { machine: 1, figures: BagFigures { opening: 500, counted: 500 } }
  expect closing_second(Sheet { ..quiet, machines: [never_out] }) == rule
  expect broken_by("cal", :clerk, db => db.sheets.put(1, closed_by("cal", quiet))) == rule
}

test "a sheet closes with the stock at that moment" {
  rule = "a sheet closes with the stock at that moment"
  expect closing_second(with_dimes(SafeFigures { opening: 9, packed: 1, closing: 8 })) == rule
  behind = each(Sheet { last_entry: 1 }, Sheet { ..first_sheet(), last_entry: 0 })
  expect broken_by("cal", :clerk, db => db.sheets.put(1, closed_by("cal", behind))) == rule
}

test "a sheet closes after the latest correction" {
  ahead = Sheet { ..first_sheet(), last_correction: 1 }
  expect broken_by("cal", :clerk, db => db.sheets.put(1, closed_by("cal", ahead)))
    == "a sheet closes after the latest correction"
}

fn check_by(user_id: Str) -> Private<Remark> { Private(safe.office, remark_by(user_id)) }

test "a sheet is checked once, and in one's own name" {
  rule = "a sheet is checked once, and in one's own name"
  expect broken_after_close("di", :clerk, db => db.sheet_checks.put(1, check_by("di"))) == ""
  expect broken_after_close("cal", :manager, db => db.sheet_checks.put(1, check_by("di"))) == rule

  var before = sample_state()
  before.sheets.insert(1, closed_by("cal", first_sheet()))
  before.sheet_checks.insert(1, check_by("di"))
  var after = copy before
  if each(true, false) {
    after.sheet_checks.put(1, check_by("max"))
  } else {
    after.sheet_checks.remove(1)
  }

  expect broken_between(before, after, "max", :manager) == rule
}

test "a sheet is checked after someone else closed it" {
  rule = "a sheet is checked after someone else closed it"
  expect broken_after_close("cal", :manager, db => db.sheet_checks.put(1, check_by("cal"))) == rule
  expect broken_after_close("di", :manager, db => db.sheet_checks.put(2, check_by("di"))) == rule
}

test "only the cash office closes or checks" {
  rule = "only the cash office closes or checks"
  expect broken_by("ann", :attendant, db => db.sheets.put(1, closed_by("ann", first_sheet())))
    == rule
  expect broken_after_close("ann", :attendant, db => db.sheet_checks.put(1, check_by("ann")))
    == rule
}
