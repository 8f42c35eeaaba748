// These tests break each rule on purpose. The mutations never do, so nothing else would notice if a
// rule were weakened or removed.
import ../share/cash { dimes }

fn sample_state() -> State {
  var sample = State {}
  sample.machines.insert(1, Machine { place: "" })
  deliver_dimes(edit sample, "cal")
  sample
}

// Returns the name of the rule that refuses this edit of the sample, or "" if none does.
fn broken_by(user_id: Str, role: Role, make_edit: fn(edit State)) -> Text {
  before = sample_state()
  var after = copy before, tx = saved_state.fake_tx(user_id, Moment.epoch(), role.rank())
  make_edit(edit after)
  saved_state.run_rules(before, after, edit tx)
  if tx.broken_rule is some(rule) { "{rule.text()}" } else { "" }
}

test "only a manager can set someone else's name" {
  rule = "only a manager can set someone else's name"
  expect broken_by("ann", :attendant, db => db.names.put("ann", "Ann")) == ""
  expect broken_by("max", :manager, db => db.names.put("ann", "Ann")) == ""
  expect broken_by("cal", :clerk, db => db.names.put("ann", "Ann")) == rule
}

test "only a manager sets up machines" {
  rule = "only a manager sets up machines"
  moved = Machine { place: "Deli" }
  expect broken_by("max", :manager, db => db.machines.put(2, moved)) == ""
  expect broken_by("cal", :clerk, db => db.machines.put(each(1, 2), moved)) == rule
  expect broken_by("cal", :clerk, db => db.machines.remove(1)) == rule
}

fn stamp_of(user_id: Str) -> Stamp { Stamp { by: user_id, at: Moment.epoch() } }

test "nobody flags a machine in someone else's name" {
  stopped = Machine { place: "", stop: machine.Stop { stamp: stamp_of("ann"), reason: "" } }
  expect broken_by("ann", :attendant, db => db.machines.put(1, stopped)) == ""
  expect broken_by("max", :manager, db => db.machines.put(1, stopped))
    == "nobody flags a machine in someone else's name"
}

fn deliver_dimes(edit db: State, by: Str) {
  safe.move(edit db, private_rows.read_as(safe.office), dimes, 9, :delivery, stamp_of(by))
}

test "only the cash office changes the stock" {
  rule = "only the cash office changes the stock"
  expect broken_by("cal", :clerk, db => deliver_dimes(edit db, "cal")) == ""
  expect broken_by("ann", :attendant, db => deliver_dimes(edit db, "ann")) == rule
  expect broken_by("ann", :attendant, db => db.kinds.put(dimes.key(), Listing { kind: dimes }))
    == rule
}

test "the log is only added to, and in one's own name" {
  rule = "the log is only added to, and in one's own name"
  expect broken_by("max", :manager, db => deliver_dimes(edit db, "cal")) == rule
  expect rule == broken_by("cal", :clerk, db => {
    db.stock_log.remove(1)
    db.stock.remove(dimes.key())
  })
}

test "the stock is the sum of its log" {
  expect broken_by("cal", :clerk, db => db.stock.remove(dimes.key()))
    == "the stock is the sum of its log"
}
