// These tests break each rule on purpose. The mutations never do, so nothing else would notice if a
// rule were weakened or removed.

fn sample_state() -> State {
  var sample = State {}
  sample.machines.insert(1, Machine { place: "" })
  sample
}

// Returns the name of the rule that refuses this edit of the sample, or "" if none does.
fn broken_by(user_id: Str, role: Role, make_edit: fn(edit State)) -> Text {
  before = sample_state()
  var after = copy before, tx = saved_state.fake_tx(user_id, Moment.epoch(), role.rank())
  make_edit(edit after)
  saved_state.run_rules(before, after, edit tx)
  if tx.broken_rule is some(rule) { "{rule.text()}" } else { "" }
}

test "only a manager can set someone else's name" {
  rule = "only a manager can set someone else's name"
  expect broken_by("ann", :attendant, db => db.names.put("ann", "Ann")) == ""
  expect broken_by("max", :manager, db => db.names.put("ann", "Ann")) == ""
  expect broken_by("cal", :clerk, db => db.names.put("ann", "Ann")) == rule
}

test "only a manager sets up machines" {
  rule = "only a manager sets up machines"
  moved = Machine { place: "Deli" }
  expect broken_by("max", :manager, db => db.machines.put(2, moved)) == ""
  expect broken_by("cal", :clerk, db => db.machines.put(each(1, 2), moved)) == rule
  expect broken_by("cal", :clerk, db => db.machines.remove(1)) == rule
}

fn stamp_of(user_id: Str) -> Stamp { Stamp { by: user_id, at: Moment.epoch() } }

test "nobody flags a machine in someone else's name" {
  stopped = Machine { place: "", stop: machine.Stop { stamp: stamp_of("ann"), reason: "" } }
  expect broken_by("ann", :attendant, db => db.machines.put(1, stopped)) == ""
  expect broken_by("max", :manager, db => db.machines.put(1, stopped))
    == "nobody flags a machine in someone else's name"
}
