// These tests break each rule on purpose. The mutations never do, so nothing else would notice if a
// rule were weakened or removed.

fn sample_state() -> State {
  var sample = State {}
  sample.dealerships.insert("north", "Northgate")
  sample
}

// Returns whether the rules let this user make this edit to the sample.
fn is_allowed(user_id: Str, role: Role, make_edit: fn(edit State)) -> Bool {
  before = sample_state()
  var after = copy before, tx = saved_state.fake_tx(user_id, Moment.epoch(), role.rank())
  make_edit(edit after)
  saved_state.run_rules(before, after, edit tx)
  tx.broken_rule is none
}

test "only an admin can set someone else's name" (role: Role) {
  expect is_allowed("ann", role, db => db.names.put("ann", "Ann"))
  expect is_allowed("bo", role, db => db.names.put("ann", "Ann")) == (role is :admin)
}

test "only an admin changes dealerships, or who works for them" (role: Role) {
  expect is_allowed("ann", role, db => db.dealers.put("ann", "north")) == (role is :admin)
  expect is_allowed("ann", role, db => db.dealerships.put("north", "Mine")) == (role is :admin)
}
