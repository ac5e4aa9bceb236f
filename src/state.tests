// These tests break each rule on purpose. The mutations never do, so nothing else would notice if a
// rule were weakened or removed.
import ./coverage { day, stay }

// Ann works for Northgate and Bo for Harbor. Northgate has sold a washer, which has a fault, and an
// oven, which has none.
fn sample_state() -> State {
  var sample = State {}
  sample.dealerships.insert("north", "Northgate")
  sample.dealerships.insert("harbor", "Harbor")
  sample.dealers.insert("ann", "north")
  sample.dealers.insert("bo", "harbor")
  sample.sales.insert("washer", sold("W1"))
  sample.sales.insert("oven", sold("O1"))
  sample.faults.insert(("washer", "leak"), leak())
  sample.history.insert(("washer", 0), entry_by("ann"))
  sample
}

fn entry_by(author_id: Str) -> HistoryEntry {
  HistoryEntry { author_id, at: Moment.epoch(), change: Private("north", Change.sale(none, none)) }
}

fn sold(serial: Str, sold_on: Str = "2026-03-10", owner: Str = "north") -> Private<Sale> {
  Private(owner, Sale {
    serial,
    product: "Machine",
    customer: "Cy",
    sold_on: day(sold_on),
    parts_months: 24,
    labor_months: 12,
  })
}

fn leak(
  reported_on: Str = "2026-06-01",
  left_on: Str = "",
  owner: Str = "north",
) -> Private<Fault> {
  stays: List<records.Stay> = [stay("2026-06-02", left_on)]
  Private(owner, Fault { description: "Leak", reported_on: day(reported_on), stays })
}

// Returns whether the rules let this user make this edit to the sample.
fn passes_rules(user_id: Str, role: Role, make_edit: fn(edit State)) -> Bool {
  before = sample_state()
  var after = copy before, tx = saved_state.fake_tx(user_id, Moment.epoch(), role.rank())
  make_edit(edit after)
  saved_state.run_rules(before, after, edit tx)
  tx.broken_rule is none
}

// The same, with the edit written in each machine's history, so that only another rule can refuse
// it.
fn is_allowed(user_id: Str, role: Role, make_edit: fn(edit State)) -> Bool {
  passes_rules(user_id, role, db => {
    make_edit(edit db)
    for id in ["washer", "oven", "new"] { db.history.insert((id, 1), entry_by(user_id)) }
  })
}

test "only an admin can set someone else's name" (role: Role) {
  expect is_allowed("ann", role, db => db.names.put("ann", "Ann"))
  expect is_allowed("bo", role, db => db.names.put("ann", "Ann")) == (role is :admin)
}

test "only an admin changes dealerships, or who works for them" (role: Role) {
  expect is_allowed("ann", role, db => db.dealers.put("ann", "harbor")) == (role is :admin)
  expect is_allowed("ann", role, db => db.dealerships.put("north", "Mine")) == (role is :admin)
}

test "only technicians change faults and workshop dates" (role: Role) {
  is_technician = role is :technician
  ended = leak(left_on: "2026-06-09")
  expect is_allowed("ann", role, db => db.faults.put(("washer", "leak"), ended)) == is_technician
  expect is_allowed("ann", role, db => db.faults.put(("oven", "new"), leak())) == is_technician
  expect is_allowed("ann", role, db => db.faults.remove(("washer", "leak"))) == is_technician
}

test "only a dealer registers a sale, and it stays with their dealership" (role: Role) {
  expect is_allowed("ann", role, db => db.sales.put("new", sold("N1"))) == (role is :dealer)
  expect not is_allowed("bo", role, db => db.sales.put("new", sold("N1")))
  expect not is_allowed(
    each("ann", "bo"),
    role,
    db => db.sales.put("oven", sold("O1", owner: "harbor")),
  )
}

test "a sale is changed only by an admin, or by its dealer while it has no faults" (role: Role) {
  expect is_allowed("ann", role, db => db.sales.put("oven", sold("O2")))
    == (role is :admin | :dealer)
  expect is_allowed("ann", role, db => db.sales.put("washer", sold("W2"))) == (role is :admin)
  expect is_allowed("bo", role, db => db.sales.remove("oven")) == (role is :admin)
}

test "a machine that has faults is never removed" {
  expect not is_allowed("di", :admin, db => db.sales.remove("washer"))
}

test "a fault belongs to its machine's dealership" {
  expect not is_allowed(
    "ed",
    :technician,
    db => db.faults.put(("oven", "new"), leak(owner: "harbor")),
  )
  expect not is_allowed("ed", :technician, db => db.faults.put(("new", "new"), leak()))
}

test "no fault is reported before its machine was sold" {
  expect is_allowed(
    "ed",
    :technician,
    db => db.faults.put(("oven", "new"), leak(reported_on: "2026-03-10")),
  )
  expect not is_allowed(
    "ed",
    :technician,
    db => db.faults.put(("oven", "new"), leak(reported_on: "2026-03-09")),
  )
  expect is_allowed("di", :admin, db => db.sales.put("washer", sold("W1", sold_on: "2026-06-01")))
  expect not is_allowed(
    "di",
    :admin,
    db => db.sales.put("washer", sold("W1", sold_on: "2026-06-02")),
  )
}

test "every change is written in the machine's history" {
  expect not passes_rules("ann", :dealer, db => db.sales.put("oven", sold("O2")))
  expect not passes_rules("ed", :technician, db => db.faults.remove(("washer", "leak")))
}

test "the history is only added to, in one's own name" (role: Role) {
  expect not is_allowed("ann", role, db => db.history.remove(("washer", 0)))
  expect not is_allowed("bo", role, db => db.history.put(("washer", 0), entry_by("bo")))
  expect not is_allowed("bo", role, db => db.history.put(("washer", 2), entry_by("ann")))
}
