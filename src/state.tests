// These tests break each rule on purpose. The mutations never do, so nothing else would notice if a
// rule were weakened or removed.
import server/password_reset
import ./documents { Charge, Cost, Repair }
import ./helpers/samples { day, stay }

// Ann works for Northgate and Bo for Harbor. Northgate has sold a washer, which has a fault, an
// oven, which has none, and a dryer, one of whose two faults was closed with bill 1.
fn sample_state() -> State {
  var sample = State {}
  sample.dealerships.insert("north", "Northgate")
  sample.dealerships.insert("harbor", "Harbor")
  sample.dealers.insert("ann", "north")
  sample.dealers.insert("bo", "harbor")
  sample.sales.insert("washer", sold("W1"))
  sample.sales.insert("oven", sold("O1"))
  sample.faults.insert(("washer", "leak"), leak())
  sample.history.insert(("washer", 0), entry_by("ann", :sale(none, read_for_rules(sold("W1")))))
  sample.sales.insert("dryer", sold("D1"))
  sample.faults.insert(("dryer", "leak"), leak(left_on: "2026-06-03"))
  sample.faults.insert(("dryer", "drum"), leak(left_on: "2026-06-04"))
  file(edit sample, bill(1, "leak"))
  sample
}

fn bill(number: Int, fault_id: Str, machine_id: Str = "dryer", cost: Cost = 10) -> Document {
  charge = Charge { cost, payer: :warranty, ends_on: day("2027-03-09") }
  Document {
    dealership_id: "north",
    number,
    issued_on: day("2026-07-01"),
    kind: :bill,
    repair: Repair {
      machine_id,
      fault_id,
      dealership: "Northgate",
      customer: "Cy",
      product: "Machine",
      serial: "D1",
      description: "Leak",
      reported_on: day("2026-06-01"),
      parts: charge,
      labor: charge,
    },
  }
}

fn file(edit db: State, document: Document) {
  db.documents.put(document.key(), Private(document.dealership_id, document))
  db.closed.remove(document.fault_key())
  if document.kind is :bill { db.closed.put(document.fault_key(), document.key()) }
}

fn entry_by(author_id: Str, change: Change, owner: Str = "north") -> HistoryEntry {
  HistoryEntry { author_id, at: Moment.epoch(), change: Private(owner, change) }
}

fn sold(serial: Str, sold_on: Str = "2026-03-10", owner: Str = "north") -> Private<Sale> {
  Private(owner, Sale {
    serial,
    product: "Machine",
    customer: "Cy",
    sold_on: day(sold_on),
    parts_months: 24,
    labor_months: 12,
  })
}

fn leak(
  reported_on: Str = "2026-06-01",
  left_on: Str = "",
  owner: Str = "north",
) -> Private<Fault> {
  stays: List<records.Stay> = [stay("2026-06-02", left_on)]
  Private(owner, Fault { description: "Leak", reported_on: day(reported_on), stays })
}

// Returns the first rule that refuses this user's edit to the sample.
fn broken_rule(user_id: Str, role: Role, make_edit: fn(edit State)) -> Text? {
  before = sample_state()
  var after = copy before, tx = saved_state.fake_tx(user_id, Moment.epoch(), role.rank())
  make_edit(edit after)
  saved_state.run_rules(before, after, edit tx)
  tx.broken_rule.map(rule => "{rule.text()}")
}

// The edit is written in the history as it should be, so only another rule can refuse it.
fn refusing_rule(user_id: Str, role: Role, make_edit: fn(edit State)) -> Text? {
  broken_rule(user_id, role, db => {
    make_edit(edit db)
    write_history(edit db, user_id)
  })
}

fn is_allowed(user_id: Str, role: Role, make_edit: fn(edit State)) -> Bool {
  refusing_rule(user_id, role, make_edit) is none
}

// Adds an entry for each sale, fault and document that isn't as it was in the sample.
fn write_history(edit db: State, user_id: Str) {
  sample = sample_state()
  for id in ["washer", "oven", "dryer", "new"] {
    var changes = List<Change>()
    (old_sale, new_sale) = (sample.sales.get(id), db.sales.get(id))
    if old_sale != new_sale {
      changes.push(:sale(read_for_rules(old_sale), read_for_rules(new_sale)))
    }

    for fault_id in ["leak", "new"] {
      (old_fault, new_fault) = (sample.faults.get((id, fault_id)), db.faults.get((id, fault_id)))
      if old_fault != new_fault {
        changes.push(:fault(read_for_rules(old_fault), read_for_rules(new_fault)))
      }
    }

    for key in db.documents.all().keys().filter(it => not sample.documents.has(it)) {
      if read_for_rules(db.documents.get(key)) is some(document)
          and document.repair.machine_id == id {
        changes.push(:issued(document))
      }
    }

    owner = new_sale?.owner else old_sale?.owner else "north"
    for change in changes {
      db.history.insert((id, db.history.count_under(id)), entry_by(user_id, change, owner))
    }
  }
}

// ## Names

test "only an admin can set someone else's name" (role: Role) {
  expect is_allowed("ann", role, db => db.names.put("ann", "Ann"))
  expect is_allowed("bo", role, db => db.names.put("ann", "Ann")) == (role is :admin)
}

test "no new or changed name has a control character" {
  name = each("Cy", "C\ty")
  oven = read_for_rules(sold("O1")) else panic("it's there")
  expect is_allowed("di", :admin, db => db.names.put("cy", name)) == (name == "Cy")
  expect is_allowed("di", :admin, db => db.dealerships.put("north", name)) == (name == "Cy")
  for sale in [Sale { ..oven, product: name }, Sale { ..oven, customer: name }] {
    expect is_allowed("di", :admin, db => db.sales.put("oven", Private("north", sale)))
      == (name == "Cy")
  }
}

// ## People

test "an open invitation's sender is still an admin who can sign in" (
  role: Role,
  is_disabled: Bool,
) {
  var db = State {}, tx = saved_state.fake_tx("di", Moment.epoch(), Role.admin.rank())
  permission = members.allowed_by_app()
  sender = password_reset.invite(edit tx, "sue@example.com", permission, database)
  guest = password_reset.invite(edit tx, "tom@example.com", permission, database)
  members.set_role(edit tx, sender.id, role.rank(), permission, database)
  if is_disabled { members.disable(edit tx, sender.id, permission, database) }
  db.invited_by.put(guest.id, sender.id)
  saved_state.run_rules(db, db, edit tx)
  expect (tx.broken_rule is none) == (role is :admin and not is_disabled)
}

test "only an admin changes dealerships, or who works for them" (role: Role) {
  expect is_allowed("ann", role, db => db.dealers.put("ann", "harbor")) == (role is :admin)
  expect is_allowed("ann", role, db => db.dealerships.put("north", "Mine")) == (role is :admin)
}

// ## Sales

test "only a dealer registers a sale, and it stays with their dealership" (role: Role) {
  expect is_allowed("ann", role, db => db.sales.put("new", sold("N1"))) == (role is :dealer)
  expect not is_allowed("bo", role, db => db.sales.put("new", sold("N1")))
  expect not is_allowed(
    each("ann", "bo"),
    role,
    db => db.sales.put("oven", sold("O1", owner: "harbor")),
  )
}

test "a sale is changed only by an admin, or by its dealer while it has no faults" (role: Role) {
  expect is_allowed("ann", role, db => db.sales.put("oven", sold("O2")))
    == (role is :admin | :dealer)
  expect is_allowed("ann", role, db => db.sales.put("washer", sold("W2"))) == (role is :admin)
  expect is_allowed("bo", role, db => db.sales.remove("oven")) == (role is :admin)
}

test "a billed machine's sale is never removed, and only an admin corrects it" (role: Role) {
  var before = sample_state()
  before.documents.put(("north", 2), Private("north", bill(2, "removed", "oven")))
  sale = each(none, some(sold("O2")))
  var after = copy before, tx = saved_state.fake_tx("ann", Moment.epoch(), role.rank())
  if sale is some(row) { after.sales.put("oven", row) } else { after.sales.remove("oven") }
  after.history.put(
    ("oven", 0),
    entry_by("ann", :sale(read_for_rules(sold("O1")), read_for_rules(sale))),
  )
  saved_state.run_rules(before, after, edit tx)
  expect (tx.broken_rule is none) == (role is :admin and sale is not none)
}

test "a machine that has faults is never removed" {
  expect not is_allowed("di", :admin, db => db.sales.remove("washer"))
}

// ## Faults

test "only technicians change faults and workshop dates" (role: Role) {
  is_technician = role is :technician
  ended = leak(left_on: "2026-06-09")
  expect is_allowed("ann", role, db => db.faults.put(("washer", "leak"), ended)) == is_technician
  expect is_allowed("ann", role, db => db.faults.put(("oven", "new"), leak())) == is_technician
  expect is_allowed("ann", role, db => db.faults.remove(("washer", "leak"))) == is_technician
}

test "a fault belongs to its machine's dealership" {
  expect not is_allowed(
    "ed",
    :technician,
    db => db.faults.put(("oven", "new"), leak(owner: "harbor")),
  )
  expect not is_allowed("ed", :technician, db => db.faults.put(("new", "new"), leak()))
}

test "no fault is reported before its machine was sold" {
  expect is_allowed(
    "ed",
    :technician,
    db => db.faults.put(("oven", "new"), leak(reported_on: "2026-03-10")),
  )
  expect not is_allowed(
    "ed",
    :technician,
    db => db.faults.put(("oven", "new"), leak(reported_on: "2026-03-09")),
  )
  expect is_allowed("di", :admin, db => db.sales.put("washer", sold("W1", sold_on: "2026-06-01")))
  expect not is_allowed(
    "di",
    :admin,
    db => db.sales.put("washer", sold("W1", sold_on: "2026-06-02")),
  )
}

// ## Bills

const misnumbered = "a document has the next number of its machine's dealership"
const mischarged = "a bill closes its fault, and a credit note reverses that"
const not_one = "closing or reopening a fault issues just one document"

fn credit_note(
  number: Int,
  fault_id: Str = "leak",
  bill_number: Int = 1,
  cost: Cost = 10,
) -> Document {
  Document { ..bill(number, fault_id, cost: cost), kind: :credit_note(bill_number, "Too dear") }
}

fn filing(filed: [Document]) -> Text? {
  refusing_rule("ed", :technician, db => {
    for document in filed { file(edit db, document) }
  })
}

test "only technicians close and reopen faults" (role: Role) {
  document = each(bill(2, "drum"), credit_note(2))
  expect is_allowed("ann", role, db => file(edit db, document)) == (role is :technician)
}

test "a document never changes or disappears" {
  rule = "a document never changes or disappears"
  expect filing([bill(1, "leak", cost: 10.01)]) == rule
  expect refusing_rule("ed", :technician, db => db.documents.remove(("north", 1))) == rule
}

test "a document has the next number of its machine's dealership" {
  expect filing([bill(each(-1, 0, 3), "drum")]) == misnumbered
  expect filing([Document { ..bill(1, "drum"), dealership_id: "harbor" }]) == misnumbered
  for row in [Private("harbor", bill(2, "drum")), Private("north", bill(1, "drum"))] {
    expect refusing_rule("ed", :technician, db => db.documents.put(("north", 2), row))
      == misnumbered
  }
}

test "a fault isn't billed twice, billed and left open, or closed with no bill" {
  expect filing([bill(2, "leak")]) == mischarged
  expect filing([bill(2, "drum"), bill(3, "drum")]) == mischarged
  row = Private("north", bill(2, "drum"))
  expect refusing_rule("ed", :technician, db => db.documents.put(("north", 2), row)) == mischarged
  expect refusing_rule("ed", :technician, db => db.closed.put(("dryer", "drum"), ("north", 1)))
    == not_one
}

test "reopening takes one credit note, which exactly reverses the bill that stands" {
  expect filing([credit_note(2, cost: each(9.99, 10.01))]) == mischarged
  expect filing([credit_note(2, bill_number: 2)]) == mischarged
  expect filing([credit_note(2, "drum")]) == mischarged
  expect filing([credit_note(2), credit_note(3)]) == not_one
  row = Private("north", credit_note(2))
  expect refusing_rule("ed", :technician, db => db.documents.put(("north", 2), row)) == mischarged
  expect refusing_rule("ed", :technician, db => db.closed.remove(("dryer", "leak"))) == not_one
}

test "a closed fault is never changed or removed" {
  (rule, longer) = ("a closed fault is never changed or removed", leak(left_on: "2026-06-09"))
  expect refusing_rule("ed", :technician, db => db.faults.put(("dryer", "leak"), longer)) == rule
  expect refusing_rule("ed", :technician, db => db.faults.remove(("dryer", "leak"))) == rule
}

test "a closed fault exists, and has no open stay" {
  expect filing([bill(2, each("leak", "new"), "washer")])
    == "a closed fault exists, and has no open stay"
}

// ## The history

const unrecorded = "every change is written in the machine's history"
const untrue = "the history has only changes that were really made"
const misplaced = "an entry goes at the end of its machine's history, and belongs to its dealership"
const miscounted = "the history has as many new entries as there were changes"
const rewritten = "the history is only added to, in one's own name"

test "every change is written in the machine's history" {
  expect broken_rule("ann", :dealer, db => db.sales.put("oven", sold("O2"))) == unrecorded
  expect broken_rule("ed", :technician, db => db.faults.remove(("washer", "leak"))) == unrecorded
  expect broken_rule("ed", :technician, db => file(edit db, bill(2, "drum"))) == unrecorded
}

test "the history can't tell of a bill that wasn't issued just then" {
  entry = entry_by("ed", :issued(each(bill(1, "leak"), bill(2, "drum"))))
  expect broken_rule("ed", :technician, db => db.history.put(("dryer", 0), entry)) == untrue
}

// Ann corrects the oven's serial number from O1 to O2, and writes these numbered entries.
fn correcting_oven(entries: [(Int, HistoryEntry)]) -> Text? {
  broken_rule("ann", :dealer, db => {
    db.sales.put("oven", sold("O2"))
    for (number, entry) in entries { db.history.put(("oven", number), entry) }
  })
}

fn renumbered(from: Str, to: Str) -> Change {
  :sale(read_for_rules(sold(from)), read_for_rules(sold(to)))
}

test "a sale's entry has to hold what was there before and after, and no other may join it" {
  right = entry_by("ann", renumbered("O1", "O2"))
  wrong = entry_by(
    "ann",
    each(
      renumbered("O2", "O1"),
      renumbered("O2", "O2"),
      renumbered("O3", "O2"),
      renumbered("O1", "O3"),
      Change.sale(none, read_for_rules(sold("O2"))),
      Change.sale(read_for_rules(sold("O1")), none),
      Change.fault(none, none),
    ),
  )
  expect correcting_oven([(0, right)]) is none
  expect correcting_oven([(0, wrong)]) == unrecorded
  expect correcting_oven([(0, right), (1, wrong)]) == untrue
}

// Ed ends the stay of the washer's leak, and writes these changes in its history.
fn ending_stay(changes: [Change]) -> Text? {
  broken_rule("ed", :technician, db => {
    db.faults.put(("washer", "leak"), leak(left_on: "2026-06-09"))
    for at, change in changes { db.history.put(("washer", at + 1), entry_by("ed", change)) }
  })
}

test "a fault's entry has to hold what was there before and after, and no other may join it" {
  (open, ended) = (read_for_rules(leak()), read_for_rules(leak(left_on: "2026-06-09")))
  wrong = each(
    Change.fault(ended, open),
    Change.fault(ended, ended),
    Change.fault(none, ended),
    Change.fault(open, none),
    Change.fault(open, read_for_rules(leak(left_on: "2026-06-10"))),
    renumbered("W1", "W1"),
  )
  expect ending_stay([:fault(open, ended)]) is none
  expect ending_stay([wrong]) == unrecorded
  expect ending_stay([:fault(open, ended), wrong]) == untrue
}

test "an entry goes at the end of its machine's history, and belongs to its dealership" {
  change = renumbered("O1", "O2")
  (entry, elsewhere) = (entry_by("ann", change), each(-1, 2))
  expect correcting_oven([(elsewhere, entry)]) == unrecorded
  expect correcting_oven([(0, entry), (elsewhere, entry)]) == misplaced
  expect correcting_oven([(0, entry_by("ann", change, owner: "harbor"))]) == misplaced
}

test "the history has as many new entries as there were changes" {
  entry = entry_by("ann", renumbered("O1", "O2"))
  expect correcting_oven([(0, entry), (1, entry)]) == miscounted

  entries = each(1..=3)
  broken = broken_rule("ed", :technician, db => {
    for id in ["first", "second"] { db.faults.put(("oven", id), leak()) }
    for at in 0..entries {
      db.history.put(("oven", at), entry_by("ed", :fault(none, read_for_rules(leak()))))
    }
  })

  expect if entries == 2 { broken is none } else { broken == miscounted }
}

test "an entry has the time of its change" {
  entry = HistoryEntry {
    ..entry_by("ann", renumbered("O1", "O2")),
    at: Moment.epoch() + each(-1s, 1s),
  }

  expect correcting_oven([(0, entry)]) == "an entry has the time of its change"
}

test "the history is only added to, in one's own name" (role: Role) {
  (by_ann, by_bo) =
    (entry_by("ann", renumbered("W0", "W1")), entry_by("bo", renumbered("W0", "W1")))
  expect broken_rule("ann", role, db => db.history.remove(("washer", 0))) == rewritten
  expect broken_rule("bo", role, db => db.history.put(("washer", 0), by_bo)) == rewritten
  expect broken_rule("bo", role, db => db.history.put(("washer", 1), by_ann)) == rewritten
}

// ## Moves

const unpaired = "a move never loses or doubles a fault"
const misnamed = "a move names the other machine as it is, and for its own dealership"

fn naming(id: Str, serial: Str, owner: Str = "north") -> Private<OtherMachine>? {
  Private(owner, OtherMachine { id, product: "Machine", serial, customer: "Cy" })
}

// Ed takes the leak from the washer, and writes that in its history.
fn take_leak(edit db: State, other_machine: Private<OtherMachine>? = naming("oven", "O1")) {
  fault = read_for_rules(leak()) else panic("it's there")
  db.faults.remove(("washer", "leak"))
  entry = entry_by("ed", :moved_out("leak", fault))
  db.history.put(("washer", 1), HistoryEntry { ..entry, other_machine })
}

// Ed gives a machine a fault, and writes that it came from the washer.
fn give(edit db: State, machine_id: Text, row: Private<Fault> = leak()) {
  fault = read_for_rules(row) else panic("it's there")
  db.faults.put((machine_id, "leak"), row)
  entry = entry_by("ed", :moved_in("leak", fault))
  db.history.put((machine_id, 0), HistoryEntry { ..entry, other_machine: naming("washer", "W1") })
}

fn moving(make_edit: fn(edit State)) -> Text? { broken_rule("ed", :technician, make_edit) }

test "a move never loses or doubles a fault, or changes its stays" {
  expect moving(db => {
    take_leak(edit db)
    give(edit db, "oven")
  }) is none

  expect moving(db => take_leak(edit db)) == unpaired
  expect moving(db => give(edit db, "oven")) == unpaired
  expect moving(db => {
    take_leak(edit db)
    give(edit db, "oven", row: leak(left_on: "2026-06-09"))
  }) == unpaired

  // It reaches two machines.
  var before = sample_state()
  before.sales.insert("spare", sold("S1"))
  var after = copy before, tx = saved_state.fake_tx("ed", Moment.epoch(), Role.technician.rank())
  take_leak(edit after)
  for machine_id in ["oven", "spare"] { give(edit after, machine_id) }
  saved_state.run_rules(before, after, edit tx)
  expect tx.broken_rule.map(rule => "{rule.text()}") == unpaired
}

test "the history can't tell of a move that left the fault behind, or that never arrived" {
  is_left_behind = each(false, true)
  broken = moving(db => {
    take_leak(edit db)
    give(edit db, "oven")
    if is_left_behind {
      db.faults.put(("washer", "leak"), leak())
    } else {
      db.faults.remove(("oven", "leak"))
    }
  })

  expect broken == untrue
}

test "a move names the other machine as it is, and for its own dealership" {
  mistakes: List<(Private<OtherMachine>?, Text)> = [
    (naming("oven", "O2"), misnamed),
    (naming("oven", "O1", owner: "harbor"), misnamed),
    (naming("dryer", "D1"), unpaired),
    (none, unpaired),
  ]
  for (other, rule) in mistakes {
    broken = moving(db => {
      take_leak(edit db, other_machine: other)
      give(edit db, "oven")
    })

    expect broken == rule
  }

  entry = entry_by("ann", renumbered("O1", "O2"))
  expect correcting_oven([(0, HistoryEntry { ..entry, other_machine: naming("washer", "W1") })])
    == unpaired
}
