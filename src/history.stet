// Changing a sale or a fault, and writing that in its machine's history.
import server/backend { ServerZone, Tx, User }
import server/private_rows { Private }
import ./coverage { Payer }
import ./documents { Document }
import ./machine { Machine }
import ./records { Change, Fault, OtherMachine, Sale }
import ./roles { Role }
import ./state { HistoryEntry, State, inside, is_real, is_written }

pub fn add_sale(edit db: State, tx: Tx, dealership_id: Str, id: Str, sale: Sale) {
  spec change = Change.sale(none, sale)
  claim is_real(old db, db, id, change) and is_appended(old db, db, id, dealership_id, change)

  db.insert_sale(id, Private(dealership_id, sale))
  add_entry(edit db, tx, id, dealership_id, :sale(none, sale))
}

// `after` is none for a sale that's being removed. `found` can't be out of date, since the history
// takes what was there before from it.
pub fn change_sale(
  edit db: State,
  user: User,
  tx: Tx,
  zone: ServerZone,
  found: Machine,
  after: Sale?,
) {
  proved require user.role == Role.admin.rank() or db.is_in_time_to_correct(found.id, tx.now, zone)
  proved require inside(db.sales.row(found.id)) == found.sale
  spec change = Change.sale(found.sale, after)
  claim if after != found.sale { is_real(old db, db, found.id, change) }
  claim if after != found.sale {
    is_appended(old db, db, found.id, found.dealership_id, change)
      and only_new_entry(old db, db, found.id) is some(entry)
      and (entry.author_id, entry.at) == (tx.user_id, tx.now)
  }

  if after == found.sale { return }
  db.replace_sale(user, tx, zone, found.id, after.map(sale => Private(found.dealership_id, sale)))
  add_entry(edit db, tx, found.id, found.dealership_id, :sale(found.sale, after))
}

// The same for a fault, which may also be a new one.
pub fn change_fault(edit db: State, tx: Tx, found: Machine, id: Str, after: Fault?) {
  spec was = found.fault(id)
  proved require inside(db.faults.row((found.id, id))) == was
  claim inside(db.faults.row((found.id, id))) == after
  claim if after == was {
    identical(db, old db)
  } else {
    is_real(old db, db, found.id, :fault(was, after))
      and is_appended(old db, db, found.id, found.dealership_id, :fault(was, after))
      and db.faults.differs_only_at((old db).faults, (found.id, id))
      and db.history.row((found.id, (old db).history.count_in(:under(found.id))))?.other_machine
        is none
  }

  before = found.fault(id)
  if after == before { return }
  match after {
    some(fault) => db.faults.put((found.id, id), Private(found.dealership_id, fault))
    none => db.faults.remove((found.id, id))
  }

  add_entry(edit db, tx, found.id, found.dealership_id, :fault(before, after))
}

// The fault keeps its id, and from now on belongs to the dealership that sold `target`.
pub fn move_fault(edit db: State, tx: Tx, source: Machine, target: Machine, id: Str, fault: Fault) {
  db.faults.remove((source.id, id))
  db.faults.insert((target.id, id), Private(target.dealership_id, fault))
  add_entry(
    edit db,
    tx,
    source.id,
    source.dealership_id,
    :moved_out(id, fault),
    other_machine: named(target),
  )
  add_entry(
    edit db,
    tx,
    target.id,
    target.dealership_id,
    :moved_in(id, fault),
    other_machine: named(source),
  )
}

fn named(found: Machine) -> Private<OtherMachine> {
  claim result.owner == found.dealership_id
    and inside(some(result)) is some(other)
    and (other.id, other.product) == (found.id, found.sale.product)
    and (other.serial, other.customer) == (found.sale.serial, found.sale.customer)

  Sale { product, serial, customer, .. } = found.sale
  Private(found.dealership_id, OtherMachine { id: found.id, product, serial, customer })
}

// Closes a fault with a bill, or reopens it with a credit note.
pub fn issue(edit db: State, tx: Tx, document: Document) {
  spec machine_id = document.repair.machine_id
  spec change = Change.issued(document)
  claim is_real(old db, db, machine_id, change)
  claim is_appended(old db, db, machine_id, document.dealership_id, change)
  claim db.documents.differs_only_at((old db).documents, document.key())
  claim db.documents.count_in(:under(document.dealership_id))
    == (old db).documents.count_in(:under(document.dealership_id)) + 1
  claim every key: (Text, Text) {
    every payer: Payer {
      db.total_charged(key, payer) - (old db).total_charged(key, payer)
        == (if key == document.fault_key() {
          document.signed(document.repair.cents_for(payer))
        } else {
          0
        })
    }
  }

  db.documents.insert(document.key(), Private(document.dealership_id, document))
  match document.kind {
    :bill => db.closed.put(document.fault_key(), document.key())
    :credit_note(_, _) => db.closed.remove(document.fault_key())
  }

  add_entry(edit db, tx, document.repair.machine_id, document.dealership_id, :issued(document))
}

fn add_entry(
  edit db: State,
  tx: Tx,
  machine_id: Str,
  owner: Str,
  change: Change,
  other_machine: Private<OtherMachine>? = none,
) {
  claim is_appended(old db, db, machine_id, owner, change)
  claim db.history.row((machine_id, (old db).history.count_in(:under(machine_id)))) is some(entry)
    and inside(entry.change) == change
    and identical(entry.other_machine, other_machine)
    and (entry.author_id, entry.at) == (tx.user_id, tx.now)
  claim (old db).history.row((machine_id, (old db).history.count_in(:under(machine_id)))) is none
  claim every other_id: Text {
    other_id == machine_id
      or db.history.count_in(:under(other_id)) == (old db).history.count_in(:under(other_id))
  }

  number = db.history.count_under(machine_id)
  db.history.insert((machine_id, number), HistoryEntry {
    author_id: tx.user_id,
    at: tx.now,
    change: Private(owner, change),
    other_machine,
  })
}

// ## What the claims mean by a right answer

// The entry that the machine's history has gained, or none unless it has gained just one.
pub spec fn only_new_entry(before: State, after: State, machine_id: Str) -> HistoryEntry? {
  number = before.history.count_in(:under(machine_id))
  if after.history.count_in(:under(machine_id)) != number + 1 { return none }
  after.history.row((machine_id, number))
}

// That entry holds the change, and no other machine's history has changed.
spec fn is_appended(
  before: State,
  after: State,
  machine_id: Str,
  owner: Str,
  change: Change,
) -> Bool {
  number = before.history.count_in(:under(machine_id))
  only_new_entry(before, after, machine_id)?.change.owner == owner
    and is_written(before, after, machine_id, change)
    and after.history.differs_only_at(before.history, (machine_id, number))
}

// Only this machine's faults have changed, and each that has is in its history. Each new entry is
// one of those changes. A loop that calls `change_fault` needs this as its invariant.
pub spec fn records_just_faults_of(found: Machine, before: State, after: State) -> Bool {
  first = before.history.count_in(:under(found.id))
  end = after.history.count_in(:under(found.id))
  has_each_change = every key: (Text, Text) {
    (was, now) = (before.faults.row(key), after.faults.row(key))
    now == was
      or (key.0 == found.id
        and is_written(before, after, found.id, :fault(inside(was), inside(now))))
  }

  has_no_other = every key: (Text, Int) {
    after.history.row(key) == before.history.row(key)
      or (key.0 == found.id
        and first <= key.1 < end
        and after.history.row(key) is some(entry)
        and entry.change.owner == found.dealership_id
        and entry.other_machine is none
        and inside(entry.change) is some(change)
        and change is :fault(_, _)
        and is_real(before, after, found.id, change))
  }

  first <= end and has_each_change and has_no_other
}
