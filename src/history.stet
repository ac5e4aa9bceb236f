// Changing a sale or a fault, and writing that in its machine's history.
import server/backend { Tx }
import server/private_rows { Private }
import ./machine { Machine }
import ./records { Change, Fault, Sale }
import ./state { HistoryEntry, State }

pub fn add_sale(edit db: State, tx: Tx, dealership_id: Str, id: Str, sale: Sale) {
  db.sales.insert(id, Private(dealership_id, sale))
  add_entry(edit db, tx, id, Private(dealership_id, Change.sale(none, sale)))
}

// `after` is none for a sale that's being removed.
pub fn change_sale(edit db: State, tx: Tx, found: Machine, after: Sale?) {
  if after == found.sale { return }
  match after {
    some(sale) => db.sales.put(found.id, Private(found.dealership_id, sale))
    none => db.sales.remove(found.id)
  }

  add_entry(edit db, tx, found.id, Private(found.dealership_id, Change.sale(found.sale, after)))
}

// `after` is none for a fault that's being removed.
pub fn change_fault(edit db: State, tx: Tx, found: Machine, id: Str, after: Fault?) {
  before = found.fault(id)
  if after == before { return }
  match after {
    some(fault) => db.faults.put((found.id, id), Private(found.dealership_id, fault))
    none => db.faults.remove((found.id, id))
  }

  add_entry(edit db, tx, found.id, Private(found.dealership_id, Change.fault(before, after)))
}

fn add_entry(edit db: State, tx: Tx, machine_id: Str, take change: Private<Change>) {
  number = db.history.count_under(machine_id)
  db.history.insert((machine_id, number), HistoryEntry {
    author_id: tx.user_id,
    at: tx.now,
    change,
  })
}
