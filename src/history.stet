// Changing a sale or a fault, and writing that in its machine's history.
import server/backend { Tx }
import server/private_rows { Private }
import ./machine { Machine }
import ./records { Change, Fault, Sale }
import ./state { HistoryEntry, State, inside, is_real, is_written }

// The change has been made, and the machine's history has gained just one entry, which holds it.
spec fn is_made_and_written(
  before: State,
  after: State,
  machine_id: Str,
  stored: Private<Change>,
) -> Bool {
  change = inside(stored) else return false
  number = before.history.count_in(:under(machine_id))
  is_real(before, after, machine_id, change)
    and is_written(before, after, machine_id, change)
    and after.history.count_in(:under(machine_id)) == number + 1
    and after.history.differs_only_at(before.history, (machine_id, number))
    and after.history.row((machine_id, number))?.change == stored
}

pub fn add_sale(edit db: State, tx: Tx, dealership_id: Str, id: Str, sale: Sale) {
  claim is_made_and_written(old db, db, id, Private(dealership_id, Change.sale(none, sale)))

  db.sales.insert(id, Private(dealership_id, sale))
  add_entry(edit db, tx, id, Private(dealership_id, Change.sale(none, sale)))
}

// `after` is none for a sale that's being removed. `found` can't be out of date, since the history
// takes what was there before from it.
pub fn change_sale(edit db: State, tx: Tx, found: Machine, after: Sale?) {
  proved require inside(db.sales.row(found.id)) == found.sale
  claim if after != found.sale {
    is_made_and_written(
      old db,
      db,
      found.id,
      Private(found.dealership_id, Change.sale(found.sale, after)),
    )
  }

  if after == found.sale { return }
  match after {
    some(sale) => db.sales.put(found.id, Private(found.dealership_id, sale))
    none => db.sales.remove(found.id)
  }

  add_entry(edit db, tx, found.id, Private(found.dealership_id, Change.sale(found.sale, after)))

  // The proof is slow without this.
  prove is_written(old db, db, found.id, :sale(found.sale, after))
}

// The same for a fault, which may also be a new one.
pub fn change_fault(edit db: State, tx: Tx, found: Machine, id: Str, after: Fault?) {
  proved require inside(db.faults.row((found.id, id))) == found.fault(id)
  spec saved = inside((old db).faults.row((found.id, id)))
  claim inside(db.faults.row((found.id, id))) == after
  claim if after == saved {
    identical(db, old db)
  } else {
    is_made_and_written(
      old db,
      db,
      found.id,
      Private(found.dealership_id, Change.fault(saved, after)),
    ) and db.faults.differs_only_at((old db).faults, (found.id, id))
  }

  before = found.fault(id)
  if after == before { return }
  match after {
    some(fault) => db.faults.put((found.id, id), Private(found.dealership_id, fault))
    none => db.faults.remove((found.id, id))
  }

  add_entry(edit db, tx, found.id, Private(found.dealership_id, Change.fault(before, after)))
}

fn add_entry(edit db: State, tx: Tx, machine_id: Str, take change: Private<Change>) {
  claim inside(change) is some(written) and is_written(old db, db, machine_id, written)

  number = db.history.count_under(machine_id)
  db.history.insert((machine_id, number), HistoryEntry {
    author_id: tx.user_id,
    at: tx.now,
    change,
  })
}
