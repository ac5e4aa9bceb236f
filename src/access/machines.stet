// Loads the machines, and the removed sales, that a viewer may see.
part of access

fn find_machine(db: State, viewer: Viewer, id: Str) -> Machine? {
  claim (result is not none) == viewer.sees(db, id)
  claim if result is some(found) { found.id == id and is_as_saved(found, db) }

  stored = try db.sales.get(id)
  sale = try open(viewer, stored)
  var faults = List<SavedFault>()
  for row in db.faults.all().under(id) {
    invariant every saved in faults {
      inside(db.faults.row((id, saved.id))) == saved.fault
        and not _rest.rows_left().has((id, saved.id))
    }

    invariant every fault_id: Text {
      if db.faults.row((id, fault_id)) is not none {
        _rest.rows_left().has((id, fault_id)) or any saved in faults { saved.id == fault_id }
      }
    }

    invariant every at, saved in faults {
      every i in 0..at { faults[i].id != saved.id }
    }

    stored_fault = row.value()
    fault = open(viewer, stored_fault) else panic("a fault belongs to its machine's dealership")
    faults.push(SavedFault { id: row.key().1, fault })
  }

  Machine { id, dealership_id: stored.owner, sale, faults }
}

// Another dealership's machine is refused in the same words as one that doesn't exist.
const no_such_machine = "That machine isn't on your list. It may have been removed."

pub fn visible_machine(db: State, viewer: Viewer, id: Str) -> Machine {
  claim if succeeds { result.id == id and is_as_saved(result, db) }

  find_machine(db, viewer, id) else fail calls.not_found(no_such_machine)
}

pub fn visible_machines(db: State, viewer: Viewer) -> List<Machine> {
  claim every found in result { viewer.sees(db, found.id) and is_as_saved(found, db) }
  claim every id: Text {
    if viewer.sees(db, id) {
      any found in result { found.id == id }
    }
  }

  ids = if viewer.sees_every_dealership() {
    db.sales.all().keys()
  } else {
    db.sales.all_with_key(it => it.dealership, viewer.dealership_id else return []).keys()
  }

  ids.filter_map(id => find_machine(db, viewer, id))
}

pub fn machines_with_serial(db: State, viewer: Viewer, serial: Str) -> List<Machine> {
  ids = db.sales.all_with_key(it => it.serial, records.serial_key(serial)).keys()
  ids.filter_map(id => find_machine(db, viewer, id))
}

// Whoever may see the machine may see these.
pub fn removed_sale_ids(db: State, found: Machine) -> Set<Text> {
  claim every id: Text { result.has(id) == is_removed_sale_of(found, db, id) }

  key = (found.dealership_id, records.serial_key(found.sale.serial))
  entries = db.history.all_with_key(it => it.earlier_serial, key).keys()
  prove every entry: (Text, Int) { entries.has(entry) == had_serial_of(found, db, entry) }
  Set.of(entries.map(entry => entry.0).filter(id => not db.sales.has(id)))
}

// ## What the claims mean by a right answer

// The machine has the sale that's saved under its id, and each of the faults, once.
pub spec fn is_as_saved(found: Machine, db: State) -> Bool {
  sale = db.sales.row(found.id)
  inside(sale) == found.sale
    and sale?.owner == found.dealership_id
    and (every saved in found.faults { inside(db.faults.row((found.id, saved.id))) == saved.fault })
    and (every id: Text {
      if db.faults.row((found.id, id)) is not none {
        any saved in found.faults { saved.id == id }
      }
    })
    and every at, saved in found.faults {
      every i in 0..at { found.faults[i].id != saved.id }
    }
}

// The sale `id` has been removed. It was this machine's dealership's, and had its serial number
// until then, or until a correction.
pub spec fn is_removed_sale_of(found: Machine, db: State, id: Str) -> Bool {
  db.sales.row(id) is none and any number: Int { had_serial_of(found, db, (id, number)) }
}

spec fn had_serial_of(found: Machine, db: State, entry_key: (Text, Int)) -> Bool {
  db.history.row(entry_key) is some(entry)
    and entry.change.owner == found.dealership_id
    and inside(entry.change) is some(:sale(some(was), _))
    and records.serial_key(was.serial) == records.serial_key(found.sale.serial)
}
