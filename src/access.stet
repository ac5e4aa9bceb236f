// Who may see and do what. Queries and mutations get their rows from these functions, and don't
// test the user themselves.
import calls
import time { Date, YearMonth }
import server/backend { ServerZone, User }
import server/private_rows { Private }
import ./dealerships { Dealership }
import ./documents { Document }
import ./machine { Machine, SavedFault }
import ./records
import ./roles { Role }
import ./state { State, inside }

// A user who has been given a role. Only `viewer_for` can make one.
pub check Viewer { role: Role, dealership_id: Text? }

pub fn viewer_for(db: State, user: User) -> Viewer {
  claim fails == (roles.with_rank(user.role) is :waiting)
  claim if succeeds {
    result.role.rank() == user.role and result.dealership_id == db.dealers.row(user.id)
  }

  role = roles.with_rank(user.role)
  if role is :waiting {
    fail calls.forbidden("You've joined. Now ask an admin to give you a role.")
  }

  Viewer { role, dealership_id: db.dealers.get(user.id) }
}

// ## Seeing

// The machine exists, and the user is at the repair desk or works for the dealership that sold it.
pub spec fn may_see(user: User, db: State, machine_id: Str) -> Bool {
  role_sees(roles.with_rank(user.role), db.dealers.row(user.id), db, machine_id)
}

// The user is at the repair desk, or works for this dealership.
pub spec fn may_see_rows_of(user: User, db: State, owner: Str) -> Bool {
  role = roles.with_rank(user.role)
  role is :technician | :admin or (role is :dealer and db.dealers.row(user.id) == owner)
}

spec fn role_sees(role: Role, dealership_id: Text?, db: State, machine_id: Str) -> Bool {
  db.sales.row(machine_id) is some(sale)
    and (role is :technician | :admin or (role is :dealer and dealership_id == sale.owner))
}

pub spec fn Viewer.sees(self, db: State, machine_id: Str) -> Bool {
  role_sees(@role, @dealership_id, db, machine_id)
}

pub spec fn Viewer.sees_rows_of(self, owner: Str) -> Bool {
  @role is :technician | :admin or (@role is :dealer and @dealership_id == owner)
}

pub fn Viewer.sees_every_dealership(self) -> Bool { @role is :technician | :admin }

// This is an export's only way to look inside a private row, as main.stet claims.
pub fn open<T>(viewer: Viewer, stored: Private<T>) -> read T? {
  from stored

  claim (result is not none) == viewer.sees_rows_of(stored.owner)

  is_seller = viewer.role is :dealer and viewer.dealership_id == stored.owner
  if not is_seller and not viewer.sees_every_dealership() { return none }
  stored.read(private_rows.read_as(stored.owner))
}

// The machine has the sale that's saved under its id, and each of the faults, once.
pub spec fn is_as_saved(found: Machine, db: State) -> Bool {
  sale = db.sales.row(found.id)
  inside(sale) == found.sale
    and sale?.owner == found.dealership_id
    and (every saved in found.faults { inside(db.faults.row((found.id, saved.id))) == saved.fault })
    and (every id: Text {
      if db.faults.row((found.id, id)) is not none {
        any saved in found.faults { saved.id == id }
      }
    })
    and every at, saved in found.faults {
      every i in 0..at { found.faults[i].id != saved.id }
    }
}

fn find_machine(db: State, viewer: Viewer, id: Str) -> Machine? {
  claim (result is not none) == viewer.sees(db, id)
  claim if result is some(found) { found.id == id and is_as_saved(found, db) }

  stored = try db.sales.get(id)
  sale = try open(viewer, stored)
  var faults = List<SavedFault>()
  for row in db.faults.all().under(id) {
    invariant every saved in faults {
      inside(db.faults.row((id, saved.id))) == saved.fault
        and not _rest.rows_left().has((id, saved.id))
    }

    invariant every fault_id: Text {
      if db.faults.row((id, fault_id)) is not none {
        _rest.rows_left().has((id, fault_id)) or any saved in faults { saved.id == fault_id }
      }
    }

    invariant every at, saved in faults {
      every i in 0..at { faults[i].id != saved.id }
    }

    stored_fault = row.value()
    fault = open(viewer, stored_fault) else panic("a fault belongs to its machine's dealership")
    faults.push(SavedFault { id: row.key().1, fault })
  }

  Machine { id, dealership_id: stored.owner, sale, faults }
}

// Another dealership's machine is refused in the same words as one that doesn't exist.
const no_such_machine = "That machine isn't on your list. It may have been removed."

pub fn visible_machine(db: State, viewer: Viewer, id: Str) -> Machine {
  claim if succeeds { result.id == id and is_as_saved(result, db) }

  find_machine(db, viewer, id) else fail calls.not_found(no_such_machine)
}

pub fn visible_machines(db: State, viewer: Viewer) -> List<Machine> {
  claim every found in result { viewer.sees(db, found.id) and is_as_saved(found, db) }
  claim every id: Text {
    if viewer.sees(db, id) {
      any found in result { found.id == id }
    }
  }

  ids = if viewer.sees_every_dealership() {
    db.sales.all().keys()
  } else {
    db.sales.all_with_key(it => it.dealership, viewer.dealership_id else return []).keys()
  }

  ids.filter_map(id => find_machine(db, viewer, id))
}

pub fn visible_dealerships(db: State, viewer: Viewer) -> List<Dealership> {
  dealerships.by_name(db)
    .filter(it => viewer.sees_every_dealership() or it.id == viewer.dealership_id)
}

pub fn machines_with_serial(db: State, viewer: Viewer, serial: Str) -> List<Machine> {
  ids = db.sales.all_with_key(it => it.serial, records.serial_key(serial)).keys()
  ids.filter_map(id => find_machine(db, viewer, id))
}

// The sale `id` has been removed. It was this machine's dealership's, and had its serial number
// until then, or until a correction.
pub spec fn is_removed_sale_of(found: Machine, db: State, id: Str) -> Bool {
  db.sales.row(id) is none and any number: Int { had_serial_of(found, db, (id, number)) }
}

spec fn had_serial_of(found: Machine, db: State, entry_key: (Text, Int)) -> Bool {
  db.history.row(entry_key) is some(entry)
    and entry.change.owner == found.dealership_id
    and inside(entry.change) is some(:sale(some(was), _))
    and records.serial_key(was.serial) == records.serial_key(found.sale.serial)
}

// Whoever may see the machine may see these.
pub fn removed_sale_ids(db: State, found: Machine) -> Set<Text> {
  claim every id: Text { result.has(id) == is_removed_sale_of(found, db, id) }

  key = (found.dealership_id, records.serial_key(found.sale.serial))
  entries = db.history.all_with_key(it => it.earlier_serial, key).keys()
  prove every entry: (Text, Int) { entries.has(entry) == had_serial_of(found, db, entry) }
  Set.of(entries.map(entry => entry.0).filter(id => not db.sales.has(id)))
}

// ## Bills and statements

// Another dealership's document is refused in the same words as one that doesn't exist.
const no_such_document = "That bill or credit note isn't on your list."

pub fn visible_document(db: State, viewer: Viewer, key: (Text, Int)) -> Document {
  stored = db.documents.get(key) else fail calls.not_found(no_such_document)
  open(viewer, stored) else fail calls.not_found(no_such_document)
}

pub fn documents_of(db: State, viewer: Viewer, found: Machine) -> List<Document> {
  db.documents.all_with_key(it => it.machine, found.id).keys().map(key => opened(db, viewer, key))
}

spec fn is_in_month(row: Private<Document>?, dealership_id: Str, month: YearMonth) -> Bool {
  row?.owner == dealership_id
    and inside(row) is some(document)
    and (document.issued_on.year, document.issued_on.month) == (month.year, month.month)
}

// These are the dealership's documents that are dated in the month, with none added or left out.
pub spec fn are_all_documents_in(
  found: [Document],
  db: State,
  dealership_id: Text,
  month: YearMonth,
) -> Bool {
  has_each = every key: (Text, Int) {
    if is_in_month(db.documents.row(key), dealership_id, month) {
      any document in found { inside(db.documents.row(key)) == document }
    }
  }

  has_no_other = every document in found {
    any key: (Text, Int) {
      is_in_month(db.documents.row(key), dealership_id, month)
        and inside(db.documents.row(key)) == document
    }
  }

  has_each
    and has_no_other
    and found.size == db.documents.rows_with(it => it.statement, (dealership_id, month)).size()
}

pub fn documents_in(
  db: State,
  viewer: Viewer,
  dealership_id: Text,
  month: YearMonth,
) -> List<Document> {
  claim if succeeds { are_all_documents_in(result, db, dealership_id, month) }

  is_own = viewer.role is :dealer and viewer.dealership_id == dealership_id
  if not (is_own or viewer.sees_every_dealership()) or not db.dealerships.has(dealership_id) {
    fail calls.not_found("That statement isn't on your list.")
  }

  keys = db.documents.all_with_key(it => it.statement, (dealership_id, month)).keys()
  prove every key: (Text, Int) {
    keys.has(key) == is_in_month(db.documents.row(key), dealership_id, month)
  }

  keys.map(key => opened(db, viewer, key))
}

pub fn dealerships_in_overview(db: State, viewer: Viewer) -> List<Dealership> {
  if not viewer.sees_every_dealership() {
    fail calls.forbidden("Only technicians and admins can see what each dealership owes.")
  }

  dealerships.by_name(db)
}

// Whoever may see a document may see the machine that it was issued for.
pub fn billed_machine(db: State, viewer: Viewer, document: Document) -> Machine {
  claim result.id == document.repair.machine_id and is_as_saved(result, db)

  find_machine(db, viewer, document.repair.machine_id)
    else panic("a billed machine stays with its dealership")
}

// The bill that one of the machine's faults is closed with, or none if it isn't closed.
pub fn standing_bill(db: State, viewer: Viewer, found: Machine, fault_id: Text) -> Document? {
  claim result == db.bill_for((found.id, fault_id))

  key = try db.closed.get((found.id, fault_id))
  bill = opened(db, viewer, key)
  if bill.key() != key or key.0 != found.dealership_id or bill.fault_key() != (found.id, fault_id) {
    panic("a fault is closed with its own bill")
  }

  bill
}

// A dealer isn't told, since the fault may have been billed on another dealership's machine.
pub fn document_count(db: State, viewer: Viewer, fault_id: Text) -> Int? {
  if viewer.sees_every_dealership() { db.document_count(fault_id) } else { none }
}

fn opened(db: State, viewer: Viewer, key: (Text, Int)) -> Document {
  claim inside(db.documents.row(key)) == result

  stored = db.documents.get(key) else panic("a document never disappears")
  open(viewer, stored) else panic("a document belongs to its machine's dealership")
}

// ## Doing

pub type Action = correct_sale | remove_sale | repair | bill

// Gives the reason why someone may not do this to a machine that they can see, or none if they may.
// The first row that matches wins.
table refusal(
  action: Action,
  role: Role,
  has_faults: Bool,
  is_settled: Bool,
  is_billed: Bool,
) -> Str? {
  :repair or :bill | :technician | _     | _    | _    => none
  :repair          | _           | _     | _    | _    => "Only technicians can change faults and workshop dates."
  :bill            | _           | _     | _    | _    => "Only technicians can close or reopen a fault."
  :remove_sale     | _           | _     | _    | true => "A machine that has been billed can't be removed."
  :correct_sale    | :dealer     | _     | _    | true => "This machine has been billed, so only an admin can correct its sale."
  _                | :dealer     | _     | true | _    => "The last day for corrections has passed. Ask an admin to change this sale."
  :remove_sale     | _           | true  | _    | _    => "A machine that has faults can't be removed."
  _                | :admin      | _     | _    | _    => none
  _                | :dealer     | false | _    | _    => none
  :correct_sale    | :dealer     | true  | _    | _    => "This machine has a fault, so only an admin can correct its sale."
  _                | _           | _     | _    | _    => "Only its dealer or an admin can change a sale."
}

// The page offers just these.
pub fn allowed_actions(
  db: State,
  viewer: Viewer,
  found: Machine,
  now: Moment,
  zone: ServerZone,
) -> List<Action> {
  (has_faults, is_settled) = (not found.faults.is_empty(), db.is_settled(found.id, now, zone))
  is_billed = db.is_billed(found.id)
  Action.all.filter(
    action => refusal(action, viewer.role, has_faults, is_settled, is_billed) is none
  )
}

// The last day on which they may correct the sale. Only a dealer has one.
pub fn deadline(db: State, viewer: Viewer, found: Machine, zone: ServerZone) -> Date? {
  if viewer.role is not :dealer { return none }
  db.last_day_to_correct(found.id, zone)
}

// Returns the machine if the user may do this to it. Otherwise the page shows why they may not.
pub fn machine_to(
  action: Action,
  db: State,
  user: User,
  id: Str,
  now: Moment,
  zone: ServerZone,
) -> Machine {
  claim if succeeds { result.id == id and is_as_saved(result, db) }

  viewer = viewer_for(db, user)
  found = visible_machine(db, viewer, id)
  (has_faults, is_settled) = (db.faults.count_under(id) > 0, db.is_settled(id, now, zone))
  if refusal(action, viewer.role, has_faults, is_settled, db.is_billed(id)) is some(reason) {
    fail calls.forbidden(reason)
  }

  found
}

pub fn may_register(viewer: Viewer) -> Bool { viewer.role is :dealer }

// The id of the dealership that the user registers sales for.
pub fn seller(db: State, user: User) -> Text {
  viewer = viewer_for(db, user)
  if may_register(viewer) and viewer.dealership_id is some(id) { return id }
  fail calls.forbidden("Only dealers can register a sale.")
}
