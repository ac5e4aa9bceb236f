// Loads the bills and credit notes that a viewer may see.
part of access

// Another dealership's document is refused in the same words as one that doesn't exist.
const no_such_document = "That bill or credit note isn't on your list."

pub fn visible_document(db: State, viewer: Viewer, key: (Text, Int)) -> Document {
  stored = db.documents.get(key) else fail calls.not_found(no_such_document)
  open(viewer, stored) else fail calls.not_found(no_such_document)
}

pub fn documents_of(db: State, viewer: Viewer, found: Machine) -> List<Document> {
  db.documents
    .all_with_key(it => it.machine, found.id)
    .keys()
    .map(key => known_document(db, viewer, key))
}

pub fn documents_in(
  db: State,
  viewer: Viewer,
  dealership_id: Text,
  month: YearMonth,
) -> List<Document> {
  claim if succeeds { are_all_documents_in(result, db, dealership_id, month) }

  if not viewer.sees_dealership(dealership_id) or not db.dealerships.has(dealership_id) {
    fail calls.not_found("That statement isn't on your list.")
  }

  keys = db.documents.all_with_key(it => it.statement, (dealership_id, month)).keys()
  prove every key: (Text, Int) {
    keys.has(key) == is_in_month(db.documents.row(key), dealership_id, month)
  }

  keys.map(key => known_document(db, viewer, key))
}

// Whoever may see a document may see the machine that it was issued for.
pub fn billed_machine(db: State, viewer: Viewer, document: Document) -> Machine {
  claim result.id == document.repair.machine_id and is_as_saved(result, db)

  find_machine(db, viewer, document.repair.machine_id)
    else panic("a billed machine stays with its dealership")
}

// The bill that one of the machine's faults is closed with, or none if it isn't closed.
pub fn standing_bill(db: State, viewer: Viewer, found: Machine, fault_id: Text) -> Document? {
  claim result == db.bill_for((found.id, fault_id))

  key = try db.closed.get((found.id, fault_id))
  bill = known_document(db, viewer, key)
  if bill.key() != key or key.0 != found.dealership_id or bill.fault_key() != (found.id, fault_id) {
    panic("a fault is closed with its own bill")
  }

  bill
}

// For a key that was found through a machine or a dealership that the viewer sees. It panics if
// they may not see the document.
fn known_document(db: State, viewer: Viewer, key: (Text, Int)) -> Document {
  claim inside(db.documents.row(key)) == result

  stored = db.documents.get(key) else panic("a document never disappears")
  open(viewer, stored) else panic("a document belongs to its machine's dealership")
}

// ## What the claims mean by a right answer

spec fn is_in_month(row: Private<Document>?, dealership_id: Str, month: YearMonth) -> Bool {
  row?.owner == dealership_id
    and inside(row) is some(document)
    and (document.issued_on.year, document.issued_on.month) == (month.year, month.month)
}

// These are the dealership's documents that are dated in the month, with none added or left out.
pub spec fn are_all_documents_in(
  found: [Document],
  db: State,
  dealership_id: Text,
  month: YearMonth,
) -> Bool {
  has_each = every key: (Text, Int) {
    if is_in_month(db.documents.row(key), dealership_id, month) {
      any document in found { inside(db.documents.row(key)) == document }
    }
  }

  has_no_other = every document in found {
    any key: (Text, Int) {
      is_in_month(db.documents.row(key), dealership_id, month)
        and inside(db.documents.row(key)) == document
    }
  }

  has_each
    and has_no_other
    and found.size == db.documents.rows_with(it => it.statement, (dealership_id, month)).size()
}
