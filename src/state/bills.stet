// Bills, credit notes and closed faults: their rules, and how they're found.
part of state

fn keep_bill_rules(before: State, after: State, edit tx: saved_state.Tx) {
  State { sales, faults, documents, closed, .. } = after
  is_technician = is_by_technician(tx)

  technicians_bill = documents.all_changes(before.documents, (_, _, _) => is_technician)
    and closed.all_changes(before.closed, (_, _, _) => is_technician)
  kept_billers = tx.keeps_rule("only technicians close and reopen faults", technicians_bill)
  proved require kept_billers

  are_final = documents.all_old_rows(before.documents, _ => false)
  kept_documents = tx.keeps_rule("a document never changes or disappears", are_final)
  proved require kept_documents

  are_numbered = documents.all_changes(before.documents, ((owner, number), _, row) => {
    document = read_for_rules(row) else return false
    before.documents.count_under(owner) < number <= documents.count_under(owner)
      and document.key() == (owner, number)
      and row?.owner == owner
      and sales.get(document.repair.machine_id)?.owner == owner
  })

  kept_numbers =
    tx.keeps_rule("a document has the next number of its machine's dealership", are_numbered)
  proved require kept_numbers

  are_due = documents.all_changes(before.documents, (_, _, row) => {
    read_for_rules(row) is some(document) and closes_or_reopens(before, after, document)
  })

  kept_charges = tx.keeps_rule("a bill closes its fault, and a credit note reverses that", are_due)
  proved require kept_charges

  one_each = closed.all_changes(before.closed, (key, _, _) => {
    after.document_count(key.1) == before.document_count(key.1) + 1
  })

  tx.guard_rule("closing or reopening a fault issues just one document", one_each)

  none_closed = faults.all_changes(
    before.faults,
    (key, _, _) => not before.closed.has(key) and not closed.has(key),
  )
  tx.guard_rule("a closed fault is never changed or removed", none_closed)

  // These two are about every row, so they're proved and never run. Each is assumed before a change
  // and proved after it, and `starts_out_right` is the first step. The `if` leaves out the tests
  // that break a rule on purpose, as `keeps_rule` does by itself. No mutation can skip its proof,
  // as package.stet says.
  if not tx.skips_proof {
    proved require if before.charges_each_fault_once() { after.charges_each_fault_once() }
    proved require if before.has_only_finished_faults_closed() {
      none_closed and after.has_only_finished_faults_closed()
    }
  }
}

fn keep_bill_invariants(before: State, after: State, edit checks: saved_state.Checks) {
  State { faults, closed, .. } = after

  are_finished = closed.all_changes(before.closed, (key, _, bill) => {
    bill is none or (read_for_rules(faults.get(key)) is some(fault) and not fault.has_open_stay())
  })

  kept_finished = checks.keeps_rule("a closed fault exists, and has no open stay", are_finished)
  proved require kept_finished
}

fn closes_or_reopens(before: State, after: State, document: Document) -> Bool {
  (was, now) = (before.closed.get(document.fault_key()), after.closed.get(document.fault_key()))
  match document.kind {
    :bill => was is none and now == document.key()
    :credit_note(bill_number, _) => {
      bill_key = (copy document.dealership_id, bill_number)
      was == bill_key
        and now is none
        and read_for_rules(before.documents.get(bill_key))?.repair == document.repair
    }
  }
}

// ## Finding them

pub data DocumentIndexes {
  machine: store.Index<Text>,
  fault: store.Index<Text>,
  statement: store.Index<(Text, YearMonth)>,
  reversed_bill: store.Index<(Text, Int)>,
}

pub DocumentIndexes is store.Indexes<(Text, Int), Private<Document>> {
  fn add_keys(edit self, key: (Text, Int), stored: Private<Document>) {
    document = stored.read_for_index(@fault)
    @machine.add(document.repair.machine_id)
    @fault.add(document.repair.fault_id)
    @statement.add((stored.owner, document.issued_on.year_month()))
    if document.kind is :credit_note(bill_number, _) { @reversed_bill.add((key.0, bill_number)) }
  }
}

// This stays true after the bill is reversed, or its fault removed.
pub fn State.is_billed(self, machine_id: Str) -> Bool {
  @documents.count_by(it => it.machine, machine_id) > 0
}

// How many bills and credit notes a fault has had on any machine. It keeps its id when it's moved.
pub fn State.document_count(self, fault_id: Text) -> Int {
  claim @is_document_count(result, fault_id)

  @documents.count_by(it => it.fault, fault_id)
}

// ## What the claims mean by rightly billed

// The bill that a fault is closed with.
pub spec fn State.bill_for(self, fault_key: (Text, Text)) -> Document? {
  inside(@documents.row(try @closed.row(fault_key)))
}

// The index has each of the fault's documents and no other. The store counts up to 1 << 50 of them.
pub spec fn State.is_document_count(self, count: Int?, fault_id: Text) -> Bool {
  issued = @documents.rows_with(it => it.fault, fault_id)
  count == min(issued.size(), 1 << 50) and every key: (Text, Int) {
    issued.has(key) == (inside(@documents.row(key))?.repair.fault_id == fault_id)
  }
}

// To the cent, a fault's bills less its credit notes come to what its bill charges while it's
// closed, and to nothing otherwise. That holds for each payer.
spec fn State.charges_each_fault_once(self) -> Bool {
  every key: (Text, Text) {
    (@closed.row(key) is none) == (@bill_for(key) is none) and every payer: Payer {
      @total_charged(key, payer)
        == (if @bill_for(key) is some(bill) { bill.repair.cents_for(payer) } else { 0 })
    }
  }
}

pub spec fn State.total_charged(self, fault_key: (Text, Text), payer: Payer) -> Int {
  @documents.sum(row => cents_charged(row, fault_key, payer))
}

spec fn cents_charged(row: Private<Document>, fault_key: (Text, Text), payer: Payer) -> Int {
  document = inside(some(row)) else return 0
  if document.fault_key() == fault_key {
    document.signed(document.repair.cents_for(payer))
  } else {
    0
  }
}

spec fn State.has_only_finished_faults_closed(self) -> Bool {
  every key: (Text, Text) {
    if @closed.row(key) is not none {
      inside(@faults.row(key)) is some(fault)
        and every stay in fault.stays { stay.left_on is not none }
    }
  }
}

// Both are true of a new store, and of any that was saved before there were bills.
pub proof fn starts_out_right(db: State) {
  require identical(db.documents, State {}.documents) and identical(db.closed, State {}.closed)
  claim db.charges_each_fault_once() and db.has_only_finished_faults_closed()
}
