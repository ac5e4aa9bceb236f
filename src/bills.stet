// Closing a fault with a bill, and reopening it with a credit note.
import calls { Seen }
import server/backend { ServerZone, Tx, User }
import ./access
import ./calendar
import ./coverage { Payer, Verdict }
import ./dealerships
import ./documents { Charge, Cost, Costs, Document, Kind, Line, Reason, Repair }
import ./faults
import ./history
import ./machine { Both, Machine }
import ./records { Fault }
import ./state { State }

// What a technician goes by in closing a fault. The count of its documents tells a fault that has
// since been closed and reopened from the one that they saw.
pub data Quote { fault: Fault, payers: Both<Payer>, document_count: Int }

// Returns the bill's number.
// allow(mass-assignment): what was seen is only compared.
export mutation close(
  user: User,
  edit db: State,
  edit tx: Tx,
  zone: ServerZone,
  machine_id: Text,
  id: Text,
  seen: Seen<Quote>,
  costs: Costs,
) -> Int {
  found = access.machine_to(:bill, db, user, machine_id, tx.now, zone)
  fault = faults.unclosed_fault(db, found, id)
  if fault.has_open_stay() {
    fail calls.invalid("The machine is still in the workshop for this fault. Hand it back first.")
  }

  verdicts = found.judge(fault)
  seen.check_unchanged(Quote {
    fault,
    payers: Both { parts: verdicts.parts.payer, labor: verdicts.labor.payer },
    document_count: db.document_count((machine_id, id)),
  })

  repair = Repair {
    machine_id,
    fault_id: id,
    dealership: dealerships.name_of(db, found.dealership_id),
    customer: found.sale.customer,
    product: found.sale.product,
    serial: found.sale.serial,
    description: fault.description,
    reported_on: fault.reported_on,
    parts: charge(costs.parts, verdicts.parts),
    labor: charge(costs.labor, verdicts.labor),
  }

  issue_next(edit db, tx, zone, found, :bill, repair)
}

// `seen` is the number of the bill that the technician saw. Returns the credit note's.
export mutation reopen(
  user: User,
  edit db: State,
  edit tx: Tx,
  zone: ServerZone,
  machine_id: Text,
  id: Text,
  seen: Seen<Int?>,
  reason: Reason,
) -> Int {
  found = access.machine_to(:bill, db, user, machine_id, tx.now, zone)
  bill = access.standing_bill(db, access.viewer_for(db, user), (machine_id, id))
    else fail calls.invalid("This fault isn't closed. It may have been reopened already.")
  seen.check_unchanged(bill.number)
  issue_next(edit db, tx, zone, found, :credit_note(bill.number, reason), bill.repair)
}

pub data DocumentDetails { document: Document, line: Line }

export query get(user: User, db: State, dealership_id: Text, number: Int) -> DocumentDetails {
  document = access.visible_document(db, access.viewer_for(db, user), (dealership_id, number))
  DocumentDetails { document, line: document.line() }
}

fn charge(cost: Cost, verdict: Verdict) -> Charge {
  Verdict { payer, coverage } = verdict
  Charge { cost, payer, ends_on: if coverage.months > 0 { coverage.ends_on } else { none } }
}

fn issue_next(
  edit db: State,
  tx: Tx,
  zone: ServerZone,
  found: Machine,
  kind: Kind,
  repair: Repair,
) -> Int {
  (dealership_id, issued_on) = (found.dealership_id, calendar.today(tx.now, zone))
  number = db.documents.count_under(dealership_id) + 1
  history.issue(edit db, tx, Document { dealership_id, number, issued_on, kind, repair })
  number
}
