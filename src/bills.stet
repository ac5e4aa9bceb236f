// Closing a fault with a bill, reopening it with a credit note, and the screen of either document.
import calls { Seen }
import server/backend { ServerZone, Tx, User }
import ./access
import ./calendar
import ./coverage { Payer, Verdict }
import ./dealerships
import ./documents { Charge, Cost, Costs, Document, Kind, Line, Reason, Repair }
import ./faults
import ./history
import ./machine { Both, Machine }
import ./out_of_date { is_out_of_date, is_right_mark }
import ./records { Fault }
import ./state { State, inside }

// What a technician goes by in closing a fault. The count of its documents tells a fault that has
// since been closed and reopened, on any machine, from the one that they saw.
pub data FaultToClose { fault: Fault, payers: Both<Payer>, document_count: Int? }

// Returns the bill's number.
// allow(mass-assignment): what was seen is only compared.
export mutation close(
  user: User,
  edit db: State,
  edit tx: Tx,
  zone: ServerZone,
  machine_id: Text,
  id: Text,
  seen: Seen<FaultToClose>,
  costs: Costs,
) -> Int {
  // The fault is now closed with a bill of today's, for these costs and the payers that were seen.
  claim if succeeds {
    db.bill_for((machine_id, id)) is some(bill)
      and (bill.number, bill.issued_on) == (result, zone.to_local((old tx).now).date)
      and bill.kind is :bill
      and (bill.repair.parts.cost, bill.repair.labor.cost) == (costs.parts, costs.labor)
      and bill.repair.parts.payer == seen.value.payers.parts
      and bill.repair.labor.payer == seen.value.payers.labor
  }

  claim if succeeds {
    inside((old db).faults.row((machine_id, id))) == seen.value.fault
      and db.bill_for((machine_id, id)) is some(bill)
      and (old db).dealerships.row(bill.dealership_id) == bill.repair.dealership
      and any sold: Machine {
        sold.id == machine_id
          and access.is_as_saved(sold, old db)
          and is_true_to(bill.repair, sold, seen.value.fault)
      }
  }

  // Nothing has been issued for it since it was seen, whichever machines it has been on.
  claim if succeeds { (old db).is_document_count(seen.value.document_count, id) }

  found = access.machine_to(:bill, db, user, machine_id, tx.now, zone)
  fault = faults.unclosed_fault(db, found, id)
  if fault.has_open_stay() {
    fail calls.invalid("The machine is still in the workshop for this fault. Hand it back first.")
  }

  verdicts = found.judge(fault)
  seen.check_unchanged(FaultToClose {
    fault,
    payers: Both { parts: verdicts.parts.payer, labor: verdicts.labor.payer },
    document_count: db.document_count(id),
  })

  repair = Repair {
    machine_id,
    fault_id: id,
    dealership: dealerships.name_of(db, found.dealership_id),
    customer: found.sale.customer,
    product: found.sale.product,
    serial: found.sale.serial,
    description: fault.description,
    reported_on: fault.reported_on,
    parts: charge(costs.parts, verdicts.parts),
    labor: charge(costs.labor, verdicts.labor),
  }

  issue_next(edit db, tx, zone, found, :bill, repair)
}

// `seen` is the number of the bill that the technician saw. Returns the credit note's.
export mutation reopen(
  user: User,
  edit db: State,
  edit tx: Tx,
  zone: ServerZone,
  machine_id: Text,
  id: Text,
  seen: Seen<Int?>,
  reason: Reason,
) -> Int {
  // The bill that was seen is reversed today, for this reason.
  claim if succeeds {
    (old db).bill_for((machine_id, id)) is some(reversed)
      and seen.value == reversed.number
      and db.closed.row((machine_id, id)) is none
      and inside(db.documents.row((reversed.dealership_id, result))) is some(note)
      and note.kind == :credit_note(reversed.number, reason)
      and (note.repair, note.issued_on) == (reversed.repair, zone.to_local((old tx).now).date)
  }

  found = access.machine_to(:bill, db, user, machine_id, tx.now, zone)
  bill = access.standing_bill(db, access.viewer_for(db, user), found, id)
    else fail calls.invalid("This fault isn't closed. It may have been reopened already.")
  seen.check_unchanged(bill.number)
  issue_next(edit db, tx, zone, found, :credit_note(bill.number, reason), bill.repair)
}

// `reversed_by` is a credit note's number.
pub data DocumentDetails { document: Document, line: Line, reversed_by: Int?, is_out_of_date: Bool }

export query get(user: User, db: State, dealership_id: Text, number: Int) -> DocumentDetails {
  spec row = db.documents.row((dealership_id, number))
  claim succeeds == (row is some(stored) and access.may_see_rows_of(user, db, stored.owner))
  claim if succeeds {
    inside(row) == result.document and result.line.is_right_for(result.document)
  }

  claim if succeeds { is_right_mark(result.is_out_of_date, db, result.document) }

  // If a credit note reverses this bill, it's named, and no other document ever is.
  claim if succeeds {
    if result.reversed_by is some(note_number) {
      reverses(db, dealership_id, note_number, number)
    } else {
      every other: Int { not reverses(db, dealership_id, other, number) }
    }
  }

  viewer = access.viewer_for(db, user)
  document = access.visible_document(db, viewer, (dealership_id, number))
  note_keys = db.documents.all_with_key(it => it.reversed_bill, (dealership_id, number)).keys()
  prove every key: (Text, Int) {
    note_keys.has(key) == (key.0 == dealership_id and reverses(db, dealership_id, key.1, number))
  }

  DocumentDetails {
    document,
    line: document.line(),
    reversed_by: note_keys.first()?.1,
    is_out_of_date: is_out_of_date(db, viewer, document),
  }
}

fn charge(cost: Cost, verdict: Verdict) -> Charge {
  Verdict { payer, coverage } = verdict
  Charge { cost, payer, ends_on: if coverage.months > 0 { coverage.ends_on } else { none } }
}

fn issue_next(
  edit db: State,
  tx: Tx,
  zone: ServerZone,
  found: Machine,
  kind: Kind,
  repair: Repair,
) -> Int {
  (dealership_id, issued_on) = (found.dealership_id, calendar.today(tx.now, zone))
  number = db.documents.count_under(dealership_id) + 1
  history.issue(edit db, tx, Document { dealership_id, number, issued_on, kind, repair })
  number
}

// ## What the claims mean by a right answer

spec fn is_true_to(repair: Repair, found: Machine, fault: Fault) -> Bool {
  sale = found.sale
  (repair.customer, repair.product, repair.serial) == (sale.customer, sale.product, sale.serial)
    and (repair.description, repair.reported_on) == (fault.description, fault.reported_on)
    and any verdicts: Both<Verdict> {
      found.has_verdicts(verdicts, fault.reported_on)
        and follows(repair.parts, verdicts.parts)
        and follows(repair.labor, verdicts.labor)
    }
}

spec fn follows(charged: Charge, verdict: Verdict) -> Bool {
  charged.payer == verdict.payer
    and if verdict.coverage.months == 0 {
      charged.ends_on is none
    } else {
      charged.ends_on == verdict.coverage.ends_on
    }
}

spec fn reverses(db: State, dealership_id: Str, note_number: Int, bill_number: Int) -> Bool {
  inside(db.documents.row((dealership_id, note_number)))?.kind is some(:credit_note(reversed, _))
    and reversed == bill_number
}
