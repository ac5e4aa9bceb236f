// Whether a bill is marked as out of date, on its own screen and on its statement.
import ./access { Viewer }
import ./coverage { Verdict }
import ./documents { Billing, Document }
import ./machine { Both, Machine }
import ./state { State, inside }

pub fn is_out_of_date(db: State, viewer: Viewer, document: Document) -> Bool {
  claim is_right_mark(result, db, document)

  if db.closed.get(document.fault_key()) != document.key() { return false }
  found = access.billed_machine(db, viewer, document)
  fault = found.fault(document.repair.fault_id) else panic("a closed fault is never removed")
  documents.billing(document, found.judge(fault)) is :out_of_date
}

// ## What the claims mean by a right answer

// A document is marked just if its fault is closed with it, and has the mark "Bill out of date".
pub spec fn is_right_mark(is_marked: Bool, db: State, document: Document) -> Bool {
  if db.closed.row(document.fault_key()) != document.key() { return not is_marked }
  inside(db.faults.row(document.fault_key())) is some(fault) and any found: Machine {
    found.id == document.repair.machine_id
      and access.is_as_saved(found, db)
      and any verdicts: Both<Verdict> {
        found.has_verdicts(verdicts, fault.reported_on)
          and is_marked == Billing.out_of_date.is_right_for(
            document, verdicts.parts.payer, verdicts.labor.payer,
          )
      }
  }
}
