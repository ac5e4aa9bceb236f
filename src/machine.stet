// A machine with all of its faults, and what follows from them.
import time { Date }
import ./coverage { Coverage, Standing, Verdict }
import ./records { Fault, Sale, Stay }

pub data SavedFault { key id: Text, fault: Fault }

pub data Machine { id: Text, dealership_id: Text, sale: Sale, faults: List<SavedFault> }

// Parts and labor have separate warranties, so most answers come in pairs.
pub data Both<T: Owned> { parts: T, labor: T }

pub fn Machine.fault(self, id: Str) -> Fault? {
  @faults.first_where(saved => saved.id == id)?.fault
}

pub fn Machine.stays(self) -> List<Stay> { @faults.flat_map(saved => saved.fault.stays) }

pub fn Machine.coverage_on(self, today: Date) -> Both<Coverage> {
  stays = @stays()
  Both {
    parts: coverage.as_of(today, @sale.sold_on, @sale.parts_months, stays),
    labor: coverage.as_of(today, @sale.sold_on, @sale.labor_months, stays),
  }
}

pub fn Machine.standing_on(self, today: Date) -> Both<Standing> {
  Both { parts, labor } = @coverage_on(today)
  Both { parts: parts.standing(today), labor: labor.standing(today) }
}

pub fn Machine.judge(self, fault: Fault) -> Both<Verdict> {
  stays = @stays()
  Both {
    parts: coverage.judge(fault.reported_on, @sale.sold_on, @sale.parts_months, stays),
    labor: coverage.judge(fault.reported_on, @sale.sold_on, @sale.labor_months, stays),
  }
}

// This is none if the machine is with its customer.
pub fn Machine.in_workshop_since(self) -> Date? {
  @stays().filter(stay => stay.left_on is none).map(stay => stay.arrived_on).min()
}
