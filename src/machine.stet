// A machine with all of its faults, and what follows from them.
import time { Date }
import ./coverage { Coverage, Standing, Verdict }
import ./records { Fault, Sale, Stay }

pub data SavedFault { key id: Text, fault: Fault }

pub data Machine { id: Text, dealership_id: Text, sale: Sale, faults: List<SavedFault> }

// Parts and labor have separate warranties, so most answers come in pairs.
pub data Both<T: Owned> { parts: T, labor: T }

pub fn Machine.fault(self, id: Str) -> Fault? {
  @faults.first_where(saved => saved.id == id)?.fault
}

pub fn Machine.stays(self) -> List<Stay> {
  claim result == @stays_of_every_fault()

  @faults.flat_map(saved => saved.fault.stays)
}

pub fn Machine.coverage_on(self, today: Date) -> Both<Coverage> {
  claim @has_coverage(result, today)

  stays = @stays()
  Both {
    parts: coverage.as_of(today, @sale.sold_on, @sale.parts_months, stays),
    labor: coverage.as_of(today, @sale.sold_on, @sale.labor_months, stays),
  }
}

pub fn Machine.standing_on(self, today: Date) -> Both<Standing> {
  claim @has_standing(result.parts, result.labor, today)

  Both { parts, labor } = @coverage_on(today)
  Both { parts: parts.standing(today), labor: labor.standing(today) }
}

pub fn Machine.judge(self, fault: Fault) -> Both<Verdict> {
  claim @has_verdicts(result, fault.reported_on)

  stays = @stays()
  Both {
    parts: coverage.judge(fault.reported_on, @sale.sold_on, @sale.parts_months, stays),
    labor: coverage.judge(fault.reported_on, @sale.sold_on, @sale.labor_months, stays),
  }
}

pub fn Machine.open_stays(self) -> List<Stay> { @stays().filter(stay => stay.left_on is none) }

// This is none if the machine is with its customer.
pub fn Machine.in_workshop_since(self) -> Date? {
  spec open = @stays_of_every_fault().filter(stay => stay.left_on is none)
  claim (result is none) == open.is_empty()
  claim if result is some(since) {
    (any stay in open { stay.arrived_on == since })
      and every stay in open { since <= stay.arrived_on }
  }

  @open_stays().map(stay => stay.arrived_on).min()
}

// ## What the claims mean by a right answer

pub spec fn Machine.stays_of_every_fault(self) -> [Stay] {
  claim every stay: Stay {
    result.has(stay) == any saved in @faults { saved.fault.stays.has(stay) }
  }

  @faults.flat_map(saved => saved.fault.stays)
}

pub spec fn Machine.has_coverage(self, shown: Both<Coverage>, today: Date) -> Bool {
  (stays, through) = (@stays_of_every_fault(), today.day_number())
  shown.parts.follows_from(@sale.sold_on, @sale.parts_months, stays, through)
    and shown.labor.follows_from(@sale.sold_on, @sale.labor_months, stays, through)
}

pub spec fn Machine.has_standing(self, parts: Standing, labor: Standing, today: Date) -> Bool {
  any both: Both<Coverage> {
    @has_coverage(both, today)
      and parts.sums_up(both.parts, today)
      and labor.sums_up(both.labor, today)
  }
}

pub spec fn Machine.has_verdicts(self, shown: Both<Verdict>, reported_on: Date) -> Bool {
  stays = @stays_of_every_fault()
  shown.parts.follows_from(reported_on, @sale.sold_on, @sale.parts_months, stays)
    and shown.labor.follows_from(reported_on, @sale.sold_on, @sale.labor_months, stays)
}
