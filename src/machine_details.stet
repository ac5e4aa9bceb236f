// All that's shown about one machine.
import time { Date }
import server/backend { Now, ServerZone, User }
import ./access { Action, Viewer }
import ./account
import ./calendar
import ./coverage { Coverage, Standing, Verdict }
import ./dealerships
import ./documents { Billing, Line }
import ./machine { Both, Machine }
import ./records { Change, Fault, OtherMachine, Sale, Stay }
import ./roles
import ./state { State, inside }

pub data JudgedFault {
  key id: Text,
  fault: Fault,
  verdicts: Both<Verdict>,
  billing: Billing,
  bill_number: Int?,  // that of the bill that it's closed with

  // Its bills and credit notes so far, on any machine. A closing sends this back, and is refused if
  // it has grown. It's none for a dealer, who mustn't learn of another dealership's bills.
  document_count: Int?,
}

// Another dealership's machine that has the same serial number. A dealer never sees one.
pub data Double { key id: Text, dealership: Text }

// A move has `other_machine`, unless the user may not see that dealership's sales.
pub data Event {
  key number: Int,
  author: Text,
  at: Moment,
  change: Change,
  other_machine: OtherMachine?,
}

// Its history is newest first, so that begins with the removal.
pub data RemovedSale { key id: Text, history: List<Event> }

pub data MachineDetails {
  id: Text,
  sale: Sale,
  dealership: Text,
  today: Date,
  coverage: Both<Coverage>,
  standing: Both<Standing>,
  in_workshop_since: Date?,
  open_stays: List<Stay>,
  faults: List<JudgedFault>,         // newest first
  documents: List<Line>,             // by number
  history: List<Event>,              // newest first
  removed_sales: List<RemovedSale>,  // the latest removal first
  doubles: List<Double>,
  allowed: List<Action>,
  last_day_to_correct: Date?,
}

export query get(user: User, db: State, now: Now, zone: ServerZone, id: Text) -> MachineDetails {
  claim succeeds == access.may_see(user, db, id)
  claim if succeeds {
    every double in result.doubles { access.may_see(user, db, double.id) }
  }

  claim if succeeds and roles.with_rank(user.role) is :dealer {
    every sale in result.removed_sales { owns_history(db.dealers.row(user.id), db, sale.id) }
  }

  claim if succeeds {
    result.id == id and any found: Machine {
      access.is_as_saved(found, db)
        and result.is_right_about(found)
        and tells_removed_sales(result.removed_sales, db, found)
    }
  }

  claim if succeeds {
    every judged in result.faults { judged.has_right_mark(db, id) }
  }

  claim if succeeds {
    every judged in result.faults {
      judged.has_right_count(db, roles.with_rank(user.role) is not :dealer)
    }
  }

  claim if succeeds { tells_history(result.history, db, id) }
  claim if succeeds {
    names_other_machines(result.history, user, db, id) and every sale in result.removed_sales {
      names_other_machines(sale.history, user, db, sale.id)
    }
  }

  claim if succeeds { result.today == zone.to_local(now).date }
  claim if succeeds and roles.with_rank(user.role) is :dealer {
    result.last_day_to_correct is some(last_day)
      and db.days_registered(id, last_day, zone) == 14
      and every action in [Action.correct_sale, :remove_sale] {
        result.allowed.has(action)
          == (db.is_in_time_to_correct(id, now, zone)
            and result.faults.is_empty()
            and result.documents.is_empty())
      }
  }

  viewer = access.viewer_for(db, user)
  found = access.visible_machine(db, viewer, id)
  today = calendar.today(now, zone)
  others = access.machines_with_serial(db, viewer, found.sale.serial).filter(it => it.id != id)
  MachineDetails {
    id,
    sale: found.sale,
    dealership: dealerships.name_of(db, found.dealership_id),
    today,
    coverage: found.coverage_on(today),
    standing: found.standing_on(today),
    in_workshop_since: found.in_workshop_since(),
    open_stays: found.open_stays(),
    faults: judged_faults(db, viewer, found),
    documents: access.documents_of(db, viewer, found).map(it => it.line()),
    history: events(db, viewer, id),
    removed_sales: removed_sales(db, viewer, found),
    doubles: others.map(it => Double {
      id: it.id,
      dealership: dealerships.name_of(db, it.dealership_id),
    }),
    allowed: access.allowed_actions(db, viewer, found, now, zone),
    last_day_to_correct: access.last_day_to_correct(db, viewer, found, zone),
  }
}

fn judged_faults(db: State, viewer: Viewer, found: Machine) -> List<JudgedFault> {
  claim judges_each_fault(result, found)
  claim every judged in result { judged.has_right_mark(db, found.id) }
  claim every judged in result { judged.has_right_count(db, viewer.sees_every_dealership()) }

  newest_first = found.faults.sorted_by(saved => saved.fault.reported_on).reversed()
  newest_first.map(saved => {
    verdicts = found.judge(saved.fault)
    bill = access.standing_bill(db, viewer, found, saved.id)
    JudgedFault {
      id: saved.id,
      fault: saved.fault,
      verdicts,
      billing: documents.billing(bill, verdicts),
      bill_number: bill?.number,
      document_count: access.document_count(db, viewer, saved.id),
    }
  })
}

fn removed_sales(db: State, viewer: Viewer, found: Machine) -> List<RemovedSale> {
  claim tells_removed_sales(result, db, found)
  claim every sale in result {
    every event in sale.history { event.is_for(viewer, db, sale.id) }
  }

  var removed = List<RemovedSale>()
  ids = access.removed_sale_ids(db, found)
  for id in ids {
    invariant every other: Text {
      if access.is_removed_sale_of(found, db, other) {
        _rest.has(other) or any sale in removed { sale.id == other }
      }
    }

    removed.push(RemovedSale { id, history: events(db, viewer, id) })
  }

  removed.sort_by(sale => sale.history[0].at)
  removed.reverse()
  removed
}

fn events(db: State, viewer: Viewer, id: Str) -> List<Event> {
  proved require viewer.sees(db, id) or db.sales.row(id) is none
  claim tells_history(result, db, id)
  claim every event in result { event.is_for(viewer, db, id) }

  var shown = List<Event>()
  for row in db.history.all().under(id).reversed() {
    invariant every event in shown { event.is_as_saved(db, id) and event.is_for(viewer, db, id) }
    invariant every number: Int {
      if db.history.row((id, number)) is not none {
        _rest.rows_left().has((id, number)) or any event in shown { event.number == number }
      }
    }

    entry = row.value()
    change =
      access.open(viewer, entry.change) else panic("an entry belongs to its machine's dealership")
    author = account.name_of(db, entry.author_id)
    other_machine = if entry.other_machine is some(stored) {
      access.open(viewer, stored)
    } else {
      none
    }

    shown.push(Event { number: row.key().1, author, at: entry.at, change, other_machine })
  }

  shown
}

// ## What the claims mean by a right answer

spec fn MachineDetails.is_right_about(self, found: Machine) -> Bool {
  (@id, @sale) == (found.id, found.sale)
    and found.has_coverage(@coverage, @today)
    and found.has_standing(@standing.parts, @standing.labor, @today)
    and judges_each_fault(@faults, found)
}

spec fn judges_each_fault(judged: [JudgedFault], found: Machine) -> Bool {
  judged.size == found.faults.size
    and (every saved in found.faults {
      any it in judged { it.id == saved.id and it.fault == saved.fault }
    })
    and every it in judged { found.has_verdicts(it.verdicts, it.fault.reported_on) }
}

spec fn JudgedFault.has_right_mark(self, db: State, machine_id: Text) -> Bool {
  @billing.is_right_for(
    db.bill_for((machine_id, @id)),
    @verdicts.parts.payer,
    @verdicts.labor.payer,
  )
}

spec fn JudgedFault.has_right_count(self, db: State, is_at_desk: Bool) -> Bool {
  if is_at_desk { db.is_document_count(@document_count, @id) } else { @document_count is none }
}

// Each of the machine's entries is shown as it was saved, and nothing else is.
spec fn tells_history(shown: [Event], db: State, id: Str) -> Bool {
  (every event in shown { event.is_as_saved(db, id) }) and every number: Int {
    if db.history.row((id, number)) is not none {
      any event in shown { event.number == number }
    }
  }
}

spec fn Event.is_as_saved(self, db: State, id: Str) -> Bool {
  db.history.row((id, @number)) is some(entry)
    and @change == inside(entry.change)
    and @at == entry.at
    and @author == (db.names.row(entry.author_id) else "")
}

// Each of the machine's removed sales is shown with its whole history, and no other is.
spec fn tells_removed_sales(shown: [RemovedSale], db: State, found: Machine) -> Bool {
  (every sale in shown {
    access.is_removed_sale_of(found, db, sale.id) and tells_history(sale.history, db, sale.id)
  })
    and every id: Text {
      if access.is_removed_sale_of(found, db, id) {
        any sale in shown { sale.id == id }
      }
    }
}

spec fn Event.is_for(self, viewer: Viewer, db: State, id: Str) -> Bool {
  db.history.row((id, @number)) is some(entry)
    and viewer.sees_rows_of(entry.change.owner)
    and if entry.other_machine is some(other) and viewer.sees_rows_of(other.owner) {
      @other_machine == inside(entry.other_machine)
    } else {
      @other_machine is none
    }
}

// A move names the other machine as it was saved, just if the user may see that dealership's sales.
spec fn names_other_machines(shown: [Event], user: User, db: State, id: Str) -> Bool {
  every event in shown {
    db.history.row((id, event.number)) is some(entry)
      and if entry.other_machine is some(other) and access.may_see_rows_of(user, db, other.owner) {
        event.other_machine == inside(entry.other_machine)
      } else {
        event.other_machine is none
      }
  }
}

spec fn owns_history(dealership_id: Text?, db: State, id: Str) -> Bool {
  every number: Int {
    if db.history.row((id, number)) is some(entry) { dealership_id == entry.change.owner }
  }
}
