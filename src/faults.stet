// What technicians record: faults, and a machine's stays in the workshop.
import calls { Edit, Seen }
import time { Date }
import server/backend { ServerZone, Tx, User }
import ./access
import ./calendar
import ./history
import ./machine { Machine }
import ./records { Change, Fault, Stay, Stays }
import ./state { State, inside }

// allow(mass-assignment): a technician sets all of a fault.
export mutation record(
  user: User,
  edit db: State,
  edit tx: Tx,
  zone: ServerZone,
  machine_id: Text,
  fault: Fault,
) {
  claim if succeeds {
    is_dated_by(fault, zone.to_local((old tx).now).date)
      and any new_id: Text { saved_fault(db, machine_id, new_id) == fault }
  }

  found = access.machine_to(:repair, db, user, machine_id, tx.now, zone)
  check_fault(found, fault, calendar.today(tx.now, zone))
  id = tx.new_id()
  if db.faults.has((machine_id, id)) { panic("a new id is never in use") }
  history.change_fault(edit db, tx, found, id, fault)
}

// allow(mass-assignment): any part of a fault may be corrected.
export mutation correct(
  user: User,
  edit db: State,
  edit tx: Tx,
  zone: ServerZone,
  machine_id: Text,
  id: Text,
  change: Edit<Fault>,
) -> Fault {
  claim if succeeds {
    is_dated_by(result, zone.to_local((old tx).now).date)
      and saved_fault(db, machine_id, id) == result
  }

  found = access.machine_to(:repair, db, user, machine_id, tx.now, zone)
  fault = change.over(unclosed_fault(db, found, id))
  check_fault(found, fault, calendar.today(tx.now, zone))
  history.change_fault(edit db, tx, found, id, fault)
  fault
}

// allow(mass-assignment): what was seen is only compared.
export mutation remove(
  user: User,
  edit db: State,
  edit tx: Tx,
  zone: ServerZone,
  machine_id: Text,
  id: Text,
  seen: Seen<Fault>,
) {
  claim if succeeds {
    saved_fault(old db, machine_id, id) == seen.value and saved_fault(db, machine_id, id) is none
  }

  found = access.machine_to(:repair, db, user, machine_id, tx.now, zone)
  seen.check_unchanged(unclosed_fault(db, found, id))
  history.change_fault(edit db, tx, found, id, after: none)
}

// Moves a fault, with its stays, to the machine that it should have been recorded on.
// allow(mass-assignment): what was seen is only compared.
export mutation move(
  user: User,
  edit db: State,
  edit tx: Tx,
  zone: ServerZone,
  machine_id: Text,
  id: Text,
  seen: Seen<Fault>,
  target_id: Text,
) {
  claim if fails { identical(db, old db) }

  // The fault that was seen, with all of its stays, is now on the other machine in place of this
  // one.
  claim if succeeds {
    saved_fault(old db, machine_id, id) == seen.value
      and saved_fault(db, target_id, id) == seen.value
      and db.faults.row((machine_id, id)) is none
  }

  // No fault is lost or doubled, no other changes, and nothing is issued.
  claim db.faults.count_in(:all) == (old db).faults.count_in(:all)
  claim every key: (Text, Text) {
    key == (machine_id, id)
      or key == (target_id, id)
      or db.faults.row(key) == (old db).faults.row(key)
  }

  claim identical(db.documents, (old db).documents)

  // It wasn't closed, and each history gains just its entry.
  claim if succeeds {
    (old db).closed.row((machine_id, id)) is none
      and tells_of_move(old db, db, machine_id, :moved_out(id, seen.value), target_id)
      and tells_of_move(old db, db, target_id, :moved_in(id, seen.value), machine_id)
  }

  // Its new machine had been sold by the day of the report.
  claim if succeeds {
    inside(db.sales.row(target_id)) is some(sale) and sale.sold_on <= seen.value.reported_on
  }

  source = access.machine_to(:repair, db, user, machine_id, tx.now, zone)
  fault = unclosed_fault(db, source, id)
  seen.check_unchanged(fault)
  if target_id == machine_id { fail calls.invalid("The fault is already on that machine.") }
  if not db.sales.has(target_id) {
    fail calls.invalid("The sale that you chose has been removed. Choose another machine.")
  }

  target = access.machine_to(:repair, db, user, target_id, tx.now, zone)
  if fault.reported_on < target.sale.sold_on {
    fail calls.invalid("A fault can't be moved to a machine that was sold after it was reported.")
  }

  history.move_fault(edit db, tx, source, target, id, fault)
  prove tells_of_move(old db, db, source.id, :moved_out(id, fault), target.id)
  prove tells_of_move(old db, db, target.id, :moved_in(id, fault), source.id)
}

// Begins a stay for this fault today. `seen` is the stays that the technician saw it had, so that
// an old screen can't put back a machine that has been and gone.
// allow(mass-assignment): what was seen is only compared.
export mutation check_in(
  user: User,
  edit db: State,
  edit tx: Tx,
  zone: ServerZone,
  machine_id: Text,
  id: Text,
  seen: Seen<Stays>,
) {
  // The fault had just the stays that the technician saw. It keeps them, and gains one that's open.
  claim if succeeds {
    saved_fault(old db, machine_id, id) is some(was)
      and saved_fault(db, machine_id, id) is some(now)
      and (now.description, now.reported_on) == (was.description, was.reported_on)
      and was.stays == seen.value
      and now.stays.last() is some(added)
      and now.stays == was.stays + [added]
      and added.arrived_on == zone.to_local((old tx).now).date
      and added.left_on is none
  }

  found = access.machine_to(:repair, db, user, machine_id, tx.now, zone)
  fault = unclosed_fault(db, found, id)
  if fault.has_open_stay() {
    fail calls.invalid("The machine is already in the workshop for this fault.")
  }

  seen.check_unchanged(fault.stays)
  today = calendar.today(tx.now, zone)
  check_is_past(fault, today)
  stays = Stays.of(fault.stays + [Stay { id: tx.new_id(), arrived_on: today }])
    else fail calls.invalid("This fault can't have any more stays. Record a new one.")
  history.change_fault(edit db, tx, found, id, Fault { ..fault, stays })
}

// Ends all of a machine's open stays today. `seen` is the ones that the technician saw, so that an
// old screen can't end a later visit.
// allow(mass-assignment): what was seen is only compared.
export mutation hand_back(
  user: User,
  edit db: State,
  edit tx: Tx,
  zone: ServerZone,
  machine_id: Text,
  seen: Seen<List<Stay>>,
) {
  // Each open stay was one that the technician saw, and ends today. No other date moves.
  claim if succeeds {
    every id: Text {
      if saved_fault(old db, machine_id, id) is some(was) {
        is_handed_back(was, saved_fault(db, machine_id, id), zone.to_local((old tx).now).date)
          and every stay in was.stays { stay.left_on is not none or seen.value.has(stay) }
      }
    }
  }

  found = access.machine_to(:repair, db, user, machine_id, tx.now, zone)
  open_stays = found.open_stays()
  if open_stays.is_empty() {
    fail calls.invalid("That machine has already been handed back.")
  }

  seen.check_unchanged(open_stays)
  today = calendar.today(tx.now, zone)
  spec before = db
  for at, saved in found.faults {
    invariant has_handed_back_first(at, found, before, db, today)
    invariant history.records_just_faults_of(found, before, db)

    check_is_past(saved.fault, today)
    stays = saved.fault.stays.map(stay => Stay { ..stay, left_on: stay.left_on else today })
    history.change_fault(edit db, tx, found, saved.id, Fault { ..saved.fault, stays })
  }
}

pub fn unclosed_fault(db: State, found: Machine, id: Str) -> Fault {
  if db.closed.has((found.id, id)) {
    fail calls.invalid("This fault has already been closed. Reopen it to change it.")
  }

  found.fault(id)
    else fail calls.not_found("That fault has been removed, or moved to another machine.")
}

fn check_fault(found: Machine, fault: Fault, today: Date) {
  check_is_past(fault, today)
  if fault.reported_on < found.sale.sold_on {
    fail calls.invalid("A fault can't be reported before the machine was sold.")
  }

  if Set.of(fault.stays.map(stay => stay.id)).size < fault.stays.size {
    fail calls.invalid("The same stay is listed twice.")
  }
}

// Even a saved fault can fail this, if the server's clock or its time zone has been put back.
fn check_is_past(fault: Fault, today: Date) {
  claim succeeds == is_dated_by(fault, today)

  calendar.check_has_happened("A report", fault.reported_on, today)
  for stay in fault.stays {
    calendar.check_has_happened("A stay", stay.left_on else stay.arrived_on, today)
  }
}

// ## What the claims mean by a right answer

// The machine's one new entry is its half of a move.
spec fn tells_of_move(
  before: State,
  after: State,
  machine_id: Str,
  change: Change,
  other_id: Str,
) -> Bool {
  history.only_new_entry(before, after, machine_id) is some(entry)
    and inside(entry.change) == change
    and inside(entry.other_machine)?.id == other_id
}

// The machine's first `count` faults have been handed back, and the rest are as they were found.
spec fn has_handed_back_first(
  count: Int,
  found: Machine,
  before: State,
  after: State,
  today: Date,
) -> Bool {
  every at, saved in found.faults {
    if at < count {
      is_handed_back(saved.fault, saved_fault(after, found.id, saved.id), today)
    } else {
      after.faults.row((found.id, saved.id)) == before.faults.row((found.id, saved.id))
    }
  }
}

spec fn is_handed_back(was: Fault, saved: Fault?, today: Date) -> Bool {
  saved is some(now)
    and (now.description, now.reported_on) == (was.description, was.reported_on)
    and now.stays.size == was.stays.size
    and every i, stay in was.stays {
      now.stays[i].arrived_on == stay.arrived_on
        and now.stays[i].left_on == (stay.left_on else today)
    }
}

spec fn is_dated_by(fault: Fault, today: Date) -> Bool {
  fault.reported_on <= today and every stay in fault.stays {
    stay.arrived_on <= today and (stay.left_on else today) <= today
  }
}

spec fn saved_fault(db: State, machine_id: Str, id: Str) -> Fault? {
  inside(db.faults.row((machine_id, id)))
}
