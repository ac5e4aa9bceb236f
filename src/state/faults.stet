// The rules on faults and their workshop dates. Those on closed faults are in bills.stet.
part of state

fn keep_fault_rules(before: State, after: State, edit tx: saved_state.Tx) {
  only_technicians = after.faults.all_changes(before.faults, (_, _, _) => is_by_technician(tx))
  kept_faults = tx.keeps_rule("only technicians change faults and workshop dates", only_technicians)
  proved require kept_faults
}

fn keep_fault_invariants(before: State, after: State, edit checks: saved_state.Checks) {
  State { sales, faults, .. } = after

  same_owner = faults.all_changes(
    before.faults,
    (key, _, fault) => fault is none or sales.get(key.0)?.owner == fault?.owner,
  )
  kept_owner = checks.keeps_rule("a fault belongs to its machine's dealership", same_owner)
  proved require kept_owner

  // Either date can be the one that moves.
  in_order = faults.all_changes(before.faults, (key, _, _) => after.has_dates_in_order(key.0))
    and sales.all_changes(before.sales, (id, _, _) => after.has_dates_in_order(id))
  checks.guard_rule("no fault is reported before its machine was sold", in_order)
}

fn State.has_dates_in_order(self, machine_id: Str) -> Bool {
  stored_sale = @sales.get(machine_id) else return true
  reader = private_rows.read_as(stored_sale.owner)
  sale = stored_sale.read(reader) else return false
  @faults.all().under(machine_id).values().all(stored => {
    stored.read(reader) is some(fault) and fault.reported_on >= sale.sold_on
  })
}
