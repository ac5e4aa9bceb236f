// The rules on moving a fault. Each is about the two entries that a move adds to the history.
part of state

fn keep_move_rules(before: State, after: State, edit tx: saved_state.Tx) {
  history = after.history

  are_paired = history.all_changes(before.history, (key, _, entry) => {
    entry is some(added) and has_other_half(before, after, key.0, added)
  })

  kept_moves = tx.keeps_rule("a move never loses or doubles a fault", are_paired)
  proved require kept_moves

  names_truly = history.all_new_values(
    before.history,
    entry => entry.other_machine,
    other => {
      named = read_for_rules(other) else return true
      stored = before.sales.get(named.id)
      stored?.owner == other?.owner
        and read_for_rules(stored) is some(sale)
        and (named.product, named.serial, named.customer)
          == (sale.product, sale.serial, sale.customer)
    },
  )

  kept_other_machines = tx.keeps_rule(
    "a move names the other machine as it is, and for its own dealership",
    names_truly,
  )
  proved require kept_other_machines
}

// A fault that left one machine reached just one other, whole, whose latest entry says so.
fn has_other_half(before: State, after: State, machine_id: Str, entry: HistoryEntry) -> Bool {
  expected: Change = match read_for_rules(entry.change) {
    some(:moved_out(id, fault)) => :moved_in(id, fault)
    some(:moved_in(id, fault)) => :moved_out(id, fault)
    else => return entry.other_machine is none
  }

  other = read_for_rules(entry.other_machine) else return false
  number = after.history.count_under(other.id) - 1
  latest = after.history.get((other.id, number)) else return false
  number >= before.history.count_under(other.id)
    and read_for_rules(latest.change) == expected
    and read_for_rules(latest.other_machine)?.id == machine_id
}
