// Each machine's history, and the rules that keep it true to the rows.
part of state

pub data HistoryEntry {
  author_id: Text,
  at: Moment,
  change: Private<Change>,

  // Only a move has this. It's owned by that machine's dealership, which may be another.
  other_machine: Private<OtherMachine>? = none,
}

fn keep_history_rules(before: State, after: State, edit tx: saved_state.Tx) {
  State { sales, faults, history, documents, .. } = after

  only_grows = history.all_changes(before.history, (_, old_entry, new_entry) => {
    old_entry is none and new_entry?.author_id == tx.user_id
  })

  kept_history = tx.keeps_rule("the history is only added to, in one's own name", only_grows)
  proved require kept_history

  is_dated_now = history.all_new_values(before.history, entry => entry.at, at => at == tx.now)
  kept_time = tx.keeps_rule("an entry has the time of its change", is_dated_now)
  proved require kept_time

  // These compare a mutation's start with its end, so it can change each row only once.
  sales_recorded = sales.all_changes(before.sales, (id, old_sale, new_sale) => {
    has_new_entry(before, after, id, :sale(read_for_rules(old_sale), read_for_rules(new_sale)))
  })

  faults_recorded = faults.all_changes(before.faults, (key, old_fault, new_fault) => {
    (was, now) = (read_for_rules(old_fault), read_for_rules(new_fault))
    has_new_entry(before, after, key.0, :fault(was, now))
      or (was is some(fault) and has_new_entry(before, after, key.0, :moved_out(key.1, fault)))
      or (now is some(fault) and has_new_entry(before, after, key.0, :moved_in(key.1, fault)))
  })

  documents_recorded = documents.all_changes(before.documents, (_, _, row) => {
    read_for_rules(row) is some(document)
      and has_new_entry(before, after, document.repair.machine_id, :issued(document))
  })

  kept_record = tx.keeps_rule(
    "every change is written in the machine's history",
    sales_recorded and faults_recorded and documents_recorded,
  )
  proved require kept_record

  is_truthful = history.all_changes(before.history, (key, _, entry) => {
    read_for_rules(entry?.change) is some(change) and has_happened(before, after, key.0, change)
  })

  kept_truth = tx.keeps_rule("the history has only changes that were really made", is_truthful)
  proved require kept_truth

  is_in_place = history.all_changes(before.history, ((id, number), _, entry) => {
    before.history.count_under(id) <= number < history.count_under(id)
      and entry?.change.owner == (sales.get(id)?.owner else before.sales.get(id)?.owner)
  })

  kept_place = tx.keeps_rule(
    "an entry goes at the end of its machine's history, and belongs to its dealership",
    is_in_place,
  )
  proved require kept_place

  // The rules above can't tell alike entries, or alike faults, apart.
  changed_rows = count_changed(before.sales, sales)
    + count_changed(before.faults, faults)
    + (documents.size() - before.documents.size())
  tx.guard_rule(
    "the history has as many new entries as there were changes",
    history.size() - before.history.size() == changed_rows,
  )
}

// How many rows were added, edited or removed. The store has no such count, and `all_changes` is
// its only walk over those rows. It stops at the first false, so this test never gives one.
fn count_changed<K: store.SavedKey, V: Copy + Owned + Equal, By: store.Indexes<K, V>>(
  before: store.Table<K, V, store.InMemory, By>,
  after: store.Table<K, V, store.InMemory, By>,
) -> Int {
  var count = 0
  _ = after.all_changes(before, (_, _, _) => {
    count += 1
    true
  })

  count
}

fn has_new_entry(before: State, after: State, machine_id: Str, change: Change) -> Bool {
  claim result == is_written(before, after, machine_id, change)

  for number in before.history.count_under(machine_id)..after.history.count_under(machine_id) {
    if read_for_rules(after.history.get((machine_id, number))?.change) == change { return true }
  }

  false
}

fn has_happened(before: State, after: State, machine_id: Str, change: Change) -> Bool {
  claim result == is_real(before, after, machine_id, change)

  match change {
    :sale(was, now) => was != now
      and was == read_for_rules(before.sales.get(machine_id))
      and now == read_for_rules(after.sales.get(machine_id))
    :fault(was, now) => {
      keys = if was is none {
        after.faults.all().under(machine_id).keys()
      } else {
        before.faults.all().under(machine_id).keys()
      }

      was != now
        and keys.any(
          key => was == read_for_rules(before.faults.get(key))
            and now == read_for_rules(after.faults.get(key))
        )
    }
    :issued(document) => not before.documents.has(document.key())
      and read_for_rules(after.documents.get(document.key())) == document
    :moved_out(id, fault) => read_for_rules(before.faults.get((machine_id, id))) == fault
      and not after.faults.has((machine_id, id))
    :moved_in(id, fault) => not before.faults.has((machine_id, id))
      and read_for_rules(after.faults.get((machine_id, id))) == fault
  }
}

// ## Indexes

// Finds the entries that corrected or removed a sale, by its dealership and the serial number that
// it had until then. A removed sale is thus found by each number that it ever had.
pub data HistoryIndexes { earlier_serial: store.Index<(Text, Text)> }

pub HistoryIndexes is store.Indexes<(Text, Int), HistoryEntry> {
  fn add_keys(edit self, _key: (Text, Int), entry: HistoryEntry) {
    if entry.change.read_for_index(@earlier_serial) is :sale(some(was), _) {
      @earlier_serial.add((entry.change.owner, records.serial_key(was.serial)))
    }
  }
}

// ## What the claims mean by a true history

// One of the entries that the machine's history has gained holds this change.
pub spec fn is_written(before: State, after: State, machine_id: Str, change: Change) -> Bool {
  first = before.history.count_in(:under(machine_id))
  any number: Int {
    first <= number < after.history.count_in(:under(machine_id))
      and inside(after.history.row((machine_id, number))?.change) == change
  }
}

// The machine's sale, or one of its faults, went from just what the change says was there before to
// just what it says is there now. Or else just that document was issued, or just that fault left
// or arrived.
pub spec fn is_real(before: State, after: State, machine_id: Str, change: Change) -> Bool {
  match change {
    :sale(was, now) => was != now
      and was == inside(before.sales.row(machine_id))
      and now == inside(after.sales.row(machine_id))
    :fault(was, now) => was != now and any id: Text {
      was == inside(before.faults.row((machine_id, id)))
        and now == inside(after.faults.row((machine_id, id)))
    }
    :issued(document) => before.documents.row(document.key()) is none
      and inside(after.documents.row(document.key())) == document
    :moved_out(id, fault) => inside(before.faults.row((machine_id, id))) == fault
      and after.faults.row((machine_id, id)) is none
    :moved_in(id, fault) => before.faults.row((machine_id, id)) is none
      and inside(after.faults.row((machine_id, id))) == fault
  }
}
