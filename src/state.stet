// What the server saves, and the rules that it follows. Rows are held in memory, and each change is
// synced to a log on disk before the reply is sent.
import time { Date, YearMonth }
import server/backend { ServerZone, User }
import server/members
import server/private_rows { Private }
import server/saved_state
import server/store
import ./calendar
import ./coverage { Payer }
import ./documents { Document }
import ./records { Change, Fault, Name, OtherMachine, Sale }
import ./roles { Role }

pub data HistoryEntry {
  author_id: Text,
  at: Moment,
  change: Private<Change>,

  // Only a move has this. It's owned by that machine's dealership, which may be another.
  other_machine: Private<OtherMachine>? = none,
}

pub type State {
  // By user id. Show these to others, and not email addresses.
  pub names: store.Table<Text, Name> = store.Table(),
  pub dealerships: store.Table<Text, Name> = store.Table(),  // by id
  pub dealers: store.Table<Text, Text> = store.Table(),  // from a user's id to their dealership's

  // From a user's id to that of the admin who last invited them. Earlier releases didn't save this.
  pub invited_by: store.Table<Text, Text> = store.Table(),

  // Each of these rows is owned by the dealership that sold the machine.
  // By machine id. Other modules edit it with `insert_sale` and `replace_sale`.
  pub readonly sales: store.Table<Text, Private<Sale>, store.InMemory, SaleIndexes> = store.Table(),
  pub faults: store.Table<(Text, Text), Private<Fault>> = store.Table(),  // by machine id and id
  // by machine id, in order
  pub history: store.Table<(Text, Int), HistoryEntry, store.InMemory, HistoryIndexes> =
    store.Table(),
  // Bills and credit notes, by dealership id and number.
  pub documents: store.Table<(Text, Int), Private<Document>, store.InMemory, DocumentIndexes> =
    store.Table(),

  // From the key of each closed fault to that of its bill.
  pub closed: store.Table<(Text, Text), (Text, Int)> = store.Table(),
}

pub State is store.Tables

// What's inside a private row. Only claims can call this.
pub spec fn inside<T>(row: Private<T>?) -> T? {
  stored = try row
  stored.read(private_rows.read_as(stored.owner))
}

// How many days `date` is after the one on which the sale was registered, at the desk.
pub spec fn State.days_registered(self, machine_id: Str, date: Date, zone: ServerZone) -> Int? {
  registering = try @history.row((machine_id, 0))
  date.day_number() - zone.to_local(registering.at).date.day_number()
}

// The last day on which its dealer may correct or remove a sale.
pub fn State.last_day_to_correct(self, machine_id: Str, zone: ServerZone) -> Date {
  claim @days_registered(machine_id, result, zone) == 14

  registering = @history.get((machine_id, 0)) else panic("a history begins with its sale")
  calendar.today(registering.at, zone).plus_days(14) else panic("the clock is past the year 9999")
}

pub fn State.is_settled(self, machine_id: Str, now: Moment, zone: ServerZone) -> Bool {
  claim result != @is_in_time(machine_id, now, zone)

  calendar.today(now, zone) > @last_day_to_correct(machine_id, zone)
}

pub fn State.insert_sale(edit self, id: Str, sale: Private<Sale>) { @sales.insert(id, sale) }

// The only way to change a sale, or with none to remove it. The deadline is proved here, of every
// caller, since `rules` isn't given the desk's time zone.
pub fn State.replace_sale(
  edit self,
  user: User,
  tx: saved_state.Tx,
  zone: ServerZone,
  id: Str,
  sale: Private<Sale>?,
) {
  proved require user.role == Role.admin.rank() or @is_in_time(id, tx.now, zone)

  match sale {
    some(row) => @sales.put(id, row)
    none => @sales.remove(id)
  }
}

pub spec fn State.is_in_time(self, machine_id: Str, now: Moment, zone: ServerZone) -> Bool {
  @days_registered(machine_id, zone.to_local(now).date, zone) is some(days) and days <= 14
}

pub data SaleIndexes {
  dealership: store.Index<Text>,
  serial: store.Index<Text>,
  serial_at_dealership: store.Index<(Text, Text)>,
}

pub SaleIndexes is store.Indexes<Text, Private<Sale>> {
  fn add_keys(edit self, _id: Text, stored: Private<Sale>) {
    serial_key = records.serial_key(stored.read_for_index(@serial).serial)
    @dealership.add(stored.owner)
    @serial.add(serial_key)
    @serial_at_dealership.add_unique((stored.owner, serial_key))
  }
}

// Finds the entries that corrected or removed a sale, by its dealership and the serial number that
// it had until then. A removed sale is thus found by each number that it ever had.
pub data HistoryIndexes { earlier_serial: store.Index<(Text, Text)> }

pub HistoryIndexes is store.Indexes<(Text, Int), HistoryEntry> {
  fn add_keys(edit self, _key: (Text, Int), entry: HistoryEntry) {
    if entry.change.read_for_index(@earlier_serial) is :sale(some(was), _) {
      @earlier_serial.add((entry.change.owner, records.serial_key(was.serial)))
    }
  }
}

pub data DocumentIndexes {
  machine: store.Index<Text>,
  fault: store.Index<Text>,
  statement: store.Index<(Text, YearMonth)>,
  reversed_bill: store.Index<(Text, Int)>,
}

pub DocumentIndexes is store.Indexes<(Text, Int), Private<Document>> {
  fn add_keys(edit self, key: (Text, Int), stored: Private<Document>) {
    document = stored.read_for_index(@fault)
    @machine.add(document.repair.machine_id)
    @fault.add(document.repair.fault_id)
    @statement.add((stored.owner, document.issued_on.year_month()))
    if document.kind is :credit_note(bill_number, _) { @reversed_bill.add((key.0, bill_number)) }
  }
}

// This stays true after the bill is reversed, or its fault removed.
pub fn State.is_billed(self, machine_id: Str) -> Bool {
  @documents.count_by(it => it.machine, machine_id) > 0
}

// The bill that a fault is closed with.
pub spec fn State.bill_for(self, fault_key: (Text, Text)) -> Document? {
  inside(@documents.row(try @closed.row(fault_key)))
}

// How many bills and credit notes a fault has had on any machine. It keeps its id when it's moved.
pub fn State.document_count(self, fault_id: Text) -> Int {
  claim @is_document_count(result, fault_id)

  @documents.count_by(it => it.fault, fault_id)
}

// The index has each of the fault's documents and no other. The store counts up to 1 << 50 of them.
pub spec fn State.is_document_count(self, count: Int?, fault_id: Text) -> Bool {
  issued = @documents.rows_with(it => it.fault, fault_id)
  count == min(issued.size(), 1 << 50) and every key: (Text, Int) {
    issued.has(key) == (inside(@documents.row(key))?.repair.fault_id == fault_id)
  }
}

pub const database = saved_state.Database<State>.new()

// Users sign in with an email address that they've shown is theirs. Their session is in a cookie.
pub const store_options: saved_state.Options = saved_state.Options {
  members: members.Options {
    token_transport: :cookie,
    names: :confirmed_emails,
    // So that an admin who leaves can be removed by another. Any admin can then demote or disable
    // the rest, so say that in your README.
    top_role: Role.admin.rank(),
  },
}

pub State is saved_state.Stored {
  keeps_members = true
  keeps_jobs = true
  staff_role = Role.admin.rank()  // The lowest rank for an export that takes `Staff`.

  // This runs after every change, whichever mutation, job or sign-up made it. If a rule is broken,
  // nothing is saved. Each `proved require` shows that no mutation can break that rule.
  fn rules(before: State, after: State, edit tx: saved_state.Tx) {
    State { names, dealerships, dealers, invited_by, sales, faults, history, documents, closed } =
      after
    is_admin = tx.role >= Role.admin.rank()

    only_own_name = names.all_changes(before.names, (user_id, _, _) => user_id == tx.user_id)
    tx.guard_rule("only an admin can set someone else's name", only_own_name or is_admin)

    // Only an admin can disable someone or give a role, so other people's changes skip this walk.
    are_backed = not is_admin or invited_by.all().keys().all(id => {
      tx.members.get(id)?.invited != true or is_active_admin(tx.members, invited_by.get(id))
    })

    tx.guard_rule("an open invitation's sender is still an admin who can sign in", are_backed)

    // Name's own `where` can't say this, since names that were saved earlier have to open.
    are_plain = names.all_new_values(before.names, name => name, name => not name.has_controls())
      and dealerships.all_new_values(
        before.dealerships,
        name => name,
        name => not name.has_controls(),
      )
      and sales.all_changes(before.sales, (_, old_sale, new_sale) => {
        was = opened(old_sale)
        sale = opened(new_sale) else return true
        (was?.product == sale.product or not sale.product.has_controls())
          and (was?.customer == sale.customer or not sale.customer.has_controls())
      })

    kept_names = tx.keeps_rule("no new or changed name has a control character", are_plain)
    proved require kept_names

    admin_runs_dealerships = dealerships.all_changes(before.dealerships, (_, _, _) => is_admin)
      and dealers.all_changes(before.dealers, (_, _, _) => is_admin)
    kept_dealerships = tx.keeps_rule(
      "only an admin changes dealerships, or who works for them",
      admin_runs_dealerships,
    )
    proved require kept_dealerships

    is_technician = tx.role == Role.technician.rank()
    only_technicians = faults.all_changes(before.faults, (_, _, _) => is_technician)
    kept_faults =
      tx.keeps_rule("only technicians change faults and workshop dates", only_technicians)
    proved require kept_faults

    own_dealership = if tx.role == Role.dealer.rank() {
      before.dealers.get(tx.user_id)
    } else {
      none
    }

    stays_with_seller = sales.all_changes(before.sales, (_, old_sale, new_sale) => {
      sale = new_sale else return true
      if old_sale is some(previous) {
        sale.owner == previous.owner
      } else {
        own_dealership == sale.owner
      }
    })

    kept_seller = tx.keeps_rule(
      "only a dealer registers a sale, and it stays with their dealership",
      stays_with_seller,
    )
    proved require kept_seller

    may_correct = sales.all_changes(before.sales, (id, old_sale, _) => {
      previous = old_sale else return true
      is_admin or (own_dealership == previous.owner and before.faults.count_under(id) == 0)
    })

    kept_corrections = tx.keeps_rule(
      "a sale is changed only by an admin, or by its dealer while it has no faults",
      may_correct,
    )
    proved require kept_corrections

    technicians_bill = documents.all_changes(before.documents, (_, _, _) => is_technician)
      and closed.all_changes(before.closed, (_, _, _) => is_technician)
    kept_billers = tx.keeps_rule("only technicians close and reopen faults", technicians_bill)
    proved require kept_billers

    are_final = documents.all_old_rows(before.documents, _ => false)
    kept_documents = tx.keeps_rule("a document never changes or disappears", are_final)
    proved require kept_documents

    are_numbered = documents.all_changes(before.documents, ((owner, number), _, row) => {
      document = opened(row) else return false
      before.documents.count_under(owner) < number <= documents.count_under(owner)
        and document.key() == (owner, number)
        and row?.owner == owner
        and sales.get(document.repair.machine_id)?.owner == owner
    })

    kept_numbers =
      tx.keeps_rule("a document has the next number of its machine's dealership", are_numbered)
    proved require kept_numbers

    are_due = documents.all_changes(before.documents, (_, _, row) => {
      opened(row) is some(document) and closes_or_reopens(before, after, document)
    })

    kept_charges =
      tx.keeps_rule("a bill closes its fault, and a credit note reverses that", are_due)
    proved require kept_charges

    one_each = closed.all_changes(before.closed, (key, _, _) => {
      after.document_count(key.1) == before.document_count(key.1) + 1
    })

    tx.guard_rule("closing or reopening a fault issues just one document", one_each)

    none_closed = faults.all_changes(
      before.faults,
      (key, _, _) => not before.closed.has(key) and not closed.has(key),
    )
    tx.guard_rule("a closed fault is never changed or removed", none_closed)

    if not tx.skips_proof {
      proved require if before.charges_each_repair_once() { after.charges_each_repair_once() }
      proved require if before.has_only_finished_faults_closed() {
        none_closed and after.has_only_finished_faults_closed()
      }
    }

    respects_bills = sales.all_changes(before.sales, (id, old_sale, new_sale) => {
      old_sale is none or not after.is_billed(id) or (is_admin and new_sale is not none)
    })

    kept_billed_sales = tx.keeps_rule(
      "a billed machine's sale is never removed, and only an admin corrects it",
      respects_bills,
    )
    proved require kept_billed_sales

    only_grows = history.all_changes(before.history, (_, old_entry, new_entry) => {
      old_entry is none and new_entry?.author_id == tx.user_id
    })

    kept_history = tx.keeps_rule("the history is only added to, in one's own name", only_grows)
    proved require kept_history

    is_dated_now = history.all_new_values(before.history, entry => entry.at, at => at == tx.now)
    kept_time = tx.keeps_rule("an entry has the time of its change", is_dated_now)
    proved require kept_time

    // These compare a mutation's start with its end, so it can change each row only once.
    sales_recorded = sales.all_changes(before.sales, (id, old_sale, new_sale) => {
      has_new_entry(before, after, id, :sale(opened(old_sale), opened(new_sale)))
    })

    faults_recorded = faults.all_changes(before.faults, (key, old_fault, new_fault) => {
      (was, now) = (opened(old_fault), opened(new_fault))
      has_new_entry(before, after, key.0, :fault(was, now))
        or (was is some(fault) and has_new_entry(before, after, key.0, :moved_out(key.1, fault)))
        or (now is some(fault) and has_new_entry(before, after, key.0, :moved_in(key.1, fault)))
    })

    documents_recorded = documents.all_changes(before.documents, (_, _, row) => {
      opened(row) is some(document)
        and has_new_entry(before, after, document.repair.machine_id, :issued(document))
    })

    kept_record = tx.keeps_rule(
      "every change is written in the machine's history",
      sales_recorded and faults_recorded and documents_recorded,
    )
    proved require kept_record

    is_truthful = history.all_changes(before.history, (key, _, entry) => {
      opened(entry?.change) is some(change) and has_happened(before, after, key.0, change)
    })

    kept_truth = tx.keeps_rule("the history has only changes that were really made", is_truthful)
    proved require kept_truth

    are_paired = history.all_changes(before.history, (key, _, entry) => {
      entry is some(added) and has_other_half(before, after, key.0, added)
    })

    kept_moves = tx.keeps_rule("a move never loses or doubles a fault", are_paired)
    proved require kept_moves

    names_truly = history.all_new_values(
      before.history,
      entry => entry.other_machine,
      other => {
        named = opened(other) else return true
        stored = before.sales.get(named.id)
        stored?.owner == other?.owner
          and opened(stored) is some(sale)
          and (named.product, named.serial, named.customer)
            == (sale.product, sale.serial, sale.customer)
      },
    )

    kept_other_machines = tx.keeps_rule(
      "a move names the other machine as it is, and for its own dealership",
      names_truly,
    )
    proved require kept_other_machines

    is_in_place = history.all_changes(before.history, ((id, number), _, entry) => {
      before.history.count_under(id) <= number < history.count_under(id)
        and entry?.change.owner == (sales.get(id)?.owner else before.sales.get(id)?.owner)
    })

    kept_place = tx.keeps_rule(
      "an entry goes at the end of its machine's history, and belongs to its dealership",
      is_in_place,
    )
    proved require kept_place

    // The rules above can't tell alike entries, or alike faults, apart.
    var changed_rows = documents.size() - before.documents.size()
    _ = sales.all_changes(before.sales, (_, _, _) => {
      changed_rows += 1
      true
    })

    _ = faults.all_changes(before.faults, (_, _, _) => {
      changed_rows += 1
      true
    })

    tx.guard_rule(
      "the history has as many new entries as there were changes",
      history.size() - before.history.size() == changed_rows,
    )
  }

  // These are also tested on the rows that a new release starts with.
  fn invariants(before: State, after: State, edit checks: saved_state.Checks) {
    State { sales, faults, closed, .. } = after

    none_left_behind =
      sales.all_changes(before.sales, (id, _, _) => sales.has(id) or faults.count_under(id) == 0)
    kept_machines =
      checks.keeps_rule("a machine that has faults is never removed", none_left_behind)
    proved require kept_machines

    same_owner = faults.all_changes(
      before.faults,
      (key, _, fault) => fault is none or sales.get(key.0)?.owner == fault?.owner,
    )
    kept_owner = checks.keeps_rule("a fault belongs to its machine's dealership", same_owner)
    proved require kept_owner

    are_finished = closed.all_changes(before.closed, (key, _, bill) => {
      bill is none or (opened(faults.get(key)) is some(fault) and not fault.has_open_stay())
    })

    kept_finished = checks.keeps_rule("a closed fault exists, and has no open stay", are_finished)
    proved require kept_finished

    // Either date can be the one that moves.
    in_order = faults.all_changes(before.faults, (key, _, _) => after.has_dates_in_order(key.0))
      and sales.all_changes(before.sales, (id, _, _) => after.has_dates_in_order(id))
    checks.guard_rule("no fault is reported before its machine was sold", in_order)
  }
}

fn is_active_admin(everyone: members.Members, id: Text?) -> Bool {
  member = everyone.get(id else return false) else return false
  member.role == Role.admin.rank() and not member.disabled
}

fn State.has_dates_in_order(self, machine_id: Str) -> Bool {
  stored_sale = @sales.get(machine_id) else return true
  reader = private_rows.read_as(stored_sale.owner)
  sale = stored_sale.read(reader) else return false
  @faults.all().under(machine_id).values().all(stored => {
    stored.read(reader) is some(fault) and fault.reported_on >= sale.sold_on
  })
}

// ## What's been billed

// To the cent, a fault's bills less its credit notes come to what its bill charges while it's
// closed, and to nothing otherwise. That holds for each payer.
spec fn State.charges_each_repair_once(self) -> Bool {
  every key: (Text, Text) {
    (@closed.row(key) is none) == (@bill_for(key) is none) and every payer: Payer {
      @total_charged(key, payer)
        == (if @bill_for(key) is some(bill) { bill.repair.cents_for(payer) } else { 0 })
    }
  }
}

pub spec fn State.total_charged(self, fault_key: (Text, Text), payer: Payer) -> Int {
  @documents.sum(row => cents_charged(row, fault_key, payer))
}

spec fn cents_charged(row: Private<Document>, fault_key: (Text, Text), payer: Payer) -> Int {
  document = inside(some(row)) else return 0
  if document.fault_key() == fault_key {
    document.signed(document.repair.cents_for(payer))
  } else {
    0
  }
}

spec fn State.has_only_finished_faults_closed(self) -> Bool {
  every key: (Text, Text) {
    if @closed.row(key) is not none {
      inside(@faults.row(key)) is some(fault)
        and every stay in fault.stays { stay.left_on is not none }
    }
  }
}

// Both are true of a new store, and of any that was saved before there were bills.
pub proof fn starts_out_right(db: State) {
  require identical(db.documents, State {}.documents) and identical(db.closed, State {}.closed)
  claim db.charges_each_repair_once() and db.has_only_finished_faults_closed()
}

fn closes_or_reopens(before: State, after: State, document: Document) -> Bool {
  (was, now) = (before.closed.get(document.fault_key()), after.closed.get(document.fault_key()))
  match document.kind {
    :bill => was is none and now == document.key()
    :credit_note(bill_number, _) => {
      bill_key = (copy document.dealership_id, bill_number)
      was == bill_key
        and now is none
        and opened(before.documents.get(bill_key))?.repair == document.repair
    }
  }
}

// A fault that left one machine reached just one other, whole, whose latest entry says so.
fn has_other_half(before: State, after: State, machine_id: Str, entry: HistoryEntry) -> Bool {
  expected: Change = match opened(entry.change) {
    some(:moved_out(id, fault)) => :moved_in(id, fault)
    some(:moved_in(id, fault)) => :moved_out(id, fault)
    else => return entry.other_machine is none
  }

  other = opened(entry.other_machine) else return false
  number = after.history.count_under(other.id) - 1
  latest = after.history.get((other.id, number)) else return false
  number >= before.history.count_under(other.id)
    and opened(latest.change) == expected
    and opened(latest.other_machine)?.id == machine_id
}

// ## Comparing the history with the rows

// Only the rules may call this, as main.stet claims.
fn opened<T: Copy + Owned>(row: Private<T>?) -> T? {
  claim identical(result, inside(row))

  stored = try row
  copy try stored.read(private_rows.read_as(stored.owner))
}

fn has_new_entry(before: State, after: State, machine_id: Str, change: Change) -> Bool {
  claim result == is_written(before, after, machine_id, change)

  for number in before.history.count_under(machine_id)..after.history.count_under(machine_id) {
    if opened(after.history.get((machine_id, number))?.change) == change { return true }
  }

  false
}

// One of the entries that the machine's history has gained holds this change.
pub spec fn is_written(before: State, after: State, machine_id: Str, change: Change) -> Bool {
  first = before.history.count_in(:under(machine_id))
  any number: Int {
    first <= number < after.history.count_in(:under(machine_id))
      and inside(after.history.row((machine_id, number))?.change) == change
  }
}

fn has_happened(before: State, after: State, machine_id: Str, change: Change) -> Bool {
  claim result == is_real(before, after, machine_id, change)

  match change {
    :sale(was, now) => was != now
      and was == opened(before.sales.get(machine_id))
      and now == opened(after.sales.get(machine_id))
    :fault(was, now) => {
      keys = if was is none {
        after.faults.all().under(machine_id).keys()
      } else {
        before.faults.all().under(machine_id).keys()
      }

      was != now
        and keys.any(
          key => was == opened(before.faults.get(key)) and now == opened(after.faults.get(key))
        )
    }
    :issued(document) => not before.documents.has(document.key())
      and opened(after.documents.get(document.key())) == document
    :moved_out(id, fault) => opened(before.faults.get((machine_id, id))) == fault
      and not after.faults.has((machine_id, id))
    :moved_in(id, fault) => not before.faults.has((machine_id, id))
      and opened(after.faults.get((machine_id, id))) == fault
  }
}

// The machine's sale, or one of its faults, went from just what the change says was there before to
// just what it says is there now. Or else just that document was issued, or just that fault left
// or arrived.
pub spec fn is_real(before: State, after: State, machine_id: Str, change: Change) -> Bool {
  match change {
    :sale(was, now) => was != now
      and was == inside(before.sales.row(machine_id))
      and now == inside(after.sales.row(machine_id))
    :fault(was, now) => was != now and any id: Text {
      was == inside(before.faults.row((machine_id, id)))
        and now == inside(after.faults.row((machine_id, id)))
    }
    :issued(document) => before.documents.row(document.key()) is none
      and inside(after.documents.row(document.key())) == document
    :moved_out(id, fault) => inside(before.faults.row((machine_id, id))) == fault
      and after.faults.row((machine_id, id)) is none
    :moved_in(id, fault) => before.faults.row((machine_id, id)) is none
      and inside(after.faults.row((machine_id, id))) == fault
  }
}
