// Sales: the rules for changing them, a dealer's 14 days, and how they're found.
part of state

fn keep_sale_rules(before: State, after: State, edit tx: saved_state.Tx) {
  sales = after.sales
  is_admin = is_by_admin(tx)
  own_dealership = if tx.role == Role.dealer.rank() { before.dealers.get(tx.user_id) } else { none }

  stays_with_seller = sales.all_changes(before.sales, (_, old_sale, new_sale) => {
    sale = new_sale else return true
    if old_sale is some(previous) {
      sale.owner == previous.owner
    } else {
      own_dealership == sale.owner
    }
  })

  kept_seller = tx.keeps_rule(
    "only a dealer registers a sale, and it stays with their dealership",
    stays_with_seller,
  )
  proved require kept_seller

  may_correct = sales.all_changes(before.sales, (id, old_sale, _) => {
    previous = old_sale else return true
    is_admin or (own_dealership == previous.owner and before.faults.count_under(id) == 0)
  })

  kept_corrections = tx.keeps_rule(
    "a sale is changed only by an admin, or by its dealer while it has no faults",
    may_correct,
  )
  proved require kept_corrections

  respects_bills = sales.all_changes(before.sales, (id, old_sale, new_sale) => {
    old_sale is none or not after.is_billed(id) or (is_admin and new_sale is not none)
  })

  kept_billed_sales = tx.keeps_rule(
    "a billed machine's sale is never removed, and only an admin corrects it",
    respects_bills,
  )
  proved require kept_billed_sales
}

fn keep_sale_invariants(before: State, after: State, edit checks: saved_state.Checks) {
  State { sales, faults, .. } = after

  none_left_behind =
    sales.all_changes(before.sales, (id, _, _) => sales.has(id) or faults.count_under(id) == 0)
  kept_machines = checks.keeps_rule("a machine that has faults is never removed", none_left_behind)
  proved require kept_machines
}

pub fn State.insert_sale(edit self, id: Str, sale: Private<Sale>) { @sales.insert(id, sale) }

// ## A dealer's 14 days

// The only way to change a sale, or with none to remove it. That a dealer does so by the last day
// is proved here, of every caller, since `rules` isn't given the desk's time zone.
pub fn State.replace_sale(
  edit self,
  user: User,
  tx: saved_state.Tx,
  zone: ServerZone,
  id: Str,
  sale: Private<Sale>?,
) {
  proved require user.role == Role.admin.rank() or @is_in_time_to_correct(id, tx.now, zone)

  match sale {
    some(row) => @sales.put(id, row)
    none => @sales.remove(id)
  }
}

// The last day on which its dealer may correct or remove a sale.
pub fn State.last_day_to_correct(self, machine_id: Str, zone: ServerZone) -> Date {
  claim @days_registered(machine_id, result, zone) == 14

  registering = @history.get((machine_id, 0)) else panic("a history begins with its sale")
  calendar.today(registering.at, zone).plus_days(14) else panic("the clock is past the year 9999")
}

pub fn State.is_too_late_to_correct(self, machine_id: Str, now: Moment, zone: ServerZone) -> Bool {
  claim result != @is_in_time_to_correct(machine_id, now, zone)

  calendar.today(now, zone) > @last_day_to_correct(machine_id, zone)
}

// How many days `date` is after the one on which the sale was registered, at the desk.
pub spec fn State.days_registered(self, machine_id: Str, date: Date, zone: ServerZone) -> Int? {
  registering = try @history.row((machine_id, 0))
  date.day_number() - zone.to_local(registering.at).date.day_number()
}

pub spec fn State.is_in_time_to_correct(
  self,
  machine_id: Str,
  now: Moment,
  zone: ServerZone,
) -> Bool {
  @days_registered(machine_id, zone.to_local(now).date, zone) is some(days) and days <= 14
}

// ## Indexes

pub data SaleIndexes {
  dealership: store.Index<Text>,
  serial: store.Index<Text>,
  serial_at_dealership: store.Index<(Text, Text)>,
}

pub SaleIndexes is store.Indexes<Text, Private<Sale>> {
  fn add_keys(edit self, _id: Text, stored: Private<Sale>) {
    serial_key = records.serial_key(stored.read_for_index(@serial).serial)
    @dealership.add(stored.owner)
    @serial.add(serial_key)
    @serial_at_dealership.add_unique((stored.owner, serial_key))
  }
}
