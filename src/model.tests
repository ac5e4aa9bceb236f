// Runs generated days at the desk on both the server and a plain model, and compares them. The
// claims start from what's saved, and a server that refused every change would keep them all. This
// tests the rest: that what's valid is accepted, is saved as it was sent, and reaches every list.
//
// The model is written from NOTES.md, and calls none of the server's arithmetic.
import calls { Edit, Seen }
import time { Date }
import extra/data_table { Query }
import server/scenarios { TestClient, kill, move_clock, start }
import ./account
import ./bills { FaultToClose }
import ./coverage { Payer }
import ./documents { Billing, Costs, Line }
import ./fault_list
import ./faults
import ./helpers/accounts { dealer, signed_in, technician }
import ./helpers/desk { details }
import ./helpers/samples { day, washer }
import ./machine { Both, SavedFault }
import ./machine_list
import ./main { play }
import ./records { Change, Fault, OtherMachine, Sale, Stay }
import ./sales
import ./statements

// ## The model

data Appliance {
  id: Text,
  shop: Shop,
  sale: Sale,
  registered_on: Date,
  faults: List<SavedFault> = [],
  history: List<(Text, Change)> = [],
  papers: List<Paper> = [],
  swapped_with: List<(Shop, OtherMachine)> = [],  // one for each move in its history
}

// A bill, or with negative cents a credit note. Each list is for parts, and then for labor.
data Paper { number: Int, date: Date, fault_id: Text, cents: List<Int>, payers: List<Payer> }

// The dealership's parts and labor, and the rest.
fn Paper.columns(self) -> List<Int> {
  covered = [0, 1].map(at => if @payers[at] is :warranty { @cents[at] } else { 0 })
  covered + [@cents.sum() - covered.sum()]
}

fn Appliance.papers_for(self, fault_id: Str) -> List<Paper> {
  @papers.filter(it => it.fault_id == fault_id)
}

// A fault's papers take turns, beginning with a bill.
fn Appliance.bill_for(self, fault_id: Str) -> Paper? {
  papers = @papers_for(fault_id)
  if papers.size % 2 == 1 { papers.last() } else { none }
}

fn Appliance.billing(self, id: Str, fault: Fault) -> Billing {
  bill = @bill_for(id) else return :not_closed
  has_moved = [0, 1].any(at => bill.cents[at] > 0 and bill.payers[at] != @payers(fault)[at])
  if has_moved { :out_of_date } else { :billed }
}

// The numbers of the bills that its marked faults are closed with.
fn Appliance.out_of_date(self) -> List<Int> {
  @faults
    .filter(it => @billing(it.id, it.fault) is :out_of_date)
    .filter_map(it => @bill_for(it.id)?.number)
}

fn after(date: Date, days: Int) -> Date { date.plus_days(days) else panic("that's too far off") }

fn Appliance.stays(self) -> List<Stay> { @faults.flat_map(it => it.fault.stays) }

// Crosses off the warranty's days one at a time, skipping those in the workshop up to `through`.
fn Appliance.end_date(self, months: Int, through: Date) -> Date {
  (sold_on, stays) = (@sale.sold_on, @stays())
  anniversary = (sold_on.year * 12 + sold_on.month + months, sold_on.day)
  var days_left = sold_on.through(after(sold_on, 31 * months))
    .count(date => (date.year * 12 + date.month, date.day) < anniversary)
  var end = after(sold_on, -1)
  while days_left > 0 {
    end = after(end, 1)
    is_away = end <= through and stays.any(it => it.arrived_on <= end <= (it.left_on else end))
    if not is_away { days_left -= 1 }
  }

  end
}

// For parts, and then for labor.
fn Appliance.end_dates(self, through: Date) -> List<Date> {
  [@end_date(@sale.parts_months, through), @end_date(@sale.labor_months, through)]
}

fn Appliance.payers(self, fault: Fault) -> List<Payer> {
  @end_dates(after(fault.reported_on, -1))
    .map(end => if fault.reported_on <= end { Payer.warranty } else { Payer.customer })
}

fn Appliance.away_since(self) -> Date? {
  @stays().filter(it => it.left_on is none).map(it => it.arrived_on).min()
}

fn Appliance.is_open_to_dealer(self, today: Date) -> Bool {
  @faults.is_empty() and @papers.is_empty() and time.days_between(@registered_on, today) <= 14
}

fn Appliance.set_fault(edit self, at: Int, fault: Fault) {
  if fault != @faults[at].fault { @history.push(("tess", :fault(@faults[at].fault, fault))) }
  @faults[at].fault = fault
}

fn Appliance.note_move(edit self, change: Change, other: Appliance) {
  Sale { product, serial, customer, .. } = other.sale
  @history.push(("tess", change))
  @swapped_with.push((other.shop, OtherMachine { id: other.id, product, serial, customer }))
}

// ## What people do
// The warranties are short and the sales recent, so that reports and stays fall near the end dates.

type Shop = ann | bo
type FewMonths = Int where 0 <= it <= 2
type FewDays = Int where 0 <= it <= 9
type DaysAgo = Int where 0 <= it <= 40

data Terms { days_ago: DaysAgo, parts_months: FewMonths, labor_months: FewMonths }

fn Terms.sale(self, serial: Str, today: Date) -> Sale {
  sold_on = after(today, -25 - @days_ago)
  Sale { ..washer(serial), sold_on, parts_months: @parts_months, labor_months: @labor_months }
}

// A stay begins `delay` days after its report, and is still open if it has no length.
data Trip { delay: FewDays, length: FewDays? }
type Trips = List<Trip> where it.size <= 3
data Report { days_ago: DaysAgo, trips: Trips }

fn Report.fault(self, today: Date) -> Fault {
  reported_on = after(today, -@days_ago)
  var stays = List<Stay>()
  for at, trip in @trips {
    arrived_on = after(reported_on, trip.delay)
    stays.push(Stay {
      id: "{at}",
      arrived_on,
      left_on: trip.length.map(it => after(arrived_on, it)),
    })
  }

  Fault { description: "Leak", reported_on, stays }
}

fn Appliance.accepts(self, fault: Fault, today: Date) -> Bool {
  fault.reported_on >= @sale.sold_on
    and fault.stays.all(it => (it.left_on else it.arrived_on) <= today)
}

// Which machine or fault, counting round those that there are.
type Pick = Int where 0 <= it <= 2

type FaultAction = correct(Report) | remove | check_in

type Action =
  | register(Shop, Terms)
  | correct_sale(Pick, Terms)
  | correct_own_sale(Pick, Terms)
  | remove_sale(Pick)
  | record(Pick, Report)
  | change_fault(Pick, Pick, FaultAction)
  | move(Pick, Pick, Pick)
  | hand_back(Pick)
  | close_or_reopen(Pick, Pick, Costs)
  | next_day
  | two_weeks_later
  | restart

type Desk {
  dealers: List<TestClient>,
  tess: TestClient,
  admin: TestClient,
  today: Date,
  machines: List<Appliance> = [],
  sales_made: Int = 0,
}

fn Desk.new() -> Desk {
  Desk {
    dealers: [dealer("ann", "Northgate"), dealer("bo", "Harbor")],
    tess: technician("tess"),
    admin: signed_in("admin"),
    today: day("2027-03-01"),
  }
}

fn Desk.act(edit self, action: Action) {
  count = @machines.size
  match action {
    :register(shop, terms) => @register(shop, terms)
    :next_day => @let_days_pass(1)
    :two_weeks_later => @let_days_pass(14)
    :restart => {
      kill()
      start([])
    }
    _ if count == 0 => return
    :correct_sale(pick, terms) => @correct_sale(pick % count, terms, by_dealer: false)
    :correct_own_sale(pick, terms) => @correct_sale(pick % count, terms, by_dealer: true)
    :remove_sale(pick) => @remove_sale(pick % count)
    :record(pick, report) => @record(pick % count, report.fault(@today))
    :change_fault(pick, fault_pick, change) => @change_fault(pick % count, fault_pick, change)
    :move(pick, fault_pick, target_pick) => @move(pick % count, fault_pick, target_pick % count)
    :hand_back(pick) => @hand_back(pick % count)
    :close_or_reopen(pick, fault_pick, costs) => @close_or_reopen(pick % count, fault_pick, costs)
  }
}

// Everyone signs in again, since their sessions may have ended.
fn Desk.let_days_pass(edit self, days: Int) {
  move_clock(24h * days)
  @today = after(@today, days)
  (@tess, @admin) = (signed_in("tess"), signed_in("admin"))
  @dealers = Shop.all.map(shop => signed_in(shop.name))
}

fn Desk.register(edit self, shop: Shop, terms: Terms) {
  @sales_made += 1
  sale = terms.sale("WM-{@sales_made}", @today)
  id = @dealers[Int(shop)].send(Server.sales.register(sale))
  @machines.push(Appliance {
    id,
    shop,
    sale,
    registered_on: @today,
    history: [(shop.name, :sale(none, sale))],
  })
}

fn Desk.correct_sale(edit self, at: Int, terms: Terms, by_dealer: Bool) {
  edit sold = @machines[at]
  sale = terms.sale(sold.sale.serial, @today)
  call = Server.sales.correct(sold.id, Edit.of(sold.sale, sale))
  client = if by_dealer { @dealers[Int(sold.shop)] } else { @admin }
  if by_dealer and not sold.is_open_to_dealer(@today) {
    expect client.send(call) fails e and e.kind is :forbidden
    return
  }

  if sold.faults.any(it => it.fault.reported_on < sale.sold_on) {
    expect client.send(call) fails e and e.kind is :invalid
    return
  }

  expect client.send(call) == sale
  author = if by_dealer { sold.shop.name } else { "Admin" }
  if sale != sold.sale { sold.history.push((author, :sale(sold.sale, sale))) }
  sold.sale = sale
}

fn Desk.remove_sale(edit self, at: Int) {
  sold = @machines[at]
  (seller, call) = (@dealers[Int(sold.shop)], Server.sales.remove(sold.id, Seen.of(sold.sale)))
  if sold.is_open_to_dealer(@today) {
    seller.send(call)
    @machines.remove(at)
  } else {
    expect seller.send(call) fails e and e.kind is :forbidden
  }
}

fn Desk.record(edit self, at: Int, fault: Fault) {
  edit sold = @machines[at]
  call = Server.faults.record(sold.id, fault)
  if not sold.accepts(fault, @today) {
    expect @tess.send(call) fails e and e.kind is :invalid
    return
  }

  @tess.send(call)
  id = details(@tess, sold.id).faults.map(it => it.id).max() else panic("it wasn't saved")
  sold.faults.push(SavedFault { id, fault })
  sold.history.push(("tess", :fault(none, fault)))
}

fn Desk.change_fault(edit self, machine_at: Int, pick: Int, action: FaultAction) {
  edit sold = @machines[machine_at]
  if sold.faults.is_empty() { return }
  at = pick % sold.faults.size
  SavedFault { id, fault } = copy sold.faults[at]
  is_closed = sold.bill_for(id) is not none
  match action {
    :correct(report) => {
      corrected = report.fault(@today)
      call = Server.faults.correct(sold.id, id, Edit.of(fault, corrected))
      if not is_closed and sold.accepts(corrected, @today) {
        expect @tess.send(call) == corrected
        sold.set_fault(at, corrected)
      } else {
        expect @tess.send(call) fails e and e.kind is :invalid
      }
    }
    :remove if is_closed => {
      expect @tess.send(Server.faults.remove(sold.id, id, Seen.of(fault))) fails e
        and e.kind is :invalid
    }
    :remove => {
      @tess.send(Server.faults.remove(sold.id, id, Seen.of(fault)))
      sold.faults.remove(at)
      sold.history.push(("tess", :fault(fault, none)))
    }
    :check_in if is_closed or fault.stays.any(it => it.left_on is none) => {
      expect @tess.send(Server.faults.check_in(sold.id, id, Seen.of(fault.stays))) fails e
        and e.kind is :invalid
    }
    :check_in => {
      @tess.send(Server.faults.check_in(sold.id, id, Seen.of(fault.stays)))

      // The server chooses the stay's id.
      saved = details(@tess, sold.id).faults.first_where(it => it.id == id) else panic("it's gone")
      stay = Stay { id: saved.fault.stays.last()?.id else "", arrived_on: @today }
      sold.set_fault(at, Fault { ..fault, stays: fault.stays + [stay] })
    }
  }
}

fn Desk.move(edit self, from: Int, pick: Int, to: Int) {
  (source, target) = (copy @machines[from], copy @machines[to])
  if source.faults.is_empty() { return }
  at = pick % source.faults.size
  SavedFault { id, fault } = source.faults[at]
  call = Server.faults.move(source.id, id, Seen.of(fault), target.id)
  if from == to or source.bill_for(id) is not none or not target.accepts(fault, @today) {
    expect @tess.send(call) fails e and e.kind is :invalid
    return
  }

  @tess.send(call)
  @machines[from].faults.remove(at)
  @machines[from].note_move(:moved_out(id, fault), target)

  // Faults stay in the order that they were first recorded in.
  @machines[to].faults.push(SavedFault { id, fault })
  @machines[to].faults.sort_by(it => it.id)
  @machines[to].note_move(:moved_in(id, fault), source)
}

fn Desk.hand_back(edit self, machine_at: Int) {
  edit sold = @machines[machine_at]
  call = Server.faults.hand_back(sold.id, Seen.of(sold.stays().filter(it => it.left_on is none)))
  if sold.away_since() is none {
    expect @tess.send(call) fails e and e.kind is :invalid
    return
  }

  @tess.send(call)
  for at, saved in copy sold.faults {
    stays = saved.fault.stays.map(it => Stay { ..it, left_on: it.left_on else @today })
    sold.set_fault(at, Fault { ..saved.fault, stays })
  }
}

fn Desk.close_or_reopen(edit self, machine_at: Int, pick: Int, costs: Costs) {
  number = papers_of(@machines[machine_at].shop, @machines).size + 1
  all_papers = @machines.flat_map(it => it.papers)
  edit sold = @machines[machine_at]
  if sold.faults.is_empty() { return }
  SavedFault { id, fault } = copy sold.faults[pick % sold.faults.size]
  if sold.bill_for(id) is some(bill) {
    expect @tess.send(Server.bills.reopen(sold.id, id, Seen.of(some(bill.number)), "Wrong"))
      == number
    sold.papers.push(Paper { ..bill, number, date: @today, cents: bill.cents.map(it => -it) })
  } else {
    payers = sold.payers(fault)
    seen = Seen.of(FaultToClose {
      fault,
      payers: Both { parts: payers[0], labor: payers[1] },
      document_count: all_papers.count(it => it.fault_id == id),
    })

    call = Server.bills.close(sold.id, id, seen, costs)
    if fault.stays.any(it => it.left_on is none) {
      expect @tess.send(call) fails e and e.kind is :invalid
      return
    }

    expect @tess.send(call) == number
    cents: List<Int> = [costs.parts.units, costs.labor.units]
    sold.papers.push(Paper { number, date: @today, fault_id: id, cents, payers })
  }

  // The history has to go on showing the document just as it reads now.
  shown = @tess.send(Server.bills.get(dealership_of(@dealers[Int(sold.shop)]), number))
  sold.history.push(("tess", :issued(shown.document)))
}

fn papers_of(shop: Shop, machines: [Appliance]) -> List<Paper> {
  machines.filter(it => it.shop == shop).flat_map(it => it.papers).sorted_by(it => it.number)
}

fn dealership_of(client: TestClient) -> Text {
  client.send(Server.account.profile()).dealership_id else panic("that's no dealer")
}

// ## What they then see

fn Desk.compare(self) {
  for sold in @machines {
    compare_screen(@dealers[Int(sold.shop)], sold, @today)
    expect details(@tess, sold.id).history.reversed().filter_map(it => it.other_machine)
      == sold.swapped_with.map(it => it.1)
  }

  compare_lists(@tess, @machines, @today)
  for shop in Shop.all {
    compare_lists(@dealers[Int(shop)], @machines.filter(it => it.shop == shop), @today)
    @compare_statements(shop)
  }
}

fn compare_lines(lines: [Line], papers: [Paper]) {
  expect lines.map(it => (it.number, it.issued_on)) == papers.map(it => (it.number, it.date))
  for at, line in lines {
    shares = [line.shares.parts, line.shares.labor, line.shares.customer]
    expect shares.map(it => it.units) == papers[at].columns()
  }
}

fn Desk.compare_statements(self, shop: Shop) {
  (client, papers) = (@dealers[Int(shop)], papers_of(shop, @machines))
  dealership_id = dealership_of(client)
  marked = @machines.filter(it => it.shop == shop).flat_map(it => it.out_of_date())
  for paper in papers {
    expect client.send(Server.bills.get(dealership_id, paper.number)).is_out_of_date
      == marked.has(paper.number)
  }

  for month in day("2027-03-01").year_month().through(@today.year_month()) {
    shown = client.send(Server.statements.get(dealership_id, month))
    due = papers.filter(it => month.first_day() <= it.date <= month.last_day())
    compare_lines(shown.lines, due)
    expect shown.owed.units == due.sum(it => it.columns()[..2].sum())
    numbers = due.map(it => it.number).filter(it => marked.has(it))
    expect shown.out_of_date == Set.of(numbers)
    debts = @tess.send(Server.statements.overview(month)).debts
    expect debts.first_where(it => it.dealership_id == dealership_id)?.out_of_date_count
      == numbers.size
  }
}

fn compare_screen(client: TestClient, sold: Appliance, today: Date) {
  shown = details(client, sold.id)
  expect shown.sale == sold.sale and shown.in_workshop_since == sold.away_since()
  expect sold.end_dates(today) == [shown.coverage.parts.ends_on, shown.coverage.labor.ends_on]
  expect shown.last_day_to_correct == after(sold.registered_on, 14)
  expect shown.allowed
    == if sold.is_open_to_dealer(today) { [:correct_sale, :remove_sale] } else { [] }
  expect shown.history.map(it => (it.author, it.change)) == sold.history.reversed()
  expect shown.history.reversed().filter_map(it => it.other_machine)
    == sold.swapped_with.filter(it => it.0 == sold.shop).map(it => it.1)
  expect shown.faults.map(it => SavedFault { id: it.id, fault: it.fault })
    == sold.faults.sorted_by(it => it.fault.reported_on).reversed()
  compare_lines(shown.documents, sold.papers)
  for judged in shown.faults {
    expect judged.billing == sold.billing(judged.id, judged.fault)
    verdicts = [judged.verdicts.parts, judged.verdicts.labor]
    expect verdicts.map(it => it.payer) == sold.payers(judged.fault)
    expect verdicts.map(it => it.coverage.ends_on)
      == sold.end_dates(after(judged.fault.reported_on, -1))
  }
}

fn compare_lists(client: TestClient, visible: [Appliance], today: Date) {
  listed = client.send(Server.machine_list.find(Query {}))
  reported = client.send(Server.fault_list.find(Query {}))
  visits = client.send(Server.fault_list.in_workshop())
  days_left = visible.map(it => it.end_dates(today).map(end => time.days_between(today, end) + 1))
  for at, sold in visible {
    row = listed.page.rows.first_where(it => it.id == sold.id) else panic("a machine is missing")
    expect days_left[at] == [row.parts.days_left, row.labor.days_left]
    for saved in sold.faults {
      line = reported.rows.first_where(it => it.id == saved.id) else panic("a fault is missing")
      expect sold.payers(saved.fault) == [line.parts, line.labor]
      expect line.billing == sold.billing(saved.id, saved.fault)
    }

    visit = visits.first_where(it => it.machine_id == sold.id)
    expect visit?.since == sold.away_since()
    expect visit?.days == sold.away_since().map(since => since.through(today).size)
  }

  expect listed.page.total == visible.size
  expect reported.total == visible.sum(it => it.faults.size)
  expect visits.size == visible.count(it => it.away_since() is not none)
  expect listed.counts.map(it => it.count) == [
    days_left.count(both => both.any(left => left > 0)),
    days_left.count(both => both.any(left => 1 <= left <= 30)),
    visits.size,
    days_left.count(both => both.all(left => left <= 0)),
  ]
}

fn play_both(actions: [Action]) {
  play(() => {
    var office = Desk()
    for action in actions {
      office.act(action)
      office.compare()
    }
  })
}

type Actions = List<Action> where it.size <= 16

test "the server agrees with a plain model" (terms: Terms, report: Report, actions: Actions)
    with scenarios {
  set_time_limit(5m)
  play_both([Action.register(:ann, terms), :record(0, report)] + actions)
}

test "the server agrees with the model once a fault has been billed" (
  terms: Terms,
  costs: Costs,
  actions: Actions,
) with scenarios {
  set_time_limit(5m)
  billed: List<Action> = [
    :register(:ann, terms),
    :record(0, Report { days_ago: 3, trips: [Trip { delay: 1, length: 1 }] }),
    :close_or_reopen(0, 0, costs),
  ]
  play_both(billed + actions)
}

test "the server agrees with the model once a fault has been moved" (
  shop: Shop,
  terms: Terms,
  actions: Actions,
) with scenarios {
  set_time_limit(5m)
  moved: List<Action> = [
    :register(:ann, Terms { days_ago: 5, parts_months: 2, labor_months: 1 }),
    :register(shop, terms),
    :record(0, Report { days_ago: 9, trips: [Trip { delay: 1, length: 3 }] }),
    :record(0, Report { days_ago: 3, trips: [Trip { delay: 1, length: none }] }),
    :move(0, 1, 1),
  ]
  play_both(moved + actions)
}

test "the server agrees with the model once two dealerships' bills are out of date" (
  actions: Actions,
) with scenarios {
  set_time_limit(5m)
  covered = Terms { days_ago: 5, parts_months: 2, labor_months: 2 }
  (report, costs) = (Report { days_ago: 3, trips: [] }, Costs { parts: 0, labor: 80 })
  outdated: List<Action> = [
    :register(:ann, covered),
    :register(:bo, covered),
    :record(0, report),
    :record(0, report),
    :record(1, report),
    :close_or_reopen(0, 0, costs),
    :close_or_reopen(0, 1, costs),
    :close_or_reopen(1, 0, costs),
    :correct_sale(0, Terms { ..covered, labor_months: 0 }),
    :correct_sale(1, Terms { ..covered, labor_months: 0 }),
  ]
  play_both(outdated + actions)
}

test "a fault that's billed on each of two dealerships' machines in turn is charged once"
    with scenarios {
  terms = Terms { days_ago: 5, parts_months: 2, labor_months: 1 }
  billing = [0, 1].map(at => Action.close_or_reopen(at, 0, Costs { parts: 19.99, labor: 45.10 }))
  play_both([
    :register(:ann, terms),
    :register(:bo, terms),
    :record(0, Report { days_ago: 3, trips: [Trip { delay: 1, length: 1 }] }),
    billing[0],
    billing[0],
    :move(0, 0, 1),
    billing[1],
    :move(1, 0, 0),
    billing[1],
    :move(1, 0, 0),
    :restart,
    billing[0],
  ])
}

test "two faults that are just alike each get an entry when their machine is handed back"
    with scenarios {
  report = Report { days_ago: 3, trips: [Trip { delay: 1, length: none }] }
  play_both([
    :register(:ann, Terms { days_ago: 5, parts_months: 2, labor_months: 1 }),
    :record(0, report),
    :record(0, report),
    :hand_back(0),
    :change_fault(0, 1, :check_in),
    :next_day,
    :hand_back(0),
  ])
}
