// Where the scenes about bills begin: Northgate's washer, with three faults. The warranty pays for
// all of Pump, and for just the parts of Belt.
import calls { Edit, Seen }
import server/scenarios { TestClient }
import ../bills { Quote }
import ../dealerships
import ../documents { Cost, Costs, Document }
import ../faults
import ../machine { Both }
import ../machine_details { JudgedFault, MachineDetails }
import ../sales
import ./accounts { invited, signed_in, technician }
import ./desk { details }
import ./samples { ivos_sale, leak, stay, washer }

pub data Washer { id: Text, dealership_id: Text, dealer: TestClient, tess: TestClient }

pub fn Washer.new() -> Washer {
  dealership_id = signed_in("admin").send(Server.dealerships.add("Northgate"))
  (dealer, tess) = (invited("ann", :dealer, dealership_id).0, technician("tess"))
  id = dealer.send(Server.sales.register(washer()))
  for fault in [
    leak("2026-06-01", [stay("2026-06-01", "2026-06-07")], "Door seal"),
    leak("2027-02-16", [stay("2027-02-17", "2027-02-19")], "Pump"),
    leak("2027-02-24", [], "Belt"),
  ] {
    tess.send(Server.faults.record(id, fault))
  }

  Washer { id, dealership_id, dealer, tess }
}

pub fn Washer.shown(self) -> MachineDetails { details(@tess, @id) }

pub fn Washer.fault(self, name: Str) -> JudgedFault {
  @shown().faults.first_where(it => it.fault.description == name)
    else panic("there's no such fault")
}

pub fn quote(judged: JudgedFault) -> Seen<Quote> {
  Seen.of(Quote {
    fault: judged.fault,
    payers: Both { parts: judged.verdicts.parts.payer, labor: judged.verdicts.labor.payer },
    document_count: judged.document_count,
  })
}

pub fn Washer.close(self, name: Str, parts: Cost, labor: Cost) -> Int {
  judged = @fault(name)
  @tess.send(Server.bills.close(@id, judged.id, quote(judged), Costs { parts, labor }))
}

pub fn Washer.reopen(self, name: Str) -> Int {
  judged = @fault(name)
  @tess.send(Server.bills.reopen(@id, judged.id, Seen.of(judged.bill_number), "Wrong leaving date"))
}

// Closes a machine's latest fault at the highest costs, and reopens it.
pub fn bill_and_credit(repairer: TestClient, id: Str, reason: Str) {
  judged = copy details(repairer, id).faults[0]
  costs = Costs { parts: 99_999.99, labor: 99_999.99 }
  number = repairer.send(Server.bills.close(id, judged.id, quote(judged), costs))
  _ = repairer.send(Server.bills.reopen(id, judged.id, Seen.of(some(number)), reason))
}

// This makes Pump's labor the customer's.
pub fn Washer.shorten_first_stay(self) {
  seal = @fault("Door seal")
  shorter = leak("2026-06-01", [stay("2026-06-01", "2026-06-06")], "Door seal")
  _ = @tess.send(Server.faults.correct(@id, seal.id, Edit.of(seal.fault, shorter)))
}

// The washer that this one is mistaken for, which has no faults.
pub fn Washer.look_alike(self) -> Washer {
  Washer { ..self, id: @dealer.send(Server.sales.register(ivos_sale())) }
}

pub fn two_washers() -> (Washer, Washer) {
  rosas = Washer()
  ivos = rosas.look_alike()
  (rosas, ivos)
}

pub fn Washer.move(self, name: Str, target_id: Str) {
  judged = @fault(name)
  @tess.send(Server.faults.move(@id, judged.id, Seen.of(judged.fault), target_id))
}

fn Washer.fault_names(self) -> List<Text> { @shown().faults.map(it => it.fault.description) }

pub fn Washer.move_count(self) -> Int {
  @shown().history.count(it => it.change is :moved_out(_, _) | :moved_in(_, _))
}

// Door seal has gone from Rosa's washer to Ivo's, and each history says so once.
pub fn expect_moved_once(rosas: Washer, ivos: Washer) {
  expect rosas.fault_names() == ["Belt", "Pump"] and ivos.fault_names() == ["Door seal"]
  expect (rosas.move_count(), ivos.move_count()) == (1, 1)
}

// What its history says was issued, oldest first.
pub fn Washer.issued(self) -> List<Document> {
  @shown().history.reversed().filter_map(event => {
    if event.change is :issued(document) { some(copy document) } else { none }
  })
}

pub fn Washer.bill_address(self, number: Int) -> Text { "/bills/{@dealership_id}/{number}" }
