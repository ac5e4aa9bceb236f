// Where the scenes about bills and moves begin, and what a technician does in them.
import calls { Edit, Seen }
import server/scenarios { TestClient }
import ../bills { FaultToClose }
import ../dealerships
import ../documents { Cost, Costs, Document }
import ../faults
import ../machine { Both }
import ../machine_details { JudgedFault, MachineDetails }
import ../records { Sale }
import ../sales
import ./accounts { invited, signed_in, technician }
import ./desk { details }
import ./samples { fault_on, ivos_sale, stay, washer }

// A machine under repair, the dealership that sold it, and who acts for each side in a scene.
pub data RepairJob {
  machine_id: Text,
  dealership_id: Text,
  dealer: TestClient,
  technician: TestClient,
}

// Ann, of Northgate, sold Rosa's washer, and Tess has recorded its three faults. The warranty pays
// for all of Pump, and for just the parts of Belt.
pub fn rosas_job() -> RepairJob {
  dealership_id = signed_in("admin").send(Server.dealerships.add("Northgate"))
  (ann, tess) = (invited("ann", :dealer, dealership_id).0, technician("tess"))
  machine_id = ann.send(Server.sales.register(washer()))
  for fault in [
    fault_on("2026-06-01", [stay("2026-06-01", "2026-06-07")], "Door seal"),
    fault_on("2027-02-16", [stay("2027-02-17", "2027-02-19")], "Pump"),
    fault_on("2027-02-24", [], "Belt"),
  ] {
    tess.send(Server.faults.record(machine_id, fault))
  }

  RepairJob { machine_id, dealership_id, dealer: ann, technician: tess }
}

// Ivo's washer, which Rosa's is mistaken for. The same dealer sold it, and it has no faults.
pub fn RepairJob.look_alike(self) -> RepairJob {
  RepairJob { ..self, machine_id: @dealer.send(Server.sales.register(ivos_sale())) }
}

pub fn rosas_and_ivos() -> (RepairJob, RepairJob) {
  rosas = rosas_job()
  ivos = rosas.look_alike()
  (rosas, ivos)
}

// Adds the second dealership, Harbor, whose dealer Bo registers this sale.
pub fn RepairJob.at_harbor(self, sale: Sale) -> RepairJob {
  dealership_id = signed_in("admin").send(Server.dealerships.add("Harbor"))
  bo = invited("bo", :dealer, dealership_id).0
  RepairJob { ..self, machine_id: bo.send(Server.sales.register(sale)), dealership_id, dealer: bo }
}

pub fn RepairJob.done_by(self, colleague: TestClient) -> RepairJob {
  RepairJob { ..self, technician: colleague }
}

// ## Reading it

pub fn RepairJob.shown(self) -> MachineDetails { details(@technician, @machine_id) }

pub fn RepairJob.fault(self, name: Str) -> JudgedFault {
  @shown().faults.first_where(it => it.fault.description == name)
    else panic("there's no such fault")
}

fn RepairJob.fault_names(self) -> List<Text> { @shown().faults.map(it => it.fault.description) }

pub fn RepairJob.move_count(self) -> Int {
  @shown().history.count(it => it.change is :moved_out(_, _) | :moved_in(_, _))
}

// Door seal has gone from Rosa's washer to Ivo's, and each history says so once.
pub fn expect_moved_once(rosas: RepairJob, ivos: RepairJob) {
  expect rosas.fault_names() == ["Belt", "Pump"] and ivos.fault_names() == ["Door seal"]
  expect (rosas.move_count(), ivos.move_count()) == (1, 1)
}

// What its history says was issued, oldest first.
pub fn RepairJob.issued(self) -> List<Document> {
  @shown().history.reversed().filter_map(event => {
    if event.change is :issued(document) { some(copy document) } else { none }
  })
}

pub fn RepairJob.bill_address(self, number: Int) -> Text { "/bills/{@dealership_id}/{number}" }

// ## Working on it

// What a screen that shows this fault sends when it's closed.
pub fn seen_to_close(judged: JudgedFault) -> Seen<FaultToClose> {
  Seen.of(FaultToClose {
    fault: judged.fault,
    payers: Both { parts: judged.verdicts.parts.payer, labor: judged.verdicts.labor.payer },
    document_count: judged.document_count,
  })
}

pub fn RepairJob.close(self, name: Str, parts: Cost, labor: Cost) -> Int {
  (judged, costs) = (@fault(name), Costs { parts, labor })
  @technician.send(Server.bills.close(@machine_id, judged.id, seen_to_close(judged), costs))
}

pub fn RepairJob.reopen(self, name: Str) -> Int {
  judged = @fault(name)
  @technician.send(
    Server.bills.reopen(@machine_id, judged.id, Seen.of(judged.bill_number), "Wrong leaving date")
  )
}

// Closes a machine's latest fault at the highest costs, and reopens it.
pub fn bill_and_credit(repairer: TestClient, id: Str, reason: Str) {
  judged = copy details(repairer, id).faults[0]
  costs = Costs { parts: 99_999.99, labor: 99_999.99 }
  number = repairer.send(Server.bills.close(id, judged.id, seen_to_close(judged), costs))
  _ = repairer.send(Server.bills.reopen(id, judged.id, Seen.of(some(number)), reason))
}

// This makes Pump's labor the customer's.
pub fn RepairJob.shorten_first_stay(self) {
  seal = @fault("Door seal")
  shorter = fault_on("2026-06-01", [stay("2026-06-01", "2026-06-06")], "Door seal")
  _ = @technician.send(Server.faults.correct(@machine_id, seal.id, Edit.of(seal.fault, shorter)))
}

pub fn RepairJob.move(self, name: Str, target_id: Str) {
  judged = @fault(name)
  @technician.send(Server.faults.move(@machine_id, judged.id, Seen.of(judged.fault), target_id))
}
