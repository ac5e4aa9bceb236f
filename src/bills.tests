import calls { Edit }
import tasks
import server/scenarios { kill, start, wait }
import ./helpers/accounts { signed_in, technician }
import ./helpers/desk { details }
import ./helpers/repair_jobs { rosas_job, seen_to_close }
import ./helpers/samples { day, fault_on, washer }
import ./main { play }
import ./records { Sale }
import ./sales

with scenarios

const pump_costs = Costs { parts: 120.50, labor: 80 }

test "closing a fault issues a bill that keeps what it was closed on, and moves no end date" {
  play(() => {
    job = rosas_job()
    before = details(job.technician, job.machine_id)
    expect job.close("Pump", 120.50, 80) == 1
    expect job.close("Belt", 19.99, 45.1) == 2
    expect job.issued()[1] == Document {
      dealership_id: job.dealership_id,
      number: 2,
      issued_on: day("2027-03-01"),
      kind: :bill,
      repair: Repair {
        machine_id: job.machine_id,
        fault_id: job.fault("Belt").id,
        dealership: "Northgate",
        customer: "Rosa Marin",
        product: "Aqua 700 washer",
        serial: "WM-1001",
        description: "Belt",
        reported_on: day("2027-02-24"),
        parts: Charge { cost: 19.99, payer: :warranty, ends_on: day("2028-02-19") },
        labor: Charge { cost: 45.10, payer: :customer, ends_on: day("2027-02-16") },
      },
    }

    expect details(job.technician, job.machine_id).coverage == before.coverage
  })
}

test "a closed fault can't be edited, removed or checked in until it's reopened" {
  play(() => {
    job = rosas_job()
    (pump, motor) = (job.fault("Pump"), fault_on("2027-02-16", [], "Motor"))
    correcting = Server.faults.correct(job.machine_id, pump.id, Edit.of(pump.fault, motor))
    _ = job.close("Pump", 120.50, 80)
    replies = [
      job.technician.post_call(correcting),
      job.technician.post_call(Server.faults.remove(job.machine_id, pump.id, Seen.of(pump.fault))),
      job.technician.post_call(
        Server.faults.check_in(job.machine_id, pump.id, Seen.of(pump.fault.stays))
      ),
    ]
    expect replies.all(reply => reply.status() == 400 and reply.contains("already been closed"))

    _ = job.reopen("Pump")
    expect job.technician.send(correcting) == motor
  })
}

test "neither a dealer nor an admin can close or reopen a fault" {
  play(() => {
    job = rosas_job()
    _ = job.close("Belt", 1, 1)
    (pump, belt) = (job.fault("Pump"), job.fault("Belt"))
    for client in [copy job.dealer, signed_in("admin")] {
      for call in [
        Server.bills.close(job.machine_id, pump.id, seen_to_close(pump), pump_costs),
        Server.bills.reopen(job.machine_id, belt.id, Seen.of(belt.bill_number), "Too dear"),
      ] {
        expect client.send(call) fails e
          and e.message == "Only technicians can close or reopen a fault."
      }
    }
  })
}

test "a fault that has an open stay can't be closed, but the machine's others can" {
  play(() => {
    job = rosas_job()
    job.technician.send(Server.faults.check_in(job.machine_id, job.fault("Belt").id, Seen.of([])))
    expect job.close("Belt", 1, 1) fails e and e.message.contains("Hand it back first.")
    expect job.close("Pump", 99_999.99, 99_999.99) == 1
    open_stays = details(job.technician, job.machine_id).open_stays
    job.technician.send(Server.faults.hand_back(job.machine_id, Seen.of(open_stays)))
    expect job.close("Belt", 0, 0) == 2
  })
}

test "closing is refused if the fault or its payers have changed since they were seen" {
  play(() => {
    job = rosas_job()
    (pump, seal, belt) = (job.fault("Pump"), job.fault("Door seal"), job.fault("Belt"))
    job.shorten_first_stay()
    for seen in [pump, seal] {
      expect job.technician.send(
        Server.bills.close(job.machine_id, seen.id, seen_to_close(seen), pump_costs)
      ) fails e and e.code == "changed_elsewhere"
    }

    // Belt's end dates have moved, but its payers haven't.
    expect job.technician.send(
      Server.bills.close(job.machine_id, belt.id, seen_to_close(belt), pump_costs)
    ) == 1
  })
}

test "when two technicians each close two faults at once, each fault gets one bill" {
  play(() => {
    job = rosas_job()
    both = [copy job.technician, technician("tom")]
    closings = [job.fault("Pump"), job.fault("Belt")].map(
      it => Server.bills.close(job.machine_id, it.id, seen_to_close(it), pump_costs)
    )
    replies =
      simulate(only: [], () => tasks.map_index(4, i => both[i % 2].post_call(closings[i / 2])))
    expect replies.count(reply => reply.contains("already been closed")) == 2
    expect job.issued().map(it => it.number) == [1, 2]
    expect job.issued().map(it => it.repair.description).sorted() == ["Belt", "Pump"]
  })
}

test "a closing that's sent again issues one bill, even if the server crashes or its disk fails" {
  play(() => {
    job = rosas_job()
    (same_call, pump) = (job.technician.with_header("idempotency-key", "k1"), job.fault("Pump"))
    closing = Server.bills.close(job.machine_id, pump.id, seen_to_close(pump), pump_costs)
    _ = simulate(() => same_call.post_call(closing))
    kill()
    start([])
    expect same_call.send(closing) == 1
    expect job.issued().size == 1
  })
}

// ## Reopening

test "a credit note repeats its bill, whatever has changed, and closing again issues a new bill" {
  play(() => {
    job = rosas_job()
    _ = (job.close("Pump", 120.50, 80), job.close("Belt", 19.99, 45.1))
    (first_two, admin) = (job.issued(), signed_in("admin"))
    job.shorten_first_stay()
    renamed = Sale { ..washer("WM-2"), customer: "Rosa Park" }
    _ = admin.send(Server.sales.correct(job.machine_id, Edit.of(washer(), renamed)))
    _ = admin.send(Server.dealerships.rename(job.dealership_id, Edit.of("Northgate", "North")))
    wait(24h)
    expect job.reopen("Pump") == 3
    expect job.close("Pump", 120.50, 80) == 4

    issued = job.issued()
    expect issued[..2] == first_two
    expect issued[2] == Document {
      ..issued[0],
      number: 3,
      issued_on: day("2027-03-02"),
      kind: :credit_note(1, "Wrong leaving date"),
    }

    Repair { dealership, customer, serial, labor, .. } = issued[3].repair
    expect [dealership, customer, serial] == ["North", "Rosa Park", "WM-2"]
    expect labor == Charge { cost: 80, payer: :customer, ends_on: day("2027-02-15") }
  })
}

test "a late closing doesn't undo a reopening, and a late reopening doesn't reverse a newer bill" {
  play(() => {
    job = rosas_job()
    pump = job.fault("Pump")
    closing = Server.bills.close(job.machine_id, pump.id, seen_to_close(pump), pump_costs)
    reopening = Server.bills.reopen(job.machine_id, pump.id, Seen.of(some(1)), "Too dear")
    expect job.technician.send(closing) == 1 and job.technician.send(reopening) == 2
    expect job.technician.send(closing) fails e and e.code == "changed_elsewhere"
    expect job.close("Pump", 120.50, 80) == 3
    expect job.technician.send(reopening) fails e and e.code == "changed_elsewhere"
    expect job.fault("Pump").bill_number == 3
  })
}

test "of two technicians who reopen a fault at once, one succeeds" {
  play(() => {
    job = rosas_job()
    seen = Seen.of(some(job.close("Pump", 120.50, 80)))
    both = [copy job.technician, technician("tom")]
    reopening = Server.bills.reopen(job.machine_id, job.fault("Pump").id, seen, "Too dear")
    replies = simulate(only: [], () => tasks.map_index(2, i => both[i].post_call(reopening)))
    expect replies.count(reply => reply.contains("reopened already")) == 1
    expect job.issued().size == 2
  })
}
