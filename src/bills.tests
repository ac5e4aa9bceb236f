import calls { Edit }
import tasks
import server/scenarios { kill, start, wait }
import ./helpers/accounts { signed_in, technician }
import ./helpers/desk { details }
import ./helpers/repair_jobs { Washer, quote }
import ./helpers/samples { day, leak, washer }
import ./main { play }
import ./records { Sale }
import ./sales

with scenarios

const pump_costs = Costs { parts: 120.50, labor: 80 }

test "closing a fault issues a bill that keeps what it was closed on, and moves no end date" {
  play(() => {
    sold = Washer()
    before = details(sold.tess, sold.id)
    expect sold.close("Pump", 120.50, 80) == 1
    expect sold.close("Belt", 19.99, 45.1) == 2
    expect sold.issued()[1] == Document {
      dealership_id: sold.dealership_id,
      number: 2,
      issued_on: day("2027-03-01"),
      kind: :bill,
      repair: Repair {
        machine_id: sold.id,
        fault_id: sold.fault("Belt").id,
        dealership: "Northgate",
        customer: "Rosa Marin",
        product: "Aqua 700 washer",
        serial: "WM-1001",
        description: "Belt",
        reported_on: day("2027-02-24"),
        parts: Charge { cost: 19.99, payer: :warranty, ends_on: day("2028-02-19") },
        labor: Charge { cost: 45.10, payer: :customer, ends_on: day("2027-02-16") },
      },
    }

    expect details(sold.tess, sold.id).coverage == before.coverage
  })
}

test "a closed fault can't be edited, removed or checked in until it's reopened" {
  play(() => {
    sold = Washer()
    (pump, motor) = (sold.fault("Pump"), leak("2027-02-16", [], "Motor"))
    correcting = Server.faults.correct(sold.id, pump.id, Edit.of(pump.fault, motor))
    _ = sold.close("Pump", 120.50, 80)
    replies = [
      sold.tess.post_call(correcting),
      sold.tess.post_call(Server.faults.remove(sold.id, pump.id, Seen.of(pump.fault))),
      sold.tess.post_call(Server.faults.check_in(sold.id, pump.id, Seen.of(pump.fault.stays))),
    ]
    expect replies.all(reply => reply.status() == 400 and reply.contains("already been closed"))

    _ = sold.reopen("Pump")
    expect sold.tess.send(correcting) == motor
  })
}

test "neither a dealer nor an admin can close or reopen a fault" {
  play(() => {
    sold = Washer()
    _ = sold.close("Belt", 1, 1)
    (pump, belt) = (sold.fault("Pump"), sold.fault("Belt"))
    for client in [copy sold.dealer, signed_in("admin")] {
      for call in [
        Server.bills.close(sold.id, pump.id, quote(pump), pump_costs),
        Server.bills.reopen(sold.id, belt.id, Seen.of(belt.bill_number), "Too dear"),
      ] {
        expect client.send(call) fails e
          and e.message == "Only technicians can close or reopen a fault."
      }
    }
  })
}

test "a fault that has an open stay can't be closed, but the machine's others can" {
  play(() => {
    sold = Washer()
    sold.tess.send(Server.faults.check_in(sold.id, sold.fault("Belt").id, Seen.of([])))
    expect sold.close("Belt", 1, 1) fails e and e.message.contains("Hand it back first.")
    expect sold.close("Pump", 99_999.99, 99_999.99) == 1
    open_stays = details(sold.tess, sold.id).open_stays
    sold.tess.send(Server.faults.hand_back(sold.id, Seen.of(open_stays)))
    expect sold.close("Belt", 0, 0) == 2
  })
}

test "closing is refused if the fault or its payers have changed since they were seen" {
  play(() => {
    sold = Washer()
    (pump, seal, belt) = (sold.fault("Pump"), sold.fault("Door seal"), sold.fault("Belt"))
    sold.shorten_first_stay()
    for seen in [pump, seal] {
      expect sold.tess.send(Server.bills.close(sold.id, seen.id, quote(seen), pump_costs)) fails e
        and e.code == "changed_elsewhere"
    }

    // Belt's end dates have moved, but its payers haven't.
    expect sold.tess.send(Server.bills.close(sold.id, belt.id, quote(belt), pump_costs)) == 1
  })
}

test "when two technicians each close two faults at once, each fault gets one bill" {
  play(() => {
    sold = Washer()
    both = [copy sold.tess, technician("tom")]
    closings = [sold.fault("Pump"), sold.fault("Belt")].map(
      it => Server.bills.close(sold.id, it.id, quote(it), pump_costs)
    )
    replies =
      simulate(only: [], () => tasks.map_index(4, i => both[i % 2].post_call(closings[i / 2])))
    expect replies.count(reply => reply.contains("already been closed")) == 2
    expect sold.issued().map(it => it.number) == [1, 2]
    expect sold.issued().map(it => it.repair.description).sorted() == ["Belt", "Pump"]
  })
}

test "a closing that's sent again issues one bill, even if the server crashes or its disk fails" {
  play(() => {
    sold = Washer()
    (same_call, pump) = (sold.tess.with_header("idempotency-key", "k1"), sold.fault("Pump"))
    closing = Server.bills.close(sold.id, pump.id, quote(pump), pump_costs)
    _ = simulate(() => same_call.post_call(closing))
    kill()
    start([])
    expect same_call.send(closing) == 1
    expect sold.issued().size == 1
  })
}

// ## Reopening

test "a credit note repeats its bill, whatever has changed, and closing again issues a new bill" {
  play(() => {
    sold = Washer()
    _ = (sold.close("Pump", 120.50, 80), sold.close("Belt", 19.99, 45.1))
    (first_two, admin) = (sold.issued(), signed_in("admin"))
    sold.shorten_first_stay()
    renamed = Sale { ..washer("WM-2"), customer: "Rosa Park" }
    _ = admin.send(Server.sales.correct(sold.id, Edit.of(washer(), renamed)))
    _ = admin.send(Server.dealerships.rename(sold.dealership_id, Edit.of("Northgate", "North")))
    wait(24h)
    expect sold.reopen("Pump") == 3
    expect sold.close("Pump", 120.50, 80) == 4

    issued = sold.issued()
    expect issued[..2] == first_two
    expect issued[2] == Document {
      ..issued[0],
      number: 3,
      issued_on: day("2027-03-02"),
      kind: :credit_note(1, "Wrong leaving date"),
    }

    Repair { dealership, customer, serial, labor, .. } = issued[3].repair
    expect [dealership, customer, serial] == ["North", "Rosa Park", "WM-2"]
    expect labor == Charge { cost: 80, payer: :customer, ends_on: day("2027-02-15") }
  })
}

test "a late closing doesn't undo a reopening, and a late reopening doesn't reverse a newer bill" {
  play(() => {
    sold = Washer()
    pump = sold.fault("Pump")
    closing = Server.bills.close(sold.id, pump.id, quote(pump), pump_costs)
    reopening = Server.bills.reopen(sold.id, pump.id, Seen.of(some(1)), "Too dear")
    expect sold.tess.send(closing) == 1 and sold.tess.send(reopening) == 2
    expect sold.tess.send(closing) fails e and e.code == "changed_elsewhere"
    expect sold.close("Pump", 120.50, 80) == 3
    expect sold.tess.send(reopening) fails e and e.code == "changed_elsewhere"
    expect sold.fault("Pump").bill_number == 3
  })
}

test "of two technicians who reopen a fault at once, one succeeds" {
  play(() => {
    sold = Washer()
    seen = Seen.of(some(sold.close("Pump", 120.50, 80)))
    both = [copy sold.tess, technician("tom")]
    reopening = Server.bills.reopen(sold.id, sold.fault("Pump").id, seen, "Too dear")
    replies = simulate(only: [], () => tasks.map_index(2, i => both[i].post_call(reopening)))
    expect replies.count(reply => reply.contains("reopened already")) == 1
    expect sold.issued().size == 2
  })
}
