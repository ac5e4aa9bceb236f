import calls { Edit, Seen }
import server/access_test { Customer }
import server/scenarios { TestClient, anonymous }
import server/two_worlds
import ./bills { FaultToClose }
import ./dealerships
import ./documents { Costs }
import ./faults
import ./helpers/accounts { dealer, invitation, invited, joined, signed_in, technician }
import ./helpers/desk { details }
import ./helpers/repair_jobs { bill_and_credit, rosas_job, seen_to_close }
import ./helpers/samples { fault_on, stay, washer }
import ./machine { Both }
import ./main { play }
import ./people { Invitation }
import ./sales

// This fails if a user can see or change what's another's, or use what isn't for their role. It
// finds each export by itself.
test "each route keeps users apart" with scenarios {
  set_time_limit(5m)
  access_test.run(play, set_up_users, [
    :shared("/_calls/account/join"),
    :shared("/_calls/reset/*"),
  ])
}

// This plays a scene twice, with a secret and without it, and fails if any route then sends an
// outsider something different.
test "a dealer can't tell what another dealership has sold, or what went wrong with it"
    with scenarios {
  set_time_limit(5m)
  two_worlds.run(play, worlds => {
    (ann, bo, tess) = (dealer("ann", "Northgate"), dealer("bo", "Harbor"), technician("tess"))
    id = ann.send(Server.sales.register(washer("KNOWN-1")))
    _ = worlds.secretly(owner: ann, outsiders: [bo, anonymous()], () => {
      tess.send(Server.faults.record(id, fault_on("2027-01-05", [stay("2027-01-06")])))
      mistake = washer("SECRET-2")
      ann.send(Server.sales.remove(ann.send(Server.sales.register(mistake)), Seen.of(mistake)))
      ann.post_call(Server.sales.register(washer("SECRET-2")))
    })

    _ = details(bo, bo.send(Server.sales.register(washer("SECRET-2"))))
    _ = bo.post_call(Server.sales.remove(id, Seen.of(washer("KNOWN-1"))))
    try_to_repair([bo, anonymous()], id)
  })
}

test "a dealer can't tell that another dealership has been billed, even by their own numbers"
    with scenarios {
  set_time_limit(5m)
  two_worlds.run(play, worlds => {
    (job, bo) = (rosas_job(), dealer("bo", "Harbor"))
    id = bo.send(Server.sales.register(washer()))
    job.technician.send(Server.faults.record(id, fault_on("2027-01-05")))
    belt = job.fault("Belt")
    closing = Server.bills.close(job.machine_id, belt.id, seen_to_close(belt), Costs {
      parts: 19.99,
      labor: 45.1,
    })

    _ = worlds.secretly(owner: job.dealer, outsiders: [bo, anonymous()], () => {
      _ = (job.close("Pump", 120.50, 80), job.reopen("Pump"))
      job.technician.post_call(closing)
    })

    bill_and_credit(job.technician, id, "Too dear")
    try_to_repair([bo, anonymous()], job.machine_id)
  })
}

test "a dealer can't tell which of another dealership's machines a fault went to, or came back from"
    with scenarios {
  set_time_limit(5m)
  two_worlds.run(play, worlds => {
    (job, bo) = (rosas_job(), dealer("bo", "Harbor"))
    ids = ["SECRET-1", "SECRET-2"].map(serial => bo.send(Server.sales.register(washer(serial))))
    belt = job.fault("Belt")
    seen = Seen.of(belt.fault)
    there_and_back = ids.map(id => {
      (
        Server.faults.move(job.machine_id, belt.id, seen, id),
        Server.faults.move(id, belt.id, seen, job.machine_id),
      )
    })

    _ = worlds.secretly_either(
      owner: bo,
      outsiders: [job.dealer, anonymous()],
      () => {
        job.technician.send(there_and_back[0].0)
        job.technician.post_call(there_and_back[0].1)
      },
      () => {
        job.technician.send(there_and_back[1].0)
        job.technician.post_call(there_and_back[1].1)
      },
    )

    _ = details(job.dealer, job.machine_id)
    try_to_repair([job.dealer, anonymous()], ids[0])
  })
}

test "a dealer can't tell that their fault was billed while it was on another dealership's machine"
    with scenarios {
  set_time_limit(5m)
  two_worlds.run(play, worlds => {
    job = rosas_job()
    away = job.at_harbor(washer("WM-2002"))
    job.move("Belt", away.machine_id)
    reopening =
      Server.bills.reopen(away.machine_id, away.fault("Belt").id, Seen.of(some(1)), "Too dear")
    _ = worlds.secretly(owner: away.dealer, outsiders: [job.dealer, anonymous()], () => {
      _ = away.close("Belt", 19.99, 45.10)
      away.technician.post_call(reopening)
    })

    away.move("Belt", job.machine_id)
    _ = details(job.dealer, job.machine_id)
    _ = (job.close("Belt", 19.99, 45.10), details(job.dealer, job.machine_id))
    try_to_repair([job.dealer, anonymous()], job.machine_id)
  })
}

// two_worlds can't make up a valid fault by itself.
fn try_to_repair(outsiders: [TestClient], id: Str) {
  fault = fault_on("2027-01-05")
  seen = Seen.of(FaultToClose {
    fault,
    payers: Both { parts: :warranty, labor: :warranty },
    document_count: 0,
  })

  for outsider in outsiders {
    _ = outsider.post_call(Server.faults.record(id, fault))
    _ = outsider.post_call(Server.faults.correct(id, id, Edit.of(fault, fault)))
    _ = outsider.post_call(Server.faults.move(id, id, Seen.of(fault), id))
    _ = outsider.post_call(Server.bills.close(id, id, seen, Costs { parts: 1, labor: 1 }))
  }
}

test "only an admin can tell what someone's email address is" with scenarios {
  set_time_limit(5m)
  two_worlds.run(play, worlds => {
    (admin, (bo, _)) = (signed_in("admin"), invited("bo"))
    anns = invitation("ann", :technician)
    _ = worlds.secretly_either(
      owner: admin,
      outsiders: [bo, anonymous()],
      () => admin.post_call(Server.people.invite(anns)),
      () => admin.post_call(Server.people.invite(Invitation { ..anns, email: "amy@example.com" })),
    )

    try_to_repair([bo, anonymous()], "unknown")
  })
}

// This lists what they may use, so that a route that's added later has to refuse them too.
const not_for_newcomers =
  "/_calls/* except /_calls/account/* /_calls/reset/* /_calls/session /_calls/sign_out"

// This is called for each of two dealers, on one server. If the test can't make an export work, it
// prints a line to add here.
fn set_up_users(name: Str) -> Customer {
  (signed_out, admin) = (joined("old-{name}"), signed_in("admin"))
  dealership_id = admin.send(Server.dealerships.add("{name} shop"))
  (user, user_id) = invited(name, :dealer, dealership_id)
  expect signed_out.post("/_calls/sign_out", "").status() == 204
  (repairer, repairer_id) = invited("technician-{name}", :technician)
  (leaver, leaver_id) = invited("left-{name}", :admin)

  // The test can't make up a working change of position by itself.
  for person in admin.send(Server.people.list()) {
    if person.id == user_id or person.id == repairer_id or person.id == leaver_id {
      _ = admin.send(
        Server.people.set_position(person.id, Edit.of(person.position, person.position))
      )
    }
  }

  newcomer = joined("new-{name}")
  add_machines(name, user, repairer)
  Customer {
    people: [user],
    staff: [copy admin, copy repairer],  // They may see every user's data.
    staff_only: [
      "/_calls/people/*", "/_calls/dealerships/*", "/_calls/faults/*", "/_calls/bills/close",
      "/_calls/bills/reopen", "/_calls/statements/overview",
    ],
    refused: [
      (signed_out, "/_calls/account/profile"),
      (newcomer, not_for_newcomers),
      (repairer, "/_calls/people/* /_calls/dealerships/*"),
    ],
    leavers: [(leaver, admin.new_call(Server.people.set_disabled(leaver_id, true)))],
  }
}

// Leaves one machine with no faults, and one that has been billed and is in the workshop.
fn add_machines(name: Str, seller: TestClient, repairer: TestClient) {
  (mistake, spare) = (washer("{name}-1"), washer("{name}-2"))
  seller.send(Server.sales.remove(seller.send(Server.sales.register(mistake)), Seen.of(mistake)))
  spare_id = seller.send(Server.sales.register(spare))
  _ = seller.send(Server.sales.correct(spare_id, Edit.of(spare, spare)))

  (id, rattle) = (
    seller.send(Server.sales.register(washer("{name}-3"))),
    fault_on(
      "2027-01-07",
      [stay("2027-01-07", "2027-01-08"), stay("2027-01-09", "2027-01-10")],
      "{name} rattle",
    ),
  )
  repairer.send(
    Server.faults.record(id, fault_on("2027-01-05", [stay("2027-01-06")], "{name} leak"))
  )
  repairer.send(Server.faults.record(spare_id, rattle))
  rattle_id = copy details(seller, spare_id).faults[0].id
  repairer.send(Server.faults.move(spare_id, rattle_id, Seen.of(rattle), id))
  _ = repairer.send(Server.faults.correct(id, rattle_id, Edit.of(rattle, rattle)))
  bill_and_credit(repairer, id, "{name} reason")
  repairer.send(Server.faults.hand_back(id, Seen.of(details(repairer, id).open_stays)))
  repairer.send(Server.faults.check_in(id, rattle_id, Seen.of(rattle.stays)))
}
