import tasks
import test_tabs { BrowserTab, css }
import server/scenarios { becomes_true, kill, start, wait }
import ./helpers/accounts { dealer, signed_in, technician }
import ./helpers/desk { details }
import ./helpers/repair_jobs { rosas_job }
import ./helpers/samples { day, fault_on, stay, washer }
import ./main { play }
import ./sales

with scenarios

test "neither its dealer nor an admin can touch a machine's faults or workshop dates" {
  play(() => {
    (ann, tess) = (dealer("ann", "Northgate"), technician("tess"))
    (id, fault) =
      (ann.send(Server.sales.register(washer())), fault_on("2027-01-05", [stay("2027-01-06")]))
    tess.send(Server.faults.record(id, fault))
    fault_id = copy details(ann, id).faults[0].id
    for client in [copy ann, signed_in("admin")] {
      replies = [
        client.post_call(Server.faults.record(id, fault)),
        client.post_call(
          Server.faults.correct(id, fault_id, Edit.of(fault, fault_on("2027-01-05")))
        ),
        client.post_call(Server.faults.remove(id, fault_id, Seen.of(fault))),
        client.post_call(Server.faults.move(id, fault_id, Seen.of(fault), id)),
        client.post_call(Server.faults.check_in(id, fault_id, Seen.of(fault.stays))),
        client.post_call(Server.faults.hand_back(id, Seen.of(fault.stays))),
      ]
      expect replies.all(reply => reply.status() == 403 and reply.contains("Only technicians"))
    }
  })
}

test "once a machine has a fault, only an admin corrects its sale, and nobody removes it" {
  play(() => {
    (ann, admin) = (dealer("ann", "Northgate"), signed_in("admin"))
    id = ann.send(Server.sales.register(washer()))
    technician("tess").send(Server.faults.record(id, fault_on("2026-06-01")))
    for client in [copy ann, copy admin] {
      expect client.send(Server.sales.remove(id, Seen.of(washer()))) fails e
        and e.message == "A machine that has faults can't be removed."
    }

    too_late = Edit.of(washer(), washer(sold_on: "2026-06-02"))
    expect admin.send(Server.sales.correct(id, too_late)) fails e and e.kind is :invalid
    same_day = Edit.of(washer(), washer(sold_on: "2026-06-01"))
    expect ann.send(Server.sales.correct(id, same_day)) fails e and e.kind is :forbidden
    expect admin.send(Server.sales.correct(id, same_day)).sold_on == day("2026-06-01")
  })
}

test "a fault's dates have to be between the sale and today" {
  play(() => {
    (id, tess) =
      (dealer("ann", "Northgate").send(Server.sales.register(washer())), technician("tess"))
    widest = fault_on("2026-02-10", [stay("2026-02-10", "2027-03-01")])
    tess.send(Server.faults.record(id, widest))
    fault_id = copy details(tess, id).faults[0].id
    mistakes = [
      (fault_on("2026-02-09"), "A fault can't be reported before the machine was sold."),
      (fault_on("2027-03-02"), "A report can't be dated after today."),
      (fault_on("2027-01-01", [stay("2027-03-02")]), "A stay can't be dated after today."),
      (
        fault_on("2027-01-01", [stay("2027-01-01", "9999-12-31")]),
        "A stay can't be dated after today.",
      ),
      (
        fault_on("2027-01-01", [stay("2027-01-01"), stay("2027-01-01")]),
        "The same stay is listed twice.",
      ),
    ]
    for (fault, reason) in mistakes {
      expect tess.send(Server.faults.record(id, fault)) fails e and e.message == reason
      expect tess.send(Server.faults.correct(id, fault_id, Edit.of(widest, fault))) fails e
        and e.message == reason
    }
  })
}

test "of two technicians who check a machine in at once, one succeeds" {
  play(() => {
    (id, both) = (
      dealer("ann", "Northgate").send(Server.sales.register(washer())),
      [technician("tess"), technician("tom")],
    )
    both[0].send(Server.faults.record(id, fault_on("2027-02-27")))
    checking_in = Server.faults.check_in(id, details(both[0], id).faults[0].id, Seen.of([]))
    replies = simulate(only: [], () => tasks.map_index(2, i => both[i].post_call(checking_in)))
    expect replies.count(reply => reply.contains("already in the workshop")) == 1
    expect details(both[0], id).faults[0].fault.stays.map(it => it.arrived_on)
      == [day("2027-03-01")]
  })
}

test "a machine is checked in for a fault's twentieth stay, and not for another" {
  play(() => {
    (id, tess) =
      (dealer("ann", "Northgate").send(Server.sales.register(washer())), technician("tess"))
    stays = day("2027-01-01").through(day("2027-01-19")).map(date => stay("{date}", "{date}"))
    tess.send(Server.faults.record(id, fault_on("2027-01-01", stays)))
    tess.send(Server.faults.check_in(id, details(tess, id).faults[0].id, Seen.of(stays)))
    tess.send(Server.faults.hand_back(id, Seen.of(details(tess, id).open_stays)))
    full = copy details(tess, id).faults[0]
    expect tess.send(Server.faults.check_in(id, full.id, Seen.of(full.fault.stays))) fails e
      and e.message == "This fault can't have any more stays. Record a new one."
    expect details(tess, id).coverage.parts.ends_on == day("2028-02-29")
  })
}

test "handing a machine back ends all of its open stays, and leaves the others alone" {
  play(() => {
    (id, tess) =
      (dealer("ann", "Northgate").send(Server.sales.register(washer())), technician("tess"))
    tess.send(Server.faults.record(id, fault_on("2027-01-01", [
      stay("2027-01-01", "2027-01-02"), stay("2027-02-25"),
    ])))
    tess.send(Server.faults.record(id, fault_on("2027-02-27", [stay("2027-02-27")])))
    expect tess.send(Server.faults.hand_back(id, Seen.of([stay("2027-02-25")]))) fails e
      and e.code == "changed_elsewhere"

    wait(24h)
    handing_back = Server.faults.hand_back(id, Seen.of([stay("2027-02-25"), stay("2027-02-27")]))
    tess.send(handing_back)
    wait(24h)
    expect tess.send(handing_back) fails e
      and e.message == "That machine has already been handed back."

    // That's 2 days in January, and 6 from February 25 through March 2.
    expect details(tess, id).coverage.parts.ends_on == day("2028-02-17")
  })
}

test "a fault isn't corrected or removed from a screen that's out of date" {
  play(() => {
    (id, tess) =
      (dealer("ann", "Northgate").send(Server.sales.register(washer())), technician("tess"))
    (first, second) = (fault_on("2027-01-01"), fault_on("2027-01-02"))
    tess.send(Server.faults.record(id, first))
    fault_id = copy details(tess, id).faults[0].id
    _ = technician("tom").send(Server.faults.correct(id, fault_id, Edit.of(first, second)))
    expect tess.send(
      Server.faults.correct(id, fault_id, Edit.of(first, fault_on("2027-01-03")))
    ) fails e and e.code == "changed_elsewhere"
    expect tess.send(Server.faults.remove(id, fault_id, Seen.of(first))) fails e
      and e.code == "changed_elsewhere"
    tess.send(Server.faults.remove(id, fault_id, Seen.of(second)))
    expect tess.send(Server.faults.check_in(id, fault_id, Seen.of(second.stays))) fails e
      and e.message == "That fault has been removed, or moved to another machine."
  })
}

test "a fault is saved once, even if the server crashes or its disk fails" {
  play(() => {
    (id, tess) =
      (dealer("ann", "Northgate").send(Server.sales.register(washer())), technician("tess"))
    (same_call, fault) =
      (tess.with_header("idempotency-key", "k1"), fault_on("2027-01-01", [stay("2027-01-02")]))
    _ = simulate(() => same_call.post_call(Server.faults.record(id, fault)))
    kill()
    start([])
    same_call.send(Server.faults.record(id, fault))
    expect details(tess, id).faults.map(it => it.fault) == [fault]
  })
}

// ## Through the page

// Returns a technician's tab, with a fault half entered.
fn begin_fault() -> BrowserTab {
  id = dealer("ann", "Northgate").send(Server.sales.register(washer()))
  tab = technician("tess").open_tab("/machines/{id}")
  tab.click("Record a fault")
  tab.type("What's wrong?", "Pump")
  tab.type("Reported on", "2027-02-01")
  tab.click("Add a stay")
  tab.type("Arrived, stay 1", "2027-02-02")
  tab
}

test "a technician records a fault, hands the machine back, and checks it in again" with test_tabs {
  play(() => {
    tab = begin_fault()
    tab.set_network(each(:ok, :lost_reply(1)))
    tab.click("Record")
    wait(45s)
    tab.click("Hand back today: WM-1001")
    tab.click("Check in today for Pump")
    expect tab.texts(css(".fault .facts li")) == [
      "Reported Feb 1, 2027",
      "Workshop Feb 2 – Mar 1, 2027 (28 days)",
      "Workshop since Mar 1, 2027 (1 day)",
    ]

    // Today is in both stays, and is added once.
    expect tab.texts(css(".coverage .total .date")) == ["Mar 8, 2028", "Mar 9, 2027"]
  })
}

test "a stay that's back to front, or begins before the report, is refused in words"
    with test_tabs {
  play(() => {
    tab = begin_fault()
    tab.type("Left, stay 1", "2027-02-01")
    tab.click("Record")
    expect tab.is_visible("A machine can't leave before it arrives.")
    tab.type("Arrived, stay 1", "2027-01-31")
    tab.click("Record")
    expect tab.is_visible("A stay can't begin before its fault was reported.")
  })
}

test "correcting or removing a stay changes who pays for a later fault, on the dealer's screen too"
    with test_tabs {
  play(() => {
    (ann, tess) = (dealer("ann", "Northgate"), technician("tess"))
    id = ann.send(Server.sales.register(washer()))
    tess.send(
      Server.faults.record(id, fault_on("2026-06-01", [stay("2026-06-01", "2026-06-02")], "Seal"))
    )
    tess.send(Server.faults.record(id, fault_on("2027-02-12", [], "Pump")))
    (shop, bench) = (ann.open_tab("/machines/{id}"), tess.open_tab("/machines/{id}"))
    payers = css("[aria-label=Pump] .badge")
    expect shop.texts(payers) == ["Warranty pays", "Customer pays"]
    expect shop.count(css(".fault button")) == 0 and not shop.is_visible("Record a fault")

    bench.click("Edit Seal")
    bench.type("Left, stay 1", "2026-06-03")
    bench.click("Save")
    expect becomes_true(15s, () => shop.texts(payers) == ["Warranty pays", "Warranty pays"])

    bench.click("Remove Seal")
    bench.click("Remove")
    expect becomes_true(15s, () => shop.texts(payers) == ["Warranty pays", "Customer pays"])
  })
}

test "a stay that's removed in the form takes its days from both warranties" with test_tabs {
  play(() => {
    job = rosas_job()
    tab = job.technician.open_tab("/machines/{job.machine_id}")
    tab.click("Edit Door seal")
    tab.click("Remove stay 1")
    tab.click("Save")
    expect tab.texts(css(".coverage .total .date")) == ["Feb 12, 2028", "Feb 9, 2027"]
    expect tab.texts(css("[aria-label=Pump] .badge")) == ["Warranty pays", "Customer pays"]
    expect tab.texts(css("[aria-label=Labor] li > *")) == [
      "12 months from Feb 10, 2026", "Feb 9, 2027",
      "Workshop, Feb 17 – Feb 19, 2027", "+0 days", "Feb 9, 2027",
      "Began after the coverage had ended",
      "Last covered day", "Feb 9, 2027",
    ]
  })
}

test "a screen that's left open overnight offers the new day for a report" with test_tabs {
  play(() => {
    id = dealer("ann", "Northgate").send(Server.sales.register(washer()))
    wait(14h + 50m)
    tab = technician("tess").open_tab("/machines/{id}")
    expect tab.is_visible("346 days left")
    wait(20m)
    tab.click("Record a fault")
    expect tab.value("Reported on") == "2027-03-02"
  })
}
