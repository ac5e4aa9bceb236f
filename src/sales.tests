import tasks
import test_tabs { BrowserTab, css }
import server/scenarios { anonymous, kill, start, wait }
import ./dealerships
import ./faults
import ./helpers/accounts { dealer, invited, joined, signed_in, technician }
import ./helpers/desk { details }
import ./helpers/repair_jobs { rosas_job }
import ./helpers/samples { fault_on, washer }
import ./main { play }
import ./people { Position }

with scenarios

test "a machine is seen by its dealership and the desk, and by nobody else" {
  play(() => {
    admin = signed_in("admin")
    north = admin.send(Server.dealerships.add("Northgate"))
    id = invited("ann", :dealer, north).0.send(Server.sales.register(washer()))
    for client in [invited("al", :dealer, north).0, technician("tess"), admin] {
      expect details(client, id).sale == washer()
    }

    bo = dealer("bo", "Harbor")
    expect details(bo, id) fails e and e.kind is :not_found
    expect bo.send(Server.sales.correct(id, Edit.of(washer(), washer("X")))) fails e
      and e.kind is :not_found
    expect bo.send(Server.sales.remove(id, Seen.of(washer()))) fails e and e.kind is :not_found
    expect details(joined("mal"), id) fails e and e.kind is :forbidden
    expect details(anonymous(), id) fails e and e.kind is :signed_out
  })
}

test "a dealer who moves to another dealership leaves their machines behind" {
  play(() => {
    admin = signed_in("admin")
    (north, harbor) = (
      admin.send(Server.dealerships.add("Northgate")),
      admin.send(Server.dealerships.add("Harbor")),
    )
    (ann, ann_id) = invited("ann", :dealer, north)
    id = ann.send(Server.sales.register(washer()))
    move = Edit.of(
      Position { role: :dealer, dealership_id: north },
      Position { role: :dealer, dealership_id: harbor },
    )
    _ = admin.send(Server.people.set_position(ann_id, move))
    expect details(ann, id) fails e and e.kind is :not_found
  })
}

test "only a dealer registers a sale, and a technician can't change one" {
  play(() => {
    (id, tess) =
      (dealer("ann", "Northgate").send(Server.sales.register(washer())), technician("tess"))
    for client in [copy tess, signed_in("admin")] {
      expect client.send(Server.sales.register(washer())) fails e
        and e.message == "Only dealers can register a sale."
    }

    expect tess.send(Server.sales.correct(id, Edit.of(washer(), washer("X")))) fails e
      and e.kind is :forbidden
    expect tess.send(Server.sales.remove(id, Seen.of(washer()))) fails e and e.kind is :forbidden
  })
}

test "of several tries at once to register a serial number, however it's written, one succeeds" {
  play(() => {
    ann = dealer("ann", "Northgate")
    serials = ["WM-1001", "wm1001", " WM 10 01"]
    replies = simulate(
      only: [],
      () => tasks.map_index(3, i => ann.post_call(Server.sales.register(washer(serials[i])))),
    )
    expect replies.count(reply => reply.status() == 200) == 1
    expect replies.count(reply => reply.contains("already registered that serial number")) == 2
  })
}

test "only the desk is told when two dealerships register the same serial number" {
  play(() => {
    ann = dealer("ann", "Northgate")
    _ = dealer("bo", "Harbor").send(Server.sales.register(washer("wm 1001")))
    id = ann.send(Server.sales.register(washer()))
    expect details(ann, id).doubles.is_empty()
    expect details(technician("tess"), id).doubles.map(it => it.dealership) == ["Harbor"]
  })
}

test "a sale can't be dated after today, which goes by the server's time zone" {
  play(() => {
    ann = dealer("ann", "Northgate")
    _ = ann.send(Server.sales.register(washer("A", sold_on: "2027-03-01")))
    for sold_on in ["2027-03-02", "9999-12-31"] {
      expect ann.send(Server.sales.register(washer("B", sold_on))) fails e
        and e.message == "A sale can't be dated after today."
    }

    kill()
    start(["TZ=HST10"])  // In Hawaii, it's still February 28.
    expect ann.send(Server.sales.register(washer("C", sold_on: "2027-03-01"))) fails e
      and e.kind is :invalid
  })
}

test "a sale isn't corrected or removed from a screen that's out of date" {
  play(() => {
    ann = dealer("ann", "Northgate")
    id = ann.send(Server.sales.register(washer()))
    _ = signed_in("admin").send(Server.sales.correct(id, Edit.of(washer(), washer("WM-2"))))
    expect ann.send(Server.sales.correct(id, Edit.of(washer(), washer("WM-3")))) fails e
      and e.code == "changed_elsewhere"
    expect ann.send(Server.sales.remove(id, Seen.of(washer()))) fails e
      and e.code == "changed_elsewhere"
    ann.send(Server.sales.remove(id, Seen.of(washer("WM-2"))))
    expect details(ann, id) fails e and e.kind is :not_found
  })
}

// ## Through the page

fn fill_in_sale(tab: BrowserTab) {
  tab.click("Register a sale")
  tab.type("Serial number", "WM-1001")
  tab.type("Product", "Aqua 700 washer")
  tab.type("Customer's name", "Rosa Marin")
  tab.type("Parts warranty, in months", "24")
  tab.type("Labor warranty, in months", "1")
}

test "a dealer registers today's sale once, whatever the network does" with test_tabs {
  play(() => {
    tab = dealer("ann", "Northgate").open_tab("/")
    fill_in_sale(tab)
    tab.set_network(each(:ok, :lost_reply(1)))
    tab.click("Register")
    wait(45s)
    expect tab.texts(css(".remaining")) == ["731 days left", "31 days left"]
    tab.click("Machines")
    expect tab.texts(css(".serial")) == ["WM-1001"]
  })
}

test "each mistake in a sale is explained, and what was typed stays" with test_tabs {
  play(() => {
    ann = dealer("ann", "Northgate")
    _ = ann.send(Server.sales.register(washer()))
    tab = ann.open_tab("/")
    fill_in_sale(tab)
    mistakes = [
      ("Serial number", "wm1001", "This dealership has already registered that serial number."),
      ("Sold on", "2027-03-02", "A sale can't be dated after today."),
      ("Sold on", "0027-03-01", "Enter the year in full."),
      ("Sold on", "1927-03-01", "Enter a date in 1990 or later."),
      ("Parts warranty, in months", "365", "Enter 0 to 240 months."),
    ]
    for (field, typed, reason) in mistakes {
      tab.type(field, typed)
      tab.click("Register")
      expect tab.is_visible(reason) and tab.value("Product") == "Aqua 700 washer"
    }
  })
}

test "a dealer corrects a sale, and then removes it" with test_tabs {
  play(() => {
    ann = dealer("ann", "Northgate")
    tab = ann.open_tab("/machines/{ann.send(Server.sales.register(washer()))}")
    tab.click("Correct sale")
    tab.type("Labor warranty, in months", "13")
    tab.click("Save")
    expect tab.texts(css(".remaining")) == ["346 days left", "9 days left"]
    tab.click("Remove sale")
    tab.click("Remove")
    expect tab.address() == "/" and tab.is_visible("No sale has been registered yet.")
  })
}

test "a dealer is told if a fault is recorded while they're correcting the sale" with test_tabs {
  play(() => {
    ann = dealer("ann", "Northgate")
    id = ann.send(Server.sales.register(washer()))
    tab = ann.open_tab("/machines/{id}")
    tab.click("Correct sale")
    tab.type("Labor warranty, in months", "13")
    technician("tess").send(Server.faults.record(id, fault_on("2027-03-01")))
    tab.click("Save")
    expect tab.is_visible("This machine has a fault, so only an admin can correct its sale.")
    tab.click("Cancel")
    expect not tab.is_visible("Correct sale") and not tab.is_visible("Remove sale")
    expect tab.texts(css(".last-day-to-correct")) == [
      "The last day for corrections is Mar 15, 2027, but while this machine has a fault, ask an admin.",
    ]
  })
}

test "correcting a sale warns that it can change who pays, just if the machine has faults"
    with test_tabs {
  play(() => {
    (job, admin) = (rosas_job(), signed_in("admin"))
    warnings = [job, job.look_alike()].map(it => {
      tab = admin.open_tab("/machines/{it.machine_id}")
      tab.click("Correct sale")
      tab.texts(css("dialog .alert"))
    })

    expect warnings[0] == ["A new date or length can change who pays for this machine's faults."]
    expect warnings[1] == []
  })
}
