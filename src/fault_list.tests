import test_tabs { css }
import server/scenarios { TestClient, becomes_true }
import ./faults
import ./helpers/accounts { dealer, technician }
import ./helpers/repair_jobs { rosas_job }
import ./helpers/samples { fault_on, stay, washer }
import ./main { play }
import ./sales

with scenarios, test_tabs

// Northgate's washer has had two faults, and is in for the second. Harbor's has been in for longer.
fn repairs() -> (TestClient, TestClient) {
  (ann, tess) = (dealer("ann", "Northgate"), technician("tess"))
  north = ann.send(Server.sales.register(washer("N-1")))
  harbor = dealer("bo", "Harbor").send(Server.sales.register(washer("H-1", "2020-01-01")))
  tess.send(Server.faults.record(north, fault_on("2027-02-25", [stay("2027-02-27")], "Pump")))
  tess.send(
    Server.faults.record(north, fault_on("2026-06-01", [stay("2026-06-01", "2026-06-02")], "Seal"))
  )
  tess.send(Server.faults.record(harbor, fault_on("2027-02-01", [stay("2027-02-20")], "Belt")))
  (ann, tess)
}

test "the faults are listed newest first, with who pays, and a dealer gets only their own" {
  play(() => {
    (ann, tess) = repairs()
    expect tess.open_tab("/faults").texts(css("tbody .serial")) == ["N-1", "H-1", "N-1"]
    expect ann.open_tab("/faults").texts(css("tbody .badge"))
      == ["Warranty pays", "Customer pays", "Warranty pays", "Warranty pays"]
  })
}

test "the faults can be searched, reversed and narrowed by who pays" {
  play(() => {
    tess = repairs().1
    cases = [
      (Query { search: "seal" }, "Seal"),
      (Query { search: "h1" }, "Belt"),
      (Query { sort: "reported_on" }, "Seal Belt Pump"),
      (Query { filter: "labor:customer" }, "Pump Belt"),
      (Query { filter: "parts:warranty,labor:customer" }, "Pump"),
    ]
    for (query, expected) in cases {
      expect tess.send(Server.fault_list.find(query)).rows.map(row => row.description).join(" ")
        == expected
    }
  })
}

test "the 26th fault is on the next page, which a reload keeps" {
  play(() => {
    job = rosas_job()
    for _ in 0..23 {
      job.technician.send(Server.faults.record(job.machine_id, fault_on("2027-03-01", [], "Hose")))
    }

    (tab, names) = (job.technician.open_tab("/faults"), css("tbody tr > :nth-child(3)"))
    expect tab.texts(names) == List.filled(23, Text("Hose")) + ["Belt", "Pump"]
    tab.click("Next page")
    expect tab.texts(names) == ["Door seal"]
    tab.reload()
    expect tab.texts(names) == ["Door seal"]
  })
}

test "the workshop shows the longest stay first, and only the faults that a machine is in for" {
  play(() => {
    (ann, tess) = repairs()
    (shop, bench) = (ann.open_tab("/workshop"), tess.open_tab("/workshop"))
    expect bench.texts(css(".days")) == ["10 days", "3 days"]
    expect bench.texts(css(".visit p")) == ["Belt", "Pump"]
    expect shop.texts(css(".payers > div > *"))
      == ["Parts", "Warranty pays", "Labor", "Customer pays"]
    expect shop.count(css(".visit button")) == 0

    bench.click("Hand back today: N-1")
    expect bench.texts(css(".visit .serial")) == ["H-1"]
    expect becomes_true(15s, () => shop.is_visible("Every machine is back with its customer."))
  })
}

test "of two technicians who hand a machine back, the second is told that it's done" {
  play(() => {
    (tess, tom) = (repairs().1.open_tab("/workshop"), technician("tom").open_tab("/workshop"))
    tom.set_network(:late_request(2s))
    tom.click("Hand back today: N-1")
    tess.click("Hand back today: N-1")
    expect becomes_true(5s, () => tom.is_visible("That machine has already been handed back."))
  })
}

test "a fault is found by pasting in the longest description, whole" {
  play(() => {
    (ann, tess) = repairs()
    (id, description) = (ann.send(Server.sales.register(washer("N-2"))), "Тече вода ".repeat(30))
    tess.send(Server.faults.record(id, fault_on("2027-01-01", [], description)))
    tab = tess.open_tab("/faults")
    tab.type(css("input[type=search]"), description)
    expect becomes_true(5s, () => tab.texts(css("tbody .serial")) == ["N-2"])
  })
}
