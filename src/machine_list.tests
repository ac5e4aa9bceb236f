import test_tabs { BrowserTab, css, open_tab }
import server/scenarios { TestClient, becomes_true, wait }
import ./faults
import ./helpers/accounts { dealer, signed_in, technician }
import ./helpers/forms { join_by_form }
import ./helpers/samples { fault_on, stay, washer }
import ./main { play }
import ./records { Sale }
import ./sales

with scenarios, test_tabs

// Northgate has sold three machines, and Harbor one. This returns Northgate's dealer and a
// technician.
fn stock() -> (TestClient, TestClient) {
  (ann, bo, tess) = (dealer("ann", "Northgate"), dealer("bo", "Harbor"), technician("tess"))
  _ = ann.send(Server.sales.register(Sale {
    ..washer("OLD-1", "2024-01-15"),
    customer: "Zoë Park",
  }))

  _ = ann.send(Server.sales.register(washer("MID-22", "2026-02-10")))
  _ = ann.send(Server.sales.register(Sale { ..washer("END-3", "2026-03-02"), parts_months: 0 }))
  newest = bo.send(Server.sales.register(washer("NEW-4", "2027-01-01")))
  tess.send(Server.faults.record(newest, fault_on("2027-02-27", [stay("2027-02-28")])))
  (ann, tess)
}

fn serials(tab: BrowserTab) -> List<Text> { tab.texts(css("tbody .serial")) }

test "a dealer's list and counts have only their own machines, newest first" {
  play(() => {
    tab = stock().0.open_tab("/")
    expect serials(tab) == ["END-3", "MID-22", "OLD-1"]
    expect tab.texts(css(".tile strong")) == ["2", "1", "0", "1"]
    expect tab.texts(css(".standing > *")) == [
      "Not included", "Ends today", "through Mar 1, 2027",
      "346 days left", "through Feb 9, 2028", "Ended", "Feb 9, 2027",
      "Ended", "Jan 14, 2026", "Ended", "Jan 14, 2025",
    ]
    expect not tab.screen().contains("Harbor")
  })
}

test "a technician sees every machine, and each tile shows those that it counts" {
  play(() => {
    tab = stock().1.open_tab("/")
    expect tab.texts(css(".tile strong")) == ["3", "1", "1", "1"]
    tab.click(css(".tile span", text: "Under warranty"))
    expect serials(tab) == ["NEW-4", "END-3", "MID-22"]
    tab.click(css(".tile span", text: "Ending soon"))
    expect serials(tab) == ["END-3"]
    tab.click(css(".tile span", text: "In the workshop"))
    expect tab.texts(css(".standing .status")) == ["674 days left", "308 days left"]
    tab.click(css(".tile span", text: "In the workshop"))
    expect serials(tab).size == 4
  })
}

test "a search finds a serial number however it's written, or a customer" {
  play(() => {
    tab = stock().1.open_tab("/")
    for (typed, serial) in [
      ("mid22", "MID-22"), ("mi-d2", "MID-22"), ("new 4", "NEW-4"), ("mid / 22", "MID-22"),
      ("zoe aqua", "OLD-1"),
    ] {
      tab.type(css("input[type=search]"), typed)
      wait(1s)
      expect serials(tab) == [serial]
    }

    tab.click("Aqua 700 washer")
    expect tab.texts(css("h1")) == ["Aqua 700 washer"] and tab.is_visible("Zoë Park")
  })
}

test "the list is sorted, narrowed to a dealership, and cut into pages" {
  play(() => {
    (ann, tess) = stock()
    expect serials(tess.open_tab("/?sort=parts")) == ["OLD-1", "END-3", "MID-22", "NEW-4"]
    expect serials(tess.open_tab("/?sort=-labor")) == ["NEW-4", "END-3", "MID-22", "OLD-1"]

    second = tess.send(Server.machine_list.find(Query { page: 2, page_size: 3 }))
    expect second.page.total == 4 and second.page.rows.map(row => row.serial) == ["OLD-1"]

    from_harbor =
      Server.machine_list.find(Query { filter: "dealership:{second.dealerships[0].id}" })
    expect tess.send(from_harbor).page.rows.map(row => row.serial) == ["NEW-4"]
    expect ann.send(from_harbor).page.total == 0
  })
}

test "a newcomer is told to wait, and gets the list as soon as they have a role" {
  play(() => {
    newcomer = open_tab("/")
    join_by_form(newcomer, "tess")
    expect newcomer.is_visible("You've joined. Now ask an admin to give you a role.")

    office = signed_in("admin").open_tab("/people")
    office.click("Manage tess@example.com")
    office.click("Change role")
    office.type("Their role", "Technician")
    office.click("Save")
    expect becomes_true(15s, () => newcomer.is_visible("No sale has been registered yet."))
    expect not newcomer.is_visible("Register a sale")
  })
}

test "a warranty for parts alone is counted on its last day, and not on the next" {
  play(() => {
    ann = dealer("ann", "Northgate")
    for sold_on in ["2025-03-01", "2025-03-02"] {
      _ = ann.send(Server.sales.register(Sale {
        ..washer("WM {sold_on}", sold_on),
        labor_months: 0,
      }))
    }

    expect ann.open_tab("/").texts(css(".tile strong")) == ["1", "1", "0", "1"]
  })
}
