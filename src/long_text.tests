// These measure the screens in Chromium, in a window that's 1,280 pixels wide, or 680 for paper.
import calls { Seen }
import test_tabs { BrowserTab, css }
import extra/data_table { Query }
import server/scenarios
import ./dealerships
import ./faults
import ./helpers/accounts { dealer, invitation, invited, signed_in, technician }
import ./helpers/repair_jobs { bill_and_credit }
import ./helpers/samples { fault_on, stay, washer }
import ./machine_list
import ./main { play }
import ./people { Invitation }
import ./records { Sale }
import ./sales

with scenarios, test_tabs

// No text or column spills out of its box, is cut off or has to be scrolled to.
fn fits(tab: BrowserTab) -> Bool {
  not tab.overflows_horizontally(
    css("html, nav, main, div:has(> table), article, li, p, td, dt, dd, h1, h3, dialog")
  )
}

test "a machine with the longest names hides nothing in the technician's lists" {
  play(() => {
    (ann, tess) = (dealer("ann", "Northgate"), technician("tess"))
    _ = ann.send(Server.sales.register(washer("WM-100")))
    long = Sale { ..washer("W".repeat(40)), product: "W".repeat(100), customer: "W".repeat(100) }
    id = ann.send(Server.sales.register(long))
    tess.send(
      Server.faults.record(id, fault_on("2027-03-01", [stay("2027-03-01")], "W".repeat(300)))
    )

    tab = tess.open_tab("/")
    expect tab.texts(css("thead th")) == ["Machine", "Customer", "Sold", "Parts", "Labor"]
    expect fits(tab)
    tab.click("Faults")
    expect tab.texts(css("thead th"))
      == ["Machine", "Customer", "Fault", "Reported", "Parts", "Labor", "Billing"]
    expect fits(tab)
    tab.click("Workshop")
    expect tab.texts(css(".visit :is(.days, .badge, button)"))
      == ["1 day", "Warranty pays", "Customer pays", "Hand back today"]
    expect fits(tab)
  })
}

// This follows each link in the header, so it also covers a list that's added later.
test "with every text at its longest, each screen fits, and a machine's shows them whole" {
  set_time_limit(5m)
  pattern = each("W", "李", "WWWWWWWWW ")
  (name, description) =
    (pattern.repeat(100 / pattern.char_count()), pattern.repeat(300 / pattern.char_count()))
  sale = Sale { ..washer("W".repeat(40)), product: name, customer: name }
  play(() => {
    admin = signed_in("admin")
    dealership_id = admin.send(Server.dealerships.add(name))
    long_named = Invitation { ..invitation("cy", :dealer, dealership_id), name }
    admin.send(Server.people.invite(long_named))

    // This dealer's name is in their address too, which limits it.
    (seller, tess) = (invited("w".repeat(64), :dealer, dealership_id).0, technician("tess"))
    double_id = dealer("bo", "Harbor").send(Server.sales.register(washer(sale.serial)))
    seller.send(Server.sales.remove(seller.send(Server.sales.register(sale)), Seen.of(sale)))
    id = seller.send(Server.sales.register(sale))
    tess.send(Server.faults.record(id, fault_on("2027-02-28", [], description)))
    bill_and_credit(tess, id, description)
    tess.send(Server.faults.record(id, fault_on("2027-03-01", [stay("2027-03-01")], description)))

    tess.send(
      Server.faults.record(double_id, fault_on("2027-03-01", [stay("2027-03-01")], description))
    )
    bench = tess.open_tab("/machines/{double_id}")
    bench.click(css("button", text: "Move"))
    expect fits(bench) and not bench.overflows_horizontally(css("[role=listbox], [role=option]"))
    bench.click(css("[role=option]:not([aria-disabled=true])"))
    expect fits(bench)
    bench.click("Move fault")
    expect bench.address() == "/machines/{id}"
    bench.click(css("button", text: "Close and bill"))
    expect fits(bench)
    for address in ["/bills/{dealership_id}/2", "/statements/{dealership_id}"] {
      bench.visit(address)
      for (width, is_paper) in [(680, true), (1280, false)] {
        bench.resize(width, 800)
        bench.set_printing(is_paper)
        expect fits(bench) and bench.is_visible(description.trim())
      }
    }

    for client in [tess, admin, seller] {
      tab = client.open_tab("/")
      for section in tab.texts(css("header nav a")) {
        tab.click(css("header nav a", text: section))
        expect fits(tab)
      }

      for row in client.send(Server.machine_list.find(Query {})).page.rows {
        tab.visit("/machines/{row.id}")
        expect fits(tab)
      }

      tab.visit("/machines/{id}")
      for text in [sale.serial, name, description] { expect tab.is_visible(text.trim()) }
    }
  })
}
