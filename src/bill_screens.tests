// These read bills and credit notes back from the page, and compare them with sums done by hand.
import calls { Edit, Seen }
import test_tabs { BrowserTab, css }
import server/scenarios { becomes_true }
import ./bills
import ./faults
import ./helpers/accounts { dealer, signed_in }
import ./helpers/repair_jobs { bill_and_credit, rosas_job }
import ./helpers/samples { fault_on, washer }
import ./main { play }
import ./records { Sale }
import ./sales

with scenarios, test_tabs

fn totals(tab: BrowserTab) -> List<Text> { tab.texts(css(".stats div > *")) }

test "a bill shows all that it keeps, and prints by itself" {
  play(() => {
    job = rosas_job()
    _ = (job.close("Pump", 120.50, 80), job.close("Belt", 19.99, 45.1))
    tab = job.dealer.open_tab(job.bill_address(1))
    expect totals(tab) == ["Northgate pays", "200.50", "Rosa Marin pays", "0.00"]

    tab.visit(job.bill_address(2))
    tab.set_printing(true)
    expect tab.texts(css("hgroup > *")) == ["Bill 2", "Issued Mar 1, 2027"]
    expect tab.texts(css(".particulars dd"))
      == ["Northgate", "Rosa Marin", "Aqua 700 washer", "WM-1001", "Belt", "Feb 24, 2027"]
    expect tab.texts(css("tbody tr > *")) == [
      "Parts", "Feb 19, 2028", "Dealership, under warranty", "19.99",
      "Labor", "Feb 16, 2027", "Customer", "45.10",
    ]
    expect totals(tab) == ["Northgate pays", "19.99", "Rosa Marin pays", "45.10"]
    expect tab.texts(css("a, button")) == []
  })
}

test "a credit note names its bill, and shows it reversed" {
  play(() => {
    job = rosas_job()
    _ = job.close("Pump", 99_999.99, 99_999.99)
    tab = job.dealer.open_tab(job.bill_address(job.reopen("Pump")))
    expect tab.texts(css("h1, .reversal"))
      == ["Credit note 2", "This reverses bill 1. Reason: Wrong leaving date"]
    expect tab.texts(css("tbody tr > :last-child")) == ["-99,999.99", "-99,999.99"]
    expect totals(tab) == ["Northgate pays", "-199,999.98", "Rosa Marin pays", "0.00"]
    tab.click("bill 1")
    expect totals(tab) == ["Northgate pays", "199,999.98", "Rosa Marin pays", "0.00"]
  })
}

test "a reversed bill reads as before, under a notice that's printed and leads to its credit note" {
  play(() => {
    job = rosas_job()
    tab = job.dealer.open_tab(job.bill_address(job.close("Belt", 19.99, 45.1)))
    parts = css("main > *")
    before = tab.texts(parts)
    _ = job.reopen("Belt")
    notice = "This bill was reversed by credit note 2."
    expect becomes_true(15s, () => tab.texts(parts) == [notice] + before)
    tab.set_printing(true)
    expect tab.texts(css(".notice, h1")) == [notice, "Bill 1"]
    tab.set_printing(false)
    tab.click("credit note 2")
    expect tab.texts(css(".notice, h1")) == ["Credit note 2"]
  })
}

test "each reversed bill names its own credit note, and no other bill has a notice" {
  play(() => {
    (job, bo) = (rosas_job(), dealer("bo", "Harbor"))
    id = bo.send(Server.sales.register(washer()))
    job.technician.send(Server.faults.record(id, fault_on("2027-01-05")))
    bill_and_credit(job.technician, id, "Harbor's bill 1")

    _ = (job.close("Door seal", 1, 1), job.close("Pump", 1, 1), job.close("Belt", 1, 1))
    _ = (job.reopen("Pump"), job.close("Pump", 1, 1), job.reopen("Belt"), job.reopen("Pump"))
    _ = job.close("Pump", 1, 1)
    notes = job.issued()
      .map(it => job.dealer.send(Server.bills.get(job.dealership_id, it.number)).reversed_by)
    expect notes == [none, 4, 6, none, 7, none, none, none]
  })
}

test "a bill gives no end date for a warranty that the sale didn't include" {
  play(() => {
    job = rosas_job()
    no_parts = Edit.of(washer(), Sale { ..washer(), parts_months: 0 })
    _ = signed_in("admin").send(Server.sales.correct(job.machine_id, no_parts))
    tab = job.technician.open_tab(job.bill_address(job.close("Belt", 0.1, 0.2)))
    expect tab.texts(css("tbody tr:first-child > *"))
      == ["Parts", "Not included", "Customer", "0.10"]
    expect totals(tab) == ["Northgate pays", "0.00", "Rosa Marin pays", "0.30"]
  })
}

test "another dealer is told the same of a bill as of one that doesn't exist" {
  play(() => {
    job = rosas_job()
    _ = job.close("Pump", 120.50, 80)
    tab = dealer("bo", "Harbor").open_tab(job.bill_address(each(1, 2)))
    expect tab.is_visible("That bill or credit note isn't on your list.")
  })
}

// ## On the machine's screen

test "a removed fault's bills stay listed, and keep the sale from its dealer and from removal" {
  play(() => {
    (job, admin) = (rosas_job(), signed_in("admin"))
    _ = (job.close("Belt", 19.99, 45.1), job.reopen("Belt"))
    for name in ["Door seal", "Pump", "Belt"] {
      judged = job.fault(name)
      job.technician.send(Server.faults.remove(job.machine_id, judged.id, Seen.of(judged.fault)))
    }

    tab = job.dealer.open_tab("/machines/{job.machine_id}")
    machine = "Aqua 700 washer WM-1001"
    expect tab.texts(css("tbody tr > *")) == [
      "Bill 1", "Mar 1, 2027", machine, "Belt", "19.99", "0.00", "45.10",
      "Credit note 2", "Mar 1, 2027", machine, "Belt", "-19.99", "0.00", "-45.10",
    ]
    expect tab.texts(css(".history li > div > *"))[6..10] == [
      "tess reopened “Belt”",
      "Credit note: 2, for bill 1 · Reason: Wrong leaving date",
      "tess closed “Belt”",
      "Bill: 1 · Parts: 19.99 (warranty) · Labor: 45.10 (customer)",
    ]
    expect tab.texts(css(".history time"))[3..5].all(it => it.starts_with("Mar 1, 2027, 9:00"))
    expect tab.texts(css("main > header :is(.last-day-to-correct, button)"))
      == ["This machine has been billed. Ask an admin to correct its sale.", "Print"]

    for client in [copy job.dealer, copy admin] {
      expect client.send(Server.sales.remove(job.machine_id, Seen.of(washer()))) fails e
        and e.message == "A machine that has been billed can't be removed."
    }

    correcting = Server.sales.correct(job.machine_id, Edit.of(washer(), washer("WM-2")))
    expect job.dealer.send(correcting) fails e
      and e.message == "This machine has been billed, so only an admin can correct its sale."
    expect admin.send(correcting).serial == "WM-2"
    tab.click("Credit note 2")
    expect tab.texts(css("h1, .serial")) == ["Credit note 2", "WM-1001"]
  })
}

// ## Bills that are out of date

// For Belt, Pump and Door seal.
fn marks(tab: BrowserTab) -> List<Text> { tab.texts(css(".billing")) }

test "the Faults list shows each fault's billing, and filters by it" {
  play(() => {
    job = rosas_job()
    _ = (job.close("Pump", 120.50, 80), job.close("Belt", 19.99, 45.1))
    job.shorten_first_stay()
    tab = job.dealer.open_tab("/faults")
    expect marks(tab) == ["Billed", "Bill out of date", "Not closed"]
    for (value, name) in [
      ("billed", "Belt"), ("out_of_date", "Pump"), ("not_closed", "Door seal"),
    ] {
      tab.visit("/faults?filter=billing:{value}")
      expect tab.texts(css("tbody tr > :nth-child(3)")) == [name]
    }

    _ = (job.reopen("Pump"), job.close("Pump", 120.50, 80))
    tab.visit("/faults")
    expect marks(tab) == ["Billed", "Billed", "Not closed"]
  })
}

test "a fault is marked just while a verdict differs from its bill, for a cost above zero" {
  is_free = each(false, true)
  play(() => {
    (job, admin) = (rosas_job(), signed_in("admin"))
    _ = (job.close("Pump", 120.50, 80), job.close("Belt", 19.99, if is_free { 0 } else { 45.1 }))
    longer = Sale { ..washer(), labor_months: 24, customer: "Rosa Park" }
    _ = admin.send(Server.sales.correct(job.machine_id, Edit.of(washer(), longer)))
    tab = job.dealer.open_tab("/machines/{job.machine_id}")
    expect marks(tab)
      == [if is_free { "Billed" } else { "Bill out of date" }, "Billed", "Not closed"]
    tab.click("See bill 2")
    expect totals(tab)[2..] == ["Rosa Marin pays", if is_free { "0.00" } else { "45.10" }]

    tab.click("See the machine")
    _ = admin.send(Server.sales.correct(job.machine_id, Edit.of(longer, washer())))
    expect becomes_true(15s, () => marks(tab) == ["Billed", "Billed", "Not closed"])
    expect job.issued().size == 2
  })
}
