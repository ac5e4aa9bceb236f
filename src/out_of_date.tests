// Where a bill that's out of date is marked: above it, on its statement and in the overview.
import calls { Edit }
import test_tabs { BrowserTab, css }
import server/scenarios { becomes_true }
import ./dealerships
import ./faults
import ./helpers/accounts { signed_in }
import ./helpers/desk { set_clock }
import ./helpers/repair_jobs { RepairJob, rosas_job }
import ./helpers/samples { fault_on, stay }
import ./main { play }

with scenarios, test_tabs

// Pump has bill 1 and Belt has bill 2, and Pump's labor has since become the customer's.
fn with_stale_bill() -> RepairJob {
  job = rosas_job()
  _ = (job.close("Pump", 120.50, 80), job.close("Belt", 19.99, 45.1))
  job.shorten_first_stay()
  job
}

const notice =
  "This bill is out of date. Who pays has changed since it was issued. See who pays now"

fn bill(tab: BrowserTab) -> List<Text> { tab.texts(css(".notice, h1, .stats dd")) }

// Each line's name and mark, and then what's owed and the count beside it.
fn statement(tab: BrowserTab) -> List<Text> {
  tab.texts(css("tbody tr > :first-child")) + tab.texts(css(".stats div:last-child dd"))
}

fn overview(tab: BrowserTab) -> List<Text> { tab.texts(css("tbody tr")) }

test "a bill that's out of date is marked for whoever may open it, until its fault's mark goes" {
  set_time_limit(2m)
  (is_dealer, is_printing) = (each(false, true), each(false, true))
  play(() => {
    job = with_stale_bill()
    _ = signed_in("admin").send(Server.dealerships.add("Harbor"))
    client = if is_dealer { job.dealer } else { job.technician }
    (first, second) = (client.open_tab(job.bill_address(1)), client.open_tab(job.bill_address(2)))
    march = client.open_tab("/statements/{job.dealership_id}")
    desk = job.technician.open_tab("/statements")
    for tab in [first, second, march, desk] { tab.set_printing(is_printing) }
    expect bill(first) == [notice, "Bill 1", "200.50", "0.00"]
    expect first.attribute(css(".notice a"), "href") == "/machines/{job.machine_id}"
    expect bill(second) == ["Bill 2", "19.99", "45.10"]
    expect statement(march) == ["Bill 1 Out of date", "Bill 2", "220.49", "1 bill is out of date"]
    expect overview(desk) == ["Harbor 0.00", "Northgate 220.49 1 bill is out of date"]

    seal = job.fault("Door seal")
    as_before = fault_on("2026-06-01", [stay("2026-06-01", "2026-06-07")], "Door seal")
    _ = job.technician.send(
      Server.faults.correct(job.machine_id, seal.id, Edit.of(seal.fault, as_before))
    )
    expect becomes_true(15s, () => bill(first) == ["Bill 1", "200.50", "0.00"])
    expect becomes_true(15s, () => statement(march) == ["Bill 1", "Bill 2", "220.49"])
    expect becomes_true(15s, () => overview(desk) == ["Harbor 0.00", "Northgate 220.49"])
    expect job.issued().size == 2
  })
}

test "the marks stay with the bill's own month, and go once it's reversed" {
  play(() => {
    var job = with_stale_bill()
    set_clock("2027-04-02T09:00:00Z")
    job.technician = signed_in("tess")
    tab = job.technician.open_tab("/")
    expect read_month(tab, job, "2027-03") == [
      "Bill 1 Out of date",
      "Bill 2",
      "220.49",
      "1 bill is out of date",
      "Northgate 220.49 1 bill is out of date",
    ]
    expect read_month(tab, job, "2027-04") == ["0.00", "Northgate 0.00"]

    _ = (job.reopen("Pump"), job.close("Pump", 120.50, 80))
    expect read_month(tab, job, "2027-03") == ["Bill 1", "Bill 2", "220.49", "Northgate 220.49"]
    expect read_month(tab, job, "2027-04")
      == ["Credit note 3", "Bill 4", "-80.00", "Northgate -80.00"]
    tab.visit(job.bill_address(1))
    expect tab.texts(css(".notice")) == ["This bill was reversed by credit note 3."]
  })
}

// The statement, and then the overview.
fn read_month(tab: BrowserTab, job: RepairJob, month: Str) -> List<Text> {
  tab.visit("/statements/{job.dealership_id}?month={month}")
  lines = statement(tab)
  tab.visit("/statements?month={month}")
  lines + overview(tab)
}
