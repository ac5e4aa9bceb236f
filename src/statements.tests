import calls { Seen }
import test_tabs { css }
import tzdata
import server/scenarios { kill, start }
import ./bills { FaultToClose }
import ./documents { Costs }
import ./faults
import ./helpers/accounts { signed_in }
import ./helpers/desk { set_clock }
import ./helpers/repair_jobs { RepairJob, rosas_job, seen_to_close }
import ./helpers/samples { fault_on, year_old_washer }
import ./main { play, play_on }

with scenarios

const february = YearMonth { year: 2027, month: 2 }
const march = YearMonth { year: 2027, month: 3 }

// The numbers on the dealer's statement, then its three totals and what's owed.
fn summary(job: RepairJob, month: YearMonth? = none) -> Text {
  Statement { lines, totals, owed, .. } =
    job.dealer.send(Server.statements.get(job.dealership_id, month))
  numbers = lines.map(it => "{it.number}").join(" ")
  "[{numbers}] {totals.parts} {totals.labor} {totals.customer}, owes {owed}"
}

// Everyone signs in again, since their sessions may have ended.
fn move_on(edit job: RepairJob, to: Str) {
  set_clock(to)
  (job.dealer, job.technician) = (signed_in("ann"), signed_in("tess"))
}

// Two faults are billed in March, and in April one of those bills is put right.
fn two_months() -> RepairJob {
  var job = rosas_job()
  _ = (job.close("Pump", 120.50, 80), job.close("Belt", 19.99, 45.1))
  move_on(edit job, "2027-04-02T09:00:00Z")
  job.shorten_first_stay()
  _ = (job.reopen("Pump"), job.close("Pump", 120.50, 80))
  job
}

test "putting a bill right changes the present month's statement, and no earlier one" {
  play(() => {
    job = two_months()
    for _ in 0..2 {
      expect summary(job, february) == "[] 0.00 0.00 0.00, owes 0.00"
      expect summary(job, march) == "[1 2] 140.49 80.00 45.10, owes 220.49"
      expect summary(job) == "[3 4] 0.00 -80.00 80.00, owes -80.00"
      expect summary(job, YearMonth { ..march, year: 2026 }) == summary(job, february)
      kill()
      start([])
    }
  })
}

test "a removed fault's bills and credit notes stay on the statement by number, and cancel out" {
  play(() => {
    job = rosas_job()
    for _ in 0..6 { _ = (job.close("Belt", 19.99, 45.1), job.reopen("Belt")) }
    belt = job.fault("Belt")
    job.technician.send(Server.faults.remove(job.machine_id, belt.id, Seen.of(belt.fault)))
    expect summary(job) == "[1 2 3 4 5 6 7 8 9 10 11 12] 0.00 0.00 0.00, owes 0.00"
  })
}

// A second dealership's washer, with a fault that its warranty pays for.
fn hose_at_harbor(first: RepairJob) -> RepairJob {
  job = first.at_harbor(year_old_washer())
  job.technician.send(Server.faults.record(job.machine_id, fault_on("2027-03-01", [], "Hose")))
  job
}

test "a month ends at the desk's midnight, and each dealership has its own numbers and statement" {
  zone_file = tzdata.tzif("Pacific/Auckland") else panic("that's no zone")
  play_on([("/usr/share/zoneinfo/Pacific/Auckland", zone_file)], () => {
    start(["TZ=Pacific/Auckland"])
    var north = rosas_job()
    move_on(edit north, "2027-03-31T23:59:00+13:00")
    harbor = hose_at_harbor(north)
    expect north.close("Pump", 120.50, 80) == 1 and harbor.close("Hose", 10, 5) == 1
    set_clock("2027-04-01T00:00:00+13:00")
    expect north.close("Belt", 19.99, 45.1) == 2

    expect summary(north, march) == "[1] 120.50 80.00 0.00, owes 200.50"
    expect summary(north) == "[2] 19.99 0.00 45.10, owes 19.99"
    expect summary(harbor, march) == "[1] 10.00 5.00 0.00, owes 15.00"
    for client in [copy north.technician, signed_in("admin")] {
      for (month, expected) in [
        (some(march), "Harbor 15.00, Northgate 200.50"),
        (none, "Harbor 0.00, Northgate 19.99"),
      ] {
        debts = client.send(Server.statements.overview(month)).debts
        expect debts.map(it => "{it.dealership} {it.owed}").join(", ") == expected
      }
    }

    expect harbor.dealer.send(Server.statements.overview(march)) fails e and e.kind is :forbidden
    for (client, id) in [
      (harbor.dealer, north.dealership_id),
      (harbor.dealer, "none"),
      (north.technician, "none"),
    ] {
      expect client.send(Server.statements.get(id, march)) fails e
        and e.message == "That statement isn't on your list."
    }
  })
}

// ## Through the page

test "a dealer's statement opens on the present month, and each line opens its document"
    with test_tabs {
  play(() => {
    tab = two_months().dealer.open_tab("/")
    tab.click("Statements")
    expect tab.texts(css("hgroup > *")) == ["Statement for April 2027", "Northgate"]
    machine = "Aqua 700 washer WM-1001"
    expect tab.texts(css("tbody tr > *")) == [
      "Credit note 3", "Apr 2, 2027", machine, "Pump", "-120.50", "-80.00", "0.00",
      "Bill 4", "Apr 2, 2027", machine, "Pump", "120.50", "0.00", "80.00",
    ]
    expect tab.texts(css(".stats div > *")) == [
      "Dealership's parts", "0.00", "Dealership's labor", "-80.00",
      "Customers' share", "80.00", "Northgate owes", "-80.00",
    ]

    tab.type("Month", "2027-02")
    expect tab.is_visible("No bill or credit note was issued in this month.")
    expect tab.texts(css(".stats dd")) == ["0.00", "0.00", "0.00", "0.00"]
    tab.click("Next month")
    tab.reload()
    expect tab.texts(css(".stats dd")) == ["140.49", "80.00", "45.10", "220.49"]
    tab.click("Bill 1")
    expect tab.texts(css("h1, .stats dd")) == ["Bill 1", "200.50", "0.00"]
  })
}

test "the overview leads to each dealership's statement for the same month" with test_tabs {
  play(() => {
    tab = hose_at_harbor(two_months()).technician.open_tab("/")
    tab.click("Statements")
    expect tab.texts(css("tbody tr > *")) == ["Harbor", "0.00", "Northgate", "-80.00"]
    tab.click("Previous month")
    expect tab.texts(css("tbody tr > *")) == ["Harbor", "0.00", "Northgate", "220.49"]
    tab.click("Northgate")
    expect tab.texts(css("hgroup > *")) == ["Statement for March 2027", "Northgate"]
  })
}

test "a statement of 2,000 lines prints them all, within the width of a sheet" with test_tabs {
  set_time_limit(5m)
  play(() => {
    job = rosas_job()
    (belt, costs) = (job.fault("Belt"), Costs { parts: 99_999.99, labor: 99_999.99 })
    for document_count in 0..2000 by 2 {
      seen = Seen.of(FaultToClose { ..seen_to_close(belt).value, document_count })
      number = job.technician.send(Server.bills.close(job.machine_id, belt.id, seen, costs))
      _ = job.technician.send(
        Server.bills.reopen(job.machine_id, belt.id, Seen.of(some(number)), "Too dear")
      )
    }

    tab = job.dealer.open_tab("/statements/{job.dealership_id}")
    expect tab.count(css(".row-link")) < 100  // Only those near the window are drawn.
    tab.resize(680, 1000)
    tab.set_printing(true)
    expect tab.texts(css(".row-link"))
      == List.filled_by(2000, i => "{if i % 2 == 0 { "Bill" } else { "Credit note" }} {i + 1}")
    expect not tab.overflows_horizontally(css("html, main, div:has(> table), th, td"))
    expect tab.bounding_boxes(css("tr:has(.row-link)")).all(row => row.height < 70.0)
  })
}
