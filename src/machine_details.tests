// These read a machine's screen, and compare it with dates that were worked out by hand.
import test_tabs { BrowserTab, css }
import server/scenarios { wait }
import ./faults
import ./helpers/accounts { dealer, technician }
import ./helpers/repair_jobs { rosas_job }
import ./helpers/samples { fault_on, stay, washer }
import ./main { play }
import ./sales

with scenarios, test_tabs

// Opens the screen of a new machine, as its dealer.
fn screen_of(sale: Sale, reported: [Fault]) -> BrowserTab {
  (ann, tess) = (dealer("ann", "Northgate"), technician("tess"))
  id = ann.send(Server.sales.register(sale))
  for fault in reported { tess.send(Server.faults.record(id, fault)) }
  ann.open_tab("/machines/{id}")
}

// June's stays add 7 days, so the washer's labor runs through February 16. The pump is reported on
// that day, and arrives a day too late.
fn busy_year() -> List<Fault> {
  [
    fault_on("2027-02-16", [stay("2027-02-17", "2027-02-19")], "Pump"),
    fault_on("2026-06-01", [stay("2026-06-01", "2026-06-05")], "Seal"),
    fault_on("2027-02-17", [], "Hose"),
    fault_on("2026-06-04", [stay("2026-06-04", "2026-06-07")], "Belt"),
  ]
}

test "the screen shows what's left of each warranty, and how its end date was reached" {
  play(() => {
    tab = screen_of(washer(), busy_year())
    expect tab.texts(css(".remaining")) == ["356 days left", "Ended 13 days ago"]
    expect tab.texts(css("[aria-label=Parts] .date"))
      == ["Feb 9, 2028", "Feb 14, 2028", "Feb 16, 2028", "Feb 19, 2028", "Feb 19, 2028"]
    expect tab.texts(css("[aria-label=Labor] li > *")) == [
      "12 months from Feb 10, 2026", "Feb 9, 2027",
      "Workshop, Jun 1 – Jun 5, 2026", "+5 days", "Feb 14, 2027",
      "Workshop, Jun 4 – Jun 7, 2026", "+2 days", "Feb 16, 2027",
      "Overlaps an earlier stay by 2 days",
      "Workshop, Feb 17 – Feb 19, 2027", "+0 days", "Feb 16, 2027",
      "Began after the coverage had ended",
      "Last covered day", "Feb 16, 2027",
    ]
  })
}

test "each fault shows who pays, by the end dates as they stood when it was reported" {
  play(() => {
    tab = screen_of(washer(), busy_year())
    expect tab.texts(css(".fault h3")) == ["Hose", "Pump", "Belt", "Seal"]
    expect tab.texts(css("[aria-label=Hose] .verdict > header > *"))
      == ["Parts", "Warranty pays", "Labor", "Customer pays"]
    expect tab.texts(css("[aria-label=Hose] .verdict > p"))
      == ["Reported 364 days before the end date.", "Reported 1 day after the end date."]
    expect tab.texts(css("[aria-label=Pump] .badge")) == ["Warranty pays", "Warranty pays"]
    expect tab.has_text(css("[aria-label=Pump]"), "Reported on the last covered day.")
    expect tab.texts(css("[aria-label=Pump] .facts li"))
      == ["Reported Feb 16, 2027", "Workshop Feb 17 – Feb 19, 2027 (3 days)"]
    expect tab.texts(css("[aria-label=Belt] .total .date")) == ["Feb 12, 2028", "Feb 12, 2027"]
    expect tab.texts(css("[aria-label=Seal] .total .date")) == ["Feb 9, 2028", "Feb 9, 2027"]
  })
}

test "a stay that's counted only up to a report keeps its true dates, and its line says so" {
  cut = "Only the days before the report count"
  (left_on, dates, remarks) = each(
    ("2026-06-07", "Jun 1 – Jun 7, 2026", cut),
    ("2026-06-04", "Jun 1 – Jun 4, 2026", cut),
    ("2026-06-03", "Jun 1 – Jun 3, 2026", ""),
    ("", "since Jun 1, 2026", "Still in the workshop; {cut}"),
  )
  play(() => {
    tab = screen_of(washer(), [
      fault_on("2026-06-01", [stay("2026-06-01", left_on)]),
      fault_on("2026-06-04", [], "Hose"),
    ])
    labor = "[aria-label=Hose] .verdict:last-child"
    expect tab.texts(css("{labor} li > span")) == [
      "12 months from Feb 10, 2026", "Feb 9, 2027",
      "Workshop, {dates}", "+3 days", "Feb 12, 2027",
      "End date when reported", "Feb 12, 2027",
    ]
    expect tab.texts(css("{labor} small")).join("; ") == remarks
  })
}

test "an open stay's line says that the machine is still in the workshop" {
  play(() => {
    tab = screen_of(washer(), [
      fault_on("2026-06-01", [stay("2026-06-01", "2026-06-07")]),
      fault_on("2027-02-16", [stay("2027-02-17", "2027-02-19")]),
      fault_on("2027-02-24", [stay("2027-02-25")]),
      fault_on("2027-02-27", [], "Hose"),
    ])
    expect tab.texts(css("[aria-label=Parts] li > *")) == [
      "24 months from Feb 10, 2026", "Feb 9, 2028",
      "Workshop, Jun 1 – Jun 7, 2026", "+7 days", "Feb 16, 2028",
      "Workshop, Feb 17 – Feb 19, 2027", "+3 days", "Feb 19, 2028",
      "Workshop, since Feb 25, 2027", "+5 days", "Feb 24, 2028", "Still in the workshop",
      "Last covered day", "Feb 24, 2028",
    ]

    // For the labor it began too late, so not even its days before Hose's report count.
    late = "Began after the coverage had ended"
    expect tab.texts(css("[aria-label=Hose] .verdict:last-child small"))
      == [late, "Still in the workshop", late]
  })
}

test "the days left stand still while a machine is in the workshop" {
  play(() => {
    tab = screen_of(washer(), [fault_on("2027-02-01", [stay("2027-02-05")])])
    expect tab.texts(css(".remaining")) == ["371 days left", "6 days left"]
    wait(48h)
    tab.reload()
    expect tab.texts(css(".remaining")) == ["371 days left", "6 days left"]
    expect tab.texts(css(".coverage .total .date")) == ["Mar 7, 2028", "Mar 8, 2027"]
  })
}

test "a warranty with 31 days left isn't yet ending soon, and one with none ended yesterday" {
  play(() => {
    tab = screen_of(Sale { ..washer(sold_on: "2026-03-01"), parts_months: 13 }, [])
    expect tab.texts(css(".coverage :is(.badge, .remaining, .total > *)")) == [
      "Covered", "31 days left", "Last covered day", "Mar 31, 2027",
      "Ended", "Ended yesterday", "Last covered day", "Feb 28, 2027",
    ]
  })
}

test "a serial number that two dealerships registered leads the desk from each sale to the other" {
  play(() => {
    (job, bo) = (rosas_job(), dealer("bo", "Harbor"))
    address = "/machines/{job.machine_id}"
    harbors_address = "/machines/{bo.send(Server.sales.register(washer("wm 1001")))}"
    (tab, notice) = (job.technician.open_tab(address), css(".notice p"))
    warning = "has registered this serial number too. Check the customer's receipt."
    expect tab.texts(notice) == ["Harbor {warning}"]
    tab.click("See that sale")
    expect tab.address() == harbors_address and tab.texts(notice) == ["Northgate {warning}"]
    for own in [job.dealer.open_tab(address), bo.open_tab(harbors_address)] {
      expect own.texts(css("h1, .notice")) == ["Aqua 700 washer"]
    }
  })
}

test "a sale with no labor warranty says so" {
  play(() => {
    tab = screen_of(Sale { ..washer(), labor_months: 0 }, [fault_on("2026-02-10")])
    expect tab.texts(css(".coverage .badge")) == ["Covered", "Not included"]
    expect tab.texts(css(".verdict .badge")) == ["Warranty pays", "Customer pays"]
  })
}

test "another dealer who follows a link to a machine is told that it isn't theirs" {
  play(() => {
    address = screen_of(washer(), []).address()
    tab = dealer("bo", "Harbor").open_tab(address)
    expect tab.is_visible("That machine isn't on your list. It may have been removed.")
  })
}

// The parts run for 90 days from December 21, and 10 are added, so each day is 1% of the drawing.
test "the timeline draws each period where it belongs" {
  play(() => {
    sale = Sale { ..washer(sold_on: "2026-12-21"), parts_months: 3, labor_months: 0 }
    tab = screen_of(sale, [fault_on("2026-12-31", [stay("2027-01-10", "2027-01-19")])])
    expect tab.attribute(css(".lane .bought"), "style") == "width: 90%;"
    expect tab.attribute(css(".lane .added-back"), "style") == "left: 90%; width: 10%;"
    expect tab.attribute(css(".lane .report"), "style") == "left: 10%;"
    expect tab.attribute(css(".lane .stay"), "style") == "left: 20%; width: 10%;"
    expect tab.attribute(css(".today"), "style") == "left: 70%;"
  })
}
