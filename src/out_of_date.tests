// Where a bill that's out of date is marked: above it, on its statement and in the overview.
import calls { Edit }
import test_tabs { BrowserTab, css }
import server/scenarios { becomes_true }
import ./dealerships
import ./faults
import ./helpers/accounts { signed_in }
import ./helpers/desk { set_clock }
import ./helpers/repair_jobs { Washer }
import ./helpers/samples { leak, stay }
import ./main { play }

with scenarios, test_tabs

// Pump has bill 1 and Belt has bill 2, and Pump's labor has since become the customer's.
fn with_stale_bill() -> Washer {
  sold = Washer()
  _ = (sold.close("Pump", 120.50, 80), sold.close("Belt", 19.99, 45.1))
  sold.shorten_first_stay()
  sold
}

const notice =
  "This bill is out of date. Who pays has changed since it was issued. See who pays now"

fn bill(tab: BrowserTab) -> List<Text> { tab.texts(css(".notice, h1, .stats dd")) }

// Each line's name and mark, and then what's owed and the count beside it.
fn statement(tab: BrowserTab) -> List<Text> {
  tab.texts(css("tbody tr > :first-child")) + tab.texts(css(".stats div:last-child dd"))
}

fn overview(tab: BrowserTab) -> List<Text> { tab.texts(css("tbody tr")) }

test "a bill that's out of date is marked for whoever may open it, until its fault's mark goes" {
  set_time_limit(2m)
  (is_dealer, is_printing) = (each(false, true), each(false, true))
  play(() => {
    sold = with_stale_bill()
    _ = signed_in("admin").send(Server.dealerships.add("Southgate"))
    client = if is_dealer { sold.dealer } else { sold.tess }
    (first, second) = (client.open_tab(sold.bill_address(1)), client.open_tab(sold.bill_address(2)))
    march = client.open_tab("/statements/{sold.dealership_id}")
    desk = sold.tess.open_tab("/statements")
    for tab in [first, second, march, desk] { tab.set_printing(is_printing) }
    expect bill(first) == [notice, "Bill 1", "200.50", "0.00"]
    expect first.attribute(css(".notice a"), "href") == "/machines/{sold.id}"
    expect bill(second) == ["Bill 2", "19.99", "45.10"]
    expect statement(march) == ["Bill 1 Out of date", "Bill 2", "220.49", "1 bill is out of date"]
    expect overview(desk) == ["Northgate 220.49 1 bill is out of date", "Southgate 0.00"]

    seal = sold.fault("Door seal")
    as_before = leak("2026-06-01", [stay("2026-06-01", "2026-06-07")], "Door seal")
    _ = sold.tess.send(Server.faults.correct(sold.id, seal.id, Edit.of(seal.fault, as_before)))
    expect becomes_true(15s, () => bill(first) == ["Bill 1", "200.50", "0.00"])
    expect becomes_true(15s, () => statement(march) == ["Bill 1", "Bill 2", "220.49"])
    expect becomes_true(15s, () => overview(desk) == ["Northgate 220.49", "Southgate 0.00"])
    expect sold.issued().size == 2
  })
}

test "the marks stay with the bill's own month, and go once it's reversed" {
  play(() => {
    var sold = with_stale_bill()
    set_clock("2027-04-02T09:00:00Z")
    sold.tess = signed_in("tess")
    tab = sold.tess.open_tab("/")
    expect read_month(tab, sold, "2027-03") == [
      "Bill 1 Out of date",
      "Bill 2",
      "220.49",
      "1 bill is out of date",
      "Northgate 220.49 1 bill is out of date",
    ]
    expect read_month(tab, sold, "2027-04") == ["0.00", "Northgate 0.00"]

    _ = (sold.reopen("Pump"), sold.close("Pump", 120.50, 80))
    expect read_month(tab, sold, "2027-03") == ["Bill 1", "Bill 2", "220.49", "Northgate 220.49"]
    expect read_month(tab, sold, "2027-04")
      == ["Credit note 3", "Bill 4", "-80.00", "Northgate -80.00"]
    tab.visit(sold.bill_address(1))
    expect tab.texts(css(".notice")) == ["This bill was reversed by credit note 3."]
  })
}

// The statement, and then the overview.
fn read_month(tab: BrowserTab, sold: Washer, month: Str) -> List<Text> {
  tab.visit("/statements/{sold.dealership_id}?month={month}")
  lines = statement(tab)
  tab.visit("/statements?month={month}")
  lines + overview(tab)
}
