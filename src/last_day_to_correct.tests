// A dealer's 14 days for correcting a sale.
import calls { Edit, Seen }
import test_tabs { BrowserTab, css }
import tzdata
import server/scenarios { start }
import ./faults
import ./helpers/accounts { dealer, signed_in, technician }
import ./helpers/desk { details, set_clock }
import ./helpers/samples { day, fault_on, year_old_washer }
import ./main { play, play_on }
import ./records { Sale }
import ./sales

with scenarios

// Early on March 2 in Auckland it's still March 1 in UTC, and late in Los Angeles it's March 3.
// The clocks there go forward on March 14.
test "a dealer can change a sale through the 14th day after its registering, in the desk's zone" {
  (zone, registered, last_minute, too_late) = each(
    ("UTC", "03-01T09:30:00Z", "03-15T23:59:00Z", "03-16T00:00:00Z"),
    ("Pacific/Auckland", "03-01T22:30:00+13:00", "03-15T23:59:00+13:00", "03-16T00:00:00+13:00"),
    ("Pacific/Auckland", "03-02T00:00:00+13:00", "03-16T23:59:00+13:00", "03-17T00:00:00+13:00"),
    ("America/Los_Angeles", "03-02T23:59:00-08:00", "03-16T23:59:00-07:00", "03-17T00:00:00-07:00"),
  )
  zone_file = tzdata.tzif(zone) else panic("that's no zone")
  play_on([("/usr/share/zoneinfo/{zone}", zone_file)], () => {
    start(["TZ={zone}"])
    set_clock("2027-{registered}")
    id = dealer("ann", "Northgate").send(Server.sales.register(year_old_washer()))

    set_clock("2027-{last_minute}")
    (ann, sale) = (signed_in("ann"), Sale { ..year_old_washer(), customer: "Rosa Park" })
    expect ann.send(Server.sales.correct(id, Edit.of(year_old_washer(), sale))) == sale
    expect details(ann, id).last_day_to_correct == day("2027-{last_minute[..5]}")

    set_clock("2027-{too_late}")
    for changed in [
      Sale { ..sale, parts_months: 24 },
      Sale { ..sale, labor_months: 24 },
      Sale { ..sale, sold_on: day("2026-04-10") },
      Sale { ..sale, serial: "WM-101" },
      Sale { ..sale, product: "Oven" },
      Sale { ..sale, customer: "Cy" },
    ] {
      expect ann.send(Server.sales.correct(id, Edit.of(sale, changed))) fails e
        and e.message == advice
    }

    expect ann.send(Server.sales.remove(id, Seen.of(sale))) fails e and e.message == advice
    expect details(ann, id).sale == sale and details(ann, id).history.size == 2
    signed_in("admin").send(Server.sales.remove(id, Seen.of(sale)))
  })
}

const advice = "The last day for corrections has passed. Ask an admin to change this sale."

test "after the 14 days, only an admin can lengthen a warranty that has ended" {
  play(() => {
    (sale, longer) = (year_old_washer(), Sale { ..year_old_washer(), labor_months: 24 })
    id = dealer("ann", "Northgate").send(Server.sales.register(sale))
    set_clock("2027-03-16T09:00:00Z")
    (ann, tess) = (signed_in("ann"), technician("tess"))
    expect ann.send(Server.sales.correct(id, Edit.of(sale, longer))) fails e and e.message == advice
    tess.send(Server.faults.record(id, fault_on("2027-03-16")))
    judged = copy details(tess, id).faults[0]
    expect judged.verdicts.parts.payer is :customer and judged.verdicts.labor.payer is :customer

    _ = signed_in("admin").send(Server.sales.correct(id, Edit.of(sale, longer)))
    shown = details(tess, id)
    expect shown.coverage.labor.ends_on == day("2028-03-09")
    expect shown.faults[0].verdicts.parts.payer is :customer
    expect shown.faults[0].verdicts.labor.payer is :warranty

    tess.send(Server.faults.remove(id, judged.id, Seen.of(judged.fault)))
    expect ann.send(Server.sales.correct(id, Edit.of(longer, sale))) fails e and e.message == advice
  })
}

// ## Through the page

fn buttons(tab: BrowserTab) -> List<Text> { tab.texts(css("main > header button")) }

test "a machine's screen tells its dealer the last day, and afterwards to ask an admin"
    with test_tabs {
  play(() => {
    ann = dealer("ann", "Northgate")
    address = "/machines/{ann.send(Server.sales.register(year_old_washer()))}"
    expect ann.open_tab(address).is_visible("The last day for corrections is Mar 15, 2027.")

    set_clock("2027-03-15T23:59:00Z")
    shop = signed_in("ann").open_tab(address, browser: "shop")
    expect shop.is_visible("The last day for corrections is Mar 15, 2027.")
    expect buttons(shop) == ["Print", "Remove sale", "Correct sale"]

    set_clock("2027-03-16T00:00:00Z")
    shop.reload()
    expect shop.is_visible(
      "The last day for corrections was Mar 15, 2027. Ask an admin to change this sale."
    )
    expect buttons(shop) == ["Print"]

    office = signed_in("admin").open_tab(address)
    expect buttons(office) == ["Print", "Remove sale", "Correct sale"]
    expect office.count(css(".last-day-to-correct")) == 0
  })
}

test "a form that was left open past the last day is refused with the same advice" with test_tabs {
  play(() => {
    id = dealer("ann", "Northgate").send(Server.sales.register(year_old_washer()))
    set_clock("2027-03-15T23:59:00Z")
    ann = signed_in("ann")
    tab = ann.open_tab("/machines/{id}")
    (opener, button) = each(("Correct sale", "Save"), ("Remove sale", "Remove"))
    tab.click(opener)
    if button == "Save" { tab.type("Labor warranty, in months", "24") }
    set_clock("2027-03-16T00:00:00Z")
    tab.click(button)
    expect tab.has_text(css("body"), advice) and details(ann, id).history.size == 1
  })
}
