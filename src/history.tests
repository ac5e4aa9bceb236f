import calls { Edit, Seen }
import test_tabs { css }
import server/scenarios
import ./faults
import ./helpers/accounts { dealer, technician }
import ./helpers/desk { details }
import ./helpers/samples { day, fault_on, stay, washer }
import ./main { play }
import ./sales

test "the history has each real change, with its author, newest first" with scenarios {
  play(() => {
    (ann, tess) = (dealer("ann", "Northgate"), technician("tess"))
    id = ann.send(Server.sales.register(washer()))
    _ = ann.send(Server.sales.correct(id, Edit.of(washer(), washer())))
    (untouched, open) = (fault_on("2027-01-01"), fault_on("2027-02-01", [stay("2027-02-02")]))
    tess.send(Server.faults.record(id, untouched))
    tess.send(Server.faults.record(id, open))
    technician("tom").send(Server.faults.hand_back(id, Seen.of([stay("2027-02-02")])))

    shown = details(ann, id)
    expect shown.history.map(it => it.author) == ["tom", "tess", "tess", "ann"]
    expect shown.history.map(it => it.change) == [
      Change.fault(open, shown.faults[0].fault),
      Change.fault(none, open),
      Change.fault(none, untouched),
      Change.sale(none, washer()),
    ]
  })
}

test "the screen says what each change was" with scenarios, test_tabs {
  play(() => {
    (ann, tess) = (dealer("ann", "Northgate"), technician("tess"))
    id = ann.send(Server.sales.register(washer()))
    _ = ann.send(Server.sales.correct(id, Edit.of(washer(), Sale { ..washer(), labor_months: 18 })))
    tess.send(Server.faults.record(id, fault_on("2027-02-01", [stay("2027-02-02")], "Pump")))
    tess.send(Server.faults.hand_back(id, Seen.of([stay("2027-02-02")])))
    expect ann.open_tab("/machines/{id}").texts(css(".history div > *")) == [
      "tess updated “Pump”",
      "Workshop: since Feb 2, 2027 → Feb 2 – Mar 1, 2027",
      "tess recorded a fault",
      "Fault: Pump · Reported: Feb 1, 2027 · Workshop: since Feb 2, 2027",
      "ann corrected the sale",
      "Labor: 12 months → 18 months",
      "ann registered the sale",
      "Serial: WM-1001 · Product: Aqua 700 washer · Customer: Rosa Marin · Sold: Feb 10, 2026 · Parts: 24 months · Labor: 12 months",
    ]
  })
}

test "the screen shows every fact of a correction, and what a removed fault was"
    with scenarios, test_tabs {
  play(() => {
    (ann, tess) = (dealer("ann", "Northgate"), technician("tess"))
    id = ann.send(Server.sales.register(washer()))
    oven = Sale {
      serial: "OV-2",
      product: "Oven",
      customer: "Cy",
      sold_on: day("2026-03-01"),
      parts_months: 36,
      labor_months: 1,
    }

    _ = ann.send(Server.sales.correct(id, Edit.of(washer(), oven)))
    (fan, lamp) = (
      fault_on("2027-02-01", [], "Fan"),
      fault_on("2027-02-02", [stay("2027-02-03", "2027-02-03"), stay("2027-02-05")], "Lamp"),
    )
    tess.send(Server.faults.record(id, fan))
    fault_id = copy details(tess, id).faults[0].id
    _ = tess.send(Server.faults.correct(id, fault_id, Edit.of(fan, lamp)))
    tess.send(Server.faults.remove(id, fault_id, Seen.of(lamp)))

    tab = ann.open_tab("/machines/{id}")
    expect tab.texts(css(".history p")) == [
      "tess removed a fault",
      "tess updated “Lamp”",
      "tess recorded a fault",
      "ann corrected the sale",
      "ann registered the sale",
    ]
    expect tab.texts(css(".history small"))[..11] == [
      "Fault: Lamp · Reported: Feb 2, 2027 · Workshop: Feb 3, 2027; since Feb 5, 2027",
      "Fault: Fan → Lamp",
      "Reported: Feb 1, 2027 → Feb 2, 2027",
      "Workshop: none → Feb 3, 2027; since Feb 5, 2027",
      "Fault: Fan · Reported: Feb 1, 2027 · Workshop: none",
      "Serial: WM-1001 → OV-2",
      "Product: Aqua 700 washer → Oven",
      "Customer: Rosa Marin → Cy",
      "Sold: Feb 10, 2026 → Mar 1, 2026",
      "Parts: 24 months → 36 months",
      "Labor: 12 months → 1 month",
    ]
  })
}
