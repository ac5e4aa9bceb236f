import calls { Edit, Seen }
import test_tabs { css }
import server/scenarios
import ./coverage { day, stay }
import ./desk { dealer, details, leak, technician, washer }
import ./faults
import ./main { play }
import ./sales

test "the history has each real change, with its author, newest first" with scenarios {
  play(() => {
    (ann, tess) = (dealer("ann", "Northgate"), technician("tess"))
    id = ann.send(Server.sales.register(washer()))
    _ = ann.send(Server.sales.correct(id, Edit.of(washer(), washer())))
    (untouched, open) = (leak("2027-01-01"), leak("2027-02-01", [stay("2027-02-02")]))
    tess.send(Server.faults.record(id, untouched))
    tess.send(Server.faults.record(id, open))
    technician("tom").send(Server.faults.hand_back(id, Seen.of(day("2027-02-02"))))

    shown = details(ann, id)
    expect shown.history.map(it => it.author) == ["tom", "tess", "tess", "ann"]
    expect shown.history.map(it => it.change) == [
      Change.fault(open, shown.faults[0].fault),
      Change.fault(none, open),
      Change.fault(none, untouched),
      Change.sale(none, washer()),
    ]
  })
}

test "the screen says what each change was" with scenarios, test_tabs {
  play(() => {
    (ann, tess) = (dealer("ann", "Northgate"), technician("tess"))
    id = ann.send(Server.sales.register(washer()))
    _ = ann.send(Server.sales.correct(id, Edit.of(washer(), Sale { ..washer(), labor_months: 18 })))
    tess.send(Server.faults.record(id, leak("2027-02-01", [stay("2027-02-02")], "Pump")))
    tess.send(Server.faults.hand_back(id, Seen.of(day("2027-02-02"))))
    expect ann.open_tab("/machines/{id}").texts(css(".history div > *")) == [
      "tess updated “Pump”",
      "Workshop: since Feb 2, 2027 → Feb 2 – Mar 1, 2027",
      "tess recorded a fault",
      "Fault: Pump · Reported: Feb 1, 2027 · Workshop: since Feb 2, 2027",
      "ann corrected the sale",
      "Labor: 12 months → 18 months",
      "ann registered the sale",
      "Serial: WM-1001 · Product: Aqua 700 washer · Customer: Rosa Marin · Sold: Feb 10, 2026 · Parts: 24 months · Labor: 12 months",
    ]
  })
}
