// The removed sales that a machine's screen shows.
import calls { Edit, Seen }
import test_tabs { css }
import server/scenarios { TestClient, kill, start, wait }
import ./faults
import ./helpers/accounts { dealer, signed_in, technician }
import ./helpers/desk { details, set_clock }
import ./helpers/samples { fault_on, year_old_washer }
import ./main { play }
import ./records { Change, Sale }
import ./sales

with scenarios

const notice = "1 removed sale also had this serial number, perhaps with other terms."

fn register(seller: TestClient, sale: Sale) -> Text { seller.send(Server.sales.register(sale)) }

test "a sale that's registered again shows its earlier terms to everyone who may see it"
    with test_tabs {
  play(() => {
    old_id = register(dealer("ann", "Northgate"), year_old_washer())
    set_clock("2027-03-12T10:00:00Z")
    ann = signed_in("ann")
    ann.send(Server.sales.remove(old_id, Seen.of(year_old_washer())))
    id = register(ann, Sale { ..year_old_washer("wm 100"), parts_months: 24, labor_months: 24 })

    old_terms = "Serial: WM-100 · Product: Aqua 700 washer · Customer: Rosa Marin · Sold: Mar 10, 2026 · Parts: 12 months · Labor: 12 months"
    for client in [copy ann, technician("tess"), signed_in("admin")] {
      tab = client.open_tab("/machines/{id}")
      expect tab.is_visible(notice)
      expect tab.texts(css("section > .history p")) == ["ann registered the sale"]
      expect tab.texts(css(".removed-sale :is(.badge, p, small, time)")) == [
        "Removed",
        "ann removed the sale", old_terms, "Mar 12, 2027, 10:00 AM",
        "ann registered the sale", old_terms, "Mar 1, 2027, 9:00 AM",
      ]
      expect tab.texts(css(".coverage .total .date")) == ["Mar 9, 2028", "Mar 9, 2028"]
      tab.click("Machines")
      expect tab.texts(css("tbody .serial")) == ["wm 100"]
      expect tab.texts(css(".tile strong")) == ["1", "0", "0", "0"]
    }

    expect ann.open_tab("/machines/{id}")
      .is_visible("The last day for corrections is Mar 26, 2027.")
  })
}

test "a sale isn't hidden by giving it another serial number before it's removed" with test_tabs {
  play(() => {
    ann = dealer("ann", "Northgate")
    (old_id, junk) = (register(ann, year_old_washer()), year_old_washer("JUNK-1"))
    set_clock("2027-03-02T09:00:00Z")
    _ = ann.send(Server.sales.correct(old_id, Edit.of(year_old_washer(), junk)))
    tab = technician("tess").open_tab("/machines/{register(ann, year_old_washer())}")
    expect tab.count(css(".notice, #removed-sales")) == 0

    ann.send(Server.sales.remove(old_id, Seen.of(junk)))
    wait(5s)
    expect tab.is_visible(notice)
    expect tab.texts(css(".removed-sale p"))
      == ["ann removed the sale", "ann corrected the sale", "ann registered the sale"]
  })
}

test "another dealership's removed sale isn't shown, whoever looks" with test_tabs {
  play(() => {
    (ann, bo) = (dealer("ann", "Northgate"), dealer("bo", "Harbor"))
    old_id = register(ann, year_old_washer())
    set_clock("2027-03-02T09:00:00Z")
    ann.send(Server.sales.remove(old_id, Seen.of(year_old_washer())))
    id = register(bo, year_old_washer())
    for client in [bo, technician("tess"), signed_in("admin")] {
      tab = client.open_tab("/machines/{id}")
      expect tab.texts(css(".history p")) == ["bo registered the sale"]
      expect tab.count(css(".notice, #removed-sales")) == 0
    }
  })
}

test "each removed sale is set apart with its whole history, the latest removal first"
    with test_tabs {
  play(() => {
    (ann, tess, sale) = (dealer("ann", "Northgate"), technician("tess"), year_old_washer())
    first_id = register(ann, sale)
    tess.send(Server.faults.record(first_id, fault_on("2027-03-01")))
    judged = copy details(tess, first_id).faults[0]
    tess.send(Server.faults.remove(first_id, judged.id, Seen.of(judged.fault)))
    ann.send(Server.sales.remove(first_id, Seen.of(sale)))
    signed_in("admin").send(Server.sales.remove(register(ann, sale), Seen.of(sale)))

    tab = ann.open_tab("/machines/{register(ann, sale)}")
    expect tab.has_text(css(".notice"), "2 removed sales also had this serial number")
    expect tab.texts(css(".removed-sale :is(.badge, p)")) == [
      "Removed", "Admin removed the sale", "ann registered the sale",
      "Removed", "ann removed the sale", "tess removed a fault", "tess recorded a fault",
      "ann registered the sale",
    ]
  })
}

// ## Against a plain model
// The sales share three serial numbers, so that they often take each other's.

type Pick = Int where 0 <= it <= 2

type Step =
  | register(is_harbors: Bool, number: Pick)
  | renumber(which: Pick, number: Pick)
  | remove(which: Pick)
  | restart

type Steps = List<Step> where 12 <= it.size <= 24

data Sold { id: Text, is_harbors: Bool, sale: Sale, numbers: List<Pick>, changes: List<Change> }

// `removed` has the latest removal first, and a sale's lists have the newest first too.
data Books { listed: List<Sold> = [], removed: List<Sold> = [] }

fn Books.is_taken(self, is_harbors: Bool, number: Pick) -> Bool {
  @listed.any(it => it.is_harbors == is_harbors and it.numbers[0] == number)
}

test "a machine has just the removed sales that a plain model gives it" (steps: Steps) {
  set_time_limit(5m)
  play(() => {
    (ann, bo) = (dealer("ann", "Northgate"), dealer("bo", "Harbor"))
    (tess, admin) = (technician("tess"), signed_in("admin"))
    var books = Books {}
    for at, step in steps {
      spelling = ["WM-10", "wm 10", "W/M10"][at % 3]
      wait(1s)
      match step {
        :register(is_harbors, number) if not books.is_taken(is_harbors, number) => {
          sale = year_old_washer("{spelling}{number}")
          id = (if is_harbors { bo } else { ann }).send(Server.sales.register(sale))
          books.listed.push(Sold {
            id,
            is_harbors,
            sale,
            numbers: [number],
            changes: [:sale(none, sale)],
          })
        }
        :renumber(which, number) if which < books.listed.size => {
          if books.is_taken(books.listed[which].is_harbors, number) { continue }
          edit sold = books.listed[which]
          sale = year_old_washer("{spelling}{number}")
          _ = admin.send(Server.sales.correct(sold.id, Edit.of(sold.sale, sale)))
          sold.numbers.insert(0, number)
          sold.changes.insert(0, :sale(sold.sale, sale))
          sold.sale = sale
        }
        :remove(which) if which < books.listed.size => {
          var sold = books.listed.remove(which)
          admin.send(Server.sales.remove(sold.id, Seen.of(sold.sale)))
          sold.changes.insert(0, :sale(sold.sale, none))
          books.removed.insert(0, sold)
        }
        :restart => {
          kill()
          start([])
        }
        else => continue
      }

      for sold in books.listed {
        expected = books.removed.filter(
          it => it.is_harbors == sold.is_harbors and it.numbers.has(sold.numbers[0])
        )
        for client in [copy tess, copy if sold.is_harbors { bo } else { ann }] {
          shown = details(client, sold.id).removed_sales
          expect shown.map(it => it.id) == expected.map(it => it.id)
          expect shown.map(it => it.history.map(event => event.change))
            == expected.map(it => it.changes)
        }
      }
    }
  })
}
