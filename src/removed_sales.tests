// The removed sales that a machine's screen shows.
import calls { Edit, Seen }
import server/scenarios { kill, start, wait }
import ./account { signed_in }
import ./desk { dealer, details, technician, year_old_washer }
import ./main { play }
import ./records { Change, Sale }
import ./sales

with scenarios

// ## Against a plain model
// The sales share three serial numbers, so that they often take each other's.

type Pick = Int where 0 <= it <= 2

type Step =
  | register(is_south: Bool, number: Pick)
  | renumber(which: Pick, number: Pick)
  | remove(which: Pick)
  | restart

type Steps = List<Step> where 12 <= it.size <= 24

data Sold { id: Text, is_south: Bool, sale: Sale, numbers: List<Pick>, changes: List<Change> }

// `removed` has the latest removal first, and a sale's lists have the newest first too.
data Books { listed: List<Sold> = [], removed: List<Sold> = [] }

fn Books.is_taken(self, is_south: Bool, number: Pick) -> Bool {
  @listed.any(it => it.is_south == is_south and it.numbers[0] == number)
}

test "a machine has just the removed sales that a plain model gives it" (steps: Steps) {
  set_time_limit(5m)
  play(() => {
    (ann, bo) = (dealer("ann", "Northgate"), dealer("bo", "Southgate"))
    (tess, admin) = (technician("tess"), signed_in("admin"))
    var books = Books {}
    for at, step in steps {
      spelling = ["WM-10", "wm 10", "W/M10"][at % 3]
      wait(1s)
      match step {
        :register(is_south, number) if not books.is_taken(is_south, number) => {
          sale = year_old_washer("{spelling}{number}")
          id = (if is_south { bo } else { ann }).send(Server.sales.register(sale))
          books.listed.push(Sold {
            id,
            is_south,
            sale,
            numbers: [number],
            changes: [:sale(none, sale)],
          })
        }
        :renumber(which, number) if which < books.listed.size => {
          if books.is_taken(books.listed[which].is_south, number) { continue }
          edit sold = books.listed[which]
          sale = year_old_washer("{spelling}{number}")
          _ = admin.send(Server.sales.correct(sold.id, Edit.of(sold.sale, sale)))
          sold.numbers.insert(0, number)
          sold.changes.insert(0, :sale(sold.sale, sale))
          sold.sale = sale
        }
        :remove(which) if which < books.listed.size => {
          var sold = books.listed.remove(which)
          admin.send(Server.sales.remove(sold.id, Seen.of(sold.sale)))
          sold.changes.insert(0, :sale(sold.sale, none))
          books.removed.insert(0, sold)
        }
        :restart => {
          kill()
          start([])
        }
        else => continue
      }

      for sold in books.listed {
        expected = books.removed.filter(
          it => it.is_south == sold.is_south and it.numbers.has(sold.numbers[0])
        )
        for client in [copy tess, copy if sold.is_south { bo } else { ann }] {
          shown = details(client, sold.id).removed_sales
          expect shown.map(it => it.id) == expected.map(it => it.id)
          expect shown.map(it => it.history.map(event => event.change))
            == expected.map(it => it.changes)
        }
      }
    }
  })
}
