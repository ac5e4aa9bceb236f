// The shops that sell machines. Only admins can list or name them.
import calls { Edit }
import unicode
import extra/text_order
import server/backend { Staff, Tx }
import ./names
import ./records { Name }
import ./state { State }

pub data Dealership { key id: Text, name: Name }

pub fn name_of(db: State, id: Str) -> Text {
  db.dealerships.get(id) else panic("a dealership is never removed")
}

export query list(_: Staff, db: State) -> List<Dealership> { by_name(db) }

pub fn by_name(db: State) -> List<Dealership> {
  var all = db.dealerships.all().map(row => Dealership { id: row.key(), name: row.value() })
  text_order.sort_by(edit all, dealership => dealership.name)
  all
}

export mutation add(_: Staff, edit db: State, edit tx: Tx, name: Name) -> Text {
  id = tx.new_id()
  check_name(db, id, name)
  db.dealerships.insert(id, name)
  id
}

export mutation rename(_: Staff, edit db: State, id: Text, name: Edit<Name>) -> Name {
  new_name = name.over(db.dealerships.get(id) else fail calls.not_found())
  check_name(db, id, new_name)
  db.dealerships.put(id, new_name)
  new_name
}

fn check_name(db: State, id: Str, name: Str) {
  names.check_plain("name", name, saved: db.dealerships.get(id))
  for row in db.dealerships.all() {
    if row.key() != id and unicode.name_key(row.value()) == unicode.name_key(name) {
      fail calls.invalid("There's already a dealership with that name.", field: "name")
    }
  }
}
