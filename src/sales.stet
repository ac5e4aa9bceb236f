// Registering a sale, and correcting or removing one.
import calls { Edit, Seen }
import time { Date }
import server/backend { ServerZone, Tx, User }
import ./access
import ./calendar
import ./history
import ./names
import ./records { Sale }
import ./state { State, inside }

// Returns the new machine's id.
// allow(mass-assignment): a dealer sets all of a sale.
export mutation register(
  user: User,
  edit db: State,
  edit tx: Tx,
  zone: ServerZone,
  sale: Sale,
) -> Text {
  claim if succeeds {
    sale.sold_on <= zone.to_local((old tx).now).date and inside(db.sales.row(result)) == sale
  }

  dealership_id = access.seller(db, user)
  id = tx.new_id()
  check_sale(db, dealership_id, id, sale, calendar.today(tx.now, zone))
  check_names(sale, saved: none)
  history.add_sale(edit db, tx, dealership_id, id, sale)
  id
}

// allow(mass-assignment): any part of a sale may be corrected.
export mutation correct(
  user: User,
  edit db: State,
  edit tx: Tx,
  zone: ServerZone,
  id: Text,
  change: Edit<Sale>,
) -> Sale {
  claim if succeeds {
    result.sold_on <= zone.to_local((old tx).now).date and inside(db.sales.row(id)) == result
  }

  machine = access.machine_to(:correct_sale, db, user, id, tx.now, zone)
  sale = change.over(machine.sale)
  check_sale(db, machine.dealership_id, id, sale, calendar.today(tx.now, zone))
  check_names(sale, saved: machine.sale)
  if machine.faults.any(saved => saved.fault.reported_on < sale.sold_on) {
    fail calls.invalid("A sale can't be dated after the machine's first fault.")
  }

  history.change_sale(edit db, user, tx, zone, machine, after: sale)
  sale
}

// allow(mass-assignment): what was seen is only compared.
export mutation remove(
  user: User,
  edit db: State,
  edit tx: Tx,
  zone: ServerZone,
  id: Text,
  seen: Seen<Sale>,
) {
  claim if succeeds {
    inside((old db).sales.row(id)) == seen.value and db.sales.row(id) is none
  }

  machine = access.machine_to(:remove_sale, db, user, id, tx.now, zone)
  seen.check_unchanged(machine.sale)
  history.change_sale(edit db, user, tx, zone, machine, after: none)
}

fn check_sale(db: State, dealership_id: Str, id: Str, sale: Sale, today: Date) {
  calendar.check_has_happened("A sale", sale.sold_on, today)
  key = (Text(dealership_id), records.serial_key(sale.serial))
  if db.sales.find(it => it.serial_at_dealership, key) is some((other_id, _)) and other_id != id {
    fail calls.invalid(
      "This dealership has already registered that serial number.",
      field: "serial",
    )
  }
}

fn check_names(sale: Sale, saved: Sale?) {
  names.check_plain("product", sale.product, saved?.product)
  names.check_plain("customer", sale.customer, saved?.customer)
}
