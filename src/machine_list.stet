// The machines that a user may see, a page at a time.
import fields
import time { Date }
import extra/data_table { Query, ServerPage }
import extra/text_order
import server/backend { Now, ServerZone, User }
import ./access
import ./calendar
import ./coverage { Standing }
import ./dealerships { Dealership }
import ./list_query
import ./machine { Both, Machine }
import ./search
import ./state { State }

pub data MachineRow {
  key id: Text,
  product: Text,
  serial: Text,
  customer: Text,
  dealership: Text,
  sold_on: Date,
  parts: Standing,
  labor: Standing,
  is_in_workshop: Bool,
}

pub MachineRow is fields.Fields

// A machine can be in several of these.
pub table Group | label: Str        | hint: Str {
  covered       | "Under warranty"  | "Parts, labor or both"
  ending_soon   | "Ending soon"     | "Either, within 30 days"
  in_workshop   | "In the workshop" | "Not handed back yet"
  uncovered     | "Out of warranty" | "Neither is covered"
}

pub data GroupCount { key group: Group, count: Int }

// The counts are of all of the user's machines, whatever they've searched for.
pub data MachineList {
  page: ServerPage<MachineRow>,
  counts: List<GroupCount>,
  dealerships: List<Dealership>,
  may_register: Bool,
  today: Date,
}

export query find(user: User, db: State, now: Now, zone: ServerZone, query: Query) -> MachineList {
  claim if succeeds {
    every row in result.page.rows {
      access.may_see(user, db, row.id) and row.is_right(db, zone.to_local(now).date)
    }
  }

  (viewer, today) = (access.viewer_for(db, user), calendar.today(now, zone))
  asked = list_query.shortened(query)
  (words, sellers) = (asked.search_words(), Set.of(asked.filter_values("dealership")))
  group = Group.from_name(asked.filter_value("group"))

  var rows = List<MachineRow>(), counts = Group.all.map(it => GroupCount { group: it, count: 0 })
  for found in access.visible_machines(db, viewer) {
    invariant every listed in rows {
      access.may_see(user, db, listed.id) and listed.is_right(db, today)
    }

    row = row_for(db, found, today)
    for edit counted in counts {
      if row.is_in(counted.group) { counted.count += 1 }
    }

    if group is some(wanted) and not row.is_in(wanted) { continue }
    if not sellers.is_empty() and not sellers.has(found.dealership_id) { continue }
    if search.matches(words, found.sale) { rows.push(row) }
  }

  sort(edit rows, asked.order("-sold_on"))
  MachineList {
    page: query.page_of(rows),
    counts,
    dealerships: access.visible_dealerships(db, viewer),
    may_register: access.may_register(viewer),
    today,
  }
}

fn row_for(db: State, found: Machine, today: Date) -> MachineRow {
  claim if access.is_as_saved(found, db) { result.is_right(db, today) }

  Both { parts, labor } = found.standing_on(today)
  MachineRow {
    id: found.id,
    product: found.sale.product,
    serial: found.sale.serial,
    customer: found.sale.customer,
    dealership: dealerships.name_of(db, found.dealership_id),
    sold_on: found.sale.sold_on,
    parts,
    labor,
    is_in_workshop: found.in_workshop_since() is not none,
  }
}

fn MachineRow.is_in(self, group: Group) -> Bool {
  has_days_left = @parts.days_left > 0 or @labor.days_left > 0
  match group {
    :covered => has_days_left
    :ending_soon => @parts.status is :ending_soon or @labor.status is :ending_soon
    :in_workshop => @is_in_workshop
    :uncovered => not has_days_left
  }
}

fn sort(edit rows: List<MachineRow>, order: data_table.Sort) {
  claim every row in rows { (old rows).has(row) }

  match order.field {
    "product" => text_order.sort_by(edit rows, row => row.product)
    "customer" => text_order.sort_by(edit rows, row => row.customer)
    "dealership" => text_order.sort_by(edit rows, row => row.dealership)
    "parts" => rows.sort_by(row => row.parts.days_left)
    "labor" => rows.sort_by(row => row.labor.days_left)
    else => rows.sort_by(row => row.sold_on)
  }

  if order.is_descending { rows.reverse() }
}

// ## What the claims mean by a right answer

spec fn MachineRow.is_right(self, db: State, today: Date) -> Bool {
  any found: Machine {
    found.id == @id and access.is_as_saved(found, db) and found.has_standing(@parts, @labor, today)
  }
}
