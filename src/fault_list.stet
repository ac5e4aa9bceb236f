// The faults of every machine that a user may see, with who pays for each.
import fields
import time { Date }
import extra/data_table { Query, ServerPage }
import server/backend { Now, ServerZone, User }
import ./access { Viewer }
import ./calendar
import ./coverage { Payer, Verdict }
import ./documents { Billing }
import ./list_query
import ./machine { Both, Machine, SavedFault }
import ./records { Stay }
import ./search
import ./state { State, inside }

pub data FaultRow {
  key id: Text,
  machine_id: Text,
  product: Text,
  serial: Text,
  customer: Text,
  description: Text,
  reported_on: Date,
  parts: Payer,
  labor: Payer,
  billing: Billing,
}

pub FaultRow is fields.Fields

export query find(user: User, db: State, query: Query) -> ServerPage<FaultRow> {
  claim if succeeds {
    every row in result.rows { row.is_right_for(user, db) }
  }

  (viewer, asked) = (access.viewer_for(db, user), list_query.shortened(query))
  words = asked.search_words()
  var rows = List<FaultRow>()
  for found in access.visible_machines(db, viewer) {
    invariant every row in rows { row.is_right_for(user, db) }

    for saved in found.faults {
      invariant every row in rows { row.is_right_for(user, db) }

      if search.matches(words, found.sale, saved.fault.description) {
        rows.push(row_for(db, viewer, found, saved))
      }
    }
  }

  (parts, labor) = (asked.filter_values("parts"), asked.filter_values("labor"))
  billing = asked.filter_values("billing")
  rows.retain(
    row => is_ticked(row.parts.name, parts)
      and is_ticked(row.labor.name, labor)
      and is_ticked(row.billing.name, billing)
  )
  rows.sort_by(row => row.reported_on)
  if asked.order("-reported_on").is_descending { rows.reverse() }
  query.page_of(rows)
}

fn is_ticked(value: Str, ticked: [Text]) -> Bool { ticked.is_empty() or ticked.has(value) }

fn row_for(db: State, viewer: Viewer, found: Machine, saved: SavedFault) -> FaultRow {
  claim if found.faults.has(saved) { result.is_right_about(found) }
  claim result.billing.is_right_for(
    db.bill_for((result.machine_id, result.id)),
    result.parts,
    result.labor,
  )

  verdicts = found.judge(saved.fault)
  FaultRow {
    id: saved.id,
    machine_id: found.id,
    product: found.sale.product,
    serial: found.sale.serial,
    customer: found.sale.customer,
    description: saved.fault.description,
    reported_on: saved.fault.reported_on,
    parts: verdicts.parts.payer,
    labor: verdicts.labor.payer,
    billing: documents.billing(access.standing_bill(db, viewer, found, saved.id), verdicts),
  }
}

// ## In the workshop

// A machine that's in the workshop now, and the faults that it's there for.
pub data Visit {
  key machine_id: Text,
  product: Text,
  serial: Text,
  customer: Text,
  since: Date,
  days: Int,
  open_stays: List<Stay>,
  faults: List<FaultRow>,
  may_hand_back: Bool,
}

// The machine that has waited longest is first.
export query in_workshop(user: User, db: State, now: Now, zone: ServerZone) -> List<Visit> {
  claim if succeeds {
    every visit in result { visit.is_right_for(user, db) }
  }

  // No machine that's in the workshop is left out, where it would gain days unnoticed.
  claim if succeeds {
    every id: Text {
      if access.may_see(user, db, id) and is_in_workshop(db, id) {
        any visit in result { visit.machine_id == id }
      }
    }
  }

  (viewer, today) = (access.viewer_for(db, user), calendar.today(now, zone))
  var visits = List<Visit>()
  machines = access.visible_machines(db, viewer)
  for at, found in machines {
    invariant every visit in visits { visit.is_right_for(user, db) }
    invariant every i in 0..at {
      if is_in_workshop(db, machines[i].id) {
        any visit in visits { visit.machine_id == machines[i].id }
      }
    }

    since = found.in_workshop_since() else continue
    visits.push(Visit {
      machine_id: found.id,
      product: found.sale.product,
      serial: found.sale.serial,
      customer: found.sale.customer,
      since,
      days: today.day_number() + 1 - since.day_number(),
      open_stays: found.open_stays(),
      faults: found.faults
        .filter(it => it.fault.has_open_stay())
        .map(it => row_for(db, viewer, found, it)),
      may_hand_back: access.allowed_actions(db, viewer, found, now, zone).has(:repair),
    })
  }

  visits.sorted_by(visit => visit.since)
}

// ## What the claims mean by a right answer

spec fn FaultRow.is_right_about(self, found: Machine) -> Bool {
  @machine_id == found.id
    and (any saved in found.faults { saved.id == @id and saved.fault.reported_on == @reported_on })
    and any verdicts: Both<Verdict> {
      found.has_verdicts(verdicts, @reported_on)
        and @parts == verdicts.parts.payer
        and @labor == verdicts.labor.payer
    }
}

spec fn FaultRow.is_right_for(self, user: User, db: State) -> Bool {
  access.may_see(user, db, @machine_id)
    and @billing.is_right_for(db.bill_for((@machine_id, @id)), @parts, @labor)
    and any found: Machine { access.is_as_saved(found, db) and @is_right_about(found) }
}

spec fn Visit.is_right_for(self, user: User, db: State) -> Bool {
  access.may_see(user, db, @machine_id)
    and every row in @faults { row.is_right_for(user, db) and row.machine_id == @machine_id }
}

spec fn is_in_workshop(db: State, machine_id: Str) -> Bool {
  any id: Text {
    inside(db.faults.row((machine_id, id))) is some(fault)
      and any stay in fault.stays { stay.left_on is none }
  }
}
