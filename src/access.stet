// Who may see and do what. Queries and mutations get their rows from these functions, and don't
// test the user themselves. The rules are in this file, and access/ loads rows by them.
import calls
import time { Date, YearMonth }
import server/backend { ServerZone, User }
import server/private_rows { Private }
import ./dealerships { Dealership }
import ./documents { Document }
import ./machine { Machine, SavedFault }
import ./records
import ./roles { Role }
import ./state { State, inside }

part access/machines, access/bills

// A user who has been given a role. Only `viewer_for` can make one.
pub check Viewer { role: Role, dealership_id: Text? }

pub fn viewer_for(db: State, user: User) -> Viewer {
  claim fails == (roles.with_rank(user.role) is :waiting)
  claim if succeeds {
    result.role.rank() == user.role and result.dealership_id == db.dealers.row(user.id)
  }

  role = roles.with_rank(user.role)
  if role is :waiting {
    fail calls.forbidden("You've joined. Now ask an admin to give you a role.")
  }

  Viewer { role, dealership_id: db.dealers.get(user.id) }
}

// ## Who may see what

pub fn Viewer.sees_every_dealership(self) -> Bool { @role is :technician | :admin }

// The repair desk sees every dealership's rows, and a dealer sees their own.
fn Viewer.sees_dealership(self, id: Str) -> Bool {
  claim result == @sees_rows_of(id)

  @sees_every_dealership() or (@role is :dealer and @dealership_id == id)
}

// This is an export's only way to look inside a private row, as main.stet claims.
pub fn open<T>(viewer: Viewer, stored: Private<T>) -> read T? {
  from stored

  claim (result is not none) == viewer.sees_rows_of(stored.owner)

  if not viewer.sees_dealership(stored.owner) { return none }
  stored.read(private_rows.read_as(stored.owner))
}

pub fn visible_dealerships(db: State, viewer: Viewer) -> List<Dealership> {
  dealerships.by_name(db).filter(it => viewer.sees_dealership(it.id))
}

pub fn dealerships_in_overview(db: State, viewer: Viewer) -> List<Dealership> {
  if not viewer.sees_every_dealership() {
    fail calls.forbidden("Only technicians and admins can see what each dealership owes.")
  }

  dealerships.by_name(db)
}

// A dealer isn't told, since the fault may have been billed on another dealership's machine.
pub fn document_count(db: State, viewer: Viewer, fault_id: Text) -> Int? {
  if viewer.sees_every_dealership() { db.document_count(fault_id) } else { none }
}

// ## Who may do what

pub type Action = correct_sale | remove_sale | repair | bill

// What has happened to a machine that limits who may change its sale.
data Locks { has_faults: Bool, is_too_late_to_correct: Bool, is_billed: Bool }

fn locks_on(db: State, found: Machine, now: Moment, zone: ServerZone) -> Locks {
  Locks {
    has_faults: not found.faults.is_empty(),
    is_too_late_to_correct: db.is_too_late_to_correct(found.id, now, zone),
    is_billed: db.is_billed(found.id),
  }
}

// Gives the reason why someone may not do this to a machine that they can see, or none if they may.
// The first row that matches wins.
table refusal(action: Action, role: Role, locks: Locks) -> Str? {
  :repair or :bill | :technician | _                               => none
  :repair          | _           | _                               => "Only technicians can change faults and workshop dates."
  :bill            | _           | _                               => "Only technicians can close or reopen a fault."
  :remove_sale     | _           | Locks { is_billed: true, .. }   => "A machine that has been billed can't be removed."
  :correct_sale    | :dealer     | Locks { is_billed: true, .. }   => "This machine has been billed, so only an admin can correct its sale."
  _                | :dealer     | Locks { is_too_late_to_correct: true, .. } => "The last day for corrections has passed. Ask an admin to change this sale."
  :remove_sale     | _           | Locks { has_faults: true, .. }  => "A machine that has faults can't be removed."
  _                | :admin      | _                               => none
  _                | :dealer     | Locks { has_faults: false, .. } => none
  :correct_sale    | :dealer     | Locks { has_faults: true, .. }  => "This machine has a fault, so only an admin can correct its sale."
  _                | _           | _                               => "Only its dealer or an admin can change a sale."
}

// The page offers just these.
pub fn allowed_actions(
  db: State,
  viewer: Viewer,
  found: Machine,
  now: Moment,
  zone: ServerZone,
) -> List<Action> {
  locks = locks_on(db, found, now, zone)
  Action.all.filter(action => refusal(action, viewer.role, locks) is none)
}

// The last day on which they may correct the sale. Only a dealer has one.
pub fn last_day_to_correct(db: State, viewer: Viewer, found: Machine, zone: ServerZone) -> Date? {
  if viewer.role is not :dealer { return none }
  db.last_day_to_correct(found.id, zone)
}

// Returns the machine if the user may do this to it. Otherwise the page shows why they may not.
pub fn machine_to(
  action: Action,
  db: State,
  user: User,
  id: Str,
  now: Moment,
  zone: ServerZone,
) -> Machine {
  claim if succeeds { result.id == id and is_as_saved(result, db) }

  viewer = viewer_for(db, user)
  found = visible_machine(db, viewer, id)
  if refusal(action, viewer.role, locks_on(db, found, now, zone)) is some(reason) {
    fail calls.forbidden(reason)
  }

  found
}

pub fn may_register(viewer: Viewer) -> Bool { viewer.role is :dealer }

// The id of the dealership that the user registers sales for.
pub fn seller(db: State, user: User) -> Text {
  viewer = viewer_for(db, user)
  if may_register(viewer) and viewer.dealership_id is some(id) { return id }
  fail calls.forbidden("Only dealers can register a sale.")
}

// ## What the claims mean by seeing

// The machine exists, and the user is at the repair desk or works for the dealership that sold it.
pub spec fn may_see(user: User, db: State, machine_id: Str) -> Bool {
  role_sees(roles.with_rank(user.role), db.dealers.row(user.id), db, machine_id)
}

// The user is at the repair desk, or works for this dealership.
pub spec fn may_see_rows_of(user: User, db: State, owner: Str) -> Bool {
  role = roles.with_rank(user.role)
  role is :technician | :admin or (role is :dealer and db.dealers.row(user.id) == owner)
}

spec fn role_sees(role: Role, dealership_id: Text?, db: State, machine_id: Str) -> Bool {
  db.sales.row(machine_id) is some(sale)
    and (role is :technician | :admin or (role is :dealer and dealership_id == sale.owner))
}

pub spec fn Viewer.sees(self, db: State, machine_id: Str) -> Bool {
  role_sees(@role, @dealership_id, db, machine_id)
}

pub spec fn Viewer.sees_rows_of(self, owner: Str) -> Bool {
  @role is :technician | :admin or (@role is :dealer and @dealership_id == owner)
}
