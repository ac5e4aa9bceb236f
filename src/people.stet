// What admins do to other people's accounts. They can also demote or disable each other. Nobody can
// change their own, so an admin is always left.
//
// Nothing here sets a password or an address, since whoever can do that can sign in as anyone, and
// read what's private to them. People choose their own passwords, by a link that's mailed to them.
import calls { Edit }
import fields
import server/backend { After, Staff, Tx }
import server/members
import server/password_reset
import ./account
import ./account { UserName }
import ./account_mail
import ./names
import ./roles
import ./roles { Role }
import ./state { database, State }

// If the role went to whoever joined first, a stranger could take over a new server. If no admin
// can sign in, a new ADMIN_EMAIL adds another, who can then disable the old ones.
pub fn add_first_admin() {
  members.add_admin_from_env_with(
    "ADMIN_EMAIL",
    "ADMIN_PASSWORD",
    database,
    Role.admin.rank(),
    (draft, admin) => { draft.state.names.insert(admin.id, "Admin") },
  )
}

// Only a dealer has a dealership.
pub data Position { role: Role, dealership_id: Text? = none }

pub data Person {
  key id: Text,
  name: Text,
  email: Text,
  position: Position,
  dealership: Text?,
  is_invited: Bool,
  is_disabled: Bool,
  may_change: Bool,
}

pub Person is fields.Fields

export query list(staff: Staff) -> List<Person> {
  database.members().list().items.map(member => Person {
    id: member.id,
    name: account.name_of(database.state(), member.id),
    email: member.name,
    position: position_of(database.state(), member),
    dealership: account.dealership_of(database.state(), member.id),
    is_invited: member.invited,
    is_disabled: member.disabled,
    may_change: member.id != staff.id,
  })
}

fn position_of(db: State, member: members.Member) -> Position {
  Position { role: roles.with_rank(member.role), dealership_id: db.dealers.get(member.id) }
}

// Adds a member, and mails them a link. Until they've used it, inviting them again sends a new one.
// Checking the mail settings needs a port, which a transaction can't use. So this returns `After`,
// and Invitation's `save` is the transaction.
export mutation invite(_: Staff, invitation: Invitation) -> After<Invitation, ()> {
  account_mail.check_can_send()
  After(invitation)
}

pub data Invitation { name: UserName, email: Text, position: Position }

Invitation is backend.Change {
  fn save(self, staff: Staff, edit db: State, edit tx: Tx) {
    member = password_reset.invite(edit tx, @email, members.as_staff(staff), database)
    names.check_plain("name", @name, saved: db.names.get(member.id))
    _ = appoint(staff, edit db, edit tx, member.id, @position)
    db.names.put(member.id, @name)
    db.invited_by.put(member.id, staff.id)
  }
}

// Removes someone who hasn't accepted, which ends their link and frees their address.
export mutation withdraw(staff: Staff, edit db: State, edit tx: Tx, id: Text) {
  remove_invited(staff, edit db, edit tx, id)
}

fn remove_invited(staff: Staff, edit db: State, edit tx: Tx, id: Str) {
  members.withdraw_invitation(edit tx, id, members.as_staff(staff), database)
  db.names.remove(id)
  db.dealers.remove(id)
  db.invited_by.remove(id)
}

// Someone who has only been invited as an admin isn't one yet, and can't have invited anyone.
fn is_admin(tx: Tx, id: Str) -> Bool {
  tx.members.get(id) is some(member) and member.role == Role.admin.rank() and not member.invited
}

// An admin who's disabled or demoted could come back by a link that they sent. One that has no
// known sender may be theirs too.
fn withdraw_invitations_of(staff: Staff, edit db: State, edit tx: Tx, admin_id: Str) {
  for member in tx.members.list().items {
    sender = db.invited_by.get(member.id)
    if member.invited and (sender is none or sender == admin_id) {
      remove_invited(staff, edit db, edit tx, member.id)
    }
  }
}

export mutation set_position(
  staff: Staff,
  edit db: State,
  edit tx: Tx,
  id: Text,
  change: Edit<Position>,
) -> Position {
  member = tx.members.get(id) else fail calls.not_found("That account has been removed.")
  position = change.over(position_of(db, member))
  appoint(staff, edit db, edit tx, id, position)
}

// Returns the position as it's saved.
fn appoint(staff: Staff, edit db: State, edit tx: Tx, id: Str, position: Position) -> Position {
  if is_admin(tx, id) and position.role is not :admin {
    withdraw_invitations_of(staff, edit db, edit tx, id)
  }

  members.set_role(edit tx, id, position.role.rank(), members.as_staff(staff), database)

  // The replies that are kept for repeated calls may show machines that are no longer theirs.
  tx.withhold_stored_responses(id)
  if position.role is not :dealer {
    db.dealers.remove(id)
  } else if position.dealership_id is some(dealership_id) and db.dealerships.has(dealership_id) {
    db.dealers.put(id, dealership_id)
  } else {
    fail calls.invalid("Choose the dealership that they work for.")
  }

  Position { role: position.role, dealership_id: db.dealers.get(id) }
}

// For someone who has left. They're signed out and can't sign in, and their rows stay.
export mutation set_disabled(
  staff: Staff,
  edit db: State,
  edit tx: Tx,
  id: Text,
  is_disabled: Bool,
) {
  if is_disabled {
    if is_admin(tx, id) { withdraw_invitations_of(staff, edit db, edit tx, id) }
    members.disable(edit tx, id, members.as_staff(staff), database)
  } else {
    members.enable(edit tx, id, members.as_staff(staff), database)
  }
}
