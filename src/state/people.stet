// The rules on invitations, dealerships and who works for them.
part of state

fn keep_people_rules(before: State, after: State, edit tx: saved_state.Tx) {
  State { dealerships, dealers, invited_by, .. } = after
  is_admin = is_by_admin(tx)

  // Only an admin can disable someone or give a role, so other people's changes skip this walk.
  are_backed = not is_admin or invited_by.all().keys().all(id => {
    tx.members.get(id)?.invited != true or is_active_admin(tx.members, invited_by.get(id))
  })

  tx.guard_rule("an open invitation's sender is still an admin who can sign in", are_backed)

  admin_runs_dealerships = dealerships.all_changes(before.dealerships, (_, _, _) => is_admin)
    and dealers.all_changes(before.dealers, (_, _, _) => is_admin)
  kept_dealerships = tx.keeps_rule(
    "only an admin changes dealerships, or who works for them",
    admin_runs_dealerships,
  )
  proved require kept_dealerships
}

fn is_active_admin(everyone: members.Members, id: Text?) -> Bool {
  member = everyone.get(id else return false) else return false
  member.role == Role.admin.rank() and not member.disabled
}
