// What the server saves, and the rules that it follows. Rows are held in memory, and each change is
// synced to a log on disk before the reply is sent.
import server/members
import server/saved_state
import server/store
import ./records { Name }
import ./roles { Role }

pub type State {
  // By user id. Show these to others, and not email addresses.
  pub names: store.Table<Text, Name> = store.Table(),
  pub dealerships: store.Table<Text, Name> = store.Table(),  // by id
  pub dealers: store.Table<Text, Text> = store.Table(),  // from a user's id to their dealership's
}

pub State is store.Tables

pub const database = saved_state.Database<State>.new()

// Users sign in with an email address that they've shown is theirs. Their session is in a cookie.
pub const store_options: saved_state.Options = saved_state.Options {
  members: members.Options {
    token_transport: :cookie,
    names: :confirmed_emails,
    // So that an admin who leaves can be removed by another. Any admin can then demote or disable
    // the rest, so say that in your README.
    top_role: Role.admin.rank(),
  },
}

pub State is saved_state.Stored {
  keeps_members = true
  keeps_jobs = true
  staff_role = Role.admin.rank()  // The lowest rank for an export that takes `Staff`.

  // This runs after every change, whichever mutation, job or sign-up made it. If a rule is broken,
  // nothing is saved. Each `proved require` shows that no mutation can break that rule.
  fn rules(before: State, after: State, edit tx: saved_state.Tx) {
    State { names, dealerships, dealers } = after
    is_admin = tx.role >= Role.admin.rank()

    only_own_name = names.all_changes(before.names, (user_id, _, _) => user_id == tx.user_id)
    tx.guard_rule("only an admin can set someone else's name", only_own_name or is_admin)

    admin_runs_dealerships = dealerships.all_changes(before.dealerships, (_, _, _) => is_admin)
      and dealers.all_changes(before.dealers, (_, _, _) => is_admin)
    kept_dealerships = tx.keeps_rule(
      "only an admin changes dealerships, or who works for them",
      admin_runs_dealerships,
    )
    proved require kept_dealerships
  }
}
