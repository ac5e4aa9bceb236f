// What the server saves. Rows are held in memory, and each change is synced to a log on disk before
// the reply is sent. Each subject's rules, indexes and specs are in a file of their own, in state/.
import time { Date, YearMonth }
import server/backend { ServerZone, User }
import server/members
import server/private_rows { Private }
import server/saved_state
import server/store
import ./calendar
import ./coverage { Payer }
import ./documents { Document }
import ./records { Change, Fault, Name, OtherMachine, Sale }
import ./roles { Role }

part state/names, state/people, state/sales, state/faults, state/bills, state/history, state/moves

pub type State {
  // By user id. Show these to others, and not email addresses.
  pub names: store.Table<Text, Name> = store.Table(),
  pub dealerships: store.Table<Text, Name> = store.Table(),  // by id
  pub dealers: store.Table<Text, Text> = store.Table(),  // from a user's id to their dealership's

  // From a user's id to that of the admin who last invited them. Earlier releases didn't save this.
  pub invited_by: store.Table<Text, Text> = store.Table(),

  // Each of these rows is owned by the dealership that sold the machine.
  // By machine id. Other modules edit it with `insert_sale` and `replace_sale`.
  pub readonly sales: store.Table<Text, Private<Sale>, store.InMemory, SaleIndexes> = store.Table(),
  pub faults: store.Table<(Text, Text), Private<Fault>> = store.Table(),  // by machine id and id
  // by machine id, in order
  pub history: store.Table<(Text, Int), HistoryEntry, store.InMemory, HistoryIndexes> =
    store.Table(),
  // Bills and credit notes, by dealership id and number.
  pub documents: store.Table<(Text, Int), Private<Document>, store.InMemory, DocumentIndexes> =
    store.Table(),

  // From the key of each closed fault to that of its bill.
  pub closed: store.Table<(Text, Text), (Text, Int)> = store.Table(),
}

pub State is store.Tables

pub const database = saved_state.Database<State>.new()

// Users sign in with an email address that they've shown is theirs. Their session is in a cookie.
pub const store_options: saved_state.Options = saved_state.Options {
  members: members.Options {
    token_transport: :cookie,
    names: :confirmed_emails,
    // So that an admin who leaves can be removed by another. Any admin can thus demote or disable
    // the rest.
    top_role: Role.admin.rank(),
  },
}

pub State is saved_state.Stored {
  keeps_members = true
  keeps_jobs = true
  staff_role = Role.admin.rank()  // The lowest rank for an export that takes `Staff`.

  // This runs after every change, whichever mutation, job or sign-up made it. If a rule is broken,
  // nothing is saved. In each file of state/, a `proved require` shows that no mutation can break
  // the rule above it, and a `guard_rule` that has none is only checked as the server runs.
  fn rules(before: State, after: State, edit tx: saved_state.Tx) {
    // A new table won't compile until it's listed here, as a reminder to give it rules.
    State {
      names: _,
      dealerships: _,
      dealers: _,
      invited_by: _,
      sales: _,
      faults: _,
      history: _,
      documents: _,
      closed: _,
    } = after

    keep_name_rules(before, after, edit tx)
    keep_people_rules(before, after, edit tx)
    keep_sale_rules(before, after, edit tx)
    keep_fault_rules(before, after, edit tx)
    keep_bill_rules(before, after, edit tx)
    keep_history_rules(before, after, edit tx)
    keep_move_rules(before, after, edit tx)

    // This says nothing itself. A function has to have such a line to pass those of its helpers on
    // to the mutations (stet doc SPEC.18.2).
    proved require true
  }

  // These are also tested on the rows that a new release starts with.
  fn invariants(before: State, after: State, edit checks: saved_state.Checks) {
    keep_sale_invariants(before, after, edit checks)
    keep_fault_invariants(before, after, edit checks)
    keep_bill_invariants(before, after, edit checks)
    proved require true  // as in `rules`
  }
}

// ## What the rules share

fn is_by_admin(tx: saved_state.Tx) -> Bool { tx.role >= Role.admin.rank() }
fn is_by_technician(tx: saved_state.Tx) -> Bool { tx.role == Role.technician.rank() }

// This reads any row without asking who for, so only the rules may call it, as main.stet claims.
fn read_for_rules<T: Copy + Owned>(row: Private<T>?) -> T? {
  claim identical(result, inside(row))

  stored = try row
  copy try stored.read(private_rows.read_as(stored.owner))
}

// What's inside a private row. Only claims can call this.
pub spec fn inside<T>(row: Private<T>?) -> T? {
  stored = try row
  stored.read(private_rows.read_as(stored.owner))
}
