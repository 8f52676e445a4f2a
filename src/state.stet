// The stored data, and the rules that every change to it follows.
import server/saved_state { Tx }
import server/store

pub const technician_role = 1
pub const admin_role = 2

pub type Name = Text where 1 <= it.size <= 255

pub data Customer { name: Name }

pub type State {
  pub customers: store.Table<Text, Customer> = store.Table(),
  // Each user's customer. Staff have none.
  pub memberships: store.Table<Text, Text> = store.Table(),
}

pub State is store.Tables

pub const database = saved_state.Database<State>.new()

pub State is saved_state.Stored {
  keeps_members = true

  fn rules(before: State, after: State, edit tx: Tx) {
    // A new table won't compile until it's listed here.
    State { customers, memberships } = after

    by_staff = customers.all_changes(before.customers, (_, _, _) => tx.role >= technician_role)
      and memberships.all_changes(before.memberships, (_, _, _) => tx.role >= technician_role)
    tx.guard_rule("only staff change customers and their people", by_staff)
  }
}
