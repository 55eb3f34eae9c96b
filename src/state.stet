// The stored data, and the rules that every change to it has to follow.
import server/saved_state { Tx }
import server/store

// Each role includes reading, so `reader` is for someone who does nothing else.
pub type Role = reader | lab_lead | technician | correlator

// The server library's role for an admin, who hands out the roles above.
pub const admin_rank = 1

pub type State {
  pub roles: store.Table<Text, List<Role>> = store.Table(),  // by member id
}

pub State is store.Tables

pub const database = saved_state.Database<State>.new()

pub State is saved_state.Stored {
  keeps_members = true

  // This runs after every change, whichever route made it. If a rule is broken, nothing is saved.
  fn rules(before: State, after: State, edit tx: Tx) {
    State { roles } = after  // A new table won't compile until it's listed here.

    by_admin = roles.all_changes(before.roles, (_, _, _) => tx.role >= admin_rank)
    kept_by_admin = tx.keeps_rule("only an admin changes roles", by_admin)
    proved require kept_by_admin
  }
}
