// Who may do what. Handlers don't test a caller's roles themselves.
import error
import server/http { SignedIn }
import server/saved_state { Tx }
import server/verbs
import ./queries
import ./state { admin_rank, database, Role, Signature, State }

// The caller of each route that reads the data. A write checks its role in its change instead.
pub check HasAnyRole {}

pub HasAnyRole is verbs.Caller<Text> {
  checks = ["any role"]
  may_write = false

  fn admit(take by: SignedIn<Text>, _given: (), edit _tx: verbs.NoDatabase) -> HasAnyRole {
    roles = database.state().roles.get(by.id) else []
    if roles.is_empty() {
      fail error.forbidden("ask an admin for a role", code: "not_allowed")
    }

    HasAnyRole {}
  }
}

// For a `NoQuery` whose route tells someone that they aren't a technician, whatever their query.
pub type TechnicianFirst {}

pub TechnicianFirst is queries.Priority<SignedIn<Text>> {
  fn refuse_first(by: SignedIn<Text>) { check_role(database.state(), by.id, :technician) }
}

fn check_role(state: State, member_id: Str, role: Role) {
  if not state.has_role(member_id, role) {
    fail error.forbidden("only a {role} may do this", code: "not_allowed")
  }
}

// Refuses a change unless its author has this role. It's called inside the change, so a role that
// has just been taken away no longer counts.
pub fn require_role(state: State, tx: Tx, role: Role) { check_role(state, tx.user_id, role) }

// The same, for a change that saves who made it and when.
pub fn sign_as(state: State, tx: Tx, role: Role) -> Signature {
  require_role(state, tx, role)
  author = tx.members.get(tx.user_id) else panic("someone who has a role is a member")
  Signature { by: author.name, at: tx.now }
}

pub fn require_admin(tx: Tx) {
  if tx.role < admin_rank {
    fail error.forbidden("only an admin may do this", code: "not_allowed")
  }
}
