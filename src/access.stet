// Who may do what. Handlers don't test a caller's roles themselves.
import error
import server/http { SignedIn }
import server/saved_state { Tx }
import server/verbs
import ./state { admin_rank, database, Role, Signature, State }

// The caller of each route that reads the data. That's anyone who has a role.
pub check Reader {}

pub Reader is verbs.Caller<Text> {
  checks = ["any role"]
  may_write = false

  fn admit(take by: SignedIn<Text>, _given: (), edit _tx: verbs.NoDatabase) -> Reader {
    roles = database.state().roles.get(by.id) else []
    if roles.is_empty() {
      fail error.forbidden("ask an admin for a role", code: "not_allowed")
    }

    Reader {}
  }
}

// Refuses a change unless its author has this role, and otherwise says who is making it and when.
// It's called inside the change, so a role that has just been taken away no longer counts.
pub fn sign_as(state: State, tx: Tx, role: Role) -> Signature {
  if not state.has_role(tx.user_id, role) {
    fail error.forbidden("only a {role} may do this", code: "not_allowed")
  }

  author = tx.members.get(tx.user_id) else panic("someone who has a role is a member")
  Signature { by: author.name, at: tx.now }
}

pub fn require_admin(tx: Tx) {
  if tx.role < admin_rank {
    fail error.forbidden("only an admin may do this", code: "not_allowed")
  }
}
