// Who may do what. Handlers don't test a caller's roles themselves.
import error
import server/http { SignedIn }
import server/saved_state { Tx }
import server/verbs
import ./queries { Takes }
import ./state { admin_rank, database, Role, Signature, State }

// The caller of each route that reads the data. That's anyone who has a role.
pub check Reader {}

pub Reader is verbs.Caller<Text> {
  checks = ["any role"]
  may_write = false

  fn admit(take by: SignedIn<Text>, _given: (), edit _tx: verbs.NoDatabase) -> Reader {
    roles = database.state().roles.get(by.id) else []
    if roles.is_empty() {
      fail error.forbidden("ask an admin for a role", code: "not_allowed")
    }

    Reader {}
  }
}

// No write takes a parameter. That's checked as its caller is let in, and not as one of its inputs,
// since a body that's too large is refused ahead of those.
pub data NoQuery { query: http.Later<Takes<()>> }

// The caller of a route that writes. Any role that it needs is checked in its change, by `sign_as`.
pub check Writer<By = SignedIn<Text>> { pub caller: By }

pub Writer<B: http.Verified<Text>> is verbs.Caller<Text> {
  checks = []

  fn admit(take by: B, given: NoQuery, edit _tx: verbs.NoDatabase) -> Writer<B> {
    _ = given.query.read()
    Writer { caller: by }
  }
}

// The same, for removing a core. That has no body to be at fault, so someone who isn't a technician
// gets 403 whatever else they send.
pub check Remover { pub caller: SignedIn<Text> }

pub Remover is verbs.Caller<Text> {
  checks = []

  fn admit(take by: SignedIn<Text>, given: NoQuery, edit _tx: verbs.NoDatabase) -> Remover {
    _ = given.query.read() catch e {
      require_role(database.state(), by.id, :technician)
      fail e
    }

    Remover { caller: by }
  }
}

fn require_role(state: State, member_id: Str, role: Role) {
  if not state.has_role(member_id, role) {
    fail error.forbidden("only a {role} may do this", code: "not_allowed")
  }
}

// Refuses a change unless its author has this role, and otherwise says who is making it and when.
// It's called inside the change, so a role that has just been taken away no longer counts.
pub fn sign_as(state: State, tx: Tx, role: Role) -> Signature {
  require_role(state, tx.user_id, role)
  author = tx.members.get(tx.user_id) else panic("someone who has a role is a member")
  Signature { by: author.name, at: tx.now }
}

pub fn require_admin(tx: Tx) {
  if tx.role < admin_rank {
    fail error.forbidden("only an admin may do this", code: "not_allowed")
  }
}
