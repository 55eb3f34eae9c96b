// Who may do what. Handlers don't test a caller's roles themselves.
import error
import server/saved_state { Tx }
import ./state { admin_rank }

pub fn require_admin(tx: Tx) {
  if tx.role < admin_rank {
    fail error.forbidden("only an admin may do this", code: "not_allowed")
  }
}
