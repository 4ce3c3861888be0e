// Who is calling, and what their role lets them do.
import codec
import error
import server/auth
import server/config
import server/http
import server/saved_state { Tx }
import ./state { database, State }

pub const administrator_name = "administrator"
pub const administrator_role = 1

// Operators and supervisors are told apart by their stored rows, inside the change that they make.
const crew_role = 0

pub fn sign_in(request: http.SignInRequest, administrator: config.Tokens) -> auth.SignIn<Text> {
  if auth.verify_token(request.bearer(), administrator) is some(proof) {
    return auth.by_proof(proof, administrator_role)
  }

  auth.by_hash(request.bearer(), hash => {
    (name, _) =
      database.state().people.find(it => it.token_hash, codec.hex(hash)) else return :unknown
    :found(name, crew_role)
  })
}

pub fn check_administrator(tx: Tx) {
  if tx.role != administrator_role { fail error.forbidden("only the administrator may do this") }
}

// The crew is the operators and the supervisors.
pub fn check_crew(state: State, tx: Tx) {
  if not state.people.has(tx.user_id) {
    fail error.forbidden("only an operator or a supervisor may do this")
  }
}

pub fn check_qualified(state: State, tx: Tx) {
  if not state.is_qualified(tx.user_id, state.time_of(tx)) {
    fail error.forbidden(
      "only a supervisor who is currently qualified may do this",
      code: "not_qualified",
    )
  }
}
