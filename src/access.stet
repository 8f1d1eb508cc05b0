// Who is calling, and what they may do. Operators' tokens come from a setting, and everyone else
// has a key that an operator issued.
part proofs/access

import codec
import error
import server/auth
import server/config
import server/http
import ./keys { Holder }
import ./products { Product, Revision }
import ./state { database, State }

// A route that takes an `http.Staff` is for operators only.
pub const operator_role = 1
const key_holder_role = 0

pub fn sign_in(operators: config.Tokens, request: http.SignInRequest) -> auth.SignIn<Text> {
  if auth.verify_token(request.bearer(), operators) is some(proof) {
    return auth.by_proof(proof, operator_role)
  }

  auth.by_hash(request.bearer(), hash => {
    (id, _) = database.state().keys.find(it => it.hash, codec.hex(hash)) else return :unknown
    :found(id, key_holder_role)
  })
}

// The key says where a probe is, so one probe can't speak for two locations.
pub fn probe_location(state: State, caller: http.SignedIn<Text>) -> Text {
  if state.keys.get(caller.id)?.holder is some(:probe(probe)) { return probe.location }
  fail error.forbidden("Only a probe can report checks.")
}

// Who is reading about products.
pub type Viewer = operator | key_holder(Holder)

pub fn viewer(state: State, caller: http.SignedIn<Text>) -> Viewer {
  if caller.role == operator_role { return :operator }
  key = state.keys.get(caller.id) else fail error.new(401, code: "key_revoked")
  :key_holder(key.holder)
}

pub fn Viewer.may_see(self, product_name: Str) -> Bool {
  match self {
    :operator => true
    :key_holder(:customer(customer)) => customer.products.any(name => name == product_name)
    :key_holder(:probe(_)) => false
  }
}

// Another customer's product gets 404, as if it didn't exist.
pub fn product(state: State, caller: http.SignedIn<Text>, name: Str) -> Product {
  claim succeeds == (is_granted(state, caller, name) and state.catalog.has(name))
  claim if succeeds { state.catalog.has_product(name, result) }

  if not viewer(state, caller).may_see(name) { fail error.not_found() }
  error.found(state.catalog.product(name))
}

// Only claims use the rest of this file.

spec fn is_granted(state: State, caller: http.SignedIn<Text>, product_name: Str) -> Bool {
  caller.role == operator_role
    or (state.keys.row(caller.id)?.holder is some(:customer(customer))
      and any name in customer.products { name == product_name })
}
