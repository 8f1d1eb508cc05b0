// Who is calling, and what they may do. Operators' tokens come from a setting, and everyone else
// has a key that an operator issued.
import codec
import error
import server/auth
import server/config
import server/http
import ./keys { Holder }
import ./products { Description, Product, Revision }
import ./seconds { Second }
import ./state { database, State }

// A route that takes an `http.Staff` is for operators only.
pub const operator_role = 1
const key_holder_role = 0

pub fn sign_in(operators: config.Tokens, request: http.SignInRequest) -> auth.SignIn<Text> {
  if auth.verify_token(request.bearer(), operators) is some(proof) {
    return auth.by_proof(proof, operator_role)
  }

  auth.by_hash(request.bearer(), hash => {
    (id, _) = database.state().keys.find(it => it.hash, codec.hex(hash)) else return :unknown
    :found(id, key_holder_role)
  })
}

// The key says where a probe is, so one probe can't speak for two locations.
pub fn probe_location(state: State, caller: http.SignedIn<Text>) -> Text {
  if state.keys.get(caller.id)?.holder is some(:probe(probe)) { return probe.location }
  fail error.forbidden("Only a probe can report checks.")
}

// Who is reading about products.
pub type Viewer = operator | key_holder(Holder)

pub fn viewer(state: State, caller: http.SignedIn<Text>) -> Viewer {
  if caller.role == operator_role { return :operator }
  key = state.keys.get(caller.id) else fail error.new(401, code: "key_revoked")
  :key_holder(key.holder)
}

pub fn Viewer.may_see(self, product_name: Str) -> Bool {
  match self {
    :operator => true
    :key_holder(:customer(customer)) => customer.products.any(name => name == product_name)
    :key_holder(:probe(_)) => false
  }
}

spec fn is_granted(state: State, caller: http.SignedIn<Text>, product_name: Str) -> Bool {
  caller.role == operator_role
    or (state.keys.row(caller.id)?.holder is some(:customer(customer))
      and any name in customer.products { name == product_name })
}

// Another customer's product gets 404, as if it didn't exist.
pub fn product(state: State, caller: http.SignedIn<Text>, name: Str) -> Product {
  claim succeeds == (is_granted(state, caller, name) and state.products.row(name) is not none)
  claim if succeeds { state.has_product(name, result) }

  if not viewer(state, caller).may_see(name) { fail error.not_found() }
  error.found(state.product(name))
}

type Outcome = found(Product) | refused(error.Error)

fn outcome_of(state: State, caller: http.SignedIn<Text>, name: Str) -> Outcome {
  :found(product(state, caller, name) catch refusal { return :refused(refusal) })
}

// Adding, revising or removing a product that isn't the caller's makes no difference to what they
// get for any name, not even to a refusal. Nothing calls this: it's here to be proved.
pub fn hidden_product_changes_nothing(
  edit state: State,
  caller: http.SignedIn<Text>,
  asked: Str,
  hidden: Str,
  other: Product?,
  since: Second,
  description: Description?,
) -> ProofOnly<Bool> fails nothing {
  claim if not is_granted(old state, caller, hidden) { result }

  before = outcome_of(state, caller, asked)
  if other is some(changed) {
    state.products.put(hidden, changed)
  } else {
    state.products.remove(hidden)
  }

  if description is some(changed) {
    state.revisions.put((hidden, since), changed)
  } else {
    state.revisions.remove((hidden, since))
  }

  after = outcome_of(state, caller, asked)
  if asked != hidden and before is :found(was) and after is :found(found) {
    prove every revision: Revision {
      state.has_revision(asked, revision) == (old state).has_revision(asked, revision)
    }

    proof same_order(was, found, 0)
  }

  proof_only(identical(before, after))
}

// Products that have the same revisions have them in the same order.
proof fn same_order(one: Product, other: Product, done: Int) {
  require every revision: Revision { one.revisions.has(revision) == other.revisions.has(revision) }
  require 0 <= done <= min(one.revisions.size, other.revisions.size)
  require every i in 0..done { one.revisions[i] == other.revisions[i] }
  decreases one.revisions.size - done
  claim one == other

  if done < one.revisions.size { prove other.revisions.has(one.revisions[done]) }
  if done < other.revisions.size { prove one.revisions.has(other.revisions[done]) }
  if done < one.revisions.size { same_order(one, other, done + 1) }
}
