// Why looking a product up says nothing about other customers' products.
part of access

type Outcome = found(Product) | refused(error.Error)

fn outcome_of(state: State, caller: http.SignedIn<Text>, name: Str) -> Outcome {
  :found(product(state, caller, name) catch refusal { return :refused(refusal) })
}

// Adding, revising or removing products that aren't the caller's makes no difference to what they
// get for any name, not even to a refusal.
pub proof fn hidden_products_change_nothing(
  before: State,
  after: State,
  caller: http.SignedIn<Text>,
  asked: Str,
) {
  require identical(after.keys, before.keys)
  require if is_granted(before, caller, asked) {
    after.catalog.has(asked) == before.catalog.has(asked) and every revision: Revision {
      after.catalog.has_revision(asked, revision) == before.catalog.has_revision(asked, revision)
    }
  }

  claim identical(outcome_of(before, caller, asked), outcome_of(after, caller, asked))

  if outcome_of(before, caller, asked) is :found(was)
      and outcome_of(after, caller, asked) is :found(found) {
    products.same_order(was, found, 0)
  }
}
