import ./helpers/edits { is_allowed, now }
import ./helpers/states { revision }

fn description() -> Description { revision(0, :all, ["api"]).description }

fn revised_at(times: List<Second>) -> FirstRevisions {
  FirstRevisions { revisions: times.map(since => FirstRevision.of(revision(since, :all, ["api"]))) }
}

// This is one of `State.rules`, but only this module can break it.
test "a product is never removed, and its past is never revised" {
  expect is_allowed(state => state.catalog.revisions.put(("shop", now), description()))
  expect not is_allowed(state => state.catalog.revisions.put(("shop", now - 1), description()))
  expect not is_allowed(state => state.catalog.revisions.remove(("shop", 5)))
  expect is_allowed(state => state.catalog.products.put("blog", revised_at([now])))
  expect not is_allowed(state => state.catalog.products.put("shop", revised_at([0, now - 1])))
  expect not is_allowed(state => state.catalog.products.put("shop", revised_at([now])))
  expect not is_allowed(state => state.catalog.products.put("blog", revised_at([now - 1])))
  expect not is_allowed(state => state.catalog.products.remove("shop"))
}
