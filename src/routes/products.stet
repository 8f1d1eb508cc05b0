// The routes by which operators describe products, and customers see those descriptions.
import error
import json { Json }
import time
import server/http { Request, Response, SignedIn, Staff }
import server/verbs { Verbs }
import ../access
import ../names { Name, Names }
import ../products { Definition, Description, Needs, Product, Revision, Target, TermSeconds, Terms }
import ../proofs/past
import ../seconds { second_of, timestamp, Second }
import ../state { database, State }
import ./components
import ./paging { Page, PageSize, WantedPage }
import ./refusals { bad_field }

pub fn add_routes(edit router: http.Router<Text>) {
  router.write("PUT /products/:name", describe)
  router.read("GET /products", list)
  router.read("GET /products/:name", show)
  router.read("GET /products/:name/revisions", list_revisions)
}

data ProductView {
  name: Text,
  components: Names,
  needs: Needs,
  target_percent: Target,
  notice_seconds: Int,
  allowance_seconds: Int?,
  revised_at: time.Timestamp,
}

ProductView is Json { writes_null = true }

fn view(name: Str, revision: Revision) -> ProductView {
  Description { definition, target, terms } = revision.description
  ProductView {
    name,
    components: definition.components,
    needs: definition.needs,
    target_percent: target,
    notice_seconds: terms.notice,
    allowance_seconds: terms.allowance,
    revised_at: timestamp(revision.since),
  }
}

data NewDescription is Json {
  components: Names,
  needs: Needs,
  target_percent: Target,
  notice_seconds: TermSeconds?,
  allowance_seconds: TermSeconds?,
}

// Adds a product, or revises it from this second on.
fn describe(operator: Staff<Text>, request: Request, name: Name, new: NewDescription) -> Response {
  if new.needs is :at_least(count) and count > new.components.size {
    fail bad_field("needs", "is more than there are components")
  }

  database.write(request, operator, (state, tx) => {
    components.check_exist(state, new.components)
    state.check_clock(tx.now.seconds())
    definition = Frozen.of(Definition { components: new.components, needs: new.needs })
    terms = Terms { notice: new.notice_seconds else 0, allowance: new.allowance_seconds }
    description = Description { definition, target: new.target_percent, terms }
    status: u16 = if state.catalog.has(name) { 200 } else { 201 }
    http.json_of(status, view(name, save(edit state, name, description, tx.now.seconds())))
  })
}

// Returns the revision that's then the latest.
fn save(edit state: State, name: Str, description: Description, now: Second) -> Revision {
  claim past.is_kept(old state, state, now)
  claim if succeeds { result.description == description }
  claim if succeeds and (old state).catalog.has(name) { state.catalog.has_revision(name, result) }

  if state.catalog.latest(name) is some(latest) {
    if latest.description == description { return latest }
    if latest.since > now {
      fail error.conflict("The server's clock is behind the last revision.", code: "clock_behind")
    }
  }

  // One from earlier in this second hasn't counted yet, and is replaced.
  revision = Revision { since: now, description }
  state.catalog.add(name, revision)
  revision
}

fn list(caller: SignedIn<Text>, request: Request, wanted: WantedPage) -> Page<ProductView> {
  database.read(request, state => {
    viewer = access.viewer(state, caller)
    Page(state.catalog.page(wanted.from, wanted.limit, name => {
      if not viewer.may_see(name) { return none }
      state.catalog.latest(name).map(latest => view(name, latest))
    }))
  })
}

fn show(caller: SignedIn<Text>, request: Request, name: Str) -> ProductView {
  database.read(request, state => view(name, access.product(state, caller, name).latest()))
}

data WantedRevisions is http.Query { from: time.Timestamp?, limit: PageSize = 100 }

fn list_revisions(
  caller: SignedIn<Text>,
  request: Request,
  name: Str,
  wanted: WantedRevisions,
) -> Page<ProductView> {
  database.read(request, state => {
    product = access.product(state, caller, name)
    found = find_revisions(product, wanted.from.map(stamp => second_of(stamp)), wanted.limit)
    Page {
      items: found.revisions.map(revision => view(name, revision)),
      next: found.next.map(next => "{timestamp(next)}"),
    }
  })
}

// If there are more than were asked for, `next` is the `from` that finds the rest. It's a time and
// not a position, so that a new revision doesn't shift the pages.
data Found { revisions: List<Revision>, next: Second? }

// Finds up to `limit` revisions, going back from the second `from`, or else from the latest.
fn find_revisions(product: Product, from: Second?, limit: PageSize) -> Found {
  // They're the product's own, newest first.
  claim every revision in result.revisions { product.revisions.has(revision) }
  claim every i in 1..result.revisions.size {
    result.revisions[i - 1].since > result.revisions[i].since
  }

  // Following `next` reaches each revision once, and comes to an end.
  claim every revision in product.revisions {
    result.revisions.has(revision)
      == ((from is not some(first) or revision.since <= first)
        and (result.next is not some(next) or revision.since > next))
  }

  claim result.revisions.size <= limit
  claim if result.next is not none { result.revisions.size == limit }

  newest = from else product.latest().since
  end = product.revisions.partition_point(revision => revision.since <= newest)
  start = max(end - limit, 0)
  Found {
    revisions: product.revisions[start..end].reversed(),
    next: product.revisions.get(start - 1)?.since,
  }
}
