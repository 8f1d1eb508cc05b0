// The routes by which operators describe products, and customers see those descriptions.
import error
import json { Json }
import time
import server/http { Request, Response, SignedIn, Staff }
import server/verbs { Verbs }
import ./access
import ./components
import ./past
import ./paging { Page, WantedPage }
import ./seconds { timestamp, Second }
import ./state { database, Definition, Name, Names, Needs, Product, Revision, Target }

pub fn add_routes(edit router: http.Router<Text>) {
  router.write("PUT /products/:name", describe)
  router.read("GET /products", list)
  router.read("GET /products/:name", show)
}

data ProductView is Json {
  name: Text,
  components: Names,
  needs: Needs,
  target_percent: Target,
  revised_at: time.Timestamp,
}

fn view(name: Str, product: Product) -> ProductView {
  latest = product.latest()
  ProductView {
    name,
    components: latest.definition.components,
    needs: latest.definition.needs,
    target_percent: latest.target,
    revised_at: timestamp(latest.since),
  }
}

data Description is Json { components: Names, needs: Needs, target_percent: Target }

// Adds a product, or revises it from this second on.
fn describe(operator: Staff<Text>, request: Request, name: Name, new: Description) -> Response {
  if new.needs is :at_least(count) and count > new.components.size {
    fail error.with_field(error.bad_request("is more than there are components"), "needs")
  }

  database.write(request, operator, (state, tx) => {
    components.check_exist(state, new.components)
    state.check_clock(tx.now.seconds())
    definition = Definition { components: new.components, needs: new.needs }
    revision = Revision { since: tx.now.seconds(), definition, target: new.target_percent }
    existing = state.products.get(name)
    product = if existing is some(found) {
      revised(found, revision)
    } else {
      Product { revisions: [revision] }
    }

    state.products.put(name, product)
    http.json_of(if existing is none { 201 } else { 200 }, view(name, product))
  })
}

fn revised(product: Product, revision: Revision) -> Product {
  claim if succeeds and product.created() < revision.since {
    past.keeps_product(product, result, revision.since)
  }

  latest = product.latest()
  if latest.definition == revision.definition and latest.target == revision.target {
    return product
  }

  if latest.since > revision.since {
    fail error.conflict("The server's clock is behind the last revision.", code: "clock_behind")
  }

  // One from earlier in this second hasn't counted yet, and is replaced.
  Product { revisions: product.revisions_before(revision.since) + [revision] }
}

fn list(caller: SignedIn<Text>, request: Request, wanted: WantedPage) -> Page<ProductView> {
  database.read(request, state => {
    viewer = access.viewer(state, caller)
    page = state.products.all().page(wanted.from, wanted.limit, (name, product) => {
      if viewer.may_see(name) { some(view(name, product)) } else { none }
    })

    Page { items: page.items, next: page.next }
  })
}

fn show(caller: SignedIn<Text>, request: Request, name: Str) -> ProductView {
  database.read(request, state => view(name, access.product(state, caller, name)))
}
