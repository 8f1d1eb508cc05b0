import server/access_test { Customer }
import server/request_search
import server/scenarios { anonymous, wait }
import server/two_worlds
import ./helpers/scene {
  add_component, describe_product, holder_of, issue_customer_key, move_end, now, operator,
  plan_maintenance, probe, report, with_server,
}

with scenarios

// Gives a customer two products of their own, with an outage and some maintenance.
fn set_up_customer(name: Str) -> Customer {
  (api, shop, blog) = ("{name}-api", "{name}-shop", "{name}-blog")
  _ = add_component(api)
  for product in [shop, blog] { _ = describe_product(product, [api], `"all"`) }
  _ = plan_maintenance([api], now() + 600, now() + 900)

  // The access test copies the first POST /keys, and makes up its other forms. A made-up product is
  // refused, so the first has to be a customer's key, with two products.
  (own, spare) = (issue_customer_key(name, [shop, blog]), issue_customer_key(name, [shop]))
  paris = probe("paris")
  _ = report(paris, api, false)
  Customer {
    people: [holder_of(own)],
    staff: [operator(), paris],
    staff_only: ["/checks", "/components/*", "/keys/*", "/maintenance/*", "PUT /products/:name"],
    refused: [(paris, "/* except /checks /healthz /products"), (operator(), "/checks")],
    leavers: [
      (holder_of(spare), operator().new_request("DELETE", "/keys/{spare.text_at("id")}", "")),
    ],
  }
}

test "each route keeps customers apart" {
  set_time_limit(5m)
  access_test.run(with_server, set_up_customer)
}

test "no sequence of requests breaks a rule" (seed: request_search.Seed) {
  request_search.run(with_server, seed, set_up_customer)
}

test "only an operator and its own customers can read about a product" {
  with_server(() => {
    (ann, bo) = (set_up_customer("ann").people[0], set_up_customer("bo").people[0])
    for page in ["", "/status", "/availability", "/incidents", "/maintenance", "/revisions"] {
      path = "/products/ann-shop{page}"
      expect ann.get(path).status() == 200 and operator().get(path).status() == 200
      expect bo.get(path).status() == 404 and probe("oslo").get(path).status() == 404
      expect bo.get(path).body == bo.get("/products/nothing{page}").body
      expect bo.get(path).body == bo.get("/products/ann-shop").body
      expect anonymous().get(path).status() == 401
    }

    listed = bo.get("/products")
    expect listed.int_at("items.size") == 2
    expect listed.text_at("items.0.name") == "bo-blog"
      and listed.text_at("items.1.name") == "bo-shop"
    expect report(ann, "ann-api", true).status() == 403
    expect issue_customer_key("cy", ["typo"]).text_at("field") == "products"
  })
}

test "a customer sees maintenance on what their product is made of at the time" {
  with_server(() => {
    for name in ["old", "new", "other"] { _ = add_component(name) }
    _ = describe_product("shop", ["old"], `"all"`)
    at = now()
    _ = plan_maintenance(["old", "new", "other"], at + 10, at + 20)
    _ = plan_maintenance(["old", "new", "other"], at + 600, at + 900)
    _ = plan_maintenance(["other"], at + 10, at + 900)
    wait(1m)
    _ = describe_product("shop", ["new"], `"all"`)

    listed = holder_of(issue_customer_key("ann", ["shop"])).get("/products/shop/maintenance")
    expect listed.int_at("items.size") == 2
    expect listed.json_at("items.0.components") == `["new"]`
    expect listed.json_at("items.1.components") == `["old"]`
  })
}

test "a new customer doesn't see maintenance that was called off before their product existed" {
  with_server(() => {
    _ = add_component("db")
    id = plan_maintenance(["db"], now(), now() + 86_400).text_at("id")
    wait(1m)
    _ = operator().post("/maintenance/{id}/cancel", "")
    wait(1m)
    _ = describe_product("shop", ["db"], `"all"`)
    ann = holder_of(issue_customer_key("ann", ["shop"]))
    expect ann.get("/products/shop/maintenance").json_at("items") == "[]"
  })
}

test "a customer still sees their own maintenance once it's been called off" {
  with_server(() => {
    _ = add_component("db")
    _ = describe_product("shop", ["db"], `"all"`)
    id = plan_maintenance(["db"], now() + each(0, 600), now() + 900).text_at("id")
    wait(1m)
    _ = operator().post("/maintenance/{id}/cancel", "")
    wait(1m)
    _ = describe_product("shop", ["db"], `"all"`, target: "50")
    ann = holder_of(issue_customer_key("ann", ["shop"]))
    expect ann.get("/products/shop/maintenance").text_at("items.0.id") == id
  })
}

// What might happen to Ann's products, none of which is Bo's business.
type Secret =
  | new_product
  | revision
  | outage
  | new_window
  | moved_window
  | canceled_window
  | new_key

test "a customer's replies don't depend on another customer's products" {
  set_time_limit(5m)
  secret = each(Secret.all)
  two_worlds.run(with_server, worlds => {
    (bo, _) = (set_up_customer("bo").people[0], set_up_customer("ann"))
    (oslo, at) = (probe("oslo"), now())
    _ = add_component("ann-db")
    _ = describe_product("ann-blog", ["ann-db"], `"all"`)
    window = plan_maintenance(["ann-api"], at + 60, at + 90).text_at("id")

    _ = worlds.secretly(owner: operator(), outsiders: [bo, oslo, anonymous()], () => match secret {
      // It comes between Bo's products in a list, and shares his component.
      :new_product => describe_product("bo-new", ["ann-api", "bo-api"], `"any"`)
      :revision => describe_product("ann-shop", ["bo-api"], `"all"`, target: "50")
      :outage => report(probe("lima"), "ann-db", false)
      :new_window => plan_maintenance(["ann-api"], at + 60, at + 90)
      :moved_window => move_end(operator(), window, at + 100)
      :canceled_window => operator().post("/maintenance/{window}/cancel", "")
      :new_key => issue_customer_key("cy", ["bo-shop"])
    })

    // The id of Bo's next window, or a page's cursor, could count what came before it.
    _ = plan_maintenance(["bo-api"], at + 70, at + 80)
    wait(2m)
    worlds.also_get(["/products?limit=1", "/products/bo-shop/maintenance?limit=1"])
  })
}

test "a customer can't tell what else a shared window covers" {
  set_time_limit(5m)
  two_worlds.run(with_server, worlds => {
    (bo, _, at) = (set_up_customer("bo").people[0], set_up_customer("ann"), now())
    _ = worlds.secretly_either(
      owner: operator(),
      outsiders: [bo],
      () => plan_maintenance(["ann-api", "bo-api"], at + 60, at + 90),
      () => plan_maintenance(["bo-api"], at + 60, at + 90),
    )

    wait(2m)
  })
}
