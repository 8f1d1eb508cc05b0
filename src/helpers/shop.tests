// Helpers for the scenes in which products such as shop need one component, api.
import json
import server/scenarios { Reply, TestClient }
import ./scene { add_component, describe_product, go_to, operator, probe, report, stamp }

pub const april = 1_806_537_600  // 2027-04-01T00:00:00Z
pub const may = april + 30 * 86_400

// Adds api, which passes at this second. Returns the probe.
pub fn open_api(at: Int = april, fresh_seconds: Int = 3600) -> TestClient {
  go_to(at)
  _ = add_component("api", fresh_seconds: fresh_seconds)
  paris = probe("paris")
  _ = report(paris, "api", true)
  paris
}

// Adds api and shop at this second, with no check yet.
pub fn add_shop(at: Int, fresh_seconds: Int, target: Str = "99.9") {
  go_to(at)
  _ = add_component("api", fresh_seconds: fresh_seconds)
  expect describe_product("shop", ["api"], `"all"`, target).status() == 201
}

// Describes a product that needs api alone.
pub fn set_terms(product: Str, notice: Str? = none, allowance: Str? = none) {
  expect describe_product(product, ["api"], `"all"`, "99.9", notice, allowance).status() is 200
    | 201
}

// Adds api, which passes as April begins, and shop. Returns the probe.
pub fn open_shop(notice: Str? = none, allowance: Str? = none) -> TestClient {
  paris = open_api()
  set_terms("shop", notice, allowance)
  paris
}

pub fn report_at(second: Int, client: TestClient, passed: Bool, component: Str = "api") {
  go_to(second)
  expect report(client, component, passed).int_at("accepted") == 1
}

pub fn figures(product: Str, month: Str = "") -> Reply {
  operator().get("/products/{product}/availability?month={month}")
}

pub fn counts(up: Int = 0, down: Int = 0, maintenance: Int = 0, unknown: Int = 0) -> Text {
  seen = json.object().put("up", up).put("down", down)
  seen.put("maintenance", maintenance).put("unknown", unknown).finish()
}

pub fn status_at(second: Int) -> Text {
  go_to(second)
  operator().get("/products/shop/status").text_at("status")
}

// A product's counts for the month, as of this second.
pub fn counts_at(second: Int, product: Str = "shop") -> Text {
  go_to(second)
  figures(product).json_at("seconds")
}

// Expects a product or a component to have just one incident this month.
pub fn expect_incident(path: Str, began: Int, ended: Int?, seconds: Text) {
  listed = operator().get("{path}/incidents")
  expect listed.int_at("items.size") == 1
  expect listed.text_at("items.0.began_at") == stamp(began)
  expect listed.json_at("items.0.ended_at") == json.encode(ended.map(second => stamp(second)))
  expect listed.json_at("items.0.seconds") == seconds
}
