// How a product's notice and allowance limit the maintenance that counts for it.
import json
import server/scenarios { Reply, TestClient }
import ./scene {
  add_component, describe_product, go_to, operator, plan_maintenance, probe, report, with_server,
}

with scenarios

const april = 1_806_537_600  // 2027-04-01T00:00:00Z
const may = april + 30 * 86_400

// Adds api, which passes at this second. Returns the probe.
fn open_api(at: Int = april) -> TestClient {
  go_to(at)
  _ = add_component("api", fresh_seconds: 3600)
  paris = probe("paris")
  _ = report(paris, "api", true)
  paris
}

// Describes a product that needs api alone.
fn set_terms(product: Str, notice: Str? = none, allowance: Str? = none) {
  expect describe_product(product, ["api"], `"all"`, "99.9", notice, allowance).status() is 200
    | 201
}

fn report_at(second: Int, client: TestClient, passed: Bool) {
  go_to(second)
  expect report(client, "api", passed).int_at("accepted") == 1
}

fn figures(product: Str, month: Str = "") -> Reply {
  operator().get("/products/{product}/availability?month={month}")
}

fn counts(up: Int = 0, down: Int = 0, maintenance: Int = 0, unknown: Int = 0) -> Text {
  seen = json.object().put("up", up).put("down", down)
  seen.put("maintenance", maintenance).put("unknown", unknown).finish()
}

// Whether each of a product's windows is short of notice, oldest first.
fn short_notices(product: Str) -> List<Bool> {
  listed = operator().get("/products/{product}/maintenance")
  List
    .filled_by(listed.int_at("items.size"), index => {
      json.decode<Bool>(listed.json_at("items.{index}.is_short_notice"))
    })
    .reversed()
}

test "a window can give enough notice for one product, and too little for another" {
  with_server(() => {
    paris = open_api()
    set_terms("shop", notice: "100")
    set_terms("strict", notice: "101")
    _ = plan_maintenance(["api"], april + 100, april + 200)
    report_at(april + 120, paris, false)
    expect operator().get("/products/shop/status").text_at("status") == "maintenance"
    expect operator().get("/products/strict/status").text_at("status") == "down"
    report_at(april + 200, paris, true)

    go_to(april + 600)
    expect figures("shop").json_at("seconds") == counts(up: 500, maintenance: 100)
    expect figures("shop").int_at("notice_seconds") == 100
    expect figures("strict").json_at("seconds") == counts(up: 520, down: 80)
    expect figures("strict").json_at("availability_percent") == "86.6666"
    expect short_notices("shop") == [false] and short_notices("strict") == [true]
    expect not operator().get("/maintenance").contains("is_short_notice")
    expect operator().get("/products/strict/incidents").json_at("items.0.seconds")
      == counts(down: 80)
    expect operator().get("/components/api/incidents").json_at("items.0.seconds")
      == counts(maintenance: 80)
  })
}

test "the notice has to pass before the outage begins" {
  with_server(() => {
    go_to(april)
    _ = add_component("api", quorum: 2, fresh_seconds: 3600)
    probes = ["lima", "oslo", "paris"].map(place => probe(place))
    for client in probes { _ = report(client, "api", true) }
    set_terms("shop", notice: "100")
    report_at(april + 50, probes[0], false)
    go_to(april + 55)
    _ = plan_maintenance(["api"], april + 155, april + 600)

    (agreed, expected) = each(
      (60, counts(up: 60, down: 540)),
      (154, counts(up: 154, down: 446)),
      (155, counts(up: 155, maintenance: 445)),
    )
    report_at(april + agreed, probes[1], false)
    go_to(april + 600)
    expect figures("shop").json_at("seconds") == expected
    expect short_notices("shop") == [false]
  })
}

test "overlapping windows are each judged by their own notice" {
  with_server(() => {
    paris = open_api()
    set_terms("shop", notice: "100")
    _ = plan_maintenance(["api"], april + 10, april + 500)
    go_to(april + 50)
    _ = plan_maintenance(["api"], april + 200, april + 300)
    report_at(april + 250, paris, false)
    report_at(april + 350, paris, true)
    go_to(april + 600)
    expect figures("shop").json_at("seconds") == counts(up: 450, down: 50, maintenance: 100)
    expect short_notices("shop") == [true, false]
  })
}

test "short notice goes by the terms of the month in which a window starts" {
  with_server(() => {
    _ = open_api(at: april - 100)
    _ = plan_maintenance(["api"], april - 50, april + 900)  // It starts before the product exists.
    go_to(april + 100)
    set_terms("shop", notice: "51")
    _ = plan_maintenance(["api"], april + 300, april + 900)
    go_to(april + 200)
    _ = plan_maintenance(["api"], may, may + 60)
    go_to(april + 201)
    last_second = 253_402_300_799  // of the year 9999
    _ = plan_maintenance(["api"], last_second - 1, last_second)
    expect short_notices("shop") == [true, false, false, false]

    set_terms("shop", notice: "2678400")
    expect short_notices("shop") == [true, false, true, false]
    go_to(may + 1)
    set_terms("shop")
    expect short_notices("shop") == [true, false, true, false]
  })
}
