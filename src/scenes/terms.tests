// How a product's notice and allowance limit the maintenance that counts for it.
import json
import server/scenarios
import ../helpers/old_data
import ../helpers/scene {
  add_component, describe_product, go_to, operator, plan_maintenance, probe, report,
  with_saved_state, with_server,
}
import ../helpers/shop {
  april, counts, figures, may, open_api, open_shop, report_at, set_terms, status_at,
}

with scenarios

// Whether each of a product's windows is short of notice, oldest first.
fn short_notices(product: Str) -> List<Bool> {
  listed = operator().get("/products/{product}/maintenance")
  List
    .filled_by(listed.int_at("items.size"), index => {
      json.decode<Bool>(listed.json_at("items.{index}.is_short_notice"))
    })
    .reversed()
}

test "a window can give enough notice for one product, and too little for another" {
  with_server(() => {
    paris = open_shop(notice: "100")
    set_terms("strict", notice: "101")
    _ = plan_maintenance(["api"], april + 100, april + 200)
    report_at(april + 120, paris, false)
    expect operator().get("/products/shop/status").text_at("status") == "maintenance"
    expect operator().get("/products/strict/status").text_at("status") == "down"
    report_at(april + 200, paris, true)

    go_to(april + 600)
    expect figures("shop").json_at("seconds") == counts(up: 500, maintenance: 100)
    expect figures("shop").int_at("notice_seconds") == 100
    expect figures("shop").json_at("allowance") == "null"
    expect figures("strict").json_at("seconds") == counts(up: 520, down: 80)
    expect figures("strict").json_at("availability_percent") == "86.6666"
    expect short_notices("shop") == [false] and short_notices("strict") == [true]
    expect not operator().get("/maintenance").contains("is_short_notice")
    expect operator().get("/products/strict/incidents").json_at("items.0.seconds")
      == counts(down: 80)
    expect operator().get("/components/api/incidents").json_at("items.0.seconds")
      == counts(maintenance: 80)
  })
}

test "the notice has to pass before the outage begins" {
  with_server(() => {
    go_to(april)
    _ = add_component("api", quorum: 2, fresh_seconds: 3600)
    probes = ["lima", "oslo", "paris"].map(place => probe(place))
    for client in probes { _ = report(client, "api", true) }
    set_terms("shop", notice: "100")
    report_at(april + 50, probes[0], false)
    go_to(april + 55)
    _ = plan_maintenance(["api"], april + 155, april + 600)

    (agreed, expected) = each(
      (60, counts(up: 60, down: 540)),
      (154, counts(up: 154, down: 446)),
      (155, counts(up: 155, maintenance: 445)),
    )
    report_at(april + agreed, probes[1], false)
    go_to(april + 600)
    expect figures("shop").json_at("seconds") == expected
    expect short_notices("shop") == [false]
  })
}

test "overlapping windows are each judged by their own notice" {
  with_server(() => {
    paris = open_shop(notice: "100")
    _ = plan_maintenance(["api"], april + 10, april + 500)
    go_to(april + 50)
    _ = plan_maintenance(["api"], april + 200, april + 300)
    report_at(april + 250, paris, false)
    report_at(april + 350, paris, true)
    go_to(april + 600)
    expect figures("shop").json_at("seconds") == counts(up: 450, down: 50, maintenance: 100)
    expect short_notices("shop") == [true, false]
  })
}

test "short notice goes by the terms of the month in which a window starts" {
  with_server(() => {
    _ = open_api(at: april - 100)
    _ = plan_maintenance(["api"], april - 50, april + 900)  // It starts before the product exists.
    go_to(april + 100)
    set_terms("shop", notice: "51")
    _ = plan_maintenance(["api"], april + 300, april + 900)
    go_to(april + 200)
    _ = plan_maintenance(["api"], may, may + 60)
    go_to(april + 201)
    last_second = 253_402_300_799  // of the year 9999
    _ = plan_maintenance(["api"], last_second - 1, last_second)
    expect short_notices("shop") == [true, false, false, false]

    set_terms("shop", notice: "2678400")
    expect short_notices("shop") == [true, false, true, false]
    go_to(may + 1)
    set_terms("shop")
    expect short_notices("shop") == [true, false, true, false]
  })
}

test "maintenance stops counting when the allowance runs out, even if the terms are dropped" {
  with_server(() => {
    paris = open_shop(allowance: "120")
    set_terms("free")
    set_terms("strict", allowance: "0")
    _ = plan_maintenance(["api"], april + 100, april + 400)
    for (offset, passed) in [(150, false), (180, true), (200, false)] {
      report_at(april + offset, paris, passed)
    }

    drops_terms = each(false, true)
    if drops_terms {
      go_to(april + 210)
      set_terms("shop")
      shown = operator().get("/products/shop")
      expect shown.int_at("notice_seconds") == 0 and shown.json_at("allowance_seconds") == "null"
      revisions = operator().get("/products/shop/revisions")
      expect revisions.int_at("items.size") == 2
      expect revisions.int_at("items.1.allowance_seconds") == 120
    }

    expect status_at(april + 219) == "maintenance" and status_at(april + 220) == "down"
    report_at(april + 300, paris, true)

    go_to(april + 600)
    shop = figures("shop")
    expect shop.json_at("seconds") == counts(up: 400, down: 80, maintenance: 120)
    expect shop.json_at("availability_percent") == "83.3333"
    expect shop.json_at("allowance")
      == `{"total_seconds":120,"spent_seconds":120,"remaining_seconds":0}`
    expect shop.json_at("budget")
      == `{"total_seconds":2591,"spent_seconds":80,"remaining_seconds":2511}`
    expect figures("free").json_at("seconds") == counts(up: 300, maintenance: 300)
    expect figures("strict").json_at("seconds") == counts(up: 470, down: 130)

    path = "/products/shop/incidents"
    both = operator().get(path)
    expect both.json_at("items.0.seconds") == counts(maintenance: 30)
    expect both.json_at("items.1.seconds") == counts(down: 80, maintenance: 20)
    next = operator().get("{path}?limit=1").text_at("next")
    expect operator().get("{path}?limit=1&from={next}").json_at("items.0")
      == both.json_at("items.1")
  })
}

test "a window that runs into the next month is judged there by that month's terms" {
  with_server(() => {
    (notice, in_may, remaining) = each(
      ("0", counts(up: 400, down: 150, maintenance: 50), 0),
      ("301", counts(up: 400, down: 200), 50),
    )

    paris = open_api(at: may - 600)
    set_terms("shop", allowance: "120")
    _ = plan_maintenance(["api"], may - 300, may + 300)
    report_at(may - 250, paris, false)
    go_to(may - 100)
    set_terms("shop", notice, allowance: "50")
    expect status_at(may - 1) == "down"
    expect status_at(may) == if notice == "0" { "maintenance" } else { "down" }
    report_at(may + 200, paris, true)

    go_to(may + 600)
    expect figures("shop", "2027-04").json_at("seconds")
      == counts(up: 300, down: 180, maintenance: 120)
    expect figures("shop", "2027-05").json_at("seconds") == in_may
    expect figures("shop", "2027-05").int_at("allowance.remaining_seconds") == remaining
    expect short_notices("shop") == [false]
  })
}

test "a month begins with the terms of its first second, as it does with the target" {
  with_server(() => {
    _ = open_shop(allowance: "10")
    for (offset, value) in [(0, "20"), (1, "30")] {
      go_to(may + offset)
      _ = describe_product("shop", ["api"], `"all"`, target: value, allowance: value)
    }

    expect figures("shop").json_at("target_percent") == "20.0000"
    expect figures("shop").int_at("allowance.total_seconds") == 20
  })
}

test "a late check moves the moment when the allowance ran out" {
  with_server(() => {
    paris = open_shop(notice: "50", allowance: "120")
    _ = plan_maintenance(["api"], april + 100, april + 400)
    expect status_at(april + 250) == "up"

    // This outage began too soon after the announcement, so the window only counts once it's over.
    _ = report(paris, "api", false, at: april + 49)
    _ = report(paris, "api", true, at: april + 160)
    expect status_at(april + 279) == "maintenance" and status_at(april + 280) == "up"
    expect figures("shop").json_at("seconds") == counts(up: 49, down: 111, maintenance: 120)
  })
}

// These figures are the ones that the version which saved it gave.
test "a product that was saved before there were terms has none, and keeps its figures" {
  with_saved_state(old_data.before_terms, () => {
    go_to(1_799_251_567)  // 2027-01-06T16:06:07Z
    shown = operator().get("/products/shop")
    expect shown.int_at("notice_seconds") == 0 and shown.json_at("allowance_seconds") == "null"

    shop = figures("shop")
    expect shop.json_at("seconds") == counts(up: 3, down: 4, maintenance: 5)
    expect shop.json_at("availability_percent") == "42.8571"
    expect shop.int_at("budget.remaining_seconds") == 2184
    expect shop.int_at("notice_seconds") == 0 and shop.json_at("allowance") == "null"
  })
}
