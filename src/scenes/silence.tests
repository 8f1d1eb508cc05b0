// Components that go silent while others are in maintenance.
import server/scenarios { Reply, TestClient }
import ../helpers/scene {
  add_component, describe_product, go_to, operator, plan_maintenance, probe, report, stamp,
  with_server,
}
import ../helpers/shop { april, counts, counts_at, open_api, report_at }

with scenarios

// The shop needs api and db, which both pass as April begins. A check of api is fresh for a minute,
// and db is in maintenance from 50 to 600 seconds in. Returns the probe.
fn open_with_work_on_db(allowance: Str? = none) -> TestClient {
  paris = open_api(fresh_seconds: 60)
  _ = add_component("db", fresh_seconds: 3600)
  _ = describe_product("shop", ["api", "db"], `"all"`, allowance: allowance)
  _ = plan_maintenance(["db"], april + 50, april + 600)
  report_at(april, paris, true, "db")
  paris
}

fn read_at(second: Int, page: Str) -> Reply {
  go_to(second)
  operator().get("/products/shop/{page}")
}

test "a failed component that goes silent isn't excused by another's maintenance" {
  with_server(() => {
    report_at(april + 100, open_with_work_on_db(), false)
    current = read_at(april + 300, "status")
    expect current.text_at("status") == "unknown"
    expect current.text_at("outage_began_at") == stamp(april + 100)

    shown = read_at(april + 600, "availability")
    expect shown.json_at("seconds") == counts(up: 50, down: 60, maintenance: 50, unknown: 440)
    expect shown.json_at("availability_percent") == "9.0909"
    expect shown.json_at("budget")
      == `{"total_seconds":2591,"spent_seconds":500,"remaining_seconds":2091}`

    incidents = read_at(april + 600, "incidents")
    expect incidents.int_at("items.size") == 1 and incidents.json_at("items.0.ended_at") == "null"
    expect incidents.text_at("items.0.began_at") == stamp(april + 100)
    expect incidents.json_at("items.0.seconds") == counts(down: 60, unknown: 440)
  })
}

test "maintenance counts again once the failed component is seen up" {
  with_server(() => {
    paris = open_with_work_on_db()
    report_at(april + 100, paris, false)
    report_at(april + 400, paris, true)
    expect counts_at(april + 600) == counts(up: 50, down: 60, maintenance: 250, unknown: 240)
    expect read_at(april + 600, "incidents").text_at("items.0.ended_at") == stamp(april + 400)
  })
}

test "a component that goes silent after it was up doesn't stop maintenance from counting" {
  with_server(() => {
    _ = open_with_work_on_db()
    expect counts_at(april + 600) == counts(up: 50, maintenance: 550)
    expect read_at(april + 600, "incidents").json_at("items") == "[]"
  })
}

test "a silent failure is unknown even while the component in maintenance is down" {
  with_server(() => {
    paris = open_with_work_on_db()
    report_at(april + 60, paris, false, "db")
    report_at(april + 100, paris, false)
    expect counts_at(april + 600) == counts(up: 50, down: 60, maintenance: 50, unknown: 440)

    incidents = read_at(april + 600, "incidents")
    expect incidents.text_at("items.0.began_at") == stamp(april + 60)
    expect incidents.json_at("items.0.seconds") == counts(down: 60, maintenance: 40, unknown: 440)
  })
}

test "a silent failure spends no allowance, and once that's gone it's counted by the probes" {
  with_server(() => {
    (allowance, expected, remaining) = each(
      ("51", counts(up: 50, down: 60, maintenance: 50, unknown: 440), 1),
      ("30", counts(up: 50, down: 520, maintenance: 30), 0),
    )

    paris = open_with_work_on_db(allowance)
    report_at(april + 60, paris, false, "db")
    report_at(april + 100, paris, false)
    shown = read_at(april + 600, "availability")
    expect shown.json_at("seconds") == expected
    expect shown.int_at("allowance.remaining_seconds") == remaining
  })
}

test "a silent failure and a reported one add up, though the product has no outage" {
  with_server(() => {
    go_to(april)
    paris = probe("paris")
    for name in ["a", "b", "c", "d"] {
      _ = add_component(name, fresh_seconds: if name == "d" { 60 } else { 3600 })
      _ = report(paris, name, true)
    }

    _ = describe_product("shop", ["a", "b", "c", "d"], `{"at_least":3}`)
    _ = plan_maintenance(["a", "b"], april + 50, april + 600)
    report_at(april + 100, paris, false, "d")
    report_at(april + 300, paris, false, "c")
    expect counts_at(april + 600) == counts(up: 50, maintenance: 250, unknown: 300)
    expect read_at(april + 600, "incidents").json_at("items") == "[]"
  })
}
