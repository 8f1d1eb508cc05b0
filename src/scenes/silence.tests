// Components that go silent while others are in maintenance.
import server/scenarios { Reply, TestClient }
import ../helpers/scene {
  add_component, describe_product, go_to, operator, plan_maintenance, probe, report, stamp,
  with_server,
}

with scenarios

const april = 1_806_537_600  // 2027-04-01T00:00:00Z

// The shop needs api and db, which both pass as April begins. A check of api is fresh for a minute,
// and db is in maintenance from 50 to 600 seconds in. Returns the probe.
fn open_shop(allowance: Str? = none) -> TestClient {
  go_to(april)
  _ = add_component("api", fresh_seconds: 60)
  _ = add_component("db", fresh_seconds: 3600)
  _ = describe_product("shop", ["api", "db"], `"all"`, allowance: allowance)
  _ = plan_maintenance(["db"], april + 50, april + 600)
  paris = probe("paris")
  for name in ["api", "db"] { _ = report(paris, name, true) }
  paris
}

fn report_at(offset: Int, client: TestClient, component: Str, passed: Bool) {
  go_to(april + offset)
  expect report(client, component, passed).int_at("accepted") == 1
}

fn read_at(offset: Int, page: Str) -> Reply {
  go_to(april + offset)
  operator().get("/products/shop/{page}")
}

test "a failed component that goes silent isn't excused by another's maintenance" {
  with_server(() => {
    report_at(100, open_shop(), "api", false)
    current = read_at(300, "status")
    expect current.text_at("status") == "unknown"
    expect current.text_at("outage_began_at") == stamp(april + 100)

    figures = read_at(600, "availability")
    expect figures.json_at("seconds") == `{"up":50,"down":60,"maintenance":50,"unknown":440}`
    expect figures.json_at("availability_percent") == "9.0909"
    expect figures.json_at("budget")
      == `{"total_seconds":2591,"spent_seconds":500,"remaining_seconds":2091}`

    incidents = read_at(600, "incidents")
    expect incidents.int_at("items.size") == 1 and incidents.json_at("items.0.ended_at") == "null"
    expect incidents.text_at("items.0.began_at") == stamp(april + 100)
    expect incidents.json_at("items.0.seconds")
      == `{"up":0,"down":60,"maintenance":0,"unknown":440}`
  })
}

test "maintenance counts again once the failed component is seen up" {
  with_server(() => {
    paris = open_shop()
    report_at(100, paris, "api", false)
    report_at(400, paris, "api", true)
    expect read_at(600, "availability").json_at("seconds")
      == `{"up":50,"down":60,"maintenance":250,"unknown":240}`
    expect read_at(600, "incidents").text_at("items.0.ended_at") == stamp(april + 400)
  })
}

test "a component that goes silent after it was up doesn't stop maintenance from counting" {
  with_server(() => {
    _ = open_shop()
    expect read_at(600, "availability").json_at("seconds")
      == `{"up":50,"down":0,"maintenance":550,"unknown":0}`
    expect read_at(600, "incidents").json_at("items") == "[]"
  })
}

test "a silent failure is unknown even while the component in maintenance is down" {
  with_server(() => {
    paris = open_shop()
    report_at(60, paris, "db", false)
    report_at(100, paris, "api", false)
    expect read_at(600, "availability").json_at("seconds")
      == `{"up":50,"down":60,"maintenance":50,"unknown":440}`

    incidents = read_at(600, "incidents")
    expect incidents.text_at("items.0.began_at") == stamp(april + 60)
    expect incidents.json_at("items.0.seconds")
      == `{"up":0,"down":60,"maintenance":40,"unknown":440}`
  })
}

test "a silent failure spends no allowance, and once that's gone it's counted by the probes" {
  with_server(() => {
    (allowance, expected, remaining) = each(
      ("51", `{"up":50,"down":60,"maintenance":50,"unknown":440}`, 1),
      ("30", `{"up":50,"down":520,"maintenance":30,"unknown":0}`, 0),
    )

    paris = open_shop(allowance)
    report_at(60, paris, "db", false)
    report_at(100, paris, "api", false)
    figures = read_at(600, "availability")
    expect figures.json_at("seconds") == expected
    expect figures.int_at("allowance.remaining_seconds") == remaining
  })
}

test "a silent failure and a reported one add up, though the product has no outage" {
  with_server(() => {
    go_to(april)
    paris = probe("paris")
    for name in ["a", "b", "c", "d"] {
      _ = add_component(name, fresh_seconds: if name == "d" { 60 } else { 3600 })
      _ = report(paris, name, true)
    }

    _ = describe_product("shop", ["a", "b", "c", "d"], `{"at_least":3}`)
    _ = plan_maintenance(["a", "b"], april + 50, april + 600)
    report_at(100, paris, "d", false)
    report_at(300, paris, "c", false)
    expect read_at(600, "availability").json_at("seconds")
      == `{"up":50,"down":0,"maintenance":250,"unknown":300}`
    expect read_at(600, "incidents").json_at("items") == "[]"
  })
}
