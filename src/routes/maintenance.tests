import tasks
import server/scenarios { move_clock, wait }
import ../helpers/scene {
  add_component, go_to, holder_of, issue_customer_key, now, operator, plan_maintenance, probe,
  report, stamp, with_server,
}
import ../helpers/shop { april, open_shop }

with scenarios

test "the server dates an announcement, and it can't reach into the past" {
  with_server(() => {
    _ = add_component("api")
    at = now()
    expect plan_maintenance(["api"], at - 1, at + 60).text_at("field") == "starts_at"
    expect plan_maintenance(["api"], at + 60, at + 60).text_at("field") == "ends_at"
    expect plan_maintenance(["typo"], at + 60, at + 90).text_at("field") == "components"

    body = json.object().put("components", ["api"]).put("ends_at", stamp(at + 60)).finish()
    backdated = body.replace("}", `,"announced_at":"2020-01-01T00:00:00Z"}`)
    expect operator().post("/maintenance", backdated).status() == 400

    at_once = operator().post("/maintenance", body)
    expect at_once.text_at("announced_at") == stamp(at)
      and at_once.text_at("starts_at") == stamp(at)

    _ = plan_maintenance(["api"], at + 600, at + 900)
    listed = operator().get("/maintenance")
    expect listed.int_at("items.size") == 2
      and listed.text_at("items.1.id") == at_once.text_at("id")
  })
}

test "maintenance that has ended can't be canceled" {
  with_server(() => {
    _ = add_component("api")
    id = plan_maintenance(["api"], now() + 10, now() + 20).text_at("id")
    wait(20s)
    expect operator().post("/maintenance/{id}/cancel", "").text_at("error") == "already_over"
    expect operator().post("/maintenance/other/cancel", "").status() == 404
  })
}

test "when two operators cancel the same window, only one succeeds" {
  with_server(() => {
    _ = add_component("api")
    path = "/maintenance/{plan_maintenance(["api"], now() + 10, now() + 3600).text_at("id")}/cancel"
    statuses = simulate(only: [], () => tasks.map_index(2, _ => operator().post(path, "").status()))
    expect statuses.sorted() == [200, 409]
  })
}

test "setting the clock back doesn't get an announcement in ahead of a known outage" {
  with_server(() => {
    _ = add_component("api")
    _ = report(probe("paris"), "api", false)
    move_clock(-1h)
    expect plan_maintenance(["api"], now() + 60, now() + 9000).text_at("error") == "clock_behind"
    move_clock(1h)
    expect plan_maintenance(["api"], now() + 60, now() + 9000).status() == 201
  })
}

test "a note may have 2,000 letters, and a customer sees all of it" {
  with_server(() => {
    _ = open_shop()
    _ = add_component("db", fresh_seconds: 3600)
    times = json.object().put("starts_at", stamp(april)).put("ends_at", stamp(april + 100))
    note = "x".repeat(2000)
    body = times.put("components", ["api", "db"]).put("note", note).finish()
    refused = operator().post("/maintenance", body.replace(note, note + "x"))
    expect refused.status() == 400 and refused.text_at("field") == "note"
    expect operator().post("/maintenance", body).status() == 201

    listed = holder_of(issue_customer_key("ann", ["shop"])).get("/products/shop/maintenance")
    expect listed.int_at("items.size") == 1 and listed.text_at("items.0.note") == note
    expect listed.json_at("items.0.components") == `["api"]`
  })
}

test "a customer's pages of windows pass over those that aren't theirs" {
  with_server(() => {
    _ = open_shop()
    _ = add_component("db", fresh_seconds: 3600)
    var ids = List<Text>()
    for turn, name in ["api", "db", "api", "db", "api"] {
      go_to(april + 1 + turn)
      ids.push(plan_maintenance([name], april + 100, april + 200).text_at("id"))
    }

    ann = holder_of(issue_customer_key("ann", ["shop"]))
    first = ann.get("/products/shop/maintenance?limit=2")
    expect first.int_at("items.size") == 2
    expect first.text_at("items.0.id") == ids[4] and first.text_at("items.1.id") == ids[2]
    second = ann.get("/products/shop/maintenance?limit=2&from={first.text_at("next")}")
    expect second.int_at("items.size") == 1 and second.text_at("items.0.id") == ids[0]
    expect second.json_at("next") == "null"
  })
}

test "an announcement that's sent again with its idempotency key keeps its first time" {
  with_server(() => {
    _ = open_shop()
    olga = operator().with_header("idempotency-key", "move-the-rack")
    body = json.object().put("components", ["api"]).put("ends_at", stamp(april + 100)).finish()
    first = olga.post("/maintenance", body)
    go_to(april + 10)
    again = olga.post("/maintenance", body)
    expect again.status() == 201 and again.body == first.body
    expect again.text_at("announced_at") == stamp(april)
    expect operator().get("/maintenance").int_at("items.size") == 1
  })
}
