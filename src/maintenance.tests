import tasks
import server/scenarios { move_clock, wait }
import ./scene { add_component, now, operator, plan_maintenance, probe, report, stamp, with_server }

with scenarios

test "the server dates an announcement, and it can't reach into the past" {
  with_server(() => {
    _ = add_component("api")
    at = now()
    expect plan_maintenance(["api"], at - 1, at + 60).text_at("field") == "starts_at"
    expect plan_maintenance(["api"], at + 60, at + 60).text_at("field") == "ends_at"
    expect plan_maintenance(["typo"], at + 60, at + 90).text_at("field") == "components"

    body = json.object().put("components", ["api"]).put("ends_at", stamp(at + 60)).finish()
    backdated = body.replace("}", `,"announced_at":"2020-01-01T00:00:00Z"}`)
    expect operator().post("/maintenance", backdated).status() == 400

    at_once = operator().post("/maintenance", body)
    expect at_once.text_at("announced_at") == stamp(at)
      and at_once.text_at("starts_at") == stamp(at)

    _ = plan_maintenance(["api"], at + 600, at + 900)
    listed = operator().get("/maintenance")
    expect listed.int_at("items.size") == 2
      and listed.text_at("items.1.id") == at_once.text_at("id")
  })
}

test "maintenance that has ended can't be canceled" {
  with_server(() => {
    _ = add_component("api")
    id = plan_maintenance(["api"], now() + 10, now() + 20).text_at("id")
    wait(20s)
    expect operator().post("/maintenance/{id}/cancel", "").text_at("error") == "already_over"
    expect operator().post("/maintenance/other/cancel", "").status() == 404
  })
}

test "when two operators cancel the same window, only one succeeds" {
  with_server(() => {
    _ = add_component("api")
    path = "/maintenance/{plan_maintenance(["api"], now() + 10, now() + 3600).text_at("id")}/cancel"
    statuses = simulate(only: [], () => tasks.map_index(2, _ => operator().post(path, "").status()))
    expect statuses.sorted() == [200, 409]
  })
}

test "setting the clock back doesn't get an announcement in ahead of a known outage" {
  with_server(() => {
    _ = add_component("api")
    _ = report(probe("paris"), "api", false)
    move_clock(-1h)
    expect plan_maintenance(["api"], now() + 60, now() + 9000).text_at("error") == "clock_behind"
    move_clock(1h)
    expect plan_maintenance(["api"], now() + 60, now() + 9000).status() == 201
  })
}
