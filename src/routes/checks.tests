import tasks
import server/scenarios { kill, start, wait }
import ../helpers/scene {
  add_component, check_of, go_to, holder_of, issue_probe_key, now, operator, probe, report,
  send_batch, stamp, with_server, Sent,
}
import ../helpers/shop {
  april, counts, counts_at, expect_incident, open_shop, report_at, status_at,
}

with scenarios

test "two locations declare an outage, and silence leaves it open" {
  with_server(() => {
    _ = add_component("api", quorum: 2)
    (paris, oslo) = (probe("paris"), probe("oslo"))
    _ = report(paris, "api", false)
    _ = report(probe("paris"), "api", false)  // A second probe there is no second opinion.
    expect operator().get("/components/api").text_at("health") == "unknown"

    wait(10s)
    began = stamp(now())
    _ = report(oslo, "api", false)
    shown = operator().get("/components/api")
    expect shown.text_at("health") == "down" and shown.text_at("outage_began_at") == began
    expect shown.text_at("latest_checks.0.location") == "oslo"

    wait(60s)
    later = operator().get("/components/api")
    expect later.text_at("health") == "unknown" and later.text_at("outage_began_at") == began
  })
}

test "a bad check doesn't stop the rest of its batch" {
  with_server(() => {
    _ = add_component("api")
    receipt = send_batch(probe("paris"), [
      check_of("typo", true),
      check_of("api", true),
      Sent { component: "api", at: "9999-12-31T23:59:59Z", passed: false },
      Sent { component: "api", at: "0000-01-01T00:00:00Z", passed: false },
    ])

    expect receipt.int_at("accepted") == 1
    expect receipt.json_at("refused.0") == `{"index":0,"reason":"no_such_component"}`
    expect receipt.json_at("refused.1") == `{"index":2,"reason":"in_the_future"}`
    expect receipt.json_at("refused.2") == `{"index":3,"reason":"too_late"}`
    expect operator().get("/components/api").text_at("health") == "up"
  })
}

test "a check of API, when the component is api, doesn't hide the failure beside it" {
  with_server(() => {
    _ = add_component("api")
    receipt = send_batch(probe("paris"), [check_of("API", false), check_of("api", false)])
    expect receipt.body == `{"accepted":1,"refused":[{"index":0,"reason":"no_such_component"}]}`
    expect operator().get("/components/api").text_at("health") == "down"
  })
}

test "whatever a check calls its component, the rest of its batch counts" (name: Text) {
  with_server(() => {
    _ = add_component("api")

    // The longer one is more than a table's key can hold.
    odd = each(name, name + "-".repeat(10_000))
    checks = [odd[..], "api"].map(component => check_of(component, false))
    receipt = send_batch(probe("paris"), checks)
    expect receipt.int_at("accepted") == checks.count(check => check.component == "api")
    expect operator().get("/components/api").text_at("health") == "down"
  })
}

test "a fast probe that sends a pass again doesn't end the outage that followed it" {
  with_server(() => {
    _ = add_component("api")
    (paris, at) = (probe("paris"), now())
    _ = report(paris, "api", true, at: at + 8)
    go_to(at + 1)
    _ = report(paris, "api", false, at: at + 9)
    go_to(at + 2)
    _ = report(paris, "api", true, at: at + 8)
    go_to(at + 20)
    shown = operator().get("/components/api")
    expect shown.text_at("health") == "down" and shown.text_at("outage_began_at") == stamp(at + 1)
  })
}

test "a location's latest check is still shown while its early pass waits to count" {
  with_server(() => {
    _ = add_component("api")
    (paris, at) = (probe("paris"), now())
    _ = report(paris, "api", false)
    go_to(at + 3600)
    shown = operator().get("/components/api").json_at("latest_checks")
    _ = report(paris, "api", true, at: at + 3608)
    expect operator().get("/components/api").json_at("latest_checks") == shown
  })
}

test "an operator can't report checks, and nor can a revoked key" {
  with_server(() => {
    _ = add_component("api")
    issued = issue_probe_key("paris")
    _ = operator().delete("/keys/{issued.text_at("id")}")
    expect report(operator(), "api", true).status() == 403
    expect report(holder_of(issued), "api", true).status() == 401
  })
}

test "whatever fails while probes report at once, each acknowledged check counts" {
  with_server(() => {
    _ = add_component("api", quorum: 3, fresh_seconds: 3600)
    places = ["lima", "oslo", "paris"]
    (probes, at) = (places.map(place => probe(place)), now())
    replies = simulate(() => tasks.map_index(3, i => report(probes[i], "api", false, at)))

    // The clock may have jumped, which hides a check or has it refused until that's put right.
    go_to(at + 600)
    for i, reply in replies {
      is_acknowledged = reply.end is :status(200) and reply.int_at("accepted") == 1
      if not is_acknowledged { _ = report(probes[i], "api", false, at) }
    }

    expect operator().get("/components/api").text_at("outage_began_at") == stamp(at)
  })
}

test "a batch that can't be read, or is too long, is refused whole" {
  with_server(() => {
    paris = open_shop()
    go_to(april + 10)
    failure = check_of("api", false)
    no_result = json.object().put("component", "api").put("at", failure.at).finish()
    expect paris.post("/checks", "\{\"checks\":[{json.encode(failure)},{no_result}]}").status()
      == 400
    expect send_batch(paris, [failure, Sent { ..failure, at: "yesterday" }]).status() == 400
    expect send_batch(paris, List.filled(1001, failure)).status() == 400

    expect counts_at(april + 20) == counts(up: 20)
    expect operator().get("/products/shop/incidents").json_at("items") == "[]"
  })
}

test "a check's time may have an offset and a fraction" {
  with_server(() => {
    paris = open_shop()
    go_to(april + 60)
    check = Sent { component: "api", at: "2027-04-01T02:00:10.9+02:00", passed: false }
    expect send_batch(paris, [check]).int_at("accepted") == 1
    expect counts_at(april + 100) == counts(up: 10, down: 90)
    expect operator().get("/components/api").json_at("latest_checks")
      == `[{"location":"paris","at":"2027-04-01T00:00:10Z","passed":false}]`
  })
}

test "a revoked key's failure keeps its vote, until a new key for that location replaces it" {
  with_server(() => {
    paris = open_shop()
    issued = issue_probe_key("oslo")
    report_at(april + 10, holder_of(issued), false)
    go_to(april + 20)
    expect operator().delete("/keys/{issued.text_at("id")}").status() == 204
    report_at(april + 30, paris, true)
    expect status_at(april + 40) == "down"

    go_to(april + 50)
    report_at(april + 50, probe("oslo"), true)
    expect counts_at(april + 100) == counts(up: 60, down: 40)
    expect_incident("/products/shop", began: april + 10, ended: april + 50, counts(down: 40))
  })
}

test "a failure that's sent again once the clock is set back counts from its new arrival" {
  with_server(() => {
    paris = open_shop()
    report_at(april + 120, paris, false)
    kill()
    go_to(april + 115)
    start([])
    expect report(paris, "api", false, at: april + 120).int_at("accepted") == 1
    expect counts_at(april + 200) == counts(up: 115, down: 85)
    expect_incident("/products/shop", began: april + 115, ended: none, counts(down: 85))
  })
}
