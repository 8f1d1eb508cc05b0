// The figures after a break, a late batch or locations that have gone. The scripts in test/ send
// the same batches on 1,000 components to the built server. Offsets are from the start of April.
import server/scenarios { TestClient, kill, start }
import ../helpers/scene {
  add_component, check_of, go_to, holder_of, issue_probe_key, operator, probe, send_batch, stamp,
  with_server,
}
import ../helpers/shop { add_shop, april, counts, figures, status_at }

with scenarios

fn add_shop_and_db(fresh_seconds: Int) {
  add_shop(at: april, fresh_seconds)
  _ = add_component("db", fresh_seconds: fresh_seconds)
}

// Sends a check of both components at the offset `at`. The first `failures` of them fail.
fn send(client: TestClient, at: Int, failures: Int = 0, dated: Int? = none) {
  go_to(april + at)
  date = april + (dated else at)
  checks = [check_of("api", failures < 1, date), check_of("db", failures < 2, date)]
  expect send_batch(client, checks).body == `{"accepted":2,"refused":[]}`
}

fn expect_outage(began: Int, at: Int, seconds: Text) {
  expect status_at(april + at) == "down" and figures("shop").json_at("seconds") == seconds
  incidents = operator().get("/products/shop/incidents")
  expect incidents.int_at("items.size") == 1
  expect incidents.text_at("items.0.began_at") == stamp(april + began)
}

test "a busy probe's failure counts after the server has been off" {
  with_server(() => {
    add_shop_and_db(fresh_seconds: 30)
    paris = probe("paris")
    for at in 0..900 { send(paris, at) }
    kill()
    go_to(april + 1860)
    start([])
    send(paris, at: 1870, failures: 1)
    expect_outage(began: 1870, at: 1880, counts(up: 929, down: 10, unknown: 941))
  })
}

test "a busy probe's failure counts after it has been silent for over an hour" {
  with_server(() => {
    add_shop_and_db(fresh_seconds: 3600)
    paris = probe("paris")
    for at in 0..=4500 by 5 { send(paris, at) }
    send(paris, at: 9200, failures: 1)
    expect_outage(began: 9200, at: 9210, counts(up: 8100, down: 10, unknown: 1100))
  })
}

test "the checks from before a restart still vote, to their last fresh second" {
  with_server(() => {
    add_shop_and_db(fresh_seconds: 30)
    (paris, oslo) = (probe("paris"), probe("oslo"))
    send(paris, at: 0)
    send(paris, at: 10, failures: 1)
    kill()
    start([])
    send(oslo, at: each(39, 900), dated: 39)
    go_to(april + 1000)
    expect figures("shop").json_at("seconds") == counts(up: 39, down: 30, unknown: 931)
  })
}

test "a new location's failure counts after many others have gone, and theirs are still shown" {
  with_server(() => {
    add_shop_and_db(fresh_seconds: 30)
    for at in 0..375 {
      key = issue_probe_key("host-{at}")
      send(holder_of(key), at)
      _ = operator().delete("/keys/{key.text_at("id")}")
    }

    paris = probe("paris")
    send(paris, at: 500, failures: 2)
    expect_outage(began: 500, at: 510, counts(up: 404, down: 10, unknown: 96))

    kill()
    start([])
    send(paris, at: each(520, 86_400), failures: 2)
    shown = operator().get("/components/api")
    expect shown.int_at("latest_checks.size") == 376
    expect shown.text_at("latest_checks.0.at") == stamp(april)
  })
}

test "a failure that's 11 minutes late counts among 59 other locations' passes" {
  with_server(() => {
    add_shop_and_db(fresh_seconds: 3600)
    probes = List.filled_by(60, place => probe("p{place}"))
    for turn in 0..20 {
      for place in 0..59 { send(probes[place], at: 30 + place / 2 + 30 * turn) }
    }

    send(probes[59], at: 660, failures: 1, dated: 10)
    expect_outage(began: 10, at: 670, counts(down: 660, unknown: 10))
  })
}
