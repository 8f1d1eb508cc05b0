// Once a month has been called final, tries to change its figures by every route that writes.
import server/scenarios { TestClient, kill, move_clock, start, wait }
import ../helpers/scene {
  add_component, describe_product, go_to, move_end, now, operator, plan_maintenance, probe, report,
  with_server,
}
import ../helpers/shop { april, counts, figures }

with scenarios

type Part = api | db

// How long ago an attempt is dated. 900 is the limit for a check, and March ended 960 ago.
table Age          | seconds: Int {
  current          | 0
  just_in_time     | 900
  too_late         | 901
  last_of_march    | 961
  earlier_in_march | 1200
}

type Attempt =
  | check(Part, Bool, Age)
  | check_from_new_location(Part, Bool, Age)
  | announce(Part, Age)
  | cancel_windows
  | shorten_windows(Age)
  | lengthen_windows
  | revise(Part)
  | tighten_terms
  | replace_component(Part)
  | revoke_keys
  | restart
  | wait_a_minute

type Attempts = List<Attempt> where it.size <= 12

// March has seconds of every kind. It ends in an outage and a window, and both are still open when
// the next check makes it final. Returns the probe.
fn play_march() -> TestClient {
  go_to(april - 600)
  for part in Part.all { _ = add_component(part.name, fresh_seconds: 200) }
  _ = describe_product("shop", ["api", "db"], `"all"`)
  _ = plan_maintenance(["db"], april - 300, april + 9000)
  paris = probe("paris")
  go_to(april - 100)
  for part in Part.all { _ = report(paris, part.name, true, at: april - 550) }
  _ = report(paris, "api", false)
  go_to(april + 960)
  paris
}

fn march() -> (Text, Text) {
  shown = figures("shop", "2027-03")
  expect shown.json_at("is_final") == "true"
  expect shown.json_at("seconds") == counts(up: 200, down: 100, maintenance: 200, unknown: 100)

  // The incident is still open, so its end may change.
  incidents = operator().get("/products/shop/incidents?month=2027-03")
  expect incidents.int_at("items.size") == 1
  (shown.body, incidents.json_at("items.0.began_at") + incidents.json_at("items.0.seconds"))
}

fn ids_at(path: Str) -> List<Text> {
  listed = operator().get(path)
  List.filled_by(listed.int_at("items.size"), index => listed.text_at("items.{index}.id"))
}

fn move_ends(to: Int) {
  for id in ids_at("/maintenance") { _ = move_end(operator(), id, to) }
}

fn make(attempt: Attempt, paris: TestClient) {
  match attempt {
    :check(part, passed, age) => _ = report(paris, part.name, passed, now() - age.seconds)
    :check_from_new_location(part, passed, age) => {
      _ = report(probe("oslo"), part.name, passed, now() - age.seconds)
    }
    :announce(part, age) => _ = plan_maintenance([part.name], now() - age.seconds, now() + 600)
    :cancel_windows => for id in ids_at("/maintenance") {
      _ = operator().post("/maintenance/{id}/cancel", "")
    }
    :shorten_windows(age) => move_ends(now() + 1 - age.seconds)
    :lengthen_windows => move_ends(now() + 86_400)
    :revise(part) => _ = describe_product("shop", [part.name], `"any"`, target: "1")
    :tighten_terms =>
      _ = describe_product("shop", ["api", "db"], `"all"`, notice: "900", allowance: "0")
    :replace_component(part) => _ = add_component(part.name, quorum: 2)
    :revoke_keys => for id in ids_at("/keys") { _ = operator().delete("/keys/{id}") }
    :restart => {
      kill()
      start([])
    }
    :wait_a_minute => wait(1m)
  }
}

test "a final month stays the same, whatever requests follow" (attempts: Attempts) {
  set_time_limit(2m)
  with_server(() => {
    paris = play_march()
    _ = report(paris, "api", false)
    final = march()
    for attempt in attempts {
      make(attempt, paris)
      expect march() == final
    }
  })
}

test "a final month stays the same if the clock is set back" (attempts: Attempts) {
  set_time_limit(2m)
  with_server(() => {
    paris = play_march()
    _ = report(paris, "api", false)
    final = march()
    for attempt in attempts {
      move_clock(-18m)
      make(attempt, paris)
      expect march() == final
      move_clock(18m)
      expect march() == final
    }
  })
}

test "with the clock set back, no cancellation, move, revision or check reaches a final month" {
  with_server(() => {
    paris = play_march()
    _ = report(paris, "api", false)
    final = march()
    move_clock(-18m)
    make(
      each(
        Attempt.cancel_windows,
        :shorten_windows(:current),
        :revise(:db),
        :check(:api, true, :current),
      ),
      paris,
    )
    move_clock(18m)
    expect march() == final
  })
}

test "a month isn't called final if setting the clock back could change it" {
  with_server(() => {
    paris = play_march()
    shown = figures("shop", "2027-03")
    move_clock(-18m)
    make(each(Attempt.revise(:db), :check(:api, true, :current)), paris)
    move_clock(18m)
    expect shown.json_at("is_final") == "false" or figures("shop", "2027-03").body == shown.body
  })
}

test "a final month is shown the same while the clock is set back" {
  with_server(() => {
    _ = report(play_march(), "api", false)
    final = march()
    move_clock(-18m)
    expect march() == final
  })
}
