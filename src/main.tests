// Compares the real server with a slow model, which keeps everything that it's told and works out
// each second from scratch. It's written from the README's words, and calls none of the server's
// code.
import json { Json }
import random
import server/scenarios { kill, start }
import ./scene {
  add_component, describe_product, go_to, operator, plan_maintenance, probe, report, stamp,
  with_server,
}

const april = 1_806_537_600  // 2027-04-01T00:00:00Z
const opened = april - 700
const places = ["lima", "oslo", "paris"]

data Spec { name: Text, quorum: Int, fresh: Int }

const specs: List<Spec> = [
  Spec { name: "a", quorum: 1, fresh: 90 },
  Spec { name: "b", quorum: 2, fresh: 400 },
  Spec { name: "c", quorum: 1, fresh: 200 },
]

data Seen { component: Text, place: Text, at: Int, passed: Bool }
data Announced { id: Text, components: List<Text>, at: Int, starts: Int, ends: Int }
data Described { at: Int, components: List<Text>, needed: Int }

data Model {
  checks: List<Seen> = [],
  windows: List<Announced> = [],
  descriptions: List<Described> = [],
}

type Word = up | down | maintenance | unknown

fn Model.seen(self, component: Spec, second: Int) -> Word {
  fresh = @checks.filter(check => {
    check.component == component.name and 0 <= second - check.at < component.fresh
  })

  votes = places.filter_map(place => {
    fresh
      .filter(check => check.place == place)
      .max_by(check => (check.at, not check.passed))?.passed
  })

  if votes.count(passed => not passed) >= component.quorum { return :down }
  if votes.count(passed => passed) >= component.quorum { :up } else { :unknown }
}

data Counted { second: Int, word: Word, began: Int? }

// Every second of the product from when it was opened through `now`.
fn Model.seconds(self, now: Int) -> List<Counted> {
  var counted = List<Counted>(), began = Map<Text, Int>()
  for second in opened - 60..=now {
    words = Map.of(specs, component => (component.name, @seen(component, second)))
    for name, word in words { track_outage(edit began, name, word, second) }

    shop = @descriptions.last_where(described => described.at <= second) else continue
    up = shop.components.count(name => words[name] is :up)
    maybe_up = shop.components.count(name => words[name] is not :down)
    seen: Word = if up >= shop.needed {
      :up
    } else if maybe_up < shop.needed {
      :down
    } else {
      :unknown
    }

    track_outage(edit began, "shop", seen, second)

    in_service = shop.components.filter(name => not @windows.any(window => {
      window.components.has(name)
        and window.starts <= second < window.ends
        and [name[..], "shop"].all(of => window.at < (began.get(of) else Int.max_value()))
    }))

    unbroken = shop.components.size - in_service.count(name => words[name] is :down)
    word: Word = if in_service.size < shop.needed <= unbroken { :maintenance } else { seen }
    counted.push(Counted { second, word, began: began.get("shop") })
  }

  counted
}

fn track_outage(edit began: Map<Text, Int>, name: Str, word: Word, second: Int) {
  if word is :up { _ = began.swap_remove(name) }
  if word is :down and not began.has(name) { began[name] = second }
}

data Sums is Json { up: Int, down: Int, maintenance: Int, unknown: Int }
data Outage { began_at: Text, ended_at: Text?, seconds: Sums }
Outage is Json { writes_null = true }

fn sums(counted: [Counted]) -> Sums {
  Sums {
    up: counted.count(one => one.word is :up),
    down: counted.count(one => one.word is :down),
    maintenance: counted.count(one => one.word is :maintenance),
    unknown: counted.count(one => one.word is :unknown),
  }
}

fn compare(model: Model, now: Int) {
  all = model.seconds(now)
  expect operator().get("/products/shop/status").text_at("status") == all[all.size - 1].word.name
  for (month, is_april) in [("2027-03", false), ("2027-04", true)] {
    in_month = all.filter(one => (one.second >= april) == is_april)
    if in_month.is_empty() { continue }
    passed = in_month.filter(one => one.second < now)
    expect operator().get("/products/shop/availability?month={month}").json_at("seconds")
      == json.encode(sums(passed))

    outages = Set.of(in_month.filter_map(one => one.began)).map(began => Outage {
      began_at: stamp(began),
      ended_at: all
        .first_where(one => one.second > began and one.began is none)
        .map(one => stamp(one.second)),
      seconds: sums(passed.filter(one => one.began == began)),
    })

    expect operator().get("/products/shop/incidents?month={month}").json_at("items")
      == json.encode(outages)
  }
}

fn some_components(edit rng: random.Rng) -> List<Text> {
  var names = specs.map(component => copy component.name)
  rng.shuffle(edit names)
  names.truncate(1 + rng.below(3))
  names
}

fn Model.describe(edit self, edit rng: random.Rng, now: Int) {
  components = some_components(edit rng)
  needed = 1 + rng.below(components.size)
  needs = if needed == components.size {
    `"all"`
  } else if needed == 1 {
    `"any"`
  } else {
    `{"at_least":2}`
  }

  expect describe_product("shop", components, needs).status() is 200 | 201
  @descriptions.push(Described { at: now, components, needed })
}

// Times are multiples of ten seconds, so that ties are common.
test "the server agrees with a model that counts each second" (seed: u32) with scenarios {
  set_time_limit(5m)
  with_server(() => {
    var rng = random.new(seed), model = Model {}, now = opened
    for component in specs {
      _ = add_component(component.name, component.quorum, component.fresh)
    }

    probes = places.map(place => probe(place))
    go_to(now)
    model.describe(edit rng, now)

    for step in 1..=120 {
      now += 10 * rng.below(4)
      go_to(now)
      match rng.below(24) {
        0 => model.describe(edit rng, now)
        1..=3 => {
          (components, starts) = (some_components(edit rng), now + 10 * rng.below(6))
          ends = starts + 10 + 10 * rng.below(20)
          id = plan_maintenance(components, starts, ends).text_at("id")
          model.windows.push(Announced { id, components, at: now, starts, ends })
        }
        4 => if edit model.windows.last_where(window => window.ends > now) is some(window) {
          expect operator().post("/maintenance/{window.id}/cancel", "").status() == 200
          window.ends = now
        }
        else => {
          (place, component) = (rng.below(3), specs[rng.below(3)].name)
          at = max(opened - 60, now - if rng.below(4) == 0 { 10 * rng.below(100) } else { 0 })
          passed = rng.below(4) > 0
          is_in_time = now - at <= 15 * 60
          expect (report(probes[place], component, passed, at).int_at("accepted") == 1)
            == is_in_time
          if is_in_time {
            model.checks.push(Seen { component, place: places[place], at, passed })
          }
        }
      }

      if step == 60 {
        compare(model, now)
        kill()
        start([])
      }
    }

    compare(model, now)
  })
}
