// Compares the real server with a slow model, which keeps everything that it's told and works out
// each second from scratch. It's written from the README's words, and calls none of the server's
// code.
import json { Json }
import random
import server/scenarios { TestClient, kill, start }
import ../helpers/scene {
  add_component, check_of, describe_product, go_to, move_end, operator, plan_maintenance, probe,
  send_batch, stamp, with_server, Sent,
}
import ../helpers/shop { april }

const opened = april - 700
const first_check = opened - 60
const places = ["lima", "oslo", "paris"]

data Spec { name: Text, quorum: Int, fresh: Int }

const specs: List<Spec> = [
  Spec { name: "a", quorum: 1, fresh: 90 },
  Spec { name: "b", quorum: 2, fresh: 400 },
  Spec { name: "c", quorum: 1, fresh: 200 },
]

data Seen { component: Text, place: Text, at: Int, passed: Bool }

// Two moves can be made in one second, so they're numbered.
data Move { number: Int, at: Int }

// `seconds` has when each of the window's seconds was announced, from `starts` on. `moves` has the
// move that added each, if any did, and keeps the seconds that were canceled.
data Announced {
  id: Text,
  components: List<Text>,
  at: Int,
  starts: Int,
  seconds: List<Int>,
  moves: List<Move?>,
}

data Stretch is Json { announced_at: Text, starts_at: Text, ends_at: Text }

fn Announced.added(self) -> Text {
  var added = List<Stretch>(), starts = @starts
  for run in @moves.chunks_by(move => move?.number) {
    if run[0] is some(move) {
      (starts_at, ends_at) = (stamp(starts), stamp(starts + run.size))
      added.push(Stretch { announced_at: stamp(move.at), starts_at, ends_at })
    }

    starts += run.size
  }

  json.encode(added)
}

fn Announced.ends(self) -> Int { @starts + @seconds.size }

// A window that was canceled before its start has no seconds.
fn Announced.is_over(self, now: Int) -> Bool { @seconds.is_empty() or @ends() <= now }

// `target` is in millionths.
data Described {
  at: Int,
  components: List<Text>,
  needed: Int,
  target: Int,
  notice: Int = 0,
  allowance: Int? = none,
}

fn Described.needs(self) -> Text {
  if @needed == @components.size { return `"all"` }
  if @needed == 1 { `"any"` } else { `{"at_least":2}` }
}

data Model {
  checks: List<Seen> = [],
  newest_check: Int = 0,
  windows: List<Announced> = [],
  descriptions: List<Described> = [],
}

type Word = up | down | maintenance | unknown

fn Model.seen(self, component: Spec, second: Int) -> Word {
  fresh = @checks.filter(check => {
    check.component == component.name and 0 <= second - check.at < component.fresh
  })

  votes = places.filter_map(place => {
    fresh
      .filter(check => check.place == place)
      .max_by(check => (check.at, not check.passed))?.passed
  })

  if votes.count(passed => not passed) >= component.quorum { return :down }
  if votes.count(passed => passed) >= component.quorum { :up } else { :unknown }
}

data Counted { second: Int, word: Word, began: Int? }

// What the probes show of each component, at each second from `first_check` through `now`.
fn Model.views(self, now: Int) -> List<Map<Text, Word>> {
  List.filled_by(now + 1 - first_check, offset => {
    Map.of(specs, component => (component.name, @seen(component, first_check + offset)))
  })
}

// Every second of a product, from its first description on.
fn Model.seconds(self, views: [Map<Text, Word>], descriptions: [Described]) -> List<Counted> {
  var counted = List<Counted>(), began = Map<Text, Int>()
  var spent = Map<Int, Int>()  // of each allowance, by the start of its month
  for offset, words in views {
    second = first_check + offset
    for name, word in words { track_outage(edit began, name, word, second) }

    shop = descriptions.last_where(described => described.at <= second) else continue
    up = shop.components.count(name => words[name] is :up)
    maybe_up = shop.components.count(name => words[name] is not :down)
    seen: Word = if up >= shop.needed {
      :up
    } else if maybe_up < shop.needed {
      :down
    } else {
      :unknown
    }

    track_outage(edit began, "shop", seen, second)

    month_start = if second < april { opened } else { april }
    terms = descriptions.last_where(described => described.at <= month_start) else panic("none")
    in_service = shop.components.filter(name => not @windows.any(window => {
      told = window.seconds.get(second - window.starts) else return false
      window.components.has(name)
        and window.at + terms.notice <= window.starts
        and [name[..], "shop"].all(of => told < (began.get(of) else Int.max_value()))
        and [
          second,
          began.get(name) else Int.max_value(),
          began.get("shop") else Int.max_value(),
        ].all(deadline => told + terms.notice <= deadline)
    }))

    unbroken = shop.components.size - in_service.count(name => words[name] is :down)
    var word: Word = if in_service.size < shop.needed <= unbroken { :maintenance } else { seen }
    failing = in_service.count(name => began.has(name))
    if word is :maintenance and shop.components.size - failing < shop.needed { word = :unknown }
    if terms.allowance == (spent.get(month_start) else 0) { word = seen }
    if word is :maintenance { spent.increment(month_start) }
    counted.push(Counted { second, word, began: began.get("shop") })
  }

  counted
}

fn track_outage(edit began: Map<Text, Int>, name: Str, word: Word, second: Int) {
  if word is :up { _ = began.swap_remove(name) }
  if word is :down and not began.has(name) { began[name] = second }
}

data Sums is Json { up: Int, down: Int, maintenance: Int, unknown: Int }
data Outage { began_at: Text, ended_at: Text?, seconds: Sums }
Outage is Json { writes_null = true }

fn sums(counted: [Counted]) -> Sums {
  Sums {
    up: counted.count(one => one.word is :up),
    down: counted.count(one => one.word is :down),
    maintenance: counted.count(one => one.word is :maintenance),
    unknown: counted.count(one => one.word is :unknown),
  }
}

data Month { name: Text, start: Int, end: Int }

const months: List<Month> = [
  Month { name: "2027-03", start: april - 31 * 86_400, end: april },
  Month { name: "2027-04", start: april, end: april + 30 * 86_400 },
]

fn Month.has(self, second: Int) -> Bool { @start <= second < @end }

fn percent(millionths: Int) -> Text { "{millionths / 10_000}.{(millionths % 10_000).zero_pad(4)}" }

fn Model.compare_figures(self, shop: [Counted], month: Month, now: Int) {
  (from, to) = (max(month.start, opened), min(month.end, now))
  total = sums(shop.filter(one => from <= one.second < to))
  shown = operator().get("/products/shop/availability?month={month.name}")
  expect shown.text_at("from") == stamp(from) and shown.text_at("to") == stamp(to)
  expect shown.json_at("is_final") == "{@newest_check >= month.end + 15 * 60}"
  expect shown.json_at("seconds") == json.encode(total)

  lost = total.down + total.unknown
  expect shown.json_at("availability_percent")
    == if total.up + lost == 0 { "null" } else { percent(total.up * 1_000_000 / (total.up + lost)) }

  first = @descriptions.last_where(described => described.at <= from) else panic("none")
  expect shown.int_at("notice_seconds") == first.notice
  if first.allowance is some(allowance) {
    expect shown.int_at("allowance.total_seconds") == allowance
    expect shown.int_at("allowance.spent_seconds") == total.maintenance
    expect shown.int_at("allowance.remaining_seconds") == allowance - total.maintenance
  } else {
    expect shown.json_at("allowance") == "null"
  }

  target = first.target
  expect shown.json_at("target_percent") == percent(target)

  // The budget is the whole month's, less the seconds that have to be up.
  owed = month.end - from - total.maintenance
  allowed = owed - (owed * target).ceil_div(1_000_000)
  expect shown.int_at("budget.total_seconds") == allowed
  expect shown.int_at("budget.spent_seconds") == lost
  expect shown.int_at("budget.remaining_seconds") == allowed - lost
}

fn compare_incidents(path: Str, all: [Counted], month: Month, now: Int) {
  in_month = all.filter(one => month.has(one.second))
  outages = Set.of(in_month.filter_map(one => one.began)).map(began => Outage {
    began_at: stamp(began),
    ended_at: all
      .first_where(one => one.second > began and one.began is none)
      .map(one => stamp(one.second)),
    seconds: sums(in_month.filter(one => one.second < now and one.began == began)),
  })

  first_page = "{path}/incidents?month={month.name}"
  expect operator().get(first_page).json_at("items") == json.encode(outages)

  for limit in [1, 2] {
    var from = ""
    for start in 0..outages.size by limit {
      page = operator().get("{first_page}&limit={limit}&from={from}")
      expect page.json_at("items") == json.encode(outages[start..].first_items(limit))
      expect (page.json_at("next") == "null") == (start + limit >= outages.size)
      if start + limit < outages.size { from = page.text_at("next") }
    }
  }
}

fn Model.compare_revisions(self) {
  var changes = List<Described>()
  for described in @descriptions {
    is_repeat = changes.last() is some(last) and described == Described { ..last, at: described.at }
    if not is_repeat { changes.push(described) }
  }

  var from = ""
  for index, change in reverse changes {
    if changes.get(index + 1)?.at == change.at { continue }
    page = operator().get("/products/shop/revisions?limit=1&from={from}")
    expect page.int_at("items.size") == 1 and page.text_at("items.0.revised_at") == stamp(change.at)
    expect page.json_at("items.0.components") == json.encode(change.components)
    expect page.json_at("items.0.needs") == change.needs()
    expect page.json_at("items.0.target_percent") == percent(change.target)
    expect page.int_at("items.0.notice_seconds") == change.notice
    expect page.json_at("items.0.allowance_seconds") == json.encode(change.allowance)
    expect (page.json_at("next") == "null") == (change.at == opened)
    if change.at > opened { from = page.text_at("next") }
  }
}

// Whichever windows a list has, it says when each of their seconds was announced.
fn Model.compare_windows(self, path: Str) {
  listed = operator().get(path)
  for index in 0..listed.int_at("items.size") {
    id = listed.text_at("items.{index}.id")
    window = @windows.first_where(window => window.id == id) else panic("none")
    expect listed.text_at("items.{index}.announced_at") == stamp(window.at)
    expect listed.json_at("items.{index}.added") == window.added()
  }
}

fn began_at(counted: [Counted]) -> Text {
  json.encode(counted[counted.size - 1].began.map(began => stamp(began)))
}

fn Model.compare(self, now: Int) {
  (views, begun) = (@views(now), months.filter(month => month.start <= now))
  shop = @seconds(views, @descriptions)
  status = operator().get("/products/shop/status")
  expect status.text_at("status") == shop[shop.size - 1].word.name
  expect status.json_at("outage_began_at") == began_at(shop)
  @compare_revisions()
  for path in ["/maintenance", "/products/shop/maintenance"] { @compare_windows(path) }
  for month in begun {
    @compare_figures(shop, month, now)
    compare_incidents("/products/shop", shop, month, now)
  }

  for Spec { name, .. } in specs {
    alone = @seconds(views, [Described { at: 0, components: [name], needed: 1, target: 0 }])
    shown = operator().get("/components/{name}")
    expect shown.text_at("health") == views[views.size - 1][name].name
    expect shown.json_at("outage_began_at") == began_at(alone)
    for month in begun { compare_incidents("/components/{name}", alone, month, now) }
  }
}

fn some_components(edit rng: random.Rng) -> List<Text> {
  var names = specs.map(component => copy component.name)
  rng.shuffle(edit names)
  names.truncate(1 + rng.below(3))
  names
}

fn Model.describe(edit self, edit rng: random.Rng, now: Int) {
  components = some_components(edit rng)
  needed = 1 + rng.below(components.size)
  target = [1, 500_000, 990_000, 999_500, 1_000_000][rng.below(5)]
  notice = [0, 0, 0, 10, 11, 30][rng.below(6)]
  allowance: Int? = if rng.below(2) == 0 { none } else { [0, 1, 30, 75, 200][rng.below(5)] }
  described = Described { at: now, components, needed, target, notice, allowance }
  reply = describe_product(
    "shop",
    components,
    described.needs(),
    percent(target),
    "{notice}",
    json.encode(allowance),
  )
  expect reply.status() is 200 | 201
  @descriptions.push(described)
}

// Tries to move the end of one of the last few windows, even if it's over.
fn Model.move_window(edit self, edit rng: random.Rng, step: Int, now: Int) {
  edit window = @windows.get(@windows.size - 1 - rng.below(3)) else return
  ends = window.ends() + 10 * (rng.below(16) - 5)
  reply = move_end(operator(), window.id, ends)
  if window.is_over(now) {
    expect reply.status() == 409 and reply.text_at("error") == "already_over"
  } else if ends <= window.starts or ends <= now {
    expect reply.status() == 400 and reply.text_at("field") == "ends_at"
  } else {
    expect reply.status() == 200 and reply.text_at("ends_at") == stamp(ends)
    window.seconds.truncate(ends - window.starts)
    window.seconds.grow_to(ends - window.starts, now)
    window.moves.truncate(ends - window.starts)
    window.moves.grow_to(ends - window.starts, Move { number: step, at: now })
    expect reply.json_at("added") == window.added()
  }
}

data Refused { index: Int, reason: Text }
data Receipt is Json { accepted: Int, refused: List<Refused> }

// How many seconds after it's sent a check is dated.
fn some_lead(edit rng: random.Rng) -> Int {
  match rng.below(8) {
    0 | 1 => -10 * rng.below(100)
    2 => [-901, -900, 1, 10, 11][rng.below(5)]
    else => 0
  }
}

fn Model.send_checks(edit self, edit rng: random.Rng, client: TestClient, place: Str, now: Int) {
  var sent = List<Sent>(), refused = List<Refused>()
  for index in 0..[1, 1, 2, 6][rng.below(4)] {
    component = if rng.below(20) == 0 { "typo" } else { specs[rng.below(3)].name[..] }
    (at, passed) = (max(first_check, now + some_lead(edit rng)), rng.below(4) > 0)
    sent.push(check_of(component, passed, at))
    if component == "typo" {
      refused.push(Refused { index, reason: "no_such_component" })
    } else if now - at > 15 * 60 {
      refused.push(Refused { index, reason: "too_late" })
    } else if at - now > 10 {
      refused.push(Refused { index, reason: "in_the_future" })
    } else {
      @newest_check = max(@newest_check, min(at, now))
      for second in (if passed { at } else { min(at, now) })..=at {
        @checks.push(Seen { component, place, at: second, passed })
      }
    }
  }

  expect send_batch(client, sent).body
    == json.encode(Receipt { accepted: sent.size - refused.size, refused })
}

// Times are multiples of ten seconds, so that ties are common.
test "the server agrees with a model that counts each second" (seed: u32) with scenarios {
  set_time_limit(5m)
  with_server(() => {
    var rng = random.new(seed), model = Model {}, now = opened
    for component in specs {
      _ = add_component(component.name, component.quorum, component.fresh)
    }

    probes = places.map(place => probe(place))
    go_to(now)
    model.describe(edit rng, now)

    for step in 1..=140 {
      now += 10 * rng.below(4)
      go_to(now)
      match rng.below(28) {
        0 => model.describe(edit rng, now)
        1..=3 => {
          (components, starts) = (some_components(edit rng), now + 10 * rng.below(6))
          ends = starts + 10 + 10 * rng.below(20)
          id = plan_maintenance(components, starts, ends).text_at("id")
          seconds = List.filled(ends - starts, now)
          moves = List<Move?>.filled(ends - starts, none)
          model.windows.push(Announced { id, components, at: now, starts, seconds, moves })
        }
        4 => if edit model.windows.last_where(window => not window.is_over(now)) is some(window) {
          canceled = operator().post("/maintenance/{window.id}/cancel", "")
          expect canceled.status() == 200 and canceled.json_at("added") == window.added()
          window.seconds.truncate(max(now - window.starts, 0))
        }
        5..=8 => model.move_window(edit rng, step, now)
        else => {
          place = rng.below(3)
          model.send_checks(edit rng, probes[place], places[place], now)
        }
      }

      if step == 70 {
        model.compare(now)
        kill()
        start([])
      }
    }

    model.compare(now)
  })
}
