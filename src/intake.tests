import ./health { Change, Check, Checks, Condition, Policy }
import ./helpers/states { record_one, reported, with_api }
import ./history { condition_at }
import ./seconds { end_of_time }

test "a check may be 15 minutes late or 10 seconds early, and no more" {
  var state = with_api(quorum: 1)
  expect record_one(edit state, "paris", 99, false, now: 1000) == :too_late
  expect record_one(edit state, "paris", 1011, false, now: 1000) == :in_the_future
  expect state.history.size() == 0
  expect record_one(edit state, "paris", 100, true, now: 1000) is none
  expect record_one(edit state, "paris", 1010, false, now: 1000) is none
  expect condition_at(state, "api", 100).health is :up
  expect condition_at(state, "api", 1000).outage_began == 1000
}

test "with the clock set back, a check can be 15 minutes older than the newest, and no more" {
  var state = with_api(quorum: 1)
  _ = record_one(edit state, "paris", 1000, false, now: 1000)
  expect record_one(edit state, "paris", 99, true, now: 500) == :too_late

  // It would count from 99.
  expect record_one(edit state, "paris", 100, true, now: 99) == :too_late
  expect record_one(edit state, "paris", 100, true, now: 100) is none
  expect condition_at(state, "api", 1000).outage_began == 1000
}

test "a failure that's sent again with the clock set back counts from the earlier second" {
  var state = with_api(quorum: 1)
  for now in [120, 115] {
    expect record_one(edit state, "paris", 120, false, now) is none
  }

  expect condition_at(state, "api", 115) == Condition { health: :down, outage_began: 115 }
}

test "a late check moves an outage's beginning, even past a silence" {
  var state = with_api(quorum: 1)
  _ = record_one(edit state, "paris", 500, false, now: 500)
  _ = record_one(edit state, "paris", 100, false, now: 510)
  expect condition_at(state, "api", 300) == Condition { health: :unknown, outage_began: 100 }
  expect condition_at(state, "api", 505) == Condition { health: :down, outage_began: 100 }
}

test "old checks are forgotten, but not one that the latest check allowed could agree with" {
  var state = with_api(quorum: 2)
  for at in [10, 41, 1000] { _ = record_one(edit state, "paris", at, false, now: at) }
  expect state.checks.size() == 2
  _ = record_one(edit state, "oslo", 100, false, now: 1000)
  expect condition_at(state, "api", 100).health is :down
}

test "the checks from before a break are all forgotten in the end, even by a fast probe" {
  var state = with_api(quorum: 1)
  for at in 0..900 { _ = record_one(edit state, "paris", at, true, now: at) }

  // Each of these is saved for 11 seconds.
  for turn in 0..50 {
    now = 2000 + turn * 11
    _ = record_one(edit state, "paris", now + 10, false, now)
  }

  expect state.checks.size() == 50 * 11
}

test "at every freshness, the latest check allowed can agree with one in its last fresh second" {
  passed = each(true, false)
  for fresh_seconds in 1..=3600 {
    var state = with_api(quorum: 2, fresh_seconds)
    (last_fresh, now) = (fresh_seconds - 1, fresh_seconds - 1 + 15 * 60)
    _ = record_one(edit state, "paris", 0, passed, now: 0)
    _ = record_one(edit state, "paris", now, not passed, now)
    _ = record_one(edit state, "oslo", last_fresh, passed, now)
    expect condition_at(state, "api", last_fresh).health == if passed { :up } else { :down }
  }
}

test "a clock that was fast for a moment doesn't let a late check erase an outage" {
  var state = with_api(quorum: 2)
  for location in ["paris", "oslo"] { _ = record_one(edit state, location, 1000, false, now: 1000) }
  _ = record_one(edit state, "paris", 1200, true, now: 2000)  // The server's clock is 800 s fast.
  _ = record_one(edit state, "lima", 990, true, now: 1210)
  expect condition_at(state, "api", 1000) == Condition { health: :down, outage_began: 1000 }
}

test "locations whose names begin alike are told apart" {
  var state = with_api(quorum: 1)
  for location in ["eu-1", "eu", "eu-10"] {
    for at in 0..3 { _ = record_one(edit state, location, at, true, now: 3) }
  }

  expect saved_checks.locations(state, "api") == ["eu", "eu-1", "eu-10"]
    and saved_checks.locations(state, "ap") == []
}

type Place = paris | oslo | lima
type Tick = Int where 0 <= it <= 12
data Sent { place: Place, tick: Tick, passed: Bool }

fn history_after(sent: [Sent]) -> List<((Text, Second), Condition)> {
  var state = with_api(quorum: 2)
  for one in sent {
    _ = record_one(edit state, one.place.name, one.tick * 20, one.passed, now: 300)
  }

  state.history.all().to_list()
}

test "neither the order of checks nor repeats change the history" (sent: List<Sent>) {
  in_order = history_after(sent.sorted_by(one => one.tick))
  expect history_after(sent) == in_order and history_after(sent.reversed() + sent) == in_order
}

// A check that's `age` ticks old arrives when the server's clock, which may jump either way, says
// `clock`.
type Age = Int where 0 <= it <= 4
type LongTick = Int where 0 <= it <= 18
data Arrival { place: Place, clock: LongTick, age: Age, passed: Bool }

// A tick is so long that a check can be 3 late, and 18 outlast one that's fresh for an hour.
const long_tick = 300

fn Arrival.at(self) -> Second { (@clock - @age) * long_tick }

test "the history is that of every accepted check, whatever the clock does" (
  arrivals: List<Arrival>,
  fresh_seconds: health.Freshness,
) {
  policy = Policy { quorum: each(1, 2), fresh_seconds: each(400, 3600, fresh_seconds) }
  var state = with_api(policy.quorum, policy.fresh_seconds), accepted = List<Arrival>()
  for one in arrivals {
    if one.at() < 0 { continue }
    refused =
      record_one(edit state, one.place.name, one.at(), one.passed, now: one.clock * long_tick)
    if refused is none { accepted.push(one) }
  }

  all_checks: List<Checks> = Place.all.map(place => {
    own = accepted.filter(one => one.place == place).sorted_by(one => one.at())
    Set.of(own.map(one => one.at()))
      .map(at => Check { at, passed: own.all(one => one.at() != at or one.passed) })
  })

  saved = state.history.all().to_list().map((((_, at), condition)) => Change { at, condition })
  expect saved == health.changes(all_checks, policy, Condition {}, from: 0, to: end_of_time)
}

// A batch that's sent `pause` seconds after the last. Each check is dated `tick` - 10 seconds
// ahead.
data Dated { tick: Tick, passed: Bool }
data Batch { place: Place, pause: Tick, checks: List<Dated> }
type Brief = Int where 1 <= it <= 12

test "each batch leaves the history that judging every check afresh would" (
  batches: List<Batch>,
  fresh_seconds: Brief,
) {
  policy = Policy { quorum: each(1, 2), fresh_seconds }
  var state = with_api(policy.quorum, fresh_seconds), now = 10
  for batch in batches {
    now += batch.pause / 4
    checks = batch.checks.map(one => reported(now + one.tick - 10, one.passed))
    expect record(edit state, batch.place.name, checks, now).is_empty()
    all_checks: List<Checks> = Place.all.map(place => {
      own = state.checks.all().under(("api", place.name)).to_list()
      own.map((((_, _, at), passed)) => Check { at, passed })
    })

    saved = state.history.all().to_list().map((((_, at), condition)) => Change { at, condition })
    expect saved == health.changes(all_checks, policy, Condition {}, from: 0, to: end_of_time)
  }
}

// A check that's dated `tick`, and sent when the server's clock says `clock`. A tick is a second.
data Timed { place: Place, tick: Tick, clock: Tick, passed: Bool }

test "a fast probe's checks never flatter us, and are safe to repeat" (timed: List<Timed>) {
  var state = with_api(quorum: each(1, 2)), accepted = List<Timed>()
  var unhurried = copy state  // It gets each check once its date has passed.
  for one in timed.sorted_by(one => one.clock) {
    if record_one(edit state, one.place.name, one.tick, one.passed, now: one.clock) is none {
      accepted.push(one)
      _ = record_one(edit unhurried, one.place.name, one.tick, one.passed, now: 300)
    }

    so_far = state.history.all().to_list()
    for again in accepted {
      _ = record_one(edit state, again.place.name, again.tick, again.passed, now: one.clock)
      expect state.history.all().to_list() == so_far
    }
  }

  last_date = accepted.map(one => one.tick).max() else 0
  for second in 0..80 {
    health = condition_at(state, "api", second).health
    by_dates = condition_at(unhurried, "api", second).health
    if by_dates is :down or health is :up or second >= last_date { expect health == by_dates }
  }
}

// A check that's dated `lead` seconds ahead, and sent after a silence of `pause` long ticks.
type Lead = Int where -10 <= it <= 10
data Resumed { place: Place, pause: LongTick, lead: Lead, passed: Bool }

test "each location's latest check is remembered, however old it is" (
  resumed: List<Resumed>,
  fresh_seconds: health.Freshness,
) {
  var state = with_api(quorum: 1, fresh_seconds), now = 10, counted = List<(Place, Second)>()
  for one in resumed {
    now += one.pause * long_tick
    expect record_one(edit state, one.place.name, now + one.lead, one.passed, now) is none
    counted.push((one.place, now + one.lead))
    if one.lead > 0 and not one.passed { counted.push((one.place, now)) }

    for place in Place.all {
      so_far = counted.filter(((by, at)) => by == place and at <= now).map(((_, at)) => at)
      expect check_as_of(state, "api", place.name, now)?.at == so_far.max()
    }
  }
}
