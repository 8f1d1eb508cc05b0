// Other writes wait for a batch, and one that works for too long is refused. So however long the
// past is, these tests give a check only a little CPU time. A test's CPU time is a count of steps,
// so it's the same on every machine.
import tasks
import ./health { Freshness }
import ./helpers/states { record_one, reported, with_api }
import ./intake
import ./seconds { Second }
import ./state { State }

// Saves a location's checks as if they had come in on time. They're in order.
fn record_on_time(edit state: State, location: Str, times: [Second], passed: fn(Second) -> Bool) {
  for several in times.chunks_by(at => at / 600) {
    checks = several.map(at => reported(at, passed(at)))
    expect intake.record(edit state, location, checks, several[several.size - 1]).is_empty()
  }
}

// The test fails if this takes over a millisecond, which is about what it takes to drop 300 checks.
fn record_quickly(state: State, location: Str, at: Second, passed: Bool, now: Second) {
  refused = tasks.isolated(limits: tasks.Limits { cpu: :total(1ms) }, () => {
    var after = copy state
    record_one(edit after, location, at, passed, now)
  })

  expect refused is none
}

type Spacing = Int where 1 <= it <= 10
type Minutes = Int where 0 <= it <= 90

test "a check after a break is quick, however many came before the break" (
  fresh_seconds: Freshness,
  spacing: Spacing,
  busy: Minutes,
  silent: Minutes,
  passed: Bool,
) {
  var state = with_api(quorum: 1, fresh_seconds)
  record_on_time(
    edit state,
    "paris",
    List.filled_by(busy * 60 / spacing, turn => turn * spacing),
    _ => true,
  )
  now = (busy + silent) * 60
  record_quickly(state, "paris", now, passed, now)
}

type Gone = Int where 0 <= it <= 1000
type Lateness = Int where 0 <= it <= 900

test "a check is quick, however many locations had gone stale by its date" (
  fresh_seconds: Freshness,
  gone: Gone,
  silent: Minutes,
  lateness: Lateness,
  passed: Bool,
) {
  var state = with_api(quorum: 1, fresh_seconds)
  for turn in 0..gone {
    record_on_time(edit state, "host-{turn}", [turn * fresh_seconds], _ => true)
  }

  at = gone * fresh_seconds + silent * 60
  record_quickly(state, each("paris", "host-0"), at, passed, now: at + lateness)
}

type Others = Int where 0 <= it <= 4

// This is how a probe catches up after it has been cut off, and it may send hundreds of batches.
test "a late check that only repeats its location's last result is quick, whatever has come since" (
  fresh_seconds: Freshness,
  spacing: Spacing,
  others: Others,
  lateness: Lateness,
  flaps: Bool,
) {
  var state = with_api(quorum: 1, fresh_seconds)
  record_on_time(edit state, "paris", [0], _ => true)
  since = List.filled_by(lateness + 1, offset => spacing + offset)
  for other in 0..others {
    record_on_time(edit state, "host-{other}", since, at => not flaps or at % 2 == 0)
  }

  record_quickly(state, "paris", at: spacing, passed: true, now: spacing + lateness)
}

type Voters = Int where 0 <= it <= 250

test "a check that's on time is quick, even if each other location goes stale in its own second" (
  voters: Voters,
  passed: Bool,
) {
  var state = with_api(quorum: 1, fresh_seconds: 3600)
  for turn in 0..voters {
    record_on_time(edit state, "host-{turn}", [turn], at => at % 2 == 0)
  }

  record_quickly(state, "paris", at: voters + each(0, 10), passed, now: voters)
}
