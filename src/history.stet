// Turns the checks that arrive into each component's history.
//
// Only changes of condition are kept for good. Checks are kept for as long as a late one could make
// it necessary to judge their seconds again.
part proofs/history

import time
import server/rules
import server/store
import ./health { Change, Check, Checks, Condition, Policy }
import ./proofs/past { keeps_history }
import ./seconds { end_of_time, second_of, Second }
import ./state { database, max_delay, State }

// How many seconds fast a probe's clock may be.
const max_clock_lead = 10

// How many old checks each new one may drop. After a break there can be millions, which is too many
// for one batch. This is more than even an early failure adds, so they still go in the end.
const max_forgotten = 2 * max_clock_lead

// `component` can be any text, so that a misspelled one is refused like any other that's unknown.
pub data ReportedCheck { component: Text, at: time.Timestamp, passed: Bool }

pub type Refusal = no_such_component | too_late | in_the_future
pub data RefusedCheck { index: Int, reason: Refusal }

// Saves a location's checks, in any order, and returns those that it refused. One bad check doesn't
// stop the rest, or a probe that kept sending it would silence its whole location.
pub fn record(
  edit state: State,
  location: Str,
  checks: [ReportedCheck],
  now: Second,
) -> List<RefusedCheck> {
  spec cutoff = (old state).present(now) - max_delay
  claim keeps_history(old state.history, state.history, cutoff)
  claim if has_true_dates(old state.history) { has_true_dates(state.history) }
  claim if has_last_checks(old state) { has_last_checks(state) }

  // No check is forgotten while it can still matter, whether it was saved before or has just come.
  claim keeps_checks(old state, state)
  claim every check in checks {
    if is_acceptable(old state, check, now) { is_saved(state.checks, location, check) }
  }

  var refused = List<RefusedCheck>(), reopened = Map<Text, Span>()
  for index, check in checks {
    invariant every _, span in reopened { span.from >= cutoff }
    invariant state.present(now) == (old state).present(now)
    invariant keeps_checks(old state, state)
    invariant if has_last_checks(old state) { has_last_checks(state) }
    invariant every earlier in checks[..index] {
      if is_acceptable(old state, earlier, now) { is_saved(state.checks, location, earlier) }
    }

    if refusal(state, check, now) is some(reason) {
      refused.push(RefusedCheck { index, reason })
      continue
    }

    // A check was made no later than it arrived.
    dated = second_of(check.at)
    at = min(dated, now)
    if seconds_reached(state, check, location, at) is some(span) {
      reopened[check.component] = span.joined(reopened.get(check.component) else span)
    }

    save_check(edit state.checks, check.component, location, check.passed, dated, at)
    copy_last_check(edit state, check.component, location)
    state.newest_check = max(state.newest_check, at)

    // Operators see the latest check however old it is, and an early pass hasn't replaced it yet.
    stale_before = state.settled() - policy_of(state, check.component).fresh_seconds
    latest = latest_check(state, check.component, location, now)?.at else now
    forget_checks(edit state, check.component, location, min(stale_before, latest))
  }

  for name, span in reopened { judge_again(edit state, name, span) }
  refused
}

fn policy_of(state: State, component: Str) -> Policy {
  state.components.get(component)?.policy else panic("checks of unknown components are refused")
}

// The seconds from `from` up to but not including `to`.
data Span { from: Second, to: Second } where from < to

fn Span.joined(self, other: Span) -> Span {
  Span { from: min(@from, other.from), to: max(@to, other.to) }
}

// The seconds in which saving a check could change its location's vote, if there are any. It lasts
// until it's stale or the next one is made, and adds nothing while the one before says the same.
fn seconds_reached(state: State, check: ReportedCheck, location: Str, made: Second) -> Span? {
  require made <= second_of(check.at)
  claim if result is some(span) { span.from >= made }

  (component, dated) = (check.component, second_of(check.at))
  fresh_seconds = policy_of(state, component).fresh_seconds
  later = state.checks.all().under((component, location)).after((component, location, dated))
  to = min(dated + fresh_seconds, later.limit(1).keys().first()?.2 else end_of_time)

  var from = if check.passed { dated } else { made }
  if latest_check(state, component, location, dated) is some(previous)
      and previous.passed == check.passed
      and previous.at <= from {
    from = max(from, previous.at + fresh_seconds)
  }

  if from < to { Span { from, to } } else { none }
}

type SavedChecks = store.Table<(Text, Text, Second), Bool>

// A check counts from its date, so its place among the others doesn't depend on when it arrives, or
// how often. A failure that's `made` before its date counts for the seconds in between too, or
// there would be time to announce maintenance ahead of it.
fn save_check(
  edit saved: SavedChecks,
  component: Str,
  location: Str,
  passed: Bool,
  dated: Second,
  made: Second,
) {
  require made <= dated
  claim saved.row((component, location, dated)) is some(stands) and (passed or not stands)
  claim every key: (Text, Text, Second) {
    if (old saved).row(key) is some(had_passed) {
      saved.row(key) is some(stands) and (had_passed or not stands)
    }
  }

  claim every key: (Text, Text, Second) {
    if key.0 != component or key.1 != location or not (made <= key.2 <= dated) {
      saved.row(key) == (old saved).row(key)
    }
  }

  // Of two results in one second the failure stands, so that their order doesn't matter.
  if not passed {
    for second in made..=dated { saved.put((component, location, second), false) }
  } else if not saved.has((component, location, dated)) {
    saved.put((component, location, dated), true)
  }
}

fn refusal(state: State, check: ReportedCheck, now: Second) -> Refusal? {
  if not state.components.has(check.component) { return :no_such_component }
  if second_of(check.at) > now + max_clock_lead { return :in_the_future }
  if min(second_of(check.at), now) < state.present(now) - max_delay { return :too_late }
  none
}

spec fn is_acceptable(state: State, check: ReportedCheck, now: Second) -> Bool {
  state.components.row(check.component) is not none
    and second_of(check.at) <= now + max_clock_lead
    and min(second_of(check.at), now) >= max(now, state.newest_check) - max_delay
}

// Whether the check is saved under its date, unless a failure stands there in its place.
spec fn is_saved(saved: SavedChecks, location: Str, check: ReportedCheck) -> Bool {
  saved.row((check.component, location, second_of(check.at))) is some(passed)
    and (check.passed or not passed)
}

// Whether a check made at `at` is fresh in some second that a late check could still reopen.
spec fn can_matter(state: State, component: Str, at: Int) -> Bool {
  state.components.row(component) is some(found)
    and at + found.policy.fresh_seconds > state.newest_check - max_delay
}

// Whether every check that can still matter is still saved, and no failure has become a pass.
pub spec fn keeps_checks(before: State, after: State) -> Bool {
  every key: (Text, Text, Second) {
    if before.checks.row(key) is some(had_passed) and can_matter(after, key.0, key.2) {
      after.checks.row(key) is some(passed) and (had_passed or not passed)
    }
  }
}

// Whether no check is dated after the one that's kept as its location's last.
pub spec fn has_last_checks(state: State) -> Bool {
  every key: (Text, Text, Second) {
    if state.checks.row(key) is not none {
      state.last_checks.row((key.0, key.1)) is some(last) and key.2 <= last.at
    }
  }
}

// Whether every outage in every component's history has the right first second.
pub spec fn has_true_dates(history: History) -> Bool {
  every component: Text { is_dated(history, component) }
}

spec fn is_dated(history: History, component: Str) -> Bool {
  every second in Int.min_value()..end_of_time {
    saved_at(history, component, second).outage_began == health.outage_at(
      saved_at(history, component, second - 1).outage_began,
      saved_at(history, component, second).health,
      second,
    )
  }
}

// Judges a component's health again in the seconds of `span`, and brings its history up to date.
fn judge_again(edit state: State, component: Str, span: Span) {
  claim keeps_history(old state.history, state.history, span.from)
  claim if has_true_dates(old state.history) { has_true_dates(state.history) }

  (from, to, policy) = (span.from, span.to, policy_of(state, component))
  fresh = last_checks_after(state, component, from - policy.fresh_seconds)
  var checks: List<Checks> = fresh.map((((_, location), last)) => {
    if last.at <= from { [last] } else { checks_in(state, component, location, span) }
  })

  checks.reverse()  // It's quickest to judge the newest first.
  before = condition_at(state, component, from - 1)
  found = health.changes(checks, policy, before, from, to)
  if found == saved_changes(state, component, from, to) { return }

  later = [Change { at: to, condition: condition_at(state, component, to) }]
    + saved_changes(state, component, to + 1, end_of_time)
  changes = health.carry_on(found, later, before, from)
  spec was = state.history
  remove_from(edit state.history, component, from)
  add_changes(edit state.history, component, changes, from)
  proof keeps_true_dates(was, state.history, component, changes, from)
}

fn saved_changes(state: State, component: Str, from: Second, to: Second) -> List<Change> {
  claim every change in result { from <= change.at }
  claim every i in 1..result.size { result[i - 1].at < result[i].at }

  rows = state.history.all().under(component).from((component, from)).before((component, to))
  rows.to_list().map((((_, at), condition)) => Change { at, condition })
}

fn remove_from(edit history: History, component: Str, from: Second) {
  claim every name: Text {
    every at: Second {
      history.row((name, at))
        == if name == component and at >= from { none } else { (old history).row((name, at)) }
    }
  }

  keys = history.all().under(component).from((component, from)).keys()
  for done, key in keys {
    invariant every name: Text {
      every at: Second {
        history.row((name, at))
          == if keys[..done].has((name, at)) { none } else { (old history).row((name, at)) }
      }
    }

    history.remove(key)
  }
}

fn add_changes(edit history: History, component: Str, changes: [Change], from: Second) {
  proved require every at: Second {
    if at >= from { history.row((component, at)) is none }
  }

  proved require every change in changes { from <= change.at }
  proved require every i in 1..changes.size { changes[i - 1].at < changes[i].at }
  spec before = saved_at(old history, component, from - 1)
  claim every name: Text {
    every at: Second {
      if name != component or at < from { history.row((name, at)) == (old history).row((name, at)) }
    }
  }

  claim every second in from..end_of_time {
    saved_at(history, component, second) == health.recorded_at(changes, before, second)
  }

  for done, change in changes {
    invariant every at: Second {
      if at >= (if done == 0 { from } else { changes[done - 1].at + 1 }) {
        history.row((component, at)) is none
      }
    }

    // The table reads back as the changes that have been put in it so far.
    invariant every second in from..end_of_time {
      saved_at(history, component, second) == health.recorded_at(changes[..done], before, second)
    }

    history.put((component, change.at), change.condition)
  }
}

// Drops the oldest few of a location's checks that are from before the second `before`.
fn forget_checks(edit state: State, component: Str, location: Str, before: Second) {
  claim every key: (Text, Text, Second) {
    if key.0 != component or key.2 >= before or state.checks.row(key) is not none {
      state.checks.row(key) == (old state.checks).row(key)
    }
  }

  // A proof can't follow `.before(…)` on keys that have three parts, so the loop stops itself.
  var stale = List<Second>()
  for row in state.checks.all().under((component, location)).limit(max_forgotten) {
    invariant every earlier in stale { earlier < before }

    (_, _, at) = row.key()
    if at >= before { break }
    stale.push(at)
  }

  for at in stale { state.checks.remove((component, location, at)) }
}

// Lists the locations that have checked a component, skipping from one to the next.
pub fn locations(state: State, component: Str) -> List<Text> {
  var found = List<Text>()
  loop {
    rest = state.checks.all().under(component).after((component, found.last() else ""))
    [(_, location, _)] = rest.limit(1).keys() else return found
    found.push(location)
  }
}

// Lists the locations that have a check of a component that's dated after `second`, each with its
// last one, oldest first.
fn last_checks_after(state: State, component: Str, second: Second) -> List<((Text, Text), Check)> {
  claim if has_last_checks(state) {
    every key: (Text, Text, Second) {
      if state.checks.row(key) is not none and key.0 == component and key.2 > second {
        any ((_, location), _) in result { location == key.1 }
      }
    }
  }

  state.last_checks.all_by(it => it.dated).under(component).after((component, second)).to_list()
}

fn copy_last_check(edit state: State, component: Str, location: Str) {
  claim state.last_checks.differs_only_at(old state.last_checks, (component, location))
  claim every at: Second {
    if state.checks.row((component, location, at)) is not none {
      state.last_checks.row((component, location)) is some(last) and at <= last.at
    }
  }

  newest_first = state.checks.all().under((component, location)).reversed()
  [((_, _, at), passed)] = newest_first.limit(1).to_list() else return
  state.last_checks.put((component, location), Check { at, passed })
}

// Fills in `last_checks`, which isn't saved. The server calls this before it takes any checks.
pub fn restore_last_checks() {
  // All of the components at once could be too much for one change.
  for component in database.state().components.all().keys() {
    database.change(rules.no_caller(), (state, tx) => {
      tx.allow_when_full()
      for location in locations(state, component) {
        copy_last_check(edit state, component, location)
      }
    })
  }
}

// A location's latest check of a component as of `second`, whether or not it's still fresh.
pub fn latest_check(state: State, component: Str, location: Str, second: Second) -> Check? {
  made = state.checks.all().under((component, location)).through((component, location, second))
  [((_, _, at), passed)] = made.reversed().limit(1).to_list() else return none
  Check { at, passed }
}

// A location's checks of a component that bear on the seconds of `span`.
fn checks_in(state: State, component: Str, location: Str, span: Span) -> Checks {
  made = state.checks.all().under((component, location)).before((component, location, span.to))
  var found = List<Check>()
  for row in made.reversed() {
    (_, _, at) = row.key()
    found.push(Check { at, passed: row.value() })
    if at <= span.from { break }
  }

  found.reversed()
}

pub type History = store.Table<(Text, Second), Condition>

// A component's condition is that of its last change, and is unknown before the first.
pub spec fn saved_at(history: History, component: Str, second: Int) -> Condition {
  decreases second - Int.min_value() + 1

  if not (Int.min_value() <= second <= Int.max_value()) { return Condition {} }
  history.row((component, second)) else saved_at(history, component, second - 1)
}

pub fn condition_at(state: State, component: Str, second: Second) -> Condition {
  claim result == saved_at(state.history, component, second)

  so_far = state.history.all().under(component).through((component, second))
  [((_, at), condition)] = so_far.reversed().limit(1).to_list() else {
    proof lasts_until_a_change(state.history, component, Int.min_value() - 1, second)
    return Condition {}
  }

  prove at <= second
  prove state.history.row((component, at)) == condition
  proof lasts_until_a_change(state.history, component, at, second)
  condition
}

// When a component's condition first changes after `second`.
pub fn next_change(state: State, component: Str, second: Second) -> Second {
  require second < end_of_time
  claim second < result
  claim every later in second..result {
    saved_at(state.history, component, later) == saved_at(state.history, component, second)
  } by {
    lasts_until_a_change(state.history, component, second, later)
  }

  rest = state.history.all().under(component).after((component, second))
  [(_, at)] = rest.limit(1).keys() else return end_of_time
  at
}
