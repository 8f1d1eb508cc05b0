// Turns the checks that arrive into each component's history.
//
// Only changes of condition are kept for good. Checks are kept for as long as a late one could make
// it necessary to judge their seconds again.
import time
import server/store
import ./health { Check, Checks, Condition, Policy }
import ./seconds { end_of_time, second_of, Second }
import ./state { max_delay, Name, State }

// How many seconds fast a probe's clock may be.
const max_clock_lead = 10

pub data ReportedCheck { component: Name, at: time.Timestamp, passed: Bool }

pub type Refusal = no_such_component | too_late | in_the_future
pub data RefusedCheck { index: Int, reason: Refusal }

// Saves a location's checks, in any order, and returns those that it refused. One bad check doesn't
// stop the rest, or a probe that kept sending it would silence its whole location.
pub fn record(
  edit state: State,
  location: Str,
  checks: [ReportedCheck],
  now: Second,
) -> List<RefusedCheck> {
  var refused = List<RefusedCheck>(), earliest = Map<Text, Second>()
  for index, check in checks {
    if refusal(state, check, now) is some(reason) {
      refused.push(RefusedCheck { index, reason })
      continue
    }

    // A check was made no later than it arrived. Dating a failure any later would leave time to
    // announce maintenance ahead of it.
    at = min(second_of(check.at), now)

    // Of two results in one second the failure stands, so that their order doesn't matter.
    passed = check.passed and state.checks.get((check.component, location, at)) != false
    state.checks.put((check.component, location, at), passed)
    state.newest_check = max(state.newest_check, at)
    earliest[check.component] = min(at, earliest.get(check.component) else at)
  }

  for name, from in earliest {
    component = state.components.get(name) else panic("checks of unknown components are refused")
    judge_again(edit state, name, component.policy, from)
    forget_checks(edit state, name, location, now - max_delay - component.policy.fresh_seconds)
  }

  refused
}

fn refusal(state: State, check: ReportedCheck, now: Second) -> Refusal? {
  if not state.components.has(check.component) { return :no_such_component }
  if second_of(check.at) > now + max_clock_lead { return :in_the_future }
  if min(second_of(check.at), now) < state.present(now) - max_delay { return :too_late }
  none
}

// Replaces a component's history from the second `from` on.
fn judge_again(edit state: State, component: Str, policy: Policy, from: Second) {
  checks = locations(state, component).map(place => checks_from(state, component, place, from))
  before = condition_at(state, component, from - 1)
  for key in state.history.all().under(component).from((component, from)).keys() {
    state.history.remove(key)
  }

  for change in health.changes(checks, policy, before, from) {
    state.history.put((component, change.at), change.condition)
  }
}

fn forget_checks(edit state: State, component: Str, location: Str, before: Second) {
  stale = state.checks.all().under((component, location)).before((component, location, before))
  for key in stale.keys() { state.checks.remove(key) }
}

// Lists the locations that have checked a component, skipping from one to the next.
pub fn locations(state: State, component: Str) -> List<Text> {
  var found = List<Text>()
  loop {
    rest = state.checks.all().under(component).after((component, found.last() else ""))
    [(_, location, _)] = rest.limit(1).keys() else return found
    found.push(location)
  }
}

// A location's latest check of a component as of `second`, whether or not it's still fresh.
pub fn latest_check(state: State, component: Str, location: Str, second: Second) -> Check? {
  made = state.checks.all().under((component, location)).through((component, location, second))
  [((_, _, at), passed)] = made.reversed().limit(1).to_list() else return none
  Check { at, passed }
}

// A location's checks of a component that bear on the seconds from `from` on.
fn checks_from(state: State, component: Str, location: Str, from: Second) -> Checks {
  start = latest_check(state, component, location, from)?.at else from
  rows = state.checks.all().under((component, location)).from((component, location, start))
  rows.to_list().map((((_, _, at), passed)) => Check { at, passed })
}

pub type History = store.Table<(Text, Second), Condition>

// A component's condition is that of its last change, and is unknown before the first.
pub spec fn saved_at(history: History, component: Str, second: Int) -> Condition {
  decreases second - Int.min_value() + 1

  if not (Int.min_value() <= second <= Int.max_value()) { return Condition {} }
  history.row((component, second)) else saved_at(history, component, second - 1)
}

proof fn lasts_until_a_change(history: History, component: Str, first: Int, last: Int) {
  require Int.min_value() - 1 <= first <= last <= Int.max_value()
  require every second in first + 1..=last { history.row((component, second)) is none }
  decreases last - first
  claim saved_at(history, component, last) == saved_at(history, component, first)

  if first < last { lasts_until_a_change(history, component, first, last - 1) }
}

pub fn condition_at(state: State, component: Str, second: Second) -> Condition {
  claim result == saved_at(state.history, component, second)

  so_far = state.history.all().under(component).through((component, second))
  [((_, at), condition)] = so_far.reversed().limit(1).to_list() else {
    proof lasts_until_a_change(state.history, component, Int.min_value() - 1, second)
    return Condition {}
  }

  prove at <= second
  prove state.history.row((component, at)) == condition
  proof lasts_until_a_change(state.history, component, at, second)
  condition
}

// When a component's condition first changes after `second`.
pub fn next_change(state: State, component: Str, second: Second) -> Second {
  require second < end_of_time
  claim second < result
  claim every later in second..result {
    saved_at(state.history, component, later) == saved_at(state.history, component, second)
  } by {
    lasts_until_a_change(state.history, component, second, later)
  }

  rest = state.history.all().under(component).after((component, second))
  [(_, at)] = rest.limit(1).keys() else return end_of_time
  at
}
