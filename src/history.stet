// Each component's history, which is the changes in its condition. Unlike checks, those are kept
// for good.
part proofs/history

import server/store
import ./health { Change, Condition }
import ./proofs/past { keeps_history }
import ./saved_checks
import ./seconds { end_of_time, Second, Span }
import ./state { State }

pub type History = store.Table<(Text, Second), Condition>

pub fn condition_at(state: State, component: Str, second: Second) -> Condition {
  claim result == saved_at(state.history, component, second)

  so_far = state.history.all().under(component).through((component, second))
  [((_, at), condition)] = so_far.reversed().limit(1).to_list() else {
    proof lasts_until_a_change(state.history, component, Int.min_value() - 1, second)
    return Condition {}
  }

  prove at <= second
  prove state.history.row((component, at)) == condition
  proof lasts_until_a_change(state.history, component, at, second)
  condition
}

// When a component's condition first changes after `second`.
pub fn next_change(state: State, component: Str, second: Second) -> Second {
  require second < end_of_time
  claim second < result
  claim every later in second..result {
    saved_at(state.history, component, later) == saved_at(state.history, component, second)
  } by {
    lasts_until_a_change(state.history, component, second, later)
  }

  rest = state.history.all().under(component).after((component, second))
  [(_, at)] = rest.limit(1).keys() else return end_of_time
  at
}

// Judges a component's health again in the seconds of `span`, and brings its history up to date.
pub fn judge_again(edit state: State, component: Str, span: Span) {
  claim keeps_history(old state.history, state.history, span.from)
  claim if has_true_dates(old state.history) { has_true_dates(state.history) }

  (from, to, policy) = (span.from, span.to, state.policy_of(component))
  checks = saved_checks.bearing_on(state, component, policy, span)
  before = condition_at(state, component, from - 1)
  found = health.changes(checks, policy, before, from, to)
  if found == saved_changes(state, component, from, to) { return }

  later = [Change { at: to, condition: condition_at(state, component, to) }]
    + saved_changes(state, component, to + 1, end_of_time)
  changes = health.carry_on(found, later, before, from)
  spec was = state.history
  remove_from(edit state.history, component, from)
  add_changes(edit state.history, component, changes, from)
  proof keeps_true_dates(was, state.history, component, changes, from)
}

fn saved_changes(state: State, component: Str, from: Second, to: Second) -> List<Change> {
  claim every change in result { from <= change.at }
  claim every i in 1..result.size { result[i - 1].at < result[i].at }

  rows = state.history.all().under(component).from((component, from)).before((component, to))
  rows.to_list().map((((_, at), condition)) => Change { at, condition })
}

fn remove_from(edit history: History, component: Str, from: Second) {
  claim every name: Text {
    every at: Second {
      history.row((name, at))
        == if name == component and at >= from { none } else { (old history).row((name, at)) }
    }
  }

  keys = history.all().under(component).from((component, from)).keys()
  for done, key in keys {
    invariant every name: Text {
      every at: Second {
        history.row((name, at))
          == if keys[..done].has((name, at)) { none } else { (old history).row((name, at)) }
      }
    }

    history.remove(key)
  }
}

fn add_changes(edit history: History, component: Str, changes: [Change], from: Second) {
  proved require every at: Second {
    if at >= from { history.row((component, at)) is none }
  }

  proved require every change in changes { from <= change.at }
  proved require every i in 1..changes.size { changes[i - 1].at < changes[i].at }
  spec before = saved_at(old history, component, from - 1)
  claim every name: Text {
    every at: Second {
      if name != component or at < from { history.row((name, at)) == (old history).row((name, at)) }
    }
  }

  claim every second in from..end_of_time {
    saved_at(history, component, second) == health.recorded_at(changes, before, second)
  }

  for done, change in changes {
    invariant every at: Second {
      if at >= (if done == 0 { from } else { changes[done - 1].at + 1 }) {
        history.row((component, at)) is none
      }
    }

    // The table reads back as the changes that have been put in it so far.
    invariant every second in from..end_of_time {
      saved_at(history, component, second) == health.recorded_at(changes[..done], before, second)
    }

    history.put((component, change.at), change.condition)
  }
}

// Only claims use the rest of this file.

// A component's condition is that of its last change, and is unknown before the first.
pub spec fn saved_at(history: History, component: Str, second: Int) -> Condition {
  decreases second - Int.min_value() + 1

  if not (Int.min_value() <= second <= Int.max_value()) { return Condition {} }
  history.row((component, second)) else saved_at(history, component, second - 1)
}

// Whether every outage in every component's history has the right first second.
pub spec fn has_true_dates(history: History) -> Bool {
  every component: Text { is_dated(history, component) }
}

spec fn is_dated(history: History, component: Str) -> Bool {
  every second in Int.min_value()..end_of_time {
    saved_at(history, component, second).outage_began == health.outage_at(
      saved_at(history, component, second - 1).outage_began,
      saved_at(history, component, second).health,
      second,
    )
  }
}
