// Accepts or refuses the checks that arrive, and has the seconds that they affect judged again.
import time
import ./history { has_true_dates }
import ./proofs/past { keeps_history }
import ./saved_checks { check_as_of, is_index_complete, keeps_checks, SavedChecks }
import ./seconds { second_of, Second, Span }
import ./state { max_delay, State }

// How many seconds fast a probe's clock may be.
pub const max_clock_lead = 10

// `component` can be any text, so that a misspelled one is refused like any other that's unknown.
pub data ReportedCheck { component: Text, at: time.Timestamp, passed: Bool }

pub type Refusal = no_such_component | too_late | in_the_future
pub data RefusedCheck { index: Int, reason: Refusal }

// Saves a location's checks, in any order, and returns those that it refused. One bad check doesn't
// stop the rest, or a probe that kept sending it would silence its whole location.
pub fn record(
  edit state: State,
  location: Str,
  checks: [ReportedCheck],
  now: Second,
) -> List<RefusedCheck> {
  spec cutoff = (old state).present(now) - max_delay
  claim keeps_history(old state.history, state.history, cutoff)
  claim if has_true_dates(old state.history) { has_true_dates(state.history) }
  claim if is_index_complete(old state) { is_index_complete(state) }

  // No check is forgotten while it can still matter, whether it was saved before or has just come.
  claim keeps_checks(old state, state)
  claim every check in checks {
    if is_acceptable(old state, check, now) { is_saved(state.checks, location, check) }
  }

  var refused = List<RefusedCheck>(), reopened = Map<Text, Span>()
  for index, check in checks {
    invariant every _, span in reopened { span.from >= cutoff }
    invariant state.present(now) == (old state).present(now)
    invariant keeps_checks(old state, state)
    invariant if is_index_complete(old state) { is_index_complete(state) }
    invariant every earlier in checks[..index] {
      if is_acceptable(old state, earlier, now) { is_saved(state.checks, location, earlier) }
    }

    if refusal(state, check, now) is some(reason) {
      refused.push(RefusedCheck { index, reason })
      continue
    }

    // A check was made no later than it arrived.
    dated = second_of(check.at)
    made = min(dated, now)
    if seconds_affected(state, check, location, made) is some(span) {
      reopened[check.component] = span.joined(reopened.get(check.component) else span)
    }

    saved_checks.save(edit state.checks, check.component, location, check.passed, dated, made)
    saved_checks.index_location(edit state, check.component, location)
    state.clock_floor = max(state.clock_floor, made)

    // Operators see the latest check however old it is, and an early pass hasn't replaced it yet.
    stale_before = state.settled() - state.policy_of(check.component).fresh_seconds
    latest = check_as_of(state, check.component, location, now)?.at else now
    saved_checks.forget(edit state, check.component, location, min(stale_before, latest))
  }

  for name, span in reopened { history.judge_again(edit state, name, span) }
  refused
}

fn refusal(state: State, check: ReportedCheck, now: Second) -> Refusal? {
  if not state.components.has(check.component) { return :no_such_component }
  if second_of(check.at) > now + max_clock_lead { return :in_the_future }
  if min(second_of(check.at), now) < state.present(now) - max_delay { return :too_late }
  none
}

// The seconds in which saving a check could change its location's vote, if there are any. It lasts
// until it's stale or the next one is made, and adds nothing while the one before says the same.
fn seconds_affected(state: State, check: ReportedCheck, location: Str, made: Second) -> Span? {
  require made <= second_of(check.at)
  claim if result is some(span) { span.from >= made }

  (component, dated) = (check.component, second_of(check.at))
  fresh_seconds = state.policy_of(component).fresh_seconds
  to = min(dated + fresh_seconds, saved_checks.next_date(state, component, location, dated))

  // A failure also counts for the seconds before its date, so the one before it may be dated after
  // `from`, as when it's sent again with the clock set back. That says nothing of `from` itself.
  var from = if check.passed { dated } else { made }
  if check_as_of(state, component, location, dated) is some(previous)
      and previous.passed == check.passed
      and previous.at <= from {
    from = max(from, previous.at + fresh_seconds)
  }

  if from < to { Span { from, to } } else { none }
}

// Only claims use the rest of this file.

spec fn is_acceptable(state: State, check: ReportedCheck, now: Second) -> Bool {
  state.components.row(check.component) is not none
    and second_of(check.at) <= now + max_clock_lead
    and min(second_of(check.at), now) >= max(now, state.clock_floor) - max_delay
}

// Whether the check is saved under its date, unless a failure stands there in its place.
spec fn is_saved(saved: SavedChecks, location: Str, check: ReportedCheck) -> Bool {
  saved.row((check.component, location, second_of(check.at))) is some(passed)
    and (check.passed or not passed)
}
