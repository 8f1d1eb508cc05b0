// Lemmas about the saved history.
part of history

proof fn lasts_until_a_change(history: History, component: Str, first: Int, last: Int) {
  require Int.min_value() - 1 <= first <= last <= Int.max_value()
  require every second in first + 1..=last { history.row((component, second)) is none }
  decreases last - first
  claim saved_at(history, component, last) == saved_at(history, component, first)

  if first < last { lasts_until_a_change(history, component, first, last - 1) }
}

pub proof fn same_rows_same_past(one: History, other: History, component: Str, second: Int) {
  require every at: Second {
    if at <= second { one.row((component, at)) == other.row((component, at)) }
  }

  decreases second - Int.min_value() + 1
  claim saved_at(one, component, second) == saved_at(other, component, second)

  if second >= Int.min_value() { same_rows_same_past(one, other, component, second - 1) }
}

proof fn keeps_true_dates(
  was: History,
  now: History,
  component: Str,
  changes: [Change],
  from: Second,
) {
  spec before = saved_at(was, component, from - 1)

  require health.dates_outages(changes, before, from, end_of_time)
  require every name: Text {
    every at: Second {
      if name != component or at < from { now.row((name, at)) == was.row((name, at)) }
    }
  }

  require every second in from..end_of_time {
    saved_at(now, component, second) == health.recorded_at(changes, before, second)
  }

  claim if has_true_dates(was) { has_true_dates(now) }

  if not has_true_dates(was) { return }
  prove every name: Text { is_dated(now, name) }
}

pub proof fn new_history_has_true_dates() { claim has_true_dates(State {}.history) }
