// What it means for an outage to have its true beginning, and why each does.
part of health

// Whether the history has no second that's up from `first` through `last`.
spec fn is_never_up(history: [Change], before: Condition, first: Int, last: Int) -> Bool {
  every second in first..=last { recorded_at(history, before, second).health is not :up }
}

// What `dates_outages` means for one second, without going back a second at a time.
spec fn has_true_beginning(history: [Change], before: Condition, from: Int, second: Int) -> Bool {
  spec began = recorded_at(history, before, second).outage_began
  if before.outage_began is not none and is_never_up(history, before, from, second) {
    return began == before.outage_began
  }

  // It began at a second that was down, and it hasn't been up since.
  (if began is some(first) {
    from <= first <= second
      and recorded_at(history, before, first).health is :down
      and is_never_up(history, before, first, second)
  })
    // It began no later than any such second, which would leave room to announce maintenance.
    and every down in from..=second {
      if recorded_at(history, before, down).health is :down
          and is_never_up(history, before, down, second) {
        began is some(first) and first <= down
      }
    }
}

proof fn beginnings_are_true(history: [Change], before: Condition, from: Int, second: Int) {
  require dates_outages(history, before, from, end_of_time), from - 1 <= second < end_of_time
  decreases second - from + 1
  claim has_true_beginning(history, before, from, second)

  if second >= from { beginnings_are_true(history, before, from, second - 1) }
}
