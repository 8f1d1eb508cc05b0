// Saves, finds and forgets checks. Each is kept for as long as a late one could make it necessary
// to judge its seconds again.
import server/rules
import server/store
import ./health { Check, Checks, Policy }
import ./intake { max_clock_lead }
import ./seconds { end_of_time, Second, Span }
import ./state { database, max_delay, State }

// How many old checks each new one may drop. After a break there can be millions, which is too many
// for one batch. This is more than even an early failure adds, so they still go in the end.
const max_forgotten = 2 * max_clock_lead

pub type SavedChecks = store.Table<(Text, Text, Second), Bool>

// A check counts from its date, so its place among the others doesn't depend on when it arrives, or
// how often. A failure that's `made` before its date counts for the seconds in between too, or
// there would be time to announce maintenance ahead of it.
pub fn save(
  edit saved: SavedChecks,
  component: Str,
  location: Str,
  passed: Bool,
  dated: Second,
  made: Second,
) {
  require made <= dated
  claim saved.row((component, location, dated)) is some(stands) and (passed or not stands)
  claim every key: (Text, Text, Second) {
    if (old saved).row(key) is some(had_passed) {
      saved.row(key) is some(stands) and (had_passed or not stands)
    }
  }

  claim every key: (Text, Text, Second) {
    if key.0 != component or key.1 != location or not (made <= key.2 <= dated) {
      saved.row(key) == (old saved).row(key)
    }
  }

  // Of two results in one second the failure stands, so that their order doesn't matter.
  if not passed {
    for second in made..=dated { saved.put((component, location, second), false) }
  } else if not saved.has((component, location, dated)) {
    saved.put((component, location, dated), true)
  }
}

// Drops the oldest few of a location's checks that are from before the second `before`.
pub fn forget(edit state: State, component: Str, location: Str, before: Second) {
  claim every key: (Text, Text, Second) {
    if key.0 != component or key.2 >= before or state.checks.row(key) is not none {
      state.checks.row(key) == (old state.checks).row(key)
    }
  }

  // A proof can't follow `.before(…)` on keys that have three parts, so the loop stops itself.
  var stale = List<Second>()
  for row in state.checks.all().under((component, location)).limit(max_forgotten) {
    invariant every earlier in stale { earlier < before }

    (_, _, at) = row.key()
    if at >= before { break }
    stale.push(at)
  }

  for at in stale { state.checks.remove((component, location, at)) }
}

// Lists the locations that have checked a component, skipping from one to the next.
pub fn locations(state: State, component: Str) -> List<Text> {
  var found = List<Text>()
  loop {
    rest = state.checks.all().under(component).after((component, found.last() else ""))
    [(_, location, _)] = rest.limit(1).keys() else return found
    found.push(location)
  }
}

// A location's latest check of a component as of `second`, whether or not it's still fresh.
pub fn check_as_of(state: State, component: Str, location: Str, second: Second) -> Check? {
  so_far = state.checks.all().under((component, location)).through((component, location, second))
  [((_, _, at), passed)] = so_far.reversed().limit(1).to_list() else return none
  Check { at, passed }
}

// The date of a location's first check of a component after `second`.
pub fn next_date(state: State, component: Str, location: Str, second: Second) -> Second {
  later = state.checks.all().under((component, location)).after((component, location, second))
  later.limit(1).keys().first()?.2 else end_of_time
}

// The checks of each location that could have a vote on a component in the seconds of `span`.
pub fn bearing_on(state: State, component: Str, policy: Policy, span: Span) -> List<Checks> {
  fresh = locations_after(state, component, span.from - policy.fresh_seconds)
  var checks: List<Checks> = fresh.map((((_, location), last)) => {
    if last.at <= span.from { [last] } else { checks_in(state, component, location, span) }
  })

  checks.reverse()  // It's quickest to judge the newest first.
  checks
}

// A location's checks of a component that bear on the seconds of `span`.
fn checks_in(state: State, component: Str, location: Str, span: Span) -> Checks {
  so_far = state.checks.all().under((component, location)).before((component, location, span.to))
  var found = List<Check>()
  for row in so_far.reversed() {
    (_, _, at) = row.key()
    found.push(Check { at, passed: row.value() })
    if at <= span.from { break }
  }

  found.reversed()
}

pub data LocationIndexes { dated: store.Index<(Text, Second)> }

pub LocationIndexes is store.Indexes<(Text, Text), Check> {
  fn add_keys(edit self, key: (Text, Text), check: Check) { @dated.add((key.0, check.at)) }
}

// Lists the locations that have a check of a component that's dated after `second`, each with its
// last one, oldest first.
fn locations_after(state: State, component: Str, second: Second) -> List<((Text, Text), Check)> {
  claim if is_index_complete(state) {
    every key: (Text, Text, Second) {
      if state.checks.row(key) is not none and key.0 == component and key.2 > second {
        any ((_, location), _) in result { location == key.1 }
      }
    }
  }

  state.location_index.all_by(it => it.dated).under(component).after((component, second)).to_list()
}

// Brings a location's row of `location_index` up to date with its checks.
pub fn index_location(edit state: State, component: Str, location: Str) {
  claim state.location_index.differs_only_at(old state.location_index, (component, location))
  claim every at: Second {
    if state.checks.row((component, location, at)) is not none {
      state.location_index.row((component, location)) is some(last) and at <= last.at
    }
  }

  newest_first = state.checks.all().under((component, location)).reversed()
  [((_, _, at), passed)] = newest_first.limit(1).to_list() else return
  state.location_index.put((component, location), Check { at, passed })
}

// Fills in `location_index`, which isn't saved. The server calls this before it takes any checks.
pub fn build_index() {
  // All of the components at once could be too much for one change.
  for component in database.state().components.all().keys() {
    database.change(rules.no_caller(), (state, tx) => {
      tx.allow_when_full()
      for location in locations(state, component) {
        index_location(edit state, component, location)
      }
    })
  }
}

// Only claims use the rest of this file.

// Whether a check made at `at` is fresh in some second that a late check could still reopen.
spec fn can_matter(state: State, component: Str, at: Int) -> Bool {
  state.components.row(component) is some(found)
    and at + found.policy.fresh_seconds > state.clock_floor - max_delay
}

// Whether every check that can still matter is still saved, and no failure has become a pass.
pub spec fn keeps_checks(before: State, after: State) -> Bool {
  every key: (Text, Text, Second) {
    if before.checks.row(key) is some(had_passed) and can_matter(after, key.0, key.2) {
      after.checks.row(key) is some(passed) and (had_passed or not passed)
    }
  }
}

// Whether no check is dated after the one that `location_index` has for its location.
pub spec fn is_index_complete(state: State) -> Bool {
  every key: (Text, Text, Second) {
    if state.checks.row(key) is not none {
      state.location_index.row((key.0, key.1)) is some(last) and key.2 <= last.at
    }
  }
}
