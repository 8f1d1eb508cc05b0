// Helpers that build a State directly, with no server.
import ../health { Freshness, Policy, Quorum }
import ../intake { Refusal, ReportedCheck }
import ../names { Names }
import ../products { Component, Definition, Description, Needs, Product, Revision, Terms }
import ../seconds { timestamp, Second }
import ../state { State }
import ../windows { Window }

fn with_components(names: [Str], policy: Policy) -> State {
  var state = State {}
  for name in names {
    state.components.insert(name, Component { policy, created: 0 })
  }

  state
}

pub fn with_api(quorum: Quorum, fresh_seconds: Freshness = 60) -> State {
  with_components(["api"], Policy { quorum, fresh_seconds })
}

// Has components a, b and c. One location decides for each, and its checks are fresh for an hour.
pub fn three_components() -> State {
  with_components(["a", "b", "c"], Policy { quorum: 1, fresh_seconds: 3600 })
}

pub fn reported(at: Second, passed: Bool, component: Str = "api") -> ReportedCheck {
  ReportedCheck { component, at: timestamp(at), passed }
}

// Takes in one check, and returns why it was refused, if it was.
pub fn record_one(
  edit state: State,
  location: Str,
  at: Second,
  passed: Bool,
  now: Second,
  component: Str = "api",
) -> Refusal? {
  intake.record(edit state, location, [reported(at, passed, component)], now).first()?.reason
}

pub fn revision(since: Second, needs: Needs, components: Names) -> Revision {
  definition = Frozen.of(Definition { components, needs })
  Revision { since, description: Description { definition, target: 99, terms: Terms {} } }
}

pub fn needing(needs: Needs, components: Names) -> Product {
  Product { revisions: [revision(0, needs, components)] }
}

// The component passes at second 0, and then fails and passes by turns at these times.
pub fn flip_at(edit state: State, component: Str, times: List<Second>) {
  for turn, at in [0] + times {
    expect record_one(edit state, "paris", at, turn % 2 == 0, now: at, component) is none
  }
}

pub fn plan(edit state: State, components: Names, announced: Second, starts: Second, ends: Second) {
  window = Window { components, note: "", announced, starts, ends }
  state.windows.insert("{state.windows.size()}", window)
}

pub fn move_end(edit state: State, id: Str, ends: Second, now: Second) {
  window = state.windows.get(id) else panic("there's no such window")
  state.windows.put(id, window.with_end(ends, now))
}
