// Helpers that build a State directly, with no server.
import ../health { Policy }
import ../intake { ReportedCheck }
import ../names { Names }
import ../products { Component, Definition, Description, Needs, Product, Revision, Terms }
import ../seconds { timestamp, Second }
import ../state { State }
import ../windows { Window }

// Has components a, b and c. One location decides for each, and its checks are fresh for an hour.
pub fn three_components() -> State {
  var state = State {}
  policy = Policy { quorum: 1, fresh_seconds: 3600 }
  for name in ["a", "b", "c"] {
    state.components.insert(name, Component { policy, created: 0 })
  }

  state
}

pub fn revision(since: Second, needs: Needs, components: Names) -> Revision {
  definition = Frozen.of(Definition { components, needs })
  Revision { since, description: Description { definition, target: 99, terms: Terms {} } }
}

pub fn needing(needs: Needs, components: Names) -> Product {
  Product { revisions: [revision(0, needs, components)] }
}

// The component passes at second 0, and then fails and passes by turns at these times.
pub fn flip_at(edit state: State, component: Str, times: List<Second>) {
  for turn, at in [0] + times {
    check = ReportedCheck { component, at: timestamp(at), passed: turn % 2 == 0 }
    expect intake.record(edit state, "paris", [check], now: at).is_empty()
  }
}

pub fn plan(edit state: State, components: Names, announced: Second, starts: Second, ends: Second) {
  window = Window { components, note: "", announced, starts, ends }
  state.windows.insert("{state.windows.size()}", window)
}

pub fn move_end(edit state: State, id: Str, ends: Second, now: Second) {
  window = state.windows.get(id) else panic("there's no such window")
  state.windows.put(id, window.with_end(ends, now))
}
