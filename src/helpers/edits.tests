// Helpers that try an edit of a sample State against `State.rules`, as of the second `now`.
import server/saved_state
import ../health { Condition }
import ../seconds { Second }
import ../state { State }
import ../windows { Window }
import ./states { revision, with_api }

pub const now = 10_000

pub fn announced_at(second: Second) -> Window {
  Window { components: ["api"], note: "", announced: second, starts: second, ends: now + 60 }
}

pub fn sample() -> State {
  var state = with_api(quorum: 1)
  for since in [0, 5] { state.catalog.add("shop", revision(since, :all, ["api"])) }
  state.windows.insert("w", announced_at(0))
  state.history.insert(("api", 0), Condition { health: :down, outage_began: 0 })
  state
}

pub fn is_allowed(make_edit: fn(edit State)) -> Bool {
  before = sample()
  var after = copy before, tx = saved_state.fake_tx("olga", Moment.from_seconds(now))
  make_edit(edit after)
  saved_state.run_rules(before, after, edit tx)
  tx.broken_rule is none
}
