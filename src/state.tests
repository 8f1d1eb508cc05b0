// These tests break each rule in `State.rules` on purpose. The routes never do, so nothing else
// would notice if a rule were weakened.

import ./health { Condition }
import ./helpers/edits { announced_at, is_allowed, now, sample }
import ./helpers/states { revision }

test "a component is never changed or removed" {
  expect not is_allowed(state => state.components.remove("api"))
  expect not is_allowed(state => _ = state.components.update("api", it => it.policy.quorum = 2))
}

test "history is final once it's too late for checks" {
  expect is_allowed(state => state.history.put(("api", now - 900), Condition { health: :up }))
  expect not is_allowed(state => state.history.put(("api", now - 901), Condition { health: :up }))
  expect not is_allowed(state => state.history.remove(("api", 0)))
}

test "maintenance is only announced, moved or canceled as of now" {
  expect is_allowed(state => state.windows.put("new", announced_at(now)))
  expect not is_allowed(state => state.windows.put("new", announced_at(now - 1)))
  expect is_allowed(state => _ = state.windows.update("w", it => it.canceled = now))
  expect not is_allowed(state => _ = state.windows.update("w", it => it.canceled = now - 1))
  expect not is_allowed(state => _ = state.windows.update("w", it => it.ends += 1))
  expect not is_allowed(state => state.windows.remove("w"))

  backdated = announced_at(now).with_end(now + 90, now - 1)
  expect not is_allowed(state => state.windows.put("new", backdated))

  window = announced_at(0)
  longer = window.with_end(now + 90, now)
  expect is_allowed(state => state.windows.put("w", longer))
  expect is_allowed(state => state.windows.put("w", window.with_end(now + 1, now)))
  expect not is_allowed(state => state.windows.put("w", window.with_end(now, now)))
  expect not is_allowed(state => state.windows.put("w", window.with_end(now + 90, now - 1)))
  expect not is_allowed(state => state.windows.put("w", Window { ..longer, starts: 1 }))
}

test "maintenance is never dated before a check that's been saved" {
  expect not is_allowed(state => {
    state.clock_floor = now + 1
    state.windows.put("new", announced_at(now))
  })
}

test "canceling never makes a window longer" {
  var before = sample(), tx = saved_state.fake_tx("olga", Moment.from_seconds(now))
  before.windows.put("w", Window { ..announced_at(0), ends: now - 1 })
  var after = copy before
  _ = after.windows.update("w", it => it.canceled = now)
  saved_state.run_rules(before, after, edit tx)
  expect tx.broken_rule is not none
}

test "a window that's over is never moved" {
  over = each(Window { ..announced_at(0), ends: now }, Window { ..announced_at(0), canceled: now })
  var before = sample(), tx = saved_state.fake_tx("olga", Moment.from_seconds(now))
  before.windows.put("w", over)
  var after = copy before
  after.windows.put("w", over.with_end(now + 90, now))
  saved_state.run_rules(before, after, edit tx)
  expect tx.broken_rule is not none
}

test "a clock that's behind the newest check doesn't reopen the past" {
  expect not is_allowed(state => state.clock_floor = -1)
  expect not is_allowed(state => {
    state.clock_floor = now + 1
    match each(0..4) {
      0 => _ = state.windows.update("w", it => it.canceled = now)
      1 => state.catalog.add("shop", revision(now, :all, ["api"]))
      2 => state.windows.put("w", announced_at(0).with_end(now + 90, now))
      else => state.history.put(("api", now - 900), Condition { health: :up })
    }
  })
}
