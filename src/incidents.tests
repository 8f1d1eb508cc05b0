import ./helpers/states { flip_at, needing, plan, three_components }

fn down(began: Second, ended: Second?, seconds: Int) -> Incident {
  Incident { began, ended, seconds: Tally { down: seconds } }
}

test "failures that overlap or touch are one incident" {
  var state = three_components()
  flip_at(edit state, "a", [100, 300, 600, 700])
  flip_at(edit state, "b", [200, 400, 700, 800])
  expect find(
    state,
    needing(:all, ["a", "b"]),
    month_start: 0,
    from: 0,
    end: 1000,
    now: 1000,
    limit: 9,
  ).incidents == [down(100, 400, 300), down(600, 800, 200)]
}

test "an incident keeps its true times, but only counts the period's seconds" {
  var state = three_components()
  flip_at(edit state, "a", [50, 100, 150, 900, 950])
  shop = needing(:all, ["a"])
  expect find(state, shop, month_start: 0, from: 200, end: 300, now: 1000, limit: 9).incidents
    == [down(150, 900, 100)]
  expect find(state, shop, month_start: 0, from: 100, end: 150, now: 1000, limit: 9).incidents == []
}

test "the current second can begin or end an incident" {
  var state = three_components()
  flip_at(edit state, "a", [100, 200])
  shop = needing(:all, ["a"])
  expect find(state, shop, month_start: 0, from: 0, end: 1000, now: 100, limit: 9).incidents
    == [down(100, none, 0)]
  expect find(state, shop, month_start: 0, from: 0, end: 1000, now: 200, limit: 9).incidents
    == [down(100, 200, 100)]
}

test "an incident shows what was excused, and what wasn't seen" {
  var state = three_components()
  flip_at(edit state, "a", [100, 4000])
  plan(edit state, ["a"], announced: 0, starts: 50, ends: 200)
  seconds = Tally { maintenance: 100, down: 3500, unknown: 300 }
  expect find(
    state,
    needing(:all, ["a"]),
    month_start: 0,
    from: 0,
    end: 5000,
    now: 5000,
    limit: 9,
  ).incidents == [Incident { began: 100, ended: 4000, seconds }]
}
