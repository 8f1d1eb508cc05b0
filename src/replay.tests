import ./helpers/states { flip_at, move_end, needing, plan, record_one, revision, three_components }

test "overlapping failures cost a product their time only once" {
  var state = three_components()
  flip_at(edit state, "a", [100, 300])
  flip_at(edit state, "b", [200, 400])
  flip_at(edit state, "c", [250, 500])
  expect tally(state, needing(:all, ["a", "b", "c"]), 0, 1000) == Tally { up: 600, down: 400 }
  expect tally(state, needing(:at_least(2), ["a", "b", "c"]), 0, 1000)
    == Tally { up: 800, down: 200 }
  expect tally(state, needing(:any, ["a", "b", "c"]), 0, 1000) == Tally { up: 950, down: 50 }
}

test "maintenance excuses only its own window, and an extension comes too late" {
  var state = three_components()
  flip_at(edit state, "a", [150, 300])
  plan(edit state, ["a"], announced: 10, starts: 100, ends: 200)
  plan(edit state, ["a"], announced: 190, starts: 200, ends: 350)
  expect tally(state, needing(:all, ["a"]), 0, 1000)
    == Tally { up: 750, down: 100, maintenance: 150 }
}

test "time that a move adds only excuses an outage that begins after the move" {
  (moved, down) = each((149, 0), (150, 100), (190, 100))
  var state = three_components()
  flip_at(edit state, "a", [150, 300])
  plan(edit state, ["a"], announced: 10, starts: 100, ends: 200)
  move_end(edit state, "0", ends: 350, now: moved)
  expect tally(state, needing(:all, ["a"]), 0, 1000)
    == Tally { up: 750, down, maintenance: 250 - down }
}

test "time that's put back is announced afresh, and time that's left keeps its announcement" {
  shortened = each(180, 200, 250, 300, 400)
  var state = three_components()
  flip_at(edit state, "a", [150, 500])
  plan(edit state, ["a"], announced: 10, starts: 100, ends: 200)
  for (now, ends) in [(20, 300), (30, 400), (160, shortened), (170, 500)] {
    move_end(edit state, "0", ends, now)
  }

  expect tally(state, needing(:all, ["a"]), 0, 1000)
    == Tally { up: 600, down: 500 - shortened, maintenance: shortened - 100 }
}

test "canceling a window keeps the part that has passed" {
  var state = three_components()
  flip_at(edit state, "a", [100, 300])
  plan(edit state, ["a"], announced: 10, starts: 100, ends: 300)
  _ = state.windows.update("0", window => window.canceled = 130)
  expect tally(state, needing(:all, ["a"]), 0, 1000)
    == Tally { up: 800, down: 170, maintenance: 30 }
}

test "silencing the probes doesn't make room for an announcement" {
  var state = three_components()
  flip_at(edit state, "a", [100])
  plan(edit state, ["a"], announced: 4000, starts: 4000, ends: 9000)
  _ = record_one(edit state, "paris", 5000, false, now: 5000, component: "a")
  expect tally(state, needing(:all, ["a"]), 0, 6000) == Tally { up: 100, down: 4600, unknown: 1300 }
}

test "an outage that passes between components keeps its beginning, even from before the period" {
  var state = three_components()
  flip_at(edit state, "a", [100, 400])
  flip_at(edit state, "b", [300, 3000])
  plan(edit state, ["b"], announced: 200, starts: 300, ends: 3000)
  expect tally(state, needing(:all, ["a", "b"]), 2000, 3000) == Tally { down: 1000 }
  expect tally(state, needing(:all, ["b"]), 2000, 3000) == Tally { maintenance: 1000 }
}

test "a revision counts from its own second, and doesn't start an outage afresh" {
  var state = three_components()
  flip_at(edit state, "a", [100])
  flip_at(edit state, "b", [300, 500])
  plan(edit state, ["b"], announced: 200, starts: 300, ends: 500)
  product = Product { revisions: [revision(0, :all, ["a"]), revision(400, :all, ["b"])] }
  expect tally(state, product, 0, 1000) == Tally { up: 600, down: 400 }
}
