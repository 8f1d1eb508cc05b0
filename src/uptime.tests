const thirty_days = 30 * 86_400

test "availability is rounded down, and leaves out maintenance but not unknown time" {
  expect availability(Tally { up: 2, down: 1, maintenance: 50 }) == 66.6666
  expect availability(Tally { up: thirty_days - 1, unknown: 1 }) == 99.9999
  expect availability(Tally { unknown: 10 }) == 0
  expect availability(Tally { maintenance: 10 }) is none
}

test "99.9% of thirty days allows 43 minutes and 12 seconds" {
  expect budget(99.9, Tally { up: 100, down: 60, unknown: 40 }, to_come: thirty_days - 200)
    == Budget { total_seconds: 2592, spent_seconds: 100, remaining_seconds: 2492 }
}

test "maintenance earns no budget, and a budget can be overspent" {
  expect budget(99, Tally { up: 985, down: 15, maintenance: 9000 }, to_come: 0).remaining_seconds
    == -5
  expect budget(100, Tally { down: 1 }, to_come: thirty_days).remaining_seconds == -1
}
