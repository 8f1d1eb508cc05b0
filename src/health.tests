fn passed(at: Second) -> Check { Check { at, passed: true } }
fn failed(at: Second) -> Check { Check { at, passed: false } }

// Describes the changes for a component whose checks are fresh for 60 seconds.
fn story(quorum: Quorum, locations: List<Checks>) -> Text {
  found = changes(locations, Policy { quorum, fresh_seconds: 60 }, Condition {}, 0, end_of_time)
  lines = found.map(change => {
    outage = if change.condition.outage_began is some(began) { " since {began}" } else { "" }
    "{change.at} {change.condition.health.name}{outage}"
  })

  lines.join(", ")
}

test "with no checks, nothing is known" { expect story(1, []) == "" and story(1, [[]]) == "" }

test "a check goes stale, unless the next one comes in time" {
  expect story(1, [[passed(10)]]) == "10 up, 70 unknown"
  expect story(1, [[passed(10), passed(70)]]) == "10 up, 130 unknown"
  expect story(1, [[passed(10), passed(71)]]) == "10 up, 70 unknown, 71 up, 131 unknown"
}

test "one location isn't a quorum of two, however often it reports" {
  expect story(2, [[failed(0), failed(1), failed(2)]]) == ""
  expect story(2, [[passed(0), passed(1), passed(2)]]) == ""
  expect story(2, [[failed(0), failed(1)], [passed(0)], [passed(0)]]) == "0 up, 60 unknown"
}

test "failures only agree while both are fresh" {
  expect story(2, [[failed(0)], [failed(60)]]) == ""
  expect story(2, [[failed(0)], [failed(59)]]) == "59 down since 59, 60 unknown since 59"
}

test "an outage begins with the check that makes a quorum, and ends with one too" {
  paris: Checks = [passed(0), failed(10), passed(40)]
  oslo: Checks = [passed(0), failed(20), passed(45)]
  expect story(2, [paris, oslo, [passed(0)]]) == "0 up, 20 down since 20, 40 up, 100 unknown"
}

test "a tie is an outage" {
  expect story(1, [[passed(0)], [failed(0)]]) == "0 down since 0, 60 unknown since 0"
}

test "silence doesn't end an outage" {
  expect story(1, [[failed(0), failed(100), passed(110)]])
    == "0 down since 0, 60 unknown since 0, 100 down since 0, 110 up, 170 unknown"
}
