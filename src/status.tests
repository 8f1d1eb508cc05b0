const up = Part { condition: Condition { health: :up }, announced: none }
const silent = Part { condition: Condition {}, announced: none }

fn down(since: Second = 100) -> Part {
  Part { condition: Condition { health: :down, outage_began: since }, announced: none }
}

// It failed at second 100, and its probes have since gone silent.
const lost = Part { condition: Condition { health: :unknown, outage_began: 100 }, announced: none }

fn Part.planned(self, announced: Second = 0) -> Part { Part { ..self, announced } }

// The status at second 500, where any outage of the product began at `began`.
fn needing(needed: Int, parts: [Part], began: Second = 100, notice: Size = 0) -> Status {
  status(parts, needed, Condition {}.followed_by(product_health(parts, needed), began), notice)
}

test "all, any and a certain number" {
  expect needing(2, [up, up]) is :up and needing(2, [up, down()]) is :down
  expect needing(1, [up, down()]) is :up and needing(1, [down(), down()]) is :down
  expect needing(2, [up, up, down()]) is :up and needing(2, [up, down(), down()]) is :down
}

test "a silent component makes a product unknown only if it could tip the balance" {
  expect needing(2, [up, silent]) is :unknown and needing(2, [down(), silent]) is :down
  expect needing(1, [up, silent]) is :up and needing(1, [down(), silent]) is :unknown
}

test "a window is maintenance whatever the probes say" {
  expect needing(1, [each(up, silent, down()).planned()]) is :maintenance
  expect needing(2, [down().planned(), each(up, silent)]) is :maintenance
}

test "an announcement has to come before the outage's first second" {
  expect needing(1, [down().planned(99)]) is :maintenance
  expect needing(1, [down().planned(each(100, 101))]) is :down
}

test "one component's maintenance doesn't excuse another's failure" {
  expect needing(2, [up.planned(), down()]) is :down
}

test "a silent failure is excused only by its own maintenance, announced in time" {
  other = each(up, silent, down()).planned()
  expect needing(2, [other, lost]) is :unknown
  expect needing(2, [other, lost.planned(99)]) is :maintenance
  expect needing(2, [other, lost.planned(100)]) is :unknown
  expect needing(2, [down(50).planned(), lost.planned(99)], began: 50) is :unknown
}

test "a silent failure that the product can spare doesn't stop maintenance from counting" {
  expect needing(2, [up.planned(), up.planned(), lost]) is :maintenance
}

test "maintenance on a spare excuses nothing" {
  expect needing(1, [down().planned(), up]) is :up
  expect needing(1, [down().planned(), down()]) is :down
  expect needing(1, [silent.planned(), down()]) is :unknown
}

test "an announcement has to beat both the product's outage and the component's" {
  expect needing(2, [up, down(since: 300).planned(200)], began: 100) is :down
  expect needing(1, [down(100).planned(200), down(300).planned(200)], began: 300) is :down
}

test "the notice has to pass before both the product's outage and the component's" {
  (own, began) = each((100, 300), (300, 100))
  expect needing(1, [down(since: own).planned(40)], began, notice: 60) is :maintenance
  expect needing(1, [down(since: own).planned(40)], began, notice: 61) is :down
}

test "the earliest announcement among overlapping windows counts" {
  stretches = [
    Stretch { announced: 5, starts: 10, ends: 30 },
    Stretch { announced: 1, starts: 20, ends: 40 },
  ]
  expect cover(stretches, 9) == Cover { announced: none, until: 10 }
  expect cover(stretches, 10) == Cover { announced: 5, until: 20 }
  expect cover(stretches, 20) == Cover { announced: 1, until: 30 }
  expect cover(stretches, 40) == Cover { announced: none, until: end_of_time }
}
