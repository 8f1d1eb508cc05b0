// Moving the end of a maintenance window. Offsets are in seconds from the start of April.
import json
import tasks
import server/scenarios { Reply, TestClient, anonymous, kill, start }
import ../helpers/old_data
import ../helpers/scene {
  go_to, holder_of, issue_customer_key, move_end, operator, plan_maintenance, probe, stamp,
  with_saved_state, with_server,
}
import ../helpers/shop {
  april, counts, counts_at, figures, open_shop, report_at, set_terms, status_at,
}

with scenarios

// Opens shop, with a window from 100 to 200. Returns the probe and the window's id.
fn open_with_window(notice: Str? = none, allowance: Str? = none) -> (TestClient, Text) {
  paris = open_shop(notice, allowance)
  (paris, plan_maintenance(["api"], april + 100, april + 200).text_at("id"))
}

fn move(id: Str, at: Int, to: Int) -> Reply {
  go_to(april + at)
  move_end(operator(), id, april + to)
}

test "a window that's moved before it starts stays one window, even after a restart" {
  with_server(() => {
    (paris, id) = open_with_window()
    moved = move(id, at: 50, to: 300)
    expect moved.status() == 200 and moved.text_at("id") == id
    expect moved.text_at("announced_at") == stamp(april)
    expect moved.text_at("starts_at") == stamp(april + 100)
    expect moved.text_at("ends_at") == stamp(april + 300)
    again = move(id, at: 60, to: 300)
    expect again.status() == 200 and again.body == moved.body
    report_at(april + 120, paris, false)
    report_at(april + 280, paris, true)

    restarts = each(false, true)
    if restarts {
      kill()
      start([])
    }

    expect counts_at(april + 600) == counts(up: 400, maintenance: 200)
    incidents = operator().get("/products/shop/incidents")
    expect incidents.int_at("items.size") == 1
    expect incidents.json_at("items.0.seconds") == counts(maintenance: 160)
    expect operator().get("/maintenance").json_at("items") == "[{moved.body}]"
    own = operator().get("/products/shop/maintenance")
    expect own.int_at("items.size") == 1 and own.text_at("items.0.ends_at") == stamp(april + 300)
  })
}

test "a window can be made longer while it's under way" {
  with_server(() => {
    (paris, id) = open_with_window()
    expect move(id, at: 150, to: 300).status() == 200
    report_at(april + 250, paris, false)
    expect status_at(april + 299) == "maintenance" and status_at(april + 300) == "down"
    report_at(april + 350, paris, true)
    expect counts_at(april + 600) == counts(up: 350, down: 50, maintenance: 200)
    expect figures("shop").json_at("availability_percent") == "87.5000"
  })
}

test "a window that's made shorter keeps its notice" {
  with_server(() => {
    (paris, id) = open_with_window(notice: "100")
    expect move(id, at: 50, to: 150).status() == 200
    report_at(april + 120, paris, false)
    report_at(april + 180, paris, true)
    expect counts_at(april + 600) == counts(up: 520, down: 30, maintenance: 50)
    expect operator().get("/products/shop/maintenance").json_at("items.0.is_short_notice")
      == "false"
  })
}

test "added time spends the allowance" {
  with_server(() => {
    (paris, id) = open_with_window(allowance: "150")
    expect move(id, at: 50, to: 300).status() == 200
    report_at(april + 120, paris, false)
    report_at(april + 280, paris, true)
    expect counts_at(april + 600) == counts(up: 420, down: 30, maintenance: 150)
    expect figures("shop").int_at("allowance.remaining_seconds") == 0
  })
}

test "a window can be moved twice and then canceled, but not moved after that" {
  with_server(() => {
    (_, id) = open_with_window()
    expect move(id, at: 10, to: 500).status() == 200 and move(id, at: 20, to: 400).status() == 200
    go_to(april + 250)
    canceled = operator().post("/maintenance/{id}/cancel", "")
    expect canceled.text_at("ends_at") == stamp(april + 400)
    expect canceled.text_at("canceled_at") == stamp(april + 250)
    refused = move(id, at: 260, to: each(0, 400, 500))
    expect refused.status() == 409 and refused.text_at("error") == "already_over"
    expect counts_at(april + 600) == counts(up: 450, maintenance: 150)
  })
}

test "a move that's refused changes nothing" {
  with_server(() => {
    (paris, id) = open_with_window()
    at_start = move(id, at: 50, to: 100)
    expect at_start.status() == 400 and at_start.text_at("field") == "ends_at"
    for client in [holder_of(issue_customer_key("ann", ["shop"])), paris] {
      expect move_end(client, id, april + 300).status() == 403
    }

    expect move_end(anonymous(), id, april + 300).status() == 401
    expect move("other", at: 50, to: 300).status() == 404
    at_once = move(id, at: 150, to: 150)
    expect at_once.status() == 400 and at_once.text_at("field") == "ends_at"
    within_second = `{"ends_at":"2027-04-01T00:02:30.9Z"}`
    expect operator().post("/maintenance/{id}/move-end", within_second).text_at("field")
      == "ends_at"

    for to in [0, 200, 300] {
      over = move(id, at: 200, to)
      expect over.status() == 409 and over.text_at("error") == "already_over"
    }

    expect operator().get("/maintenance").text_at("items.0.ends_at") == stamp(april + 200)
    expect counts_at(april + 600) == counts(up: 500, maintenance: 100)
  })
}

test "setting the clock back doesn't get a move in ahead of a known outage" {
  with_server(() => {
    (paris, id) = open_with_window()
    report_at(april + 120, paris, false)
    refused = move(id, at: 50, to: each(150, 200, 300))
    expect refused.status() == 409 and refused.text_at("error") == "clock_behind"
  })
}

// The store's time stands still through a step back of up to a minute, so this move is dated 120.
test "nor does setting it back by a second, though the move is accepted" {
  with_server(() => {
    (paris, id) = open_with_window()
    report_at(april + 120, paris, false)
    (to, maintenance) = each((150, 50), (200, 100), (300, 100))
    expect move(id, at: 119, to).status() == 200
    expect counts_at(april + 600)
      == counts(up: 100, down: 500 - maintenance, maintenance: maintenance)
  })
}

// What a reply becomes when the one window in it that ends at `from` is moved for the first time.
fn once_moved(shown: Str, at: Int, from: Int, to: Int) -> Text {
  added = stretches(if to > from { [(at, from, to)] } else { [] })
  between = `","canceled_at":null,"added":`
  shown.replace("{stamp(april + from)}{between}[]", "{stamp(april + to)}{between}{added}")
}

test "a moved window keeps its place in the lists, however far off its end is" {
  with_server(() => {
    _ = open_with_window()
    id = plan_maintenance(["api"], april + 100, april + 250).text_at("id")
    _ = plan_maintenance(["api"], april + 100, april + 300)
    path = each("/maintenance", "/products/shop/maintenance")
    before = operator().get(path).body
    ends = each(april + 101, 253_402_300_799)  // the last second of the year 9999
    expect move_end(operator(), id, ends).status() == 200
    expect operator().get(path).body == once_moved(before, at: 0, from: 250, to: ends - april)
  })
}

test "a move doesn't excuse an outage that has begun, but does excuse the next" {
  with_server(() => {
    (paris, id) = open_with_window()
    report_at(april + 120, paris, false)
    expect move(id, at: each(120, 199), to: 400).text_at("ends_at") == stamp(april + 400)
    expect status_at(april + 199) == "maintenance" and status_at(april + 200) == "down"
    for (offset, passed) in [(280, true), (300, false), (350, true)] {
      report_at(april + offset, paris, passed)
    }

    expect counts_at(april + 600) == counts(up: 300, down: 80, maintenance: 220)
    incidents = operator().get(each("/products/shop/incidents", "/components/api/incidents"))
    expect incidents.json_at("items.0.seconds") == counts(down: 80, maintenance: 80)
    expect incidents.json_at("items.1.seconds") == counts(maintenance: 50)
  })
}

test "sending the same end again during an outage doesn't announce it afresh" {
  with_server(() => {
    (paris, id) = open_with_window()
    moved = move(id, at: 50, to: 300)
    report_at(april + 120, paris, false)
    expect move(id, at: 130, to: 300).body == moved.body
    expect counts_at(april + 600) == counts(up: 100, down: 300, maintenance: 200)
  })
}

test "added time counts once a product's notice has passed, if the window gave it too" {
  with_server(() => {
    (_, id) = open_with_window(notice: "100")
    set_terms("strict", notice: "101")
    (at, maintenance) = each((0, 200), (100, 200), (101, 199), (199, 101))
    expect move(id, at, to: 300).status() == 200
    expect counts_at(april + 600) == counts(up: 600 - maintenance, maintenance: maintenance)
    expect counts_at(april + 600, "strict") == counts(up: 600)
    expect operator().get("/products/shop/maintenance").json_at("items.0.is_short_notice")
      == "false"
  })
}

test "a move's notice has to pass before the outage begins" {
  with_server(() => {
    (paris, id) = open_with_window(notice: "100")
    _ = move(id, at: 50, to: 300)
    (began, status) = each((149, "down"), (150, "maintenance"))
    report_at(april + began, paris, false)
    expect status_at(april + 199) == "maintenance" and status_at(april + 200) == status
  })
}

test "a move that races with a cancellation never brings the window back" {
  with_server(() => {
    (_, id) = open_with_window()
    replies = simulate(only: [], () => tasks.map_index(3, turn => {
      if turn == 0 { return operator().post("/maintenance/{id}/cancel", "") }
      move_end(operator(), id, april + 150 * turn)
    }))

    expect operator().get("/maintenance").json_at("items") == "[{replies[0].body}]"
    for turn in 1..3 {
      if replies[turn].status() == 200 {
        expect replies[turn].text_at("ends_at") == stamp(april + 150 * turn)
      } else {
        expect replies[turn].text_at("error") == "already_over"
      }
    }

    expect counts_at(april + 600) == counts(up: 600)
  })
}

test "a window that was saved before there were moves counts as it did, and can be moved" {
  with_saved_state(old_data.before_moves, () => {
    go_to(april)
    paris = probe("paris")
    report_at(april, paris, true)
    saved = operator().get("/maintenance")
    expect saved.text_at("items.0.announced_at") == "2027-01-07T03:20:08Z"
    (ends, down) = each((200, 80), (150, 130), (300, 0))
    if ends != 200 {
      expect move(saved.text_at("items.0.id"), at: 10, to: ends).body
        == once_moved(saved.json_at("items.0"), at: 10, from: 200, to: ends)
    }

    report_at(april + 120, paris, false)
    report_at(april + 280, paris, true)
    kill()
    start([])
    maintenance = ends - 100
    expect counts_at(april + 600)
      == counts(up: 600 - down - maintenance, down: down, maintenance: maintenance)
  })
}

// A list of stretches, each of which is (announced, starts, ends).
fn stretches(offsets: List<(Int, Int, Int)>) -> Text {
  items = offsets.map(((announced, starts, ends)) => {
    stretch = json.object().put("announced_at", stamp(april + announced))
    stretch.put("starts_at", stamp(april + starts)).put("ends_at", stamp(april + ends)).finish()
  })

  "[{items.join(",")}]"
}

fn expect_listed(added: Text) {
  ann = holder_of(issue_customer_key("ann", ["shop"]))
  expect operator().get("/maintenance").json_at("items.0.added") == added
  expect ann.get("/products/shop/maintenance").json_at("items.0.added") == added
}

test "a customer can see that part of a window was only announced during the outage" {
  with_server(() => {
    paris = open_shop()
    announced = plan_maintenance(["api"], april + 100, april + 200)
    expect announced.json_at("added") == "[]"
    expect_listed("[]")

    report_at(april + 120, paris, false)
    moved = move(announced.text_at("id"), at: 150, to: 300)
    report_at(april + 280, paris, true)
    expect moved.text_at("announced_at") == stamp(april)
    expect moved.json_at("added") == stretches([(150, 200, 300)])
    expect_listed(stretches([(150, 200, 300)]))
    expect counts_at(april + 600) == counts(up: 400, down: 80, maintenance: 120)
  })
}

test "making a window shorter cuts what was added, and canceling it doesn't" {
  with_server(() => {
    (_, id) = open_with_window()
    _ = move(id, at: 10, to: 500)
    _ = move(id, at: 20, to: 400)
    twice = stretches([(10, 200, 400), (30, 400, 450)])
    expect move(id, at: 30, to: 450).json_at("added") == twice
    expect move(id, at: 35, to: 450).json_at("added") == twice
    expect move(id, at: 40, to: 150).json_at("added") == "[]"
    put_back = stretches([(50, 150, 200)])
    expect move(id, at: 50, to: 200).json_at("added") == put_back

    go_to(april + 160)
    expect operator().post("/maintenance/{id}/cancel", "").json_at("added") == put_back
    kill()
    start([])
    expect_listed(put_back)
  })
}

test "a window that was moved by an earlier version shows what was added" {
  with_saved_state(old_data.before_added, () => {
    first_move = 1_799_311_704 - april  // 2027-01-07T08:48:24Z
    expect operator().get("/maintenance").json_at("items.0.added")
      == stretches([(first_move, 200, 400), (first_move + 2, 400, 450)])
  })
}
