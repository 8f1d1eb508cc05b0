import tasks
import server/scenarios { power_loss, set_disk_fault, start, wait }
import ../helpers/scene {
  add_component, describe_product, go_to, now, operator, plan_maintenance, probe, report, stamp,
  with_server,
}
import ../helpers/shop { add_shop, april, counts, figures, report_at }

with scenarios

test "a month's seconds are up, down, maintenance or unknown, and survive a power loss" {
  with_server(() => {
    add_shop(at: april, fresh_seconds: 600, target: "99")
    paris = probe("paris")
    _ = plan_maintenance(["api"], april + 300, april + 400)
    for (offset, passed) in [(10, true), (350, false), (420, true)] {
      report_at(april + offset, paris, passed)
    }

    power_loss()
    start([])
    go_to(april + 1100)
    shown = operator().get("/products/shop/availability")
    expect shown.text_at("from") == stamp(april) and shown.text_at("to") == stamp(april + 1100)
    expect shown.json_at("seconds") == counts(up: 890, down: 20, maintenance: 100, unknown: 90)
    expect shown.json_at("availability_percent") == "89.0000"
    expect shown.json_at("budget")
      == `{"total_seconds":25919,"spent_seconds":110,"remaining_seconds":25809}`
  })
}

test "a late check can change a month until it's final" {
  with_server(() => {
    add_shop(at: april - 100, fresh_seconds: 600, target: "99")
    paris = probe("paris")
    _ = report(paris, "api", true)

    go_to(april + 899)
    expect report(paris, "api", false, at: april - 1).int_at("accepted") == 1
    expect figures("shop", "2027-03").json_at("is_final") == "false"

    go_to(april + 900)
    expect report(paris, "api", false, at: april - 1).int_at("accepted") == 0

    // The clock alone doesn't make it final. It takes a check from 15 minutes after its end.
    go_to(april + 960)
    _ = report(paris, "api", true, at: april + 899)
    expect figures("shop", "2027-03").json_at("is_final") == "false"
    _ = report(paris, "api", true, at: april + 900)
    expect figures("shop", "2027-03").json_at("is_final") == "true"
    expect figures("shop", "2027-03").json_at("seconds") == counts(up: 99, down: 1)
    expect figures("shop", "2027-03").int_at("budget.remaining_seconds") == 0
    expect figures("shop", "2027-04").int_at("seconds.down") == 599
  })
}

test "a late failure agrees with one that's half an hour older, and still fresh" {
  with_server(() => {
    go_to(april)
    _ = add_component("api", quorum: 2, fresh_seconds: 3600)
    _ = describe_product("shop", ["api"], `"all"`)
    paris = probe("paris")
    _ = report(paris, "api", false)

    go_to(april + 2400)
    _ = report(paris, "api", true)
    _ = report(probe("oslo"), "api", false, at: april + 1800)
    expect figures("shop", "2027-04").json_at("seconds") == counts(down: 600, unknown: 1800)
  })
}

test "a month isn't called final while its last check is still being saved" {
  with_server(() => {
    add_shop(at: april - 100, fresh_seconds: 600, target: "99")
    paris = probe("paris")
    go_to(april + 899)
    set_disk_fault(:slow(5s))
    (_, early) = tasks.all(
      () => report(paris, "api", false, at: april - 1),
      () => {
        wait(2s)
        figures("shop", "2027-03")
      },
    )

    expect early.int_at("seconds.down") == 0
      and figures("shop", "2027-03").int_at("seconds.down") == 1
    expect early.json_at("is_final") == "false"
  })
}

test "a new target applies from the next month" {
  with_server(() => {
    add_shop(at: april - 100, fresh_seconds: 600, target: "99")
    go_to(april - 50)
    _ = describe_product("shop", ["api"], `"all"`, target: "50")
    go_to(april + 50)
    expect figures("shop", "2027-03").json_at("target_percent") == "99.0000"
    expect figures("shop", "2027-04").json_at("target_percent") == "50.0000"
  })
}

test "there are no figures from before a product, or for the future" {
  with_server(() => {
    add_shop(at: april, fresh_seconds: 600, target: "99")
    expect figures("shop", "2027-04").json_at("availability_percent") == "null"
    for month in ["0000-01", "2027-03", "2027-05", "9999-12"] {
      expect figures("shop", month).status() == 404
    }

    expect figures("shop", "2027-13").status() == 400
  })
}

test "an outage shows at once, and a later announcement doesn't hide it" {
  with_server(() => {
    add_shop(at: april, fresh_seconds: 600, target: "99")
    expect operator().get("/products/shop/status").text_at("status") == "unknown"
    _ = report(probe("paris"), "api", false)
    expect plan_maintenance(["api"], now(), now() + 600).status() == 201
    go_to(april + 60)
    shown = operator().get("/products/shop/status")
    expect shown.text_at("status") == "down" and shown.text_at("outage_began_at") == stamp(april)
  })
}

test "incidents come in pages, and one that spans two months is in both" {
  with_server(() => {
    add_shop(at: april - 100, fresh_seconds: 600, target: "99")
    paris = probe("paris")
    go_to(april + 100)
    for turn, offset in [-90, -80, -10, 30, 50] {
      _ = report(paris, "api", turn % 2 == 1, at: april + offset)
    }

    path = each("/products/shop/incidents", "/components/api/incidents")
    first = operator().get("{path}?month=2027-03&limit=1")
    expect first.int_at("items.size") == 1
      and first.text_at("items.0.began_at") == stamp(april - 90)

    second = operator().get("{path}?month=2027-03&limit=1&from={first.text_at("next")}")
    expect second.text_at("items.0.ended_at") == stamp(april + 30)
    expect second.int_at("items.0.seconds.down") == 10 and second.json_at("next") == "null"

    current = operator().get(path)
    expect current.text_at("items.0.began_at") == stamp(april - 10)
    expect current.int_at("items.0.seconds.down") == 30
    expect current.json_at("items.1.ended_at") == "null"
    expect operator().get("{path}?from={stamp(april - 1)}").text_at("field") == "from"
  })
}
