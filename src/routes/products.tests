import server/scenarios { count_writes_containing, kill, move_clock, start, wait }
import ../helpers/old_data
import ../helpers/scene {
  add_component, describe_product, go_to, holder_of, issue_customer_key, now, operator, report,
  stamp, with_saved_state, with_server,
}
import ../helpers/shop { april, counts, counts_at, expect_incident, open_shop }

with scenarios

test "a product is added, and then revised" {
  with_server(() => {
    for name in ["a", "b"] { _ = add_component(name) }
    expect describe_product("shop", ["a", "b"], `"all"`).status() == 201

    wait(1m)
    revised_at = stamp(now())
    expect describe_product("shop", ["a", "b"], `{"at_least":1}`, target: "99.95").status() == 200

    // Sending the same again changes nothing.
    wait(1m)
    expect describe_product("shop", ["a", "b"], `{"at_least":1}`, target: "99.95").status() == 200
    shown = operator().get("/products/shop")
    expect shown.json_at("needs") == `{"at_least":1}` and shown.text_at("revised_at") == revised_at
    expect shown.json_at("target_percent") == "99.9500"
    expect operator().get("/products").text_at("items.0.name") == "shop"
  })
}

test "a product that makes no sense is refused" {
  with_server(() => {
    _ = add_component("a")
    for names in [List<Text>(), ["a", "a"], ["a", "typo"]] {
      expect describe_product("shop", names, `"any"`).text_at("field") == "components"
    }

    for needs in [`"most"`, `{"at_least":0}`, `{"at_least":2}`] {
      expect describe_product("shop", ["a"], needs).status() == 400
    }

    for target in ["0", "100.0001", "99.99999"] {
      expect describe_product("shop", ["a"], `"all"`, target).text_at("field") == "target_percent"
    }

    expect operator().get("/products/shop").status() == 404
  })
}

test "a revision can't go in ahead of an earlier one when the clock is set back" {
  with_server(() => {
    _ = add_component("a")
    _ = describe_product("shop", ["a"], `"all"`)
    move_clock(-1h)
    expect describe_product("shop", ["a"], `"any"`).text_at("error") == "clock_behind"
  })
}

test "a customer sees that a component was dropped and put back" {
  with_server(() => {
    at = now()
    for name in ["api", "db"] { _ = add_component(name) }
    for offset in [0, 100, 150, 200] {
      go_to(at + offset)
      _ = describe_product(
        "shop",
        if offset is 100 | 150 { ["db"] } else { ["api", "db"] },
        `"all"`,
      )
    }

    (ann, path) = (holder_of(issue_customer_key("ann", ["shop"])), "/products/shop/revisions")
    listed = ann.get(path)
    expect listed.int_at("items.size") == 3 and listed.json_at("next") == "null"
    for index, offset in [200, 100, 0] {
      expect listed.text_at("items.{index}.revised_at") == stamp(at + offset)
    }

    expect listed.json_at("items.0") == ann.get("/products/shop").body
    expect listed.json_at("items.1.components") == `["db"]`

    first = ann.get("{path}?limit=2")
    expect first.json_at("items") == "[{listed.json_at("items.0")},{listed.json_at("items.1")}]"

    // A revision between two pages doesn't move the second.
    go_to(at + 300)
    _ = describe_product("shop", ["api"], `"all"`)
    second = ann.get("{path}?limit=2&from={first.text_at("next")}")
    expect second.json_at("items") == "[{listed.json_at("items.2")}]"
    expect second.json_at("next") == "null"

    expect ann.get("{path}?from={stamp(at - 1)}").body == `{"items":[],"next":null}`
    for query in ["from=junk", "limit=0", "limit=1001"] {
      expect ann.get("{path}?{query}").status() == 400
    }

    _ = describe_product("blog", ["db"], `"all"`)
    expect holder_of(issue_customer_key("bo", ["blog"])).get(path).status() == 404
  })
}

test "a component's outage is a product's only while the product needs it" {
  with_server(() => {
    paris = open_shop()
    _ = add_component("db", fresh_seconds: 3600)
    _ = report(paris, "db", true)
    go_to(april + 50)
    _ = describe_product("shop", ["api", "db"], `"all"`)
    go_to(april + 100)
    _ = report(paris, "db", false)
    go_to(april + 150)
    _ = describe_product("shop", ["api"], `"all"`)
    go_to(april + 200)
    _ = describe_product("blog", ["db"], `"all"`)

    expect counts_at(april + 600) == counts(up: 550, down: 50)
    expect_incident("/products/shop", began: april + 100, ended: april + 150, counts(down: 50))
    expect_incident("/components/db", began: april + 100, ended: none, counts(down: 500))
    expect_incident("/products/blog", began: april + 200, ended: none, counts(down: 400))
  })
}

test "a description that's replaced within its own second isn't listed" {
  with_server(() => {
    at = now()
    _ = add_component("a")
    for (offset, target) in [(0, "10"), (0, "20"), (1, "30"), (1, "40")] {
      go_to(at + offset)
      _ = describe_product("shop", ["a"], `"all"`, target)
    }

    move_clock(each(0s, -1h))  // Setting the clock back hides nothing.
    listed = operator().get("/products/shop/revisions")
    expect listed.int_at("items.size") == 2
    expect listed.json_at("items.0.target_percent") == "40.0000"
    expect listed.json_at("items.1.target_percent") == "20.0000"
  })
}

test "changing either term makes a revision, and every description shows both" {
  with_server(() => {
    _ = add_component("a")
    plain = describe_product("shop", ["a"], `"all"`)
    expect plain.int_at("notice_seconds") == 0 and plain.json_at("allowance_seconds") == "null"

    wait(1m)
    same = describe_product("shop", ["a"], `"all"`, notice: each("0", "null"), allowance: "null")
    expect same.body == plain.body

    for (notice, allowance) in [("0", "0"), ("2678400", "0"), ("2678400", "2678400")] {
      wait(1m)
      shown = describe_product("shop", ["a"], `"all"`, notice: notice, allowance: allowance)
      expect shown.json_at("notice_seconds") == notice
      expect shown.json_at("allowance_seconds") == allowance
      expect operator().get("/products/shop").body == shown.body
      expect operator().get("/products").json_at("items.0") == shown.body
      expect operator().get("/products/shop/revisions").json_at("items.0") == shown.body
    }

    expect operator().get("/products/shop/revisions").int_at("items.size") == 4
  })
}

test "a term that isn't a whole number of seconds, up to 31 days, is refused" {
  with_server(() => {
    _ = add_component("a")
    before = describe_product("shop", ["a"], `"all"`, notice: "5", allowance: "6")
    wait(1m)
    for value in ["-1", "1.5", "2678401", "99999999999999999999", `"60"`, "true", "[]"] {
      notice = describe_product("shop", ["a"], `"all"`, notice: value)
      expect notice.status() == 400 and notice.text_at("field") == "notice_seconds"
      allowance = describe_product("shop", ["a"], `"all"`, allowance: value)
      expect allowance.status() == 400 and allowance.text_at("field") == "allowance_seconds"
    }

    expect operator().get("/products/shop").body == before.body
  })
}

// A description that's sent `pause` seconds after the last.
type Pause = Int where 0 <= it <= 2
data Described { pause: Pause, needs_all: Bool }
type Descriptions = List<Described> where it.size <= 12

// Otherwise each revision would cost more than the last, until one was too much for the server.
test "describing a product never saves an earlier description again" (descriptions: Descriptions) {
  with_server(() => {
    var at = now(), writes = Map<Text, Int>()  // of each description's own component
    for turn, described in descriptions {
      at += described.pause
      go_to(at)
      name = "part-{turn}-of-shop"
      _ = add_component(name)
      needs = if described.needs_all { `"all"` } else { `"any"` }
      expect describe_product("shop", [name], needs).status() is 200 | 201
      expect writes.all((earlier, count) => count_writes_containing(earlier) == count)

      writes[name] = count_writes_containing(name)
      expect writes[name] >= 2  // as a component, and in the description
    }
  })
}

test "a product that an earlier version saved can be revised, even in its last revision's second" {
  with_saved_state(old_data.before_added, () => {
    last = 1_799_311_706  // 2027-01-07T08:48:26Z
    go_to(last - 1)
    expect describe_product("shop", ["db"], `"all"`).text_at("revised_at") == stamp(last)
    expect describe_product("shop", ["db", "api"], `"any"`).text_at("error") == "clock_behind"

    pause = each(0, 1)
    go_to(last + pause)
    revised = describe_product("shop", ["db", "api"], `"any"`)
    expect revised.status() == 200 and revised.text_at("revised_at") == stamp(last + pause)
    kill()
    start([])

    expect operator().get("/products").json_at("items") == "[{revised.body}]"
    listed = operator().get("/products/shop/revisions")
    kept = [`["db"]`, `["api","db"]`, `["api"]`].last_items(2 + pause)
    expect listed.json_at("items.0") == revised.body
      and listed.int_at("items.size") == 1 + kept.size
    for index, components in kept {
      expect listed.json_at("items.{index + 1}.components") == components
    }
  })
}

test "revisions that two earlier versions saved are one history, and their cursors still work" {
  with_saved_state(old_data.before_catalog, () => {
    checked = 1_799_316_131  // 2027-01-07T10:02:11Z
    go_to(checked - 1)
    expect describe_product("shop", ["db"], `"all"`).text_at("error") == "clock_behind"
    go_to(checked)
    expect describe_product("shop", ["db"], `"all"`).status() == 200

    shop = operator().get("/products/shop/revisions")
    expect shop.int_at("items.size") == 5 and shop.int_at("items.1.notice_seconds") == 5
    for index, time in ["10:02:11", "10:02:08", "08:48:26", "08:48:25", "08:48:24"] {
      expect shop.text_at("items.{index}.revised_at") == "2027-01-07T{time}Z"
    }

    blog = operator().get("/products/blog/revisions")
    expect blog.int_at("items.size") == 2 and blog.int_at("items.0.allowance_seconds") == 7
    expect blog.json_at("items.1.components") == `["api"]`
    expect operator().get("/products?limit=1").body
      == "\{\"items\":[{blog.json_at("items.0")}],\"next\":\"jsE0W2Jsb2c\"}"
    expect operator().get("/products?from=jsE0W2Jsb2c").json_at("items")
      == "[{shop.json_at("items.0")}]"
  })
}
