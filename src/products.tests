import server/scenarios { move_clock, wait }
import ./scene { add_component, describe_product, now, operator, stamp, with_server }

with scenarios

test "a product is added, and then revised" {
  with_server(() => {
    for name in ["a", "b"] { _ = add_component(name) }
    expect describe_product("shop", ["a", "b"], `"all"`).status() == 201

    wait(1m)
    revised_at = stamp(now())
    expect describe_product("shop", ["a", "b"], `{"at_least":1}`, target: "99.95").status() == 200

    // Sending the same again changes nothing.
    wait(1m)
    expect describe_product("shop", ["a", "b"], `{"at_least":1}`, target: "99.95").status() == 200
    shown = operator().get("/products/shop")
    expect shown.json_at("needs") == `{"at_least":1}` and shown.text_at("revised_at") == revised_at
    expect shown.json_at("target_percent") == "99.9500"
    expect operator().get("/products").text_at("items.0.name") == "shop"
  })
}

test "a product that makes no sense is refused" {
  with_server(() => {
    _ = add_component("a")
    for names in [List<Text>(), ["a", "a"], ["a", "typo"]] {
      expect describe_product("shop", names, `"any"`).text_at("field") == "components"
    }

    for needs in [`"most"`, `{"at_least":0}`, `{"at_least":2}`] {
      expect describe_product("shop", ["a"], needs).status() == 400
    }

    for target in ["0", "100.0001", "99.99999"] {
      expect describe_product("shop", ["a"], `"all"`, target).text_at("field") == "target_percent"
    }

    expect operator().get("/products/shop").status() == 404
  })
}

test "a revision can't go in ahead of an earlier one when the clock is set back" {
  with_server(() => {
    _ = add_component("a")
    _ = describe_product("shop", ["a"], `"all"`)
    move_clock(-1h)
    expect describe_product("shop", ["a"], `"any"`).text_at("error") == "clock_behind"
  })
}
