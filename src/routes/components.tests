import server/scenarios { anonymous, kill, start }
import ../helpers/scene { add_component, operator, with_server }

with scenarios

test "a component survives a crash, and its name can't be used again" {
  with_server(() => {
    created = add_component("api", quorum: 2)
    expect created.status() == 201 and created.int_at("quorum") == 2
    kill()
    start([])
    expect add_component("api").text_at("error") == "name_taken"
  })
}

test "a component needs an operator and sound settings" {
  with_server(() => {
    body = `{"name":"api","quorum":1,"fresh_seconds":60}`
    expect anonymous().post("/components", body).status() == 401
    expect add_component("API").text_at("field") == "name"
    expect add_component("").text_at("field") == "name"
    expect add_component("api", quorum: 0).text_at("field") == "quorum"
    expect add_component("api", fresh_seconds: 0).text_at("field") == "fresh_seconds"
    expect add_component("api", fresh_seconds: 3601).text_at("field") == "fresh_seconds"
  })
}

test "components are listed by name, a page at a time" {
  with_server(() => {
    for name in ["web", "api", "db"] { _ = add_component(name) }
    first = operator().get("/components?limit=2")
    second = operator().get("/components?limit=2&from={first.text_at("next")}")
    expect first.text_at("items.1.name") == "db" and second.text_at("items.0.name") == "web"
    expect second.json_at("next") == "null"
    expect operator().get("/components/mail").status() == 404
  })
}
