import server/scenarios { as_user, count_writes_containing }
import ../helpers/scene { holder_of, issue_probe_key, operator, with_server }

with scenarios

test "a key signs its holder in until it's revoked, and never as an operator" {
  with_server(() => {
    issued = issue_probe_key("paris")
    paris = holder_of(issued)
    expect paris.get("/keys").status() == 403
    expect paris.post("/keys", `{"kind":"probe","location":"oslo"}`).status() == 403

    expect operator().delete("/keys/{issued.text_at("id")}").status() == 204
    expect operator().delete("/keys/{issued.text_at("id")}").status() == 404
    expect paris.get("/keys").status() == 401
  })
}

test "a token is shown once, and is never saved" {
  with_server(() => {
    token = issue_probe_key("paris").text_at("token")
    listed = operator().get("/keys")
    expect listed.text_at("items.0.holder.location") == "paris" and not listed.contains(token)
    expect count_writes_containing("paris") > 0 and count_writes_containing(token) == 0
  })
}

test "a made-up token signs nobody in" {
  with_server(() => {
    stranger = as_user("eve").with_header("authorization", "Bearer [REDACTED]")
    expect stranger.get("/keys").status() == 401
  })
}
