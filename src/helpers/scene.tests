// Helpers for the tests that run the real server on a simulated network, disk and clock.
import json { Json }
import server/scenarios { Reply, TestClient, as_user, checkpoint, move_clock }
import ../main
import ../seconds { timestamp, Second }

const operator_token = "a-long-token-for-the-operator"

pub fn with_server(scene: fn()) { with_saved_files([], scene) }

pub fn with_saved_state(saved: [u8], scene: fn()) {
  with_saved_files([("data/state.1", saved)], scene)
}

fn with_saved_files(files: [(Str, [u8])], scene: fn()) {
  scenarios.run(main.main, settings: ["OPERATOR_TOKENS=olga:{operator_token}"], files: files, scene)
}

pub fn operator() -> TestClient {
  as_user("olga").with_header("authorization", "Bearer {operator_token}")
}

pub fn add_component(name: Str, quorum: Int = 1, fresh_seconds: Int = 60) -> Reply {
  body = json.object().put("name", name).put("quorum", quorum).put("fresh_seconds", fresh_seconds)
  operator().post("/components", body.finish())
}

pub fn issue_probe_key(location: Str) -> Reply {
  operator().post("/keys", json.object().put("kind", "probe").put("location", location).finish())
}

pub fn issue_customer_key(name: Str, products: List<Text>) -> Reply {
  body = json.object().put("kind", "customer").put("name", name).put("products", products)
  operator().post("/keys", body.finish())
}

pub fn holder_of(issued: Reply) -> TestClient {
  as_user(issued.text_at("id")).with_header("authorization", "Bearer {issued.text_at("token")}")
}

pub fn probe(location: Str) -> TestClient { holder_of(issue_probe_key(location)) }

// The server's time.
pub fn now() -> Second { checkpoint().at / 1000 }

// Moves the clock to the start of a second.
pub fn go_to(second: Second) {
  move_clock(Duration.from_ms(second * 1000 - checkpoint().at))
}

pub fn stamp(second: Second) -> Text { "{timestamp(second)}" }

// A check as a probe sends it.
pub data Sent is Json { component: Text, at: Text, passed: Bool }

// With no `at`, it's dated now.
pub fn check_of(component: Str, passed: Bool, at: Second? = none) -> Sent {
  Sent { component, at: stamp(at else now()), passed }
}

pub fn send_batch(client: TestClient, checks: List<Sent>) -> Reply {
  client.post("/checks", json.object().put("checks", checks).finish())
}

pub fn report(client: TestClient, component: Str, passed: Bool, at: Second? = none) -> Reply {
  send_batch(client, [check_of(component, passed, at)])
}

// `needs`, `target` and the terms are JSON. A term that's none is left out.
pub fn describe_product(
  name: Str,
  components: List<Text>,
  needs: Str,
  target: Str = "99.9",
  notice: Str? = none,
  allowance: Str? = none,
) -> Reply {
  var fields = "\"components\":{json.encode(components)},\"needs\":{needs}"
  fields += ",\"target_percent\":{target}"
  if notice is some(value) { fields += ",\"notice_seconds\":{value}" }
  if allowance is some(value) { fields += ",\"allowance_seconds\":{value}" }
  operator().put("/products/{name}", "\{{fields}}")
}

pub fn plan_maintenance(components: List<Text>, starts: Second, ends: Second) -> Reply {
  times = json.object().put("starts_at", stamp(starts)).put("ends_at", stamp(ends))
  operator().post("/maintenance", times.put("components", components).finish())
}

pub fn move_end(client: TestClient, id: Str, ends: Second) -> Reply {
  client.post("/maintenance/{id}/move-end", json.object().put("ends_at", stamp(ends)).finish())
}
