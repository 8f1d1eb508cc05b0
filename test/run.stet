// Runs the built server with the largest product, batches and window, on real sockets and files.
// It's started with the program's path in PROGRAM, a free port in PORT, and its address in URL.
import exec
import json { Json }
import settings
import time
import web

const operator_token = "a-long-token-for-the-operator"

data Check is Json { component: Text, at: time.Timestamp, passed: Bool }
data Checks is Json { checks: List<Check> }
data Receipt is Json { accepted: Int }
data Key is Json { token: Text }
data Status is Json { status: Text }
data Component is Json { outage_began_at: time.Timestamp? }
data Window is Json { id: Text, ends_at: time.Timestamp }
data Windows is Json { items: List<Window> }

// Starts the server, and waits until it says that it's ready.
fn start() -> exec.Child {
  program = settings.program("PROGRAM") else panic("PROGRAM isn't set")
  options = exec.Start {
    output: :pipe,
    error: :inherit,
    env: [exec.Variable { name: "OPERATOR_TOKENS", value: "olga:{operator_token}" }],
    overrides: exec.any_environment(),
  }

  :started(server) = exec.start(program, options) else panic("the server didn't start")
  if Exec.stream(server, :output)?.next() is none { panic("the server didn't start") }
  server
}

fn client(token: Str) -> web.Client {
  url = settings.url("URL") else panic("URL isn't set")
  web.Client { site: web.site(url), auth: web.bearer_from_secret(Text(token), url) }
}

fn main() {
  var server = start()
  operator = client(operator_token)
  names = List.filled_by(100, i => i.zero_pad(64))
  for name in names {
    body = json.object().put("name", name).put("quorum", 3).put("fresh_seconds", 3600)
    _ = operator.post_json<Component>("/components", body.finish())
  }

  product = json.object().put("components", names).put("needs", "all").put("target_percent", 99)
  _ = operator.request("/products/shop", web.Request {
    method: "PUT",
    body: :json(product.finish()),
  })

  // Five locations send the last ten minutes, newest first. Each component fails and passes by
  // turns, and has been failing since `last`.
  last = Clock.now().round_down(1s)
  for place in 0..5 {
    body = json.object().put("kind", "probe").put("location", "place-{place}")
    probe = client(operator.post_json<Key>("/keys", body.finish()).token)
    for batch in 0..6 {
      checks = List.filled_by(1000, i => {
        turn = batch * 10 + i / 100
        at = time.Timestamp.of(last - 10s * turn)
        Check { component: names[i % 100], at, passed: turn % 2 == 1 }
      })

      receipt = probe.post_json<Receipt>("/checks", json.encode(Checks { checks }))
      if receipt.accepted != 1000 { panic("checks were refused") }
    }
  }

  // Work on all of them is announced too late, and then made longer a thousand times.
  work = json.object().put("components", names).put("ends_at", time.Timestamp.of(last + 1h))
  var window = operator.post_json<Window>("/maintenance", work.finish())
  for minutes in 1..=1000 {
    body = json.object().put("ends_at", time.Timestamp.of(last + 1h + 1m * minutes))
    window = operator.post_json<Window>("/maintenance/{window.id}/move-end", body.finish())
  }

  if window.ends_at != time.Timestamp.of(last + 1060m) { panic("the window wasn't moved") }

  _ = exec.stop(server, :kill, 0s)
  server = start()
  if operator.get_json<Windows>("/products/shop/maintenance").items != [window] {
    panic("the window's end is lost")
  }

  began = operator.get_json<Component>("/components/{names[99]}").outage_began_at
  if began != time.Timestamp.of(last) { panic("the outage's beginning is lost") }
  if operator.get_json<Status>("/products/shop/status").status != "down" { panic("it isn't down") }
  _ = operator.get("/products/shop/availability")
  _ = operator.get("/products/shop/incidents")
  if exec.stop(server, :term, 10s) is not :exited(0) { panic("the server didn't stop cleanly") }
}
