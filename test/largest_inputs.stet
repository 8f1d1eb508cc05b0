// Runs the built server with the largest product, batches and window, on real sockets and files.
import exec
import json { Json }
import time
import web
import ./built { start, Check }

data Status is Json { status: Text }
data Component is Json { outage_began_at: time.Timestamp? }
data Window is Json { id: Text, ends_at: time.Timestamp }
data Windows is Json { items: List<Window> }

fn main() {
  var server = start()
  operator = built.operator()
  names = List.filled_by(100, i => i.zero_pad(64))
  for name in names {
    body = json.object().put("name", name).put("quorum", 3).put("fresh_seconds", 3600)
    _ = operator.post_json<Component>("/components", body.finish())
  }

  product = json.object().put("components", names).put("needs", "all").put("target_percent", 99)
  _ = operator.request("/products/shop", web.Request {
    method: "PUT",
    body: :json(product.finish()),
  })

  // Five locations send the last ten minutes, newest first. Each component fails and passes by
  // turns, and has been failing since `last`.
  last = Clock.now().round_down(1s)
  for place in 0..5 {
    probe = built.probe("place-{place}")
    for batch in 0..6 {
      checks = List.filled_by(1000, i => {
        turn = batch * 10 + i / 100
        at = time.Timestamp.of(last - 10s * turn)
        Check { component: names[i % 100], at, passed: turn % 2 == 1 }
      })

      built.send(probe, checks)
    }
  }

  // Work on all of them is announced too late, and then made longer a thousand times.
  work = json.object().put("components", names).put("ends_at", time.Timestamp.of(last + 1h))
  var window = operator.post_json<Window>("/maintenance", work.finish())
  for minutes in 1..=1000 {
    body = json.object().put("ends_at", time.Timestamp.of(last + 1h + 1m * minutes))
    window = operator.post_json<Window>("/maintenance/{window.id}/move-end", body.finish())
  }

  if window.ends_at != time.Timestamp.of(last + 1060m) { panic("the window wasn't moved") }

  _ = exec.stop(server, :kill, 0s)
  server = start()
  if operator.get_json<Windows>("/products/shop/maintenance").items != [window] {
    panic("the window's end is lost")
  }

  began = operator.get_json<Component>("/components/{names[99]}").outage_began_at
  if began != time.Timestamp.of(last) { panic("the outage's beginning is lost") }
  if operator.get_json<Status>("/products/shop/status").status != "down" { panic("it isn't down") }
  _ = operator.get("/products/shop/availability")
  _ = operator.get("/products/shop/incidents")
  built.stop(server)
}
