// A new location's batches are accepted after 375 others have each sent one and gone.
import json { Json }
import ./built
import ./large { Batch }

data LatestCheck { location: Text }
data Component is Json { latest_checks: List<LatestCheck> }

fn main() {
  created = Clock.now().seconds() - 500
  past = List.filled_by(375, turn => Batch { location: "host-{turn}", at: created + turn })
  large.save_past(created, fresh_seconds: 30, past)

  var server = built.start()
  (paris, began) = (built.probe("paris"), Clock.now().seconds())
  large.send_batch(paris, began, failures: large.component_count)
  large.check_down_since(began)
  shown = built.operator().get_json<Component>("/components/{large.name_of(0)}")
  if shown.latest_checks.size != 376 { panic("a location's latest check is missing") }

  built.stop(server)
  server = built.start()
  large.send_batch(paris, Clock.now().seconds(), failures: large.component_count)
  built.stop(server)
}
