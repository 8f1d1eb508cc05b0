// A new location's late batch is accepted, however the checks that have come since are spread among
// the others. README.md says how to run this.
import /test/built
import /test/large { Batch }

fn main() {
  report_late(locations: 59, spacing: 30, turns: 20, failures: 1)

  // These are 3,000 checks a second.
  report_late(locations: 99, spacing: 33, turns: 26, failures: large.component_count)
  report_late(locations: 3, spacing: 1, turns: 870, failures: large.component_count)
}

// The others begin 30 seconds after the components were created, two in each second.
fn report_late(locations: Size, spacing: Int, turns: Size, failures: Int) {
  // The past may run a little ahead, since it takes time to save.
  created = Clock.now().seconds() - 660
  past = List.filled_by(locations * turns, index => {
    (place, turn) = (index / turns, index % turns)
    Batch { location: "p{place}", at: created + 30 + (place / 2) % spacing + spacing * turn }
  })

  large.save_past(created, fresh_seconds: 3600, past)
  server = built.start()

  // On a slow machine, it could be too late by now.
  dated = max(created + 10, Clock.now().seconds() - 860)
  large.send_batch(built.probe("late"), dated, failures)
  large.check_down_since(dated)
  built.stop(server)
}
