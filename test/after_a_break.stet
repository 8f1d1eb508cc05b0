// A busy probe's batch is accepted after a break, when 900,000 of its checks are too old to keep.
import ./built
import ./large { Batch }

fn main() {
  created = Clock.now().seconds() - 1870
  past = List.filled_by(900, turn => Batch { location: "paris", at: created + turn })
  large.save_past(created, fresh_seconds: 30, past)

  server = built.start()
  now = Clock.now().seconds()
  large.send_batch(built.probe("paris"), now, failures: 1)
  large.check_down_since(now)
  built.stop(server)
}
