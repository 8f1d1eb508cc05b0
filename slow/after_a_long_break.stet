// Like test/after_a_break.stet, but checks are fresh for an hour, and the break is longer than
// that. README.md says how to run this.
import /test/built
import /test/large { Batch }

fn main() {
  created = Clock.now().seconds() - 9200
  past = List.filled_by(901, turn => Batch { location: "paris", at: created + turn * 5 })
  large.save_past(created, fresh_seconds: 3600, past)

  server = built.start()
  now = Clock.now().seconds()
  large.send_batch(built.probe("paris"), now, failures: 1)
  large.check_down_since(now)
  built.stop(server)
}
