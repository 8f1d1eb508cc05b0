// A busy probe's batch is accepted after a break, when a million of its checks are too old to keep.
import /src/health { Freshness }
import ./built
import ./large { Batch }

fn main() {
  report_after_break(fresh_seconds: 30, spacing: 1, batches: 900, resumes: 1870)
  report_after_break(fresh_seconds: 3600, spacing: 5, batches: 901, resumes: 9200)
}

fn report_after_break(fresh_seconds: Freshness, spacing: Int, batches: Size, resumes: Int) {
  created = Clock.now().seconds() - resumes
  past = List.filled_by(batches, turn => Batch { location: "paris", at: created + turn * spacing })
  large.save_past(created, fresh_seconds, past)

  server = built.start()
  now = Clock.now().seconds()
  large.send_batch(built.probe("paris"), now, failures: 1)
  large.check_down_since(now)
  built.stop(server)
}
