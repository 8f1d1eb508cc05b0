// A busy probe's batch is accepted after a break, when 900,000 of its checks are too old to keep.
import ./large

fn main() {
  large.report_after_a_break(age: 1870, turns: 900, spacing: 1, fresh_seconds: 30)
}
