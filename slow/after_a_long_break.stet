// Like test/after_a_break.stet, but checks are fresh for an hour, and the break is longer than
// that. README.md says how to run this.
import /test/large

fn main() {
  large.report_after_a_break(age: 9200, turns: 901, spacing: 5, fresh_seconds: 3600)
}
