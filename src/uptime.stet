// The figures that customers are owed. Maintenance is left out of them, unknown time counts against
// us as downtime does, and rounding is never in our favor.
import ./products { Percent, Target, Terms }
import ./replay { Tally }

// 100%, in a Percent's units.
const whole = 1_000_000

// Returns none if there were no seconds outside maintenance.
pub fn availability(tally: Tally) -> Percent? {
  spec counted = tally.up + tally.down + tally.unknown
  claim (result is none) == (counted == 0)
  claim if result is some(percent) {
    percent.units * counted <= tally.up * 1_000_000 < (percent.units + 1) * counted
  }

  // It's never 100% if a single second was lost.
  claim if result == 100 { tally.down == 0 and tally.unknown == 0 }

  seconds = tally.up + tally.down + tally.unknown
  if seconds == 0 { none } else { Percent.units(tally.up * whole / seconds) }
}

// `remaining_seconds` is negative once the budget is overspent.
pub data Budget { total_seconds: Int, spent_seconds: Int, remaining_seconds: Int }

// `to_come` is how many of the month's seconds haven't passed yet.
pub fn budget(target: Target, so_far: Tally, to_come: Size) -> Budget {
  // What remains is exactly how much more failure the target allows.
  claim every more: Int {
    meets(target, so_far, to_come, more) == (more <= result.remaining_seconds)
  }

  claim result.spent_seconds == so_far.down + so_far.unknown
  claim result.total_seconds == result.spent_seconds + result.remaining_seconds

  spent_seconds = so_far.down + so_far.unknown
  total_seconds = (so_far.up + spent_seconds + to_come) * (whole - target.units) / whole
  Budget { total_seconds, spent_seconds, remaining_seconds: total_seconds - spent_seconds }
}

// How much of a month's allowance of maintenance is spent. Returns none if there's no limit.
pub fn allowance(terms: Terms, so_far: Tally) -> Budget? {
  total_seconds = try terms.allowance
  spent_seconds = so_far.maintenance
  Budget { total_seconds, spent_seconds, remaining_seconds: total_seconds - spent_seconds }
}

// Only claims use the rest of this file.

// Whether the month would meet its target if `more` of the seconds to come were lost, and the rest
// were up.
spec fn meets(target: Target, so_far: Tally, to_come: Int, more: Int) -> Bool {
  up = so_far.up + to_come - more
  up * 1_000_000 >= target.units * (up + more + so_far.down + so_far.unknown)
}
