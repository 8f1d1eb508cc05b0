// Finds the outages in a product's past.
import ./products { Product }
import ./proofs/timeline { began_at, health_at, seconds_with }
import ./replay { Tally }
import ./seconds { Second }
import ./state { State }

// `ended` is the first second that was up again. `seconds` only counts those in the period that was
// asked for, so a month's incidents add up to its downtime.
pub data Incident { began: Second, ended: Second? = none, seconds: Tally = Tally {} }

// If there are more than were asked for, `next` is the `from` that finds the rest.
pub data Found { incidents: List<Incident>, next: Second? = none }

// Finds the first `limit` outages that were open at some time from `from` up to but not including
// `end`, within the month that starts at `month_start`. The second `now` can begin or end one, but
// isn't counted until it has passed.
pub fn find(
  state: State,
  product: Product,
  month_start: Second,
  from: Second,
  end: Second,
  now: Second,
  limit: Int,
) -> Found {
  require from <= min(end, now), limit >= 1

  // The incidents add up to the downtime, as far as the second at which the next page begins.
  claim downtime(result.incidents)
    == seconds_with(state, product, month_start, :down, from, result.next else min(end, now))
  claim if result.next is some(next) { from < next <= min(end, now) }

  // Each has its true times and seconds, and no outage is left out, even if it's all excused.
  claim every incident in result.incidents {
    incident.is_true(state, product, month_start, from, end, now)
  }

  claim every second in from..(result.next else min(end, now + 1)) {
    if began_at(state, product, second) is some(began) {
      any incident in result.incidents { incident.began == began }
    }
  }

  counted_until = min(end, now)
  var past = replay.starting_at(state, product, month_start, from)
  var incidents = List<Incident>(), open: Incident? = none

  // An outage that outlasts the period is followed to its end.
  while past.second <= now and (past.second < end or open is not none) {
    invariant past.is_true_to(state, product) and from <= past.second <= now + 1
    invariant downtime(incidents) + (open?.seconds.down else 0)
      == seconds_with(state, product, month_start, :down, from, min(past.second, counted_until))
    invariant if past.second == from {
      incidents.is_empty() and open is none
    } else {
      open?.began == began_at(state, product, past.second - 1)
    }

    invariant if open is some(incident) {
      incidents.size < limit
        and incident.ended is none
        and max(incident.began, from) < end
        and incident.lasts(state, product, month_start, from, past.second, counted_until)
    }

    invariant every incident in incidents {
      incident.is_true(state, product, month_start, from, end, now)
    }

    invariant every second in from..past.second {
      if began_at(state, product, second) is some(began) {
        open?.began == began or any incident in incidents { incident.began == began }
      }
    }

    is_counted = past.second < counted_until
    run = past.next(state, product, limit: if is_counted { counted_until } else { now + 1 })
    prove run.outage_began == began_at(state, product, run.from)
      and run.status == timeline.status_at(state, product, month_start, run.from)
    proof timeline.down_is_in_an_outage(state, product, month_start, run.from)
    proof timeline.counts_run(state, product, month_start, run.status, from, run.from, run.to)
    if run.outage_began is some(began) {
      if incidents.size == limit { return Found { incidents, next: began } }
      var incident = open else Incident { began }
      spec first = max(began, from)
      proof timeline.counts_run(state, product, month_start, run.status, first, run.from, run.to)
      if is_counted { incident.seconds.add(run) }
      open = incident
    } else if open.take() is some(incident) {
      incidents.push(Incident { ..incident, ended: run.from })
    }
  }

  if open is some(incident) { incidents.push(incident) }
  Found { incidents }
}

// Only claims use the rest of this file.

// Whether the incident's outage was open from `from`, or from when it began, until the second `to`,
// and its seconds before `counted_until` are counted as what they were.
spec fn Incident.lasts(
  self,
  state: State,
  product: Product,
  month_start: Int,
  from: Int,
  to: Int,
  counted_until: Int,
) -> Bool {
  opaque
  first = max(@began, from)
  first < to
    and (every second in first..to { began_at(state, product, second) == @began })
    and @seconds.counts(state, product, month_start, first, min(to, counted_until))
}

// Whether it was open in the period, and lasted until the first second that was up, or until now.
spec fn Incident.is_true(
  self,
  state: State,
  product: Product,
  month_start: Int,
  from: Int,
  end: Int,
  now: Int,
) -> Bool {
  opaque
  @lasts(state, product, month_start, from, @ended else now + 1, min(end, now))
    and max(@began, from) < end
    and (@ended is not some(ended) or ended <= now and health_at(state, product, ended) is :up)
}

pub spec fn downtime(incidents: [Incident]) -> Int {
  incidents.sum(incident => incident.seconds.down)
}
