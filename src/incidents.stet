// Finds the outages in a product's past.
import ./replay { Tally }
import ./seconds { Second }
import ./state { Product, State }

// `ended` is the first second that was up again. `seconds` only counts those in the period that was
// asked for, so a month's incidents add up to its downtime.
pub data Incident { began: Second, ended: Second? = none, seconds: Tally = Tally {} }

// If there are more than were asked for, `next` is the `from` that finds the rest.
pub data Found { incidents: List<Incident>, next: Second? = none }

// Finds the first `limit` outages that were open at some time from `from` up to but not including
// `end`. The second `now` can begin or end one, but isn't counted until it has passed.
pub fn find(
  state: State,
  product: Product,
  from: Second,
  end: Second,
  now: Second,
  limit: Int,
) -> Found {
  counted_until = min(end, now)
  var past = replay.starting_at(state, product, from)
  var incidents = List<Incident>(), open: Incident? = none

  // An outage that outlasts the period is followed to its end.
  while past.second <= now and (past.second < end or open is not none) {
    invariant past.is_true_to(state, product)

    is_counted = past.second < counted_until
    stretch = past.next(state, product, limit: if is_counted { counted_until } else { now + 1 })
    if stretch.outage_began is some(began) {
      if incidents.size == limit { return Found { incidents, next: began } }
      var incident = open else Incident { began }
      if is_counted { incident.seconds.add(stretch) }
      open = incident
    } else if open.take() is some(incident) {
      incidents.push(Incident { ..incident, ended: stretch.from })
    }
  }

  if open is some(incident) { incidents.push(incident) }
  Found { incidents }
}
