// The routes that say how a product or a component has fared.
import error
import json { Json }
import time
import server/http { Request, SignedIn, Staff }
import server/verbs { Verbs }
import ../access
import ../incidents
import ../names { Name }
import ../products { revision_in_force, Percent, Product, Target }
import ../proofs/past
import ../proofs/timeline
import ../replay { Tally }
import ../seconds { month_bounds, second_of, timestamp, Second }
import ../state { database, max_delay, State }
import ../status { Status }
import ../uptime { Budget }
import ./paging { Page, PageSize }

pub fn add_routes(edit router: http.Router<Text>) {
  router.read("GET /products/:name/status", show_status)
  router.read("GET /products/:name/availability", show_availability)
  router.read("GET /products/:name/incidents", list_product_incidents)
  router.read("GET /components/:name/incidents", list_component_incidents)
}

data StatusView { at: time.Timestamp, status: Status, outage_began_at: time.Timestamp? }
StatusView is Json { writes_null = true }

fn show_status(caller: SignedIn<Text>, request: Request, name: Str) -> StatusView {
  now = Clock.now().seconds()
  database.read(request, state => {
    product = access.product(state, caller, name)
    if now < product.created() { fail error.not_found("The product didn't exist then.") }
    var current = replay.starting_at(state, product, period_of(state, product, none, now).from, now)
    run = current.next(state, product, limit: now + 1)
    outage_began_at = run.outage_began.map(began => timestamp(began))
    StatusView { at: timestamp(now), status: run.status, outage_began_at }
  })
}

// The part of a month since a product was created runs from `from` to `end`, and the seconds before
// `to` have passed.
data Period { month: time.YearMonth, from: Second, to: Second, end: Second } where from <= to <= end

// With no month, it's the current one.
fn period_of(state: State, product: Product, wanted: time.YearMonth?, now: Second) -> Period {
  month = wanted else seconds.month_of(now)
  (start, end) = month_bounds(month)
  (from, present) = (max(start, product.created()), state.present(now))
  if from >= end or from > present { fail error.not_found("There are no figures for that month.") }
  Period { month, from, to: min(end, present), end }
}

data WantedMonth is http.Query { month: time.YearMonth? }

data Availability {
  month: time.YearMonth,
  from: time.Timestamp,
  to: time.Timestamp,
  is_final: Bool,
  seconds: Tally,
  availability_percent: Percent?,
  target_percent: Target,
  budget: Budget,
  notice_seconds: Int,
  allowance: Budget?,
}

Availability is Json { writes_null = true }

fn show_availability(
  caller: SignedIn<Text>,
  request: Request,
  name: Str,
  wanted: WantedMonth,
) -> Availability {
  now = Clock.now().seconds()
  database.read(request, state => {
    month_figures(state, access.product(state, caller, name), wanted.month, now)
  })
}

fn month_figures(
  state: State,
  product: Product,
  month: time.YearMonth?,
  now: Second,
) -> Availability {
  claim succeeds == (period_of(state, product, month, now) returns _)
  claim if succeeds {
    if period_of(state, product, month, now) returns period {
      result.seconds.counts(state, product, period.from, period.from, period.to)
        and result.availability_percent == uptime.availability(result.seconds)
        and result.target_percent == revision_in_force(product, period.from).description.target
        and result.notice_seconds
          == revision_in_force(product, period.from).description.terms.notice
        and result.budget
          == uptime.budget(result.target_percent, result.seconds, period.end - period.to)
    }
  }

  // Silence never counts as up.
  claim if succeeds {
    if period_of(state, product, month, now) returns period {
      result.seconds.up <= range_list(period.from, period.to)
        .count(second => timeline.was_seen_up(state, product, second))
    }
  }

  // A month never has more maintenance than the allowance that it began with.
  claim if succeeds {
    if period_of(state, product, month, now) returns period {
      if revision_in_force(product, period.from).description.terms.allowance is some(total) {
        result.seconds.maintenance <= total
          and result.allowance is some(shown)
          and shown.total_seconds == total
          and shown.spent_seconds == result.seconds.maintenance
          and shown.remaining_seconds == total - result.seconds.maintenance
      } else {
        result.allowance is none
      }
    }
  }

  period = period_of(state, product, month, now)
  tally = replay.tally(state, product, period.from, period.to)
  proof timeline.silence_is_never_up(state, product, period.from, period.from, period.to)
  proof timeline.maintenance_is_what_was_spent(state, product, period.from, period.to)

  // A month keeps the target that it began with, so a bad one can't be rescued by lowering it.
  target = product.revision_at(period.from).description.target
  terms = product.terms(period.from)
  Availability {
    month: period.month,
    from: timestamp(period.from),
    to: timestamp(period.to),
    is_final: period.end <= state.settled(),
    seconds: tally,
    availability_percent: uptime.availability(tally),
    target_percent: target,
    budget: uptime.budget(target, tally, to_come: period.end - period.to),
    notice_seconds: terms.notice,
    allowance: uptime.allowance(terms, tally),
  }
}

// Figures that are final are the same whenever they're shown again, whatever the clock says then.
// `State.rules` holds every change to what this requires.
pub proof fn final_figures_stay(
  before: State,
  after: State,
  name: Text,
  was: Product,
  product: Product,
  month: time.YearMonth,
  now: Second,
  later: Second,
) {
  spec settled = before.clock_floor - max_delay

  require before.clock_floor <= after.clock_floor, past.is_kept(before, after, settled)
  require before.catalog.has_product(name, was)

  claim after.catalog.has(name)
  claim if after.catalog.has_product(name, product) {
    if month_figures(before, was, month, now) returns shown {
      if shown.is_final {
        if month_figures(after, product, month, later) returns again { again == shown }
      }
    }
  }

  if not after.catalog.has_product(name, product) { return }
  if period_of(before, was, month, now) returns period {
    if period.end <= settled {
      past.same_revisions(before, after, name, was, product, settled)
      past.same_counts(before, after, was, product, settled, period.from, period.from, period.to)
    }
  }
}

data WantedIncidents is http.Query {
  month: time.YearMonth?,
  from: time.Timestamp?,
  limit: PageSize = 100,
}

data IncidentView { began_at: time.Timestamp, ended_at: time.Timestamp?, seconds: Tally }
IncidentView is Json { writes_null = true }

fn list_product_incidents(
  caller: SignedIn<Text>,
  request: Request,
  name: Str,
  wanted: WantedIncidents,
) -> Page<IncidentView> {
  now = Clock.now().seconds()
  database.read(
    request,
    state => incident_page(state, access.product(state, caller, name), wanted, now),
  )
}

fn list_component_incidents(
  _: Staff<Text>,
  request: Request,
  name: Name,
  wanted: WantedIncidents,
) -> Page<IncidentView> {
  now = Clock.now().seconds()
  database.read(request, state => {
    incident_page(state, error.found(state.components.get(name)).as_product(name), wanted, now)
  })
}

fn incident_page(
  state: State,
  product: Product,
  wanted: WantedIncidents,
  now: Second,
) -> Page<IncidentView> {
  // If a month's incidents fit on one page, they add up to the downtime in its figures.
  claim if succeeds and wanted.from is none and result.next is none {
    if month_figures(state, product, wanted.month, now) returns shown {
      result.items.sum(item => item.seconds.down) == shown.seconds.down
    }
  }

  period = period_of(state, product, wanted.month, now)
  from = wanted.from.map(stamp => second_of(stamp)) else period.from
  if not (period.from <= from <= period.to) {
    fail error.with_field(error.bad_request("is outside the month's figures"), "from")
  }

  found =
    incidents.find(state, product, period.from, from, period.end, state.present(now), wanted.limit)
  items = found.incidents.map(incident => IncidentView {
    began_at: timestamp(incident.began),
    ended_at: incident.ended.map(ended => timestamp(ended)),
    seconds: incident.seconds,
  })

  Page { items, next: found.next.map(next => "{timestamp(next)}") }
}
