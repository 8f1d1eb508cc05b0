// The routes that say how a product or a component has fared.
import error
import json { Json }
import time
import server/http { Request, SignedIn, Staff }
import server/verbs { Verbs }
import ../access
import ../incidents
import ../months { month_figures, period_of, Availability }
import ../names { Name }
import ../products { Product }
import ../replay { Tally }
import ../seconds { second_of, timestamp, Second }
import ../state { database, State }
import ../status { Status }
import ./paging { Page, PageSize }
import ./refusals { bad_field }

pub fn add_routes(edit router: http.Router<Text>) {
  router.read("GET /products/:name/status", show_status)
  router.read("GET /products/:name/availability", show_availability)
  router.read("GET /products/:name/incidents", list_product_incidents)
  router.read("GET /components/:name/incidents", list_component_incidents)
}

data StatusView { at: time.Timestamp, status: Status, outage_began_at: time.Timestamp? }
StatusView is Json { writes_null = true }

fn show_status(caller: SignedIn<Text>, request: Request, name: Str) -> StatusView {
  now = Clock.now().seconds()
  database.read(request, state => {
    product = access.product(state, caller, name)
    if now < product.created() { fail error.not_found("The product didn't exist then.") }
    var current = replay.starting_at(state, product, period_of(state, product, none, now).from, now)
    run = current.next(state, product, limit: now + 1)
    outage_began_at = run.outage_began.map(began => timestamp(began))
    StatusView { at: timestamp(now), status: run.status, outage_began_at }
  })
}

data WantedMonth is http.Query { month: time.YearMonth? }

fn show_availability(
  caller: SignedIn<Text>,
  request: Request,
  name: Str,
  wanted: WantedMonth,
) -> Availability {
  now = Clock.now().seconds()
  database.read(request, state => {
    month_figures(state, access.product(state, caller, name), wanted.month, now)
  })
}

data WantedIncidents is http.Query {
  month: time.YearMonth?,
  from: time.Timestamp?,
  limit: PageSize = 100,
}

data IncidentView { began_at: time.Timestamp, ended_at: time.Timestamp?, seconds: Tally }
IncidentView is Json { writes_null = true }

fn list_product_incidents(
  caller: SignedIn<Text>,
  request: Request,
  name: Str,
  wanted: WantedIncidents,
) -> Page<IncidentView> {
  now = Clock.now().seconds()
  database.read(
    request,
    state => incident_page(state, access.product(state, caller, name), wanted, now),
  )
}

fn list_component_incidents(
  _: Staff<Text>,
  request: Request,
  name: Name,
  wanted: WantedIncidents,
) -> Page<IncidentView> {
  now = Clock.now().seconds()
  database.read(request, state => {
    incident_page(state, error.found(state.components.get(name)).as_product(name), wanted, now)
  })
}

fn incident_page(
  state: State,
  product: Product,
  wanted: WantedIncidents,
  now: Second,
) -> Page<IncidentView> {
  // If a month's incidents fit on one page, they add up to the downtime in its figures.
  claim if succeeds and wanted.from is none and result.next is none {
    if month_figures(state, product, wanted.month, now) returns shown {
      result.items.sum(item => item.seconds.down) == shown.seconds.down
    }
  }

  period = period_of(state, product, wanted.month, now)
  from = wanted.from.map(stamp => second_of(stamp)) else period.from
  if not (period.from <= from <= period.to) {
    fail bad_field("from", "is outside the month's figures")
  }

  found =
    incidents.find(state, product, period.from, from, period.end, state.present(now), wanted.limit)
  items = found.incidents.map(incident => IncidentView {
    began_at: timestamp(incident.began),
    ended_at: incident.ended.map(ended => timestamp(ended)),
    seconds: incident.seconds,
  })

  Page { items, next: found.next.map(next => "{timestamp(next)}") }
}
