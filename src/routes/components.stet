// The routes for components, which are the things that probes check.
import error
import json { Json }
import time
import server/http { Created, Reply, Request, Response, Staff }
import server/verbs { Verbs }
import ../health { Freshness, Health, Policy, Quorum }
import ../history
import ../names { Name }
import ../products { Component }
import ../saved_checks
import ../seconds { timestamp, Second }
import ../state { database, State }
import ./paging { Page, WantedPage }
import ./refusals { bad_field }

pub fn add_routes(edit router: http.Router<Text>) {
  router.write("POST /components", create)
  router.read("GET /components", list)
  router.read("GET /components/:name", show)
}

// Refuses a request whose field "components" names one that doesn't exist.
pub fn check_exist(state: State, names: [Name]) {
  if not names.all(name => state.components.has(name)) {
    fail bad_field("components", "names one that doesn't exist")
  }
}

data CheckView { location: Text, at: time.Timestamp, passed: Bool }

data ComponentView {
  name: Text,
  quorum: Int,
  fresh_seconds: Int,
  created_at: time.Timestamp,
  health: Health,
  outage_began_at: time.Timestamp?,
  latest_checks: List<CheckView>,
}

ComponentView is Json { writes_null = true }

fn view(state: State, name: Str, component: Component, now: Second) -> ComponentView {
  condition = history.condition_at(state, name, now)
  latest_checks = saved_checks.locations(state, name).filter_map(location => {
    check = try saved_checks.check_as_of(state, name, location, now)
    CheckView { location, at: timestamp(check.at), passed: check.passed }
  })

  ComponentView {
    name,
    quorum: component.policy.quorum,
    fresh_seconds: component.policy.fresh_seconds,
    created_at: timestamp(component.created),
    health: condition.health,
    outage_began_at: condition.outage_began.map(began => timestamp(began)),
    latest_checks,
  }
}

data NewComponent is Json { name: Name, quorum: Quorum, fresh_seconds: Freshness }

fn create(operator: Staff<Text>, request: Request, new: NewComponent) -> Response {
  database.write(request, operator, (state, tx) => {
    if state.components.has(new.name) {
      fail error.conflict("There's already a component with that name.", code: "name_taken")
    }

    policy = Policy { quorum: new.quorum, fresh_seconds: new.fresh_seconds }
    component = Component { policy, created: tx.now.seconds() }
    state.components.insert(new.name, component)
    Created(view(state, new.name, component, tx.now.seconds())).respond()
  })
}

fn list(_: Staff<Text>, request: Request, wanted: WantedPage) -> Page<ComponentView> {
  now = Clock.now().seconds()
  database.read(request, state => {
    Page(state.components.all().page(wanted.from, wanted.limit, (name, component) => {
      some(view(state, name, component, now))
    }))
  })
}

fn show(_: Staff<Text>, request: Request, name: Str) -> ComponentView {
  now = Clock.now().seconds()
  database.read(request, state => view(state, name, error.found(state.components.get(name)), now))
}
