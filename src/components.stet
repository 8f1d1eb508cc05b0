// The routes for components, which are the things that probes check.
import error
import json { Json }
import time
import server/http { Created, Reply, Request, Response, Staff }
import server/verbs { Verbs }
import ./health { Freshness, Policy, Quorum }
import ./seconds { timestamp }
import ./state { database, Component, Name }

pub fn add_routes(edit router: http.Router<Text>) { router.write("POST /components", create) }

data ComponentView is Json {
  name: Text,
  quorum: Int,
  fresh_seconds: Int,
  created_at: time.Timestamp,
}

fn view(name: Str, component: Component) -> ComponentView {
  ComponentView {
    name,
    quorum: component.policy.quorum,
    fresh_seconds: component.policy.fresh_seconds,
    created_at: timestamp(component.created),
  }
}

data NewComponent is Json { name: Name, quorum: Quorum, fresh_seconds: Freshness }

fn create(operator: Staff<Text>, request: Request, new: NewComponent) -> Response {
  database.write(request, operator, (state, tx) => {
    if state.components.has(new.name) {
      fail error.conflict("There's already a component with that name.", code: "name_taken")
    }

    policy = Policy { quorum: new.quorum, fresh_seconds: new.fresh_seconds }
    component = Component { policy, created: tx.now.seconds() }
    state.components.insert(new.name, component)
    Created(view(new.name, component)).respond()
  })
}
