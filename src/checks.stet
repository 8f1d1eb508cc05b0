// The route to which probes post their checks.
import json { Json }
import server/http { Request, Response, SignedIn }
import server/rules
import server/verbs { Verbs }
import ./access
import ./history { RefusedCheck, ReportedCheck }
import ./state { database }

pub fn add_routes(edit router: http.Router<Text>) {
  router.with(http.Options { max_body: 262_144 }, group => group.write("POST /checks", receive))
}

type Batch = List<ReportedCheck> where it.size <= 1000, "can have at most 1000 checks"

data NewChecks is Json { checks: Batch }
data Receipt is Json { accepted: Int, refused: List<RefusedCheck> }

fn receive(caller: SignedIn<Text>, request: Request, new: NewChecks) -> Response {
  // A check is safe to repeat as it is, and a day of probes' idempotency keys would fill memory.
  database.write(request, rules.caller(caller).ignore_idempotency_key(), (state, tx) => {
    location = access.probe_location(state, caller)
    refused = history.record(edit state, location, new.checks, tx.now.seconds())
    http.json_of(200, Receipt { accepted: new.checks.size - refused.size, refused })
  })
}
