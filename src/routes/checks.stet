// The route to which probes post their checks.
import json { Json }
import server/http { Request, Response, SignedIn }
import server/rules
import server/verbs { Verbs }
import ../access
import ../intake { RefusedCheck, ReportedCheck }
import ../state { database, max_delay }

pub fn add_routes(edit router: http.Router<Text>) {
  // A late batch can rewrite 15 minutes of each of its components' history, and may have to wait
  // for other probes' too. With a time limit, `cpu` only bounds each stretch of work, and not the
  // total.
  options = http.Options {
    max_body: 262_144,
    cpu: 10s,
    memory: 1 << 30,
    time_limit: Duration.from_seconds(max_delay),
  }

  router.with(options, group => group.write("POST /checks", receive))
}

type Batch = List<ReportedCheck> where it.size <= 1000, "can have at most 1000 checks"

data NewChecks is Json { checks: Batch }
data Receipt is Json { accepted: Int, refused: List<RefusedCheck> }

fn receive(caller: SignedIn<Text>, request: Request, new: NewChecks) -> Response {
  // A check is safe to repeat as it is, and a day of probes' idempotency keys would fill memory.
  database.write(request, rules.caller(caller).ignore_idempotency_key(), (state, tx) => {
    location = access.probe_location(state, caller)
    refused = intake.record(edit state, location, new.checks, tx.now.seconds())
    http.json_of(200, Receipt { accepted: new.checks.size - refused.size, refused })
  })
}
