# Uptime from many probes

An HTTP service that decides from disagreeing probes when outages began and ended, and reports each
product's incidents, monthly availability and remaining downtime budget.

## Running it

    stet build
    OPERATOR_TOKENS=olga:change-me-to-a-long-secret tmp/main

`OPERATOR_TOKENS` is a list of `name:token` pairs, with commas between them. It listens on `HOST`
and `PORT` (127.0.0.1:8080), and saves to the folder `DATA` (data). Then, in another shell:

```bash
as() { curl -s -w '\n' -H "Authorization: Bearer $1" "127.0.0.1:8080$2" "${@:3}"; }
token() { sed 's/.*"token":"\([^"]*\)".*/\1/'; }
olga=change-me-to-a-long-secret

as $olga /components --json '{"name":"api","quorum":2,"fresh_seconds":120}'
as $olga /products/shop -X PUT --json '{"components":["api"],"needs":"all","target_percent":99.9}'

# Two locations agree that it's failing.
for place in paris oslo; do
  probe=$(as $olga /keys --json '{"kind":"probe","location":"'$place'"}' | token)
  as $probe /checks --json '{"checks":[{"component":"api","at":"'$(date -u +%FT%TZ)'","passed":false}]}'
done

# This comes too late to excuse it.
as $olga /maintenance --json '{"components":["api"],"ends_at":"2099-01-01T00:00:00Z"}'
sleep 3

acme=$(as $olga /keys --json '{"kind":"customer","name":"acme","products":["shop"]}' | token)
as $acme /products/shop/incidents
as $acme /products/shop/availability
```

## How time is counted

- **Checks.** Each location has one vote on a component, which is its latest check, until that's
  `fresh_seconds` old. So have probes check more often than that.
- **A component** is down if `quorum` locations vote fail. If not, it's up if `quorum` vote pass,
  and otherwise unknown.
- **A product** is up if as many components as it needs are up. It's down if it would be short even
  with all the unknown ones up, and otherwise unknown.
- **An outage** begins at the first second that's down, and ends at the next that's up.
- **Maintenance** counts for a component during its window, unless it was announced in or after the
  first second of an outage that's still open, whether the component's or the product's. A product's
  second is maintenance, whatever the probes say, if that work alone leaves it too few components.
  But it's down if the failures outside that work would have been enough.
- **Availability** is up ÷ (up + down + unknown), rounded down to four places of a percent.
- **The budget** is what the target allows of the whole month, leaving out the maintenance so far.
  Down and unknown seconds spend it, and what remains can be negative.

## Routes

Send a token as `Authorization: Bearer …`. Times are RFC 3339. An error is `{"error", "message"}`,
and names the `field` if it's about one.

| Who | Route | Body or reply |
|-|-|-|
| Probe | `POST /checks` | `{"checks": [{"component", "at", "passed"}]}`, up to 1,000, in any order and up to 15 minutes late. They're safe to send again. The reply has how many were `accepted`, and the `index` and `reason` of each that was `refused` |
| Operator | `POST /components` | `{"name", "quorum", "fresh_seconds"}`, with a quorum of up to 100 and a freshness of up to 3,600 |
| Operator | `GET /components`, `GET /components/:name` | Their health now, and each location's latest check |
| Operator | `GET /components/:name/incidents` | As for a product |
| Operator | `PUT /products/:name` | `{"components", "needs", "target_percent"}`, with up to 100 components. `needs` is `"all"`, `"any"` or `{"at_least": 2}` |
| Operator | `POST /maintenance` | `{"components", "starts_at", "ends_at", "note"}`. Leave out `starts_at` to start at once. The `note` is optional, and customers see it |
| Operator | `GET /maintenance`, `POST /maintenance/:id/cancel` | Canceling calls off what's left of a window |
| Operator | `POST /keys` | `{"kind": "probe", "location"}` or `{"kind": "customer", "name", "products"}`. The reply has the `token`, which isn't shown again |
| Operator | `GET /keys`, `DELETE /keys/:id` | |
| Customer | `GET /products`, `GET /products/:name` | Their descriptions |
| Customer | `GET /products/:name/status` | Its `status` this second |
| Customer | `GET /products/:name/availability?month=2027-01` | Its `seconds` by status, `availability_percent`, `budget`, and whether that `is_final` |
| Customer | `GET /products/:name/incidents?month=2027-01` | Each outage's `began_at`, `ended_at` and `seconds` |
| Customer | `GET /products/:name/maintenance` | Its components' windows, newest first |
| Anyone | `GET /healthz` | |

Operators can read all that customers can. With no `month`, it's the current one. A list is
`{"items", "next"}`, and takes `limit` (up to 1,000) and `from`, which is the last page's `next`.
NOTES.md has the finer points.

## What's proved and what's tested

Proved:
- Given a component's checks, the history worked out from them is down, up or unknown by the quorum
  rule at every second, and never up without a fresh passing check (src/health.stet).
- From one second to the next, an outage keeps its beginning until a second is up.
- Given its components' states, a product's second follows the rules above. A second that's down
  stays down if all the maintenance in it was announced once its outage had begun (src/status.stet).
- A period's four counts add up to its length, so no second is counted twice (src/replay.stet).
- Given those counts, availability is rounded down, and is never 100% if a second was lost. The
  remaining budget is exactly how many more can be lost with the target still met (src/uptime.stet).
- No route can backdate, edit or remove maintenance, apart from canceling it as of now, or change a
  component (src/state.stet).

Checked on every write: a component's history that's over 15 minutes old doesn't change, and nor
does a product's past.

Only tested: that the right checks, states, windows and revisions reach those functions, and each
second goes to the right count and incident. src/main.tests compares that with a model which works
out every second from scratch. Who may call what, and surviving crashes, are also only tested.

Trusted: the server's clock, the store library, and that probes tell the truth. Operators issue the
probes' keys.

## Size

The data is held in memory as well as on disk. Checks are dropped once they can't matter, and each
change in a component's health is kept for good. A month's report on 100 components took 0.2 s with
100,000 changes, and 2 s with a million, when the server used about 50 MB.
