# Uptime from many probes

An HTTP service that decides from disagreeing probes when outages began and ended, and reports each
product's incidents, monthly availability and remaining downtime budget.

## Running it

    stet build
    OPERATOR_TOKENS=olga:change-me-to-a-long-secret tmp/main

`OPERATOR_TOKENS` is a list of `name:token` pairs, with commas between them. It listens on `HOST`
and `PORT` (127.0.0.1:8080), and saves to the folder `DATA` (data). Then, in another shell:

```bash
as() { curl -s -w '\n' -H "Authorization: Bearer $1" "127.0.0.1:8080$2" "${@:3}"; }
token() { sed 's/.*"token":"\([^"]*\)".*/\1/'; }
olga=change-me-to-a-long-secret

as $olga /components --json '{"name":"api","quorum":2,"fresh_seconds":120}'
as $olga /products/shop -X PUT --json '{"components":["api"],"needs":"all","target_percent":99.9}'

# Two locations agree that it's failing.
for place in paris oslo; do
  probe=$(as $olga /keys --json '{"kind":"probe","location":"'$place'"}' | token)
  as $probe /checks --json '{"checks":[{"component":"api","at":"'$(date -u +%FT%TZ)'","passed":false}]}'
done

# This comes too late to excuse it.
as $olga /maintenance --json '{"components":["api"],"ends_at":"2099-01-01T00:00:00Z"}'
sleep 3

acme=$(as $olga /keys --json '{"kind":"customer","name":"acme","products":["shop"]}' | token)
as $acme /products/shop/incidents
as $acme /products/shop/availability
```

## How time is counted

- **Checks.** Each location has one vote on a component, which is its latest check, until that's
  `fresh_seconds` old. So have probes check more often than that.
- **A component** is down if `quorum` locations vote fail. If not, it's up if `quorum` vote pass,
  and otherwise unknown.
- **A product** is up if as many components as it needs are up. It's down if it would be short even
  with all the unknown ones up, and otherwise unknown.
- **An outage** begins at the first second that's down, and ends at the next that's up.
- **Maintenance** counts for a component during its window, unless it was announced in or after the
  first second of an outage that's still open, whether the component's or the product's. A product's
  second is maintenance, whatever the probes say, if that work alone leaves it too few components.
  But it's down if the components that are down outside that work would have been enough. If not,
  it's unknown if the *failing* ones would have been. Those are the ones whose own outage is open,
  even if their probes have gone silent, and for which no maintenance counts.
- **Moving a window's end** later announces the added time then. So that time doesn't excuse an
  outage that had already begun. The rest of the window keeps its announcement.
- **A product's terms** limit maintenance. A month keeps the terms that it began with, so new ones
  apply from the next. A component's own incidents are counted with no terms.
  - **Notice.** A window counts only if it was announced at least `notice_seconds` before its start,
    and that long before any outage that's still open. Windows that overlap are judged separately.
    A second that a move added also needs the move to be that long before it, and before the outage.
  - **The allowance.** Each second of maintenance spends one of the month's `allowance_seconds`.
    When none remains, the rest of the month is counted as if there were no windows. Nothing carries
    over.
- **Availability** is up ÷ (up + down + unknown), rounded down to four places of a percent.
- **The budget** is what the target allows of the whole month, leaving out the maintenance so far.
  Down and unknown seconds spend it, and what remains can be negative.

## Routes

Send a token as `Authorization: Bearer …`. Times are RFC 3339. An error is `{"error", "message"}`,
and names the `field` if it's about one.

| Who | Route | Body or reply |
|-|-|-|
| Probe | `POST /checks` | `{"checks": [{"component", "at", "passed"}]}`, up to 1,000, in any order and up to 15 minutes late. They're safe to send again. The reply has how many were `accepted`, and the `index` and `reason` of each that was `refused` |
| Operator | `POST /components` | `{"name", "quorum", "fresh_seconds"}`, with a quorum of up to 100 and a freshness of up to 3,600 |
| Operator | `GET /components`, `GET /components/:name` | Their health now, and each location's latest check |
| Operator | `GET /components/:name/incidents` | As for a product |
| Operator | `PUT /products/:name` | `{"components", "needs", "target_percent", "notice_seconds", "allowance_seconds"}`, with up to 100 components. `needs` is `"all"`, `"any"` or `{"at_least": 2}`. The last two are 0 to 2,678,400. Left out or null, they mean no notice and no limit |
| Operator | `POST /maintenance` | `{"components", "starts_at", "ends_at", "note"}`. Leave out `starts_at` to start at once. The `note` is optional, and customers see it |
| Operator | `GET /maintenance`, `POST /maintenance/:id/cancel` | Canceling calls off what's left of a window |
| Operator | `POST /maintenance/:id/move-end` | `{"ends_at"}`, which may be earlier or later, but is after both the window's start and the current second. The reply is the window. One that has ended or was canceled gets 409 `already_over` |
| Operator | `POST /keys` | `{"kind": "probe", "location"}` or `{"kind": "customer", "name", "products"}`. The reply has the `token`, which isn't shown again |
| Operator | `GET /keys`, `DELETE /keys/:id` | |
| Customer | `GET /products`, `GET /products/:name` | Their descriptions |
| Customer | `GET /products/:name/revisions` | Each description that it has had, in the same form, newest first and back to its creation |
| Customer | `GET /products/:name/status` | Its `status` this second |
| Customer | `GET /products/:name/availability?month=2027-01` | Its `seconds` by status, `availability_percent`, `budget`, and whether that `is_final`. It also has the month's `notice_seconds` and `allowance`, which is `{"total_seconds", "spent_seconds", "remaining_seconds"}`, or null for no limit |
| Customer | `GET /products/:name/incidents?month=2027-01` | Each outage's `began_at`, `ended_at` and `seconds` |
| Customer | `GET /products/:name/maintenance` | Its components' windows, newest first, and whether each `is_short_notice` |
| Anyone | `GET /healthz` | |

Every reply that shows a window has `added`, which lists the stretches that moves added and that are
still part of it, oldest first. Each is `{"announced_at", "starts_at", "ends_at"}`, and was announced
by its move. Making the window shorter cuts or removes them, and canceling leaves them as they are.

Operators can read all that customers can. With no `month`, it's the current one. A list is
`{"items", "next"}`, and takes `limit` (up to 1,000) and `from`, which is the last page's `next`.
NOTES.md has the finer points.

## What's proved and what's tested

The proofs are about calls that return, so they don't say that a request finishes within the
server's limits. "Size", below, has those.

"Now" and "the past" go by the server's clock, which only counts as behind if a newer check is
saved. So if it's set back, maintenance can be announced, moved or canceled as far back as the
newest check. That changes seconds that have really passed, but never a final month.

src/proofs/timeline.stet says what each second of a product is, straight from the saved data. The monthly
figures and the incidents are proved against that. Turning any answer into a reply, with its dates,
its `next` and its error code, is only tested.

Proved:
- A component is down, up or unknown by the quorum rule at every second, and never up without a
  fresh passing check (src/health.stet). Passing over the locations that have gone stale misses none
  that's fresh, if their index was complete at the start (src/history.stet). Building that index,
  reading each location's checks, choosing which seconds to judge again, and updating the saved
  history are only tested.
- Each check of a known component that's neither too late nor too early is saved under its date.
  While a saved check can still change an answer, no route forgets it or turns it from a failure
  into a pass (src/history.stet, src/state.stet). That an early failure is saved from its arrival
  too, and that nothing else is saved, are only tested.
- A component's saved outage begins at its first second that's down, and lasts until one is up
  (src/history.stet).
- Given the saved history, windows and revisions, a month's four counts are exactly how many of its
  seconds were up, down, maintenance and unknown by the rules above. So no second is counted twice,
  and none is up unless the history has enough components up in it (src/replay.stet,
  src/routes/reports.stet). Which seconds are in the month is only tested.
- A month never has more maintenance than the allowance that it began with, and its figures show
  exactly what's spent and what remains (src/routes/reports.stet). Only windows that gave the month's
  notice can make a second maintenance (src/proofs/timeline.stet). That the terms it began with are never
  replaced is checked on every write.
- A second that's down stays down if all the maintenance in it was announced once the product's
  outage had begun (src/proofs/timeline.stet).
- No second is maintenance while the failing components alone would leave too few. Once an outage is
  declared, its probes going silent can't excuse a second that would have spent the budget
  (src/status.stet). That leaves out the allowance, and silence that keeps an outage from being
  declared at all.
- Availability comes from the month's counts, is rounded down, and is never 100% if a second was
  lost. The remaining budget is exactly how many more can be lost with the target still met, if the
  month has no more maintenance. A window that's still to come will shrink it (src/uptime.stet).
- Each incident has its true times and seconds, and no outage is left out. If a month's incidents
  fit on one page, they add up to the `down` in its figures (src/incidents.stet, src/routes/reports.stet).
- No route changes what a second counts as, once it's over 15 minutes older than the clock or the
  newest check (src/proofs/past.stet). A month's final figures are the same whenever they're shown again,
  whatever the clock says (src/routes/reports.stet). Its incidents can still change, since an open outage
  gets its end later.
- Maintenance can only be announced, canceled or have its end moved, and only as of now. No route
  changes a component (src/state.stet).
- A move succeeds just when the window isn't over, the clock isn't behind, and the new end is after
  both the start and the current second. It changes no product's status or outage in the current
  second or an earlier one (src/routes/maintenance.stet, src/proofs/past.stet).
- The time that a move adds is announced by that move, and the rest keeps its announcement
  (src/state.stet). So a move can't excuse a product's outage that has begun, or a second that comes
  before the notice has passed (src/proofs/late_moves.stet). That leaves out the allowance: making one
  window shorter leaves more for another, which may then excuse more of that outage.
- Each second in a window's `added` has the announcement that it's counted by, and the window's
  other seconds are counted by its own (src/state.stet). That it's one stretch for each move, in
  order and within the window, is only tested.
- A window whose end was never moved counts by its own announcement, start and end alone
  (src/proofs/timeline.stet). That one saved by an earlier version opens as unmoved is only tested.
- A window concerns a product if it covers one of its components at some second, and never if it was
  over or canceled before that component joined (src/state.stet). That a customer's list has just
  those windows, and none from after the component left, is only tested.
- A page of revisions has only the product's own, newest first, and following the pages reaches each
  one once (src/routes/products.stet). Those are all that are saved for it, and the ones that its seconds
  are counted by (src/state.stet). Finding just the latest, for the list of products or to tell
  whether a description is a repeat, is only tested.
- Looking a product up by name succeeds just for operators and for customers whose key names it. Its
  answer, even a refusal, doesn't depend on any other customer's product (src/access.stet). That the
  routes use it, and that the rest of each reply gives nothing away, are only tested.

Checked on every write: a component's history that's over 15 minutes old doesn't change, nor does a
product's past, and the time of the newest check never goes back.

Only tested:
- The whole path from checks to replies. src/scenes/slow_model.tests compares the server's figures, statuses,
  incidents and revisions with a model that works out every second from scratch, given batches of
  early, late and refused checks, and windows that are moved and canceled.
- The `status` route, including that it goes by the current month's terms.
- `is_short_notice`, and that data from before there were terms keeps its figures (src/scenes/terms.tests).
- That the history is that of every accepted check, whatever the clock does, that a location's
  latest check is remembered however old it is, and that checks are safe to repeat, even early ones
  (src/history.tests).
- That a check takes little work after a break, after many locations have gone, or when it's late
  but repeats its location's last result (src/effort.tests). That the built server accepts the
  largest batches, and a product's 10,000th revision (test/ and slow/).
- That a month does become final, and that its replies stay the same through other requests,
  restarts and a clock that's set back (src/routes/reports.tests, src/scenes/final.tests).
- Who may call what, and that a customer's replies are the same whatever happens to other customers'
  products (src/access.tests). How long a reply takes isn't compared, and a window's note is shown
  to every customer whose components it covers.
- Surviving crashes.

Trusted: the store library, and that probes tell the truth. Operators issue the probes' keys.

## Size

The data is held in memory as well as on disk. Each check that a location sends drops up to 20 of
its old checks of that component, so one that stops leaves about its last 75 minutes. Each change in
a component's health is kept for good.

A month's report on 100 components took 0.2 s with 100,000 changes, and 2 s with a million, when the
server used about 50 MB. A report or a status also goes back to when the product was last up, which
is its whole life if it never was.

If the month has an allowance, a status or a page of incidents also goes back to the month's start,
so it can take as long as the month's report. With a million changes and 1,000 windows of 100
components each, the report took 4.9 s with terms or without. A page of incidents from its last
week or so took 4.3 s with an allowance, and 0.6 s without.

For each revision that a report passes, it reads every window that ends later. That took 1.5 ms for
3,000 small windows, but 365 revisions with 1,000 windows of 100 components each took 6 to 9 s in
all.

Each move that makes a window longer is kept with it, and costs a report about as much as another
window would. For a window of 100 components, a month's report took 0.13 s with 1,000 such moves,
and 11 s with 10,000. The last of those moves took 2 ms. Each such move also adds 110 bytes to the
window's replies. Once one is over 1 MB, a request that repeats its `idempotency-key` gets 409
`already_done`, and not that reply again.

A product can have any number of revisions that fit in memory, at 10 KB each for 100 components with
the longest names. The 100,000th took 2 ms to save. But a report that passed all of those took 13 s,
and one that takes over 30 s gets 504, so that's a limit of about 200,000 in a month. The largest
page of revisions, which is 1,000 of 100 components each, is 7 MB and took 0.06 s.

### Batches

Other writes wait for a batch, but reads don't. These had one check for each of 1,000 components.

| The batch | Took |
|-|-|
| After a break, with 900,000 old checks to drop | 0.1 s |
| After 375 locations had gone stale | 0.05 s |
| On time, from one of 100 locations | 0.13 s, or 0.3 s for failures that are 10 s early |
| Late, from one of 100, and repeating its location's last results | 0.14 s |
| 11 minutes late, from a 60th location | 1 s |
| 14 minutes late, from a 100th, at 3,000 checks a second | 1.8 s |
| 14 minutes late, when every component had flapped each second since | 3.3 s |
| From a new location, while 600 others still had a vote | 0.6 s, or 2.2 s if 8 minutes late |

A location costs a batch nothing once its last check was stale by the batch's date. Until then it
does, even if its key was revoked. But each one that has ever reported 1,000 components keeps about
150 KB besides its checks, and adds 5 ms to the server's start.

A batch is refused if the server's memory is three quarters full (507), or if it hasn't been saved
within 15 minutes. By the last row's rate, one alone would take that long with some 100,000
locations that all had a vote. Batches also wait for each other, so a probe has to be patient. When
96 new locations each sent a late one at once, the last was accepted after 51 s. Any other write
gives up after 30 s with 503, and can be sent again.

The scripts in slow/ take up to five minutes, so `stet test` leaves them out. To run one:

    stet build && stet build slow/late_among_many.stet -o tmp/slow
    cd tmp && PROGRAM=$PWD/main PORT=8081 URL=http://127.0.0.1:8081 ./slow
