# Uptime from many probes

This HTTP service gives an operations team an honest monthly uptime figure to show its customers.
Probes in several locations report whether each component is working, and the service declares an
outage when enough of them agree. Operators say which components each product needs, and announce
maintenance. Customers read their products' incidents, availability and remaining downtime budget.

## Running it

Build the server, and start it with a token for one operator:

    stet build
    OPERATOR_TOKENS=olga:change-me-to-a-long-secret tmp/main

`OPERATOR_TOKENS` is a list of `name:token` pairs, with commas between them. The server listens on
`HOST` and `PORT` (127.0.0.1:8080), and saves to the folder `DATA` (data).

In another shell, this sets up a product, reports an outage, and reads about it as a customer:

```bash
as() { curl -s -w '\n' -H "Authorization: Bearer $1" "127.0.0.1:8080$2" "${@:3}"; }
token() { sed 's/.*"token":"\([^"]*\)".*/\1/'; }
olga=change-me-to-a-long-secret

as $olga /components --json '{"name":"api","quorum":2,"fresh_seconds":120}'
as $olga /products/shop -X PUT --json '{"components":["api"],"needs":"all","target_percent":99.9}'

# Two locations agree that it's failing.
for place in paris oslo; do
  probe=$(as $olga /keys --json '{"kind":"probe","location":"'$place'"}' | token)
  as $probe /checks --json '{"checks":[{"component":"api","at":"'$(date -u +%FT%TZ)'","passed":false}]}'
done

# This comes too late to excuse it.
as $olga /maintenance --json '{"components":["api"],"ends_at":"2099-01-01T00:00:00Z"}'
sleep 3

acme=$(as $olga /keys --json '{"kind":"customer","name":"acme","products":["shop"]}' | token)
as $acme /products/shop/incidents
as $acme /products/shop/availability
```

It prints each reply. The first five show the component, the product, the two checks being accepted
and the window. The last two are the customer's, and look like this, with your own times:

```json
{"items":[{"began_at":"2027-01-07T10:25:35Z","ended_at":null,
  "seconds":{"up":0,"down":3,"maintenance":0,"unknown":0}}],"next":null}
{"month":"2027-01","from":"2027-01-07T10:25:35Z","to":"2027-01-07T10:25:38Z","is_final":false,
  "seconds":{"up":0,"down":3,"maintenance":0,"unknown":0},"availability_percent":0.0000,
  "target_percent":99.9000,"budget":{"total_seconds":2122,"spent_seconds":3,"remaining_seconds":2119},
  "notice_seconds":0,"allowance":null}
```

So `shop` has one incident, which is still open. Its three seconds are down and not maintenance,
because the window was announced after the outage began. It has never been up, so its availability
is 0%. A target of 99.9% lets it lose 2,122 seconds between its creation and the month's end, and
2,119 of those remain.

## How time is counted

- **Checks.** Each location has one vote on a component, which is its latest check, until that's
  `fresh_seconds` old. So have probes check more often than that.
- **A component** is down if `quorum` locations vote fail. If not, it's up if `quorum` vote pass,
  and otherwise unknown.
- **A product** is up if as many components as it needs are up. It's down if it would be short even
  with all the unknown ones up, and otherwise unknown.
- **An outage** begins at the first second that's down, and ends at the next that's up.
- **Maintenance** counts for a component during its window, unless it was announced in or after the
  first second of an outage that's still open, whether the component's or the product's. A product's
  second is maintenance, whatever the probes say, if that work alone leaves it too few components.
  But it's down if the components that are down outside that work would have been enough. If not,
  it's unknown if the *failing* ones would have been. Those are the ones whose own outage is open,
  even if their probes have gone silent, and for which no maintenance counts.
- **Moving a window's end** later announces the added time then. So that time doesn't excuse an
  outage that had already begun, and work that overruns while its component is failing is downtime.
  The rest of the window keeps its announcement.
- **A product's terms** limit maintenance. A month keeps the terms that it began with, so new ones
  apply from the next. A component's own incidents are counted with no terms.
  - **Notice.** A window counts only if it was announced at least `notice_seconds` before its start,
    and that long before any outage that's still open. Windows that overlap are judged separately.
    A second that a move added also needs the move to be that long before it, and before the outage.
  - **The allowance.** Each second of maintenance spends one of the month's `allowance_seconds`.
    When none remains, the rest of the month is counted as if there were no windows. Nothing carries
    over.
- **Availability** is up ÷ (up + down + unknown), rounded down to four places of a percent.
- **The budget** is what the target allows of the whole month, leaving out the maintenance so far.
  Down and unknown seconds spend it, and what remains can be negative.

## Routes

Send a token as `Authorization: Bearer …`. Times are RFC 3339. An error is `{"error", "message"}`,
and names the `field` if it's about one.

| Who | Route | Body or reply |
|-|-|-|
| Probe | `POST /checks` | `{"checks": [{"component", "at", "passed"}]}`, up to 1,000, in any order and up to 15 minutes late. They're safe to send again. The reply has how many were `accepted`, and the `index` and `reason` of each that was `refused` |
| Operator | `POST /components` | `{"name", "quorum", "fresh_seconds"}`, with a quorum of up to 100 and a freshness of up to 3,600 |
| Operator | `GET /components`, `GET /components/:name` | Their health now, and each location's latest check |
| Operator | `GET /components/:name/incidents` | As for a product |
| Operator | `PUT /products/:name` | `{"components", "needs", "target_percent", "notice_seconds", "allowance_seconds"}`, with up to 100 components. `needs` is `"all"`, `"any"` or `{"at_least": 2}`. The last two are 0 to 2,678,400. Left out or null, they mean no notice and no limit |
| Operator | `POST /maintenance` | `{"components", "starts_at", "ends_at", "note"}`. Leave out `starts_at` to start at once. The `note` is optional, and customers see it |
| Operator | `GET /maintenance`, `POST /maintenance/:id/cancel` | Canceling calls off what's left of a window |
| Operator | `POST /maintenance/:id/move-end` | `{"ends_at"}`, which may be earlier or later, but is after both the window's start and the current second. The reply is the window. One that has ended or was canceled gets 409 `already_over` |
| Operator | `POST /keys` | `{"kind": "probe", "location"}` or `{"kind": "customer", "name", "products"}`. The reply has the `token`, which isn't shown again |
| Operator | `GET /keys`, `DELETE /keys/:id` | |
| Customer | `GET /products`, `GET /products/:name` | Their descriptions |
| Customer | `GET /products/:name/revisions` | Each description that it has had, in the same form, newest first and back to its creation |
| Customer | `GET /products/:name/status` | Its `status` this second |
| Customer | `GET /products/:name/availability?month=2027-01` | Its `seconds` by status, `availability_percent`, `budget`, and whether that `is_final`. It also has the month's `notice_seconds` and `allowance`, which is `{"total_seconds", "spent_seconds", "remaining_seconds"}`, or null for no limit |
| Customer | `GET /products/:name/incidents?month=2027-01` | Each outage's `began_at`, `ended_at` and `seconds` |
| Customer | `GET /products/:name/maintenance` | Its components' windows, newest first, and whether each `is_short_notice` |
| Anyone | `GET /healthz` | |

Every reply that shows a window has `added`, which lists the stretches that moves added and that are
still part of it, oldest first. Each is `{"announced_at", "starts_at", "ends_at"}`, and was
announced by its move. Making the window shorter cuts or removes them, and canceling leaves them as
they are.

Operators can read all that customers can. With no `month`, it's the current one. A list is
`{"items", "next"}`, and takes `limit` (up to 1,000) and `from`, which is the last page's `next`.
NOTES.md has the finer points.

## What's proved and what's tested

### Proved

These hold for every input, in every call that returns. They don't say that a request finishes in
time, which "Limits" covers. "Now" and "the past" go by the server's clock, and NOTES.md says what a
wrong one can do. The figures and incidents are proved against src/proofs/timeline.stet, which says
what each second of a product is, straight from the saved data.

**Checks** (src/health.stet, src/intake.stet, src/saved_checks.stet, src/history.stet)
- Given each location's checks, a component is judged down, up or unknown by the quorum rule at
  every second, and never up without a fresh passing check.
- Passing over the locations that have gone stale misses none that's fresh, if their index was
  complete when the server started.
- Each check of a known component that's neither too late nor too early is saved under its date.
  While it can still change an answer, no route forgets it or turns it from a failure into a pass.
- A component's saved outage begins at its first second that's down, and lasts until one is up.

**Figures and incidents** (src/months.stet, src/replay.stet, src/uptime.stet, src/incidents.stet)
- Given the saved history, windows and revisions, a month's four counts are exactly how many of its
  seconds were up, down, maintenance and unknown by the rules above. So no second is counted twice,
  and none is up unless the history has enough components up in it.
- Availability comes from those counts, is rounded down, and is never 100% if a second was lost.
- The remaining budget is exactly how many more seconds can be lost with the target still met, if
  the month has no more maintenance. A window that's still to come will shrink it.
- Each incident has its true times and seconds, and no outage is left out. If a month's incidents
  fit on one page, they add up to the `down` in its figures.

**Maintenance** (src/status.stet, src/windows.stet, src/routes/maintenance.stet)
- A second that's down stays down if all the maintenance in it was announced once the product's
  outage had begun.
- A month never has more maintenance than the allowance that it began with, and its figures show
  exactly what's spent and what remains. Only windows that gave the month's notice can make a second
  maintenance.
- No second is maintenance while the failing components alone would leave too few. Once an outage is
  declared, its probes going silent can't excuse a second that would have spent the budget. That
  leaves out the allowance, and silence that keeps an outage from being declared at all.
- A move succeeds just when the window isn't over, the clock isn't behind, and the new end is after
  both the start and the current second. It changes no product's status or outage in the current
  second or an earlier one.
- The time that a move adds is announced by that move, and the rest keeps its announcement. So a
  move can't excuse a product's outage that has begun, or a second that comes before the notice has
  passed. That leaves out the allowance: making one window shorter leaves more for another, which
  may then excuse more of that outage.
- Each second in a window's `added` has the announcement that it's counted by, and the window's
  other seconds are counted by its own. A window whose end was never moved counts by its own
  announcement, start and end alone.

**The past** (src/state.stet, src/proofs/past.stet, src/proofs/months.stet)
- No route changes a component, removes a product, or revises one in a second that has passed.
  Maintenance can only be announced, canceled or have its end moved, and only as of now.
- No route changes what a second counts as, once it's over 15 minutes older than the clock or the
  newest check.
- A month's final figures are the same whenever they're shown again, whatever the clock says. Its
  incidents can still change, since an open outage gets its end later.

**What customers see** (src/access.stet, src/catalog.stet, src/routes/products.stet)
- Looking a product up by name succeeds just for operators and for customers whose key names it. Its
  answer, even a refusal, doesn't depend on any other customer's product.
- A page of revisions has only the product's own, newest first, and following the pages reaches each
  one once. Those are all that are saved for it, and the ones that its seconds are counted by.
- A window concerns a product if it covers one of its components at some second, and never if it was
  over or canceled before that component joined.

### Checked on every write

The store refuses a change that would alter a component's history from over 15 minutes ago, or move
the time of the newest check back.

### Only tested

**The whole path from checks to replies** is compared with a model that works out every second from
scratch (src/scenes/slow_model.tests). It's given batches of early, late and refused checks, and
windows that are moved and canceled. Turning any answer into a reply, with its dates, its `next` and
its error code, is only tested, and so is surviving a crash.

**Checks** (src/intake.tests, src/effort.tests, test/, slow/)
- The saved history is that of every accepted check, whatever the clock does. That covers building
  the index of locations, reading each one's checks, and choosing which seconds to judge again.
- An early failure is also saved from its arrival, nothing else is saved, and checks are safe to
  repeat.
- A location's latest check is remembered however old it is.
- A check takes little work after a break, after many locations have gone, or when it's late but
  repeats its location's last result.
- The built server accepts the largest batches, and a product's 10,000th revision.

**Figures and incidents** (src/routes/reports.tests, src/scenes/final.tests, src/seconds.tests)
- A month has the right seconds in it.
- A month does become final, and its replies stay the same through other requests, restarts and a
  clock that's set back.
- The `status` route is right, and goes by the current month's terms.

**Maintenance** (src/scenes/terms.tests, src/scenes/move_end.tests)
- `is_short_notice` is right.
- `added` has one stretch for each move, in order and within the window.
- Data that earlier versions saved keeps its figures and revisions. A product from before there were
  terms has none, and a window from before there were moves is unmoved.

**What customers see** (src/access.tests, src/routes/products.tests)
- Each route lets in only the callers that it should, and a customer's replies are the same whatever
  happens to other customers' products. How long a reply takes isn't compared, and a window's note
  is shown to every customer whose components it covers.
- A customer's list of windows has just those that concern the product, and none from after a
  component left it.
- The list of products, and the test of whether a description is a repeat, go by the latest
  revision.

### Trusted

The store library is trusted, and so are the probes to tell the truth. Operators issue their keys.

## Limits

The service is safe with up to 1,000 components, 100 locations that are still reporting and 3,000
checks a second in all. At that size every valid batch is accepted. One that's on time takes about
0.3 s at most, and the worst late one took 3.3 s. A month's report on a product of 100 components
takes about 5 s with a million changes of health and 1,000 windows, and 0.2 s with 100,000 changes.
These times depend on the machine.

Beyond that, the service slows down and then refuses requests:

| If | Then |
|-|-|
| A read takes over 30 s | It gets 504 |
| A batch hasn't been saved within 15 minutes | It's refused |
| Any other write has waited 30 s for batches | It gets 503, and can be sent again |
| Memory is three quarters full, or the disk is full | A write that adds data gets 507 |

### Reports

**One customer's slow reports can keep the server busy,** since nothing limits how many they ask
for. When one key asked 48 times for a report that took 1.1 s, up to 24 at once, 11 of them got 504.
Checks weren't held up. These make a report slow:

- **A long outage or silence.** A report or a status goes back to when the product was last up. So a
  product that has never been up gets slower to read all its life.
- **An allowance.** A status or a page of incidents then goes back to the month's start, so it can
  take as long as the month's report.
- **Many revisions.** A report that passed 100,000 took 13 s, so the limit is about 200,000 in a
  month. It also reads the windows that are still to end at each one, and 365 revisions with 1,000
  windows of 100 components took up to 9 s.
- **Many moves.** Each one that makes a window longer costs about as much as another window. For a
  window of 100 components, a report took 0.13 s with 1,000 such moves, and 11 s with 10,000.

### Batches

Batches wait for each other, so a probe has to be patient. When 96 new locations each sent a late
one at once, the last was accepted after 51 s. Other writes wait for a batch too, but reads don't.

Each location slows other batches until its last check is stale, even if its key was revoked. With
600 that still had a vote, a late batch of 1,000 checks took 2.2 s. At that rate, one batch would
take the whole 15 minutes with some 100,000.

### Memory and large replies

All of the data is held in memory as well as on disk, and most of it is kept for good.

- A million changes in components' health take about 50 MB.
- Each check drops up to 20 of its location's old checks of that component, so a location that stops
  leaves about its last 75 minutes. One that has ever reported 1,000 components also keeps about
  150 KB, and adds 5 ms to the server's start.
- A product can have any number of revisions that fit, at up to 10 KB each. The largest page of them
  is 7 MB.
- Each move that makes a window longer adds 110 bytes to its replies. Once one is over 1 MB, a
  request that repeats its `idempotency-key` gets 409 `already_done`, and not that reply again.

### The data folder

Only one server can use a folder at a time. Each version opens what earlier ones saved, but an
earlier one may refuse what a later one has written. The server refuses a journal that has been
emptied, and writes get 503 if it's replaced while in use. But a journal that's cut short after a
kill opens with what's left, and only the log says so.

## Working on it

| Path | What's there |
|-|-|
| src/main.stet, src/access.stet | Starting the server, and who may do what |
| src/routes/ | The routes, and the forms of their requests and replies |
| src/state.stet | The stored tables, and the rules that every change has to pass |
| src/names.stet, keys.stet, products.stet, windows.stet, seconds.stet | The types that are stored, and their logic |
| src/catalog.stet | Saving and finding products' revisions |
| src/intake.stet, saved_checks.stet, health.stet, history.stet | The way in: a check is accepted, saved and judged, and changes its component's history |
| src/status.stet, replay.stet, incidents.stet, months.stet, uptime.stet | The way out: the histories become a product's seconds, incidents and figures |
| src/proofs/ | Lemmas and definitions for claims. None of it runs, and nor do the spec functions at the end of other files |
| src/scenes/ | Tests of rules that span several routes. Other tests are beside the module that they test |
| src/helpers/, src/testdata/ | The tests' shared helpers, and data that earlier versions saved |
| test/, slow/ | Scripts that try the built server at the largest sizes |
| saved/, proofs/ | What `stet accept` and `stet prove` have recorded. Don't edit these |

A change has to pass `stet prove --thorough`, and then `stet test --thorough --scripts`. If it
changes a stored type, run `stet accept`. If it adds a script that opens the store, run
`stet accept` on that file too.

The scripts in slow/ take up to five minutes, so `stet test` leaves them out. To run one:

    stet build && stet build slow/late_among_many.stet -o tmp/slow
    cd tmp && PROGRAM=$PWD/main PORT=8081 URL=http://127.0.0.1:8081 ./slow
