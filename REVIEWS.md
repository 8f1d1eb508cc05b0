# Reviews

## 2027-01-07, of f71e065

A second look at the same code, where the review below didn't go. Two bugs were found. Like that
review's, they take a large installation and end in 422 `over_cpu`, and where they begin depends on
the machine. But these refuse checks that are on time, and go on refusing each new batch.

### Bug 1: after a break, a busy probe's batches are all refused
- **Input.** Add 1,000 components with a quorum of 1, fresh for 30, and a product `shop` that needs
  `c0`. One location sends 15 minutes of passes, as a batch of 1,000 for each second. Stop the
  server for 16 minutes, and start it. The probe then sends its usual batch, dated now.
- **Right answer.** 200, with 1,000 accepted, and `shop` is up, or down if `c0` failed. README.md
  allows that batch, and each of the 905 before the break took under 0.03 s. NOTES.md only has the
  time while the service is off as unknown.
- **What it did.** 422 `over_cpu` after 1 s, nine times out of nine, even 18 minutes later, after
  another restart, and with a new key for that location. `shop` stayed `unknown`, which spends its
  budget, and a failure of `c0` made no incident. Once the checks had been sent as four batches of
  250, whole batches were accepted again.
- **Where it begins.** With a batch every 2 s it only just got through, in 1.02 s. Longer freshness
  brings it sooner. With 3,600 and a break of 77 minutes, a batch every 5 s was refused three times
  out of three, every 10 s only just got through, and every 30 s took 0.3 s. 100 components every
  second took 0.7 s. The data for those was saved by a copy of the server that took its time from
  the checks, and then opened by the real one.

### Bug 2: locations that are long gone get a live one's batches refused
- **Input.** Add 1,000 components with a quorum of 1, fresh for 30, and `shop` as above. 375 times,
  issue a key for a new location, send one batch of 1,000 passes, and revoke the key, as if probes
  were named for hosts that come and go. Once all of those are stale, `paris` has the only key, and
  sends a batch of 1,000 failures, dated now.
- **Right answer.** 200, with 1,000 accepted, and `shop` is down. Only one location has a vote, and
  nothing limits how many there may have been.
- **What it did.** 422 `over_cpu` after 1 s, and `shop` stayed `unknown`. Whole batches were refused
  eight times out of eight, even over 20 minutes later and after a restart. Batches of 250 were
  accepted, but whole ones were still refused after them, and no route removes a location.
- **Where it begins.** A batch took 0.3 s with 100 locations, and the first was refused at 273.

### For the owner to decide
Each was run, and is in addition to the nine below. README.md or NOTES.md names all but the last.

1. **Revoking a broken probe's key doesn't withdraw its vote.** With a quorum of 1, its last failure
   kept `shop` down while another location passed, and would for all of `fresh_seconds`. Issuing a
   new key for that location and sending a pass ended it.
2. **A shared window's note can tell one customer about another.** `shop`'s customer wasn't shown
   the component `db`, but read the note "Moving bank's db".
3. **With no allowance, one window can excuse every outage to come.** Under a window that ends in
   the year 9999, a failing product spent none of its budget, and its availability was null.
4. **A product that has never been up gets slower to read all its life.** With one component that
   nobody checks, and 99 that had flapped for two months, its status took 3 s. A product that had
   been up took 0.04 s.
5. **A product can have too many revisions to be revised.** With 9,000, each of 100 names of 64
   characters, `PUT` got 413 `over_memory`. With 3,000 it took 0.2 s. The copy saved those too.

### What else was tried, and was right
- Data that 6b0e72c saved, opened by this version after a kill. Its figures, incidents, windows and
  keys were kept, and a window could be moved. The old version then refused to open it.
- Twelve kills and stops while six callers sent checks and announced windows, and a limit on the
  size of files (507). Each location's last accepted batch was there in full, as was every window.
- Sixteen callers at once creating one component, describing one product, and moving and canceling
  one window.
- Names that begin with one another, component names with NULs or 200,000 bytes, the other spellings
  of a time, offsets that leave the years 0 to 9999, odd `needs`, and an indented batch of 251 KB.
- Reports on two months of flapping while eight probes sent checks, and following the pages of 1,000
  components with over 300 locations each.

## 2027-01-07, of 12f5fd6

One bug was found. It takes a large installation.

### Bug: a large batch of late checks is refused each time it's sent
- **Input.** Add 1,000 components with a quorum of 1, fresh for 3,600, and a product `shop` that
  needs `c0`. 59 locations each report a pass of every component, every 30 s for ten minutes. A 60th
  then sends one batch of 1,000 checks, one for each component, made about 11 minutes ago. Its check
  of `c0` is a failure.
- **Right answer.** 200, with 1,000 accepted, and `shop` is down. README.md allows a batch of "up to
  1,000, in any order and up to 15 minutes late", and NOTES.md relies on probes sending their checks
  again after a break.
- **What it did.** 422 `over_cpu` after 1 s, five times out of five, on a server with nothing else
  to do. Nothing was saved, so `shop` stayed `up`, at 100% and with no incident. The same checks in
  four batches of 250 were accepted, and `shop` was then `down`, at 0%. So a probe that just sends
  its batch again loses those checks for good once they're 15 minutes old.
- **Where it begins** depends on the machine. With 1,000 components, it also happened with 100
  locations that check every minute (7 minutes late or more), and with just 2 others that check
  every 2 s while the components flap. With 30 locations every 10 s, it happened once in three tries
  at 14 minutes late. It didn't with 10 or 20 locations every 10 s, or with 100 components.

### For the owner to decide
Each is a gap that README.md or NOTES.md names, and each was run. Unless it says otherwise, the
set-up is that of the ticket on moving a window's end: `shop` needs `api`, which passes at T, and a
window from T+100 to T+200 is announced at T.

1. **Setting the clock back lets a move change seconds that have passed,** despite rule 13. The
   clock only counts as behind if a newer check is saved. With no check after T, `shop` had 59.322%
   at T+6000. With the clock set back to T+150, moving the end to T+6000 got 200, and at T+6000 it
   had 100%. It takes a wrong clock, and can't reach back past the newest check.
2. **Work that overruns is downtime, though the move gets 200** (the first open question). `api`
   fails at T+120, the end is moved to T+300 at T+150, and `api` passes at T+280. That's 80 s down,
   and 83.3333%. It's the usual reason to make a window longer, and the ticket says that added time
   counts as maintenance.
3. **A move made before the work starts can be too late too** (the second open question). The
   ticket's first case gives the same 80 s down if `shop` has a notice of 100.
4. **A mistyped end can't be undone.** `api` fails at T+110 and passes at T+190. The end is moved to
   T+130 at T+120, and put back a second later. That's 60 s down, inside the window as first
   announced.
5. **No reply shows that a window was moved.** In 2 to 4, the customer sees one window that covers
   the whole incident, announced at T and with `is_short_notice` false. Neither they nor the
   operator can see why part of it is down.
6. **Maintenance can be announced once trouble is in sight.** With a quorum of 2 and no notice, one
   location failed from T+50 and the other was silent. A window announced at T+120 excused all of
   the outage that was declared at T+130. And if `db` goes silent without failing, work on `api`
   alone turns the unknown time of a product that needs both into maintenance.
7. **Dropping a failed component from a product ends its outage.** The revisions show that.
8. **One check while both clocks are a year ahead does lasting harm.** Once they were right again,
   and after a restart, checks were `too_late`, announcing got 409, and the current month was final
   at 0.135%.
9. **One customer can keep the reports busy.** With 1,000 windows of 100 components and 30
   revisions, a report took 1.1 s. When one key asked for it 48 times, up to 24 at once, 11 got 504
   after 30 s. Checks weren't held up.

### What else was tried, and was right
- A second-by-second model, written from README.md's rules, against the built server. 80 products at
  once had two minutes of early and late checks, revisions, terms, moves and cancellations. Their
  counts, statuses and pages of incidents all agreed, before and after a kill.
- In scenes: a move across a month's end with an allowance, that month becoming final, making a
  window shorter to leave allowance for another, and 3,000 moves of one window.
- The years 0 and 9999, leap seconds, offsets, fractions, odd targets, months, notes and cursors,
  unknown and repeated fields, and repeats with an idempotency key.
- Strangers, probes and customers on the routes that aren't theirs, and a customer's pages among
  25,000 products and 25,000 windows that are hidden from them.
- Ten probes sending 12 minutes of checks on 1,000 components again, all at once.
- The data folder through a link, under a second server (refused), and with its journal replaced
  while in use (503) or emptied (refused). A journal that's cut in half after a kill opens with
  what's left, and only the store library's log says so.
