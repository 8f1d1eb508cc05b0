# Reviews

## 2027-01-07, of 12f5fd6

One bug was found. It takes a large installation.

### Bug: a large batch of late checks is refused each time it's sent
- **Input.** Add 1,000 components with a quorum of 1, fresh for 3,600, and a product `shop` that
  needs `c0`. 59 locations each report a pass of every component, every 30 s for ten minutes. A 60th
  then sends one batch of 1,000 checks, one for each component, made about 11 minutes ago. Its check
  of `c0` is a failure.
- **Right answer.** 200, with 1,000 accepted, and `shop` is down. README.md allows a batch of "up to
  1,000, in any order and up to 15 minutes late", and NOTES.md relies on probes sending their checks
  again after a break.
- **What it did.** 422 `over_cpu` after 1 s, five times out of five, on a server with nothing else
  to do. Nothing was saved, so `shop` stayed `up`, at 100% and with no incident. The same checks in
  four batches of 250 were accepted, and `shop` was then `down`, at 0%. So a probe that just sends
  its batch again loses those checks for good once they're 15 minutes old.
- **Where it begins** depends on the machine. With 1,000 components, it also happened with 100
  locations that check every minute (7 minutes late or more), and with just 2 others that check
  every 2 s while the components flap. With 30 locations every 10 s, it happened once in three tries
  at 14 minutes late. It didn't with 10 or 20 locations every 10 s, or with 100 components.

### For the owner to decide
Each is a gap that README.md or NOTES.md names, and each was run. Unless it says otherwise, the
set-up is that of the ticket on moving a window's end: `shop` needs `api`, which passes at T, and a
window from T+100 to T+200 is announced at T.

1. **Setting the clock back lets a move change seconds that have passed,** despite rule 13. The
   clock only counts as behind if a newer check is saved. With no check after T, `shop` had 59.322%
   at T+6000. With the clock set back to T+150, moving the end to T+6000 got 200, and at T+6000 it
   had 100%. It takes a wrong clock, and can't reach back past the newest check.
2. **Work that overruns is downtime, though the move gets 200** (the first open question). `api`
   fails at T+120, the end is moved to T+300 at T+150, and `api` passes at T+280. That's 80 s down,
   and 83.3333%. It's the usual reason to make a window longer, and the ticket says that added time
   counts as maintenance.
3. **A move made before the work starts can be too late too** (the second open question). The
   ticket's first case gives the same 80 s down if `shop` has a notice of 100.
4. **A mistyped end can't be undone.** `api` fails at T+110 and passes at T+190. The end is moved to
   T+130 at T+120, and put back a second later. That's 60 s down, inside the window as first
   announced.
5. **No reply shows that a window was moved.** In 2 to 4, the customer sees one window that covers
   the whole incident, announced at T and with `is_short_notice` false. Neither they nor the
   operator can see why part of it is down.
6. **Maintenance can be announced once trouble is in sight.** With a quorum of 2 and no notice, one
   location failed from T+50 and the other was silent. A window announced at T+120 excused all of
   the outage that was declared at T+130. And if `db` goes silent without failing, work on `api`
   alone turns the unknown time of a product that needs both into maintenance.
7. **Dropping a failed component from a product ends its outage.** The revisions show that.
8. **One check while both clocks are a year ahead does lasting harm.** Once they were right again,
   and after a restart, checks were `too_late`, announcing got 409, and the current month was final
   at 0.135%.
9. **One customer can keep the reports busy.** With 1,000 windows of 100 components and 30
   revisions, a report took 1.1 s. When one key asked for it 48 times, up to 24 at once, 11 got 504
   after 30 s. Checks weren't held up.

### What else was tried, and was right
- A second-by-second model, written from README.md's rules, against the built server. 80 products at
  once had two minutes of early and late checks, revisions, terms, moves and cancellations. Their
  counts, statuses and pages of incidents all agreed, before and after a kill.
- In scenes: a move across a month's end with an allowance, that month becoming final, making a
  window shorter to leave allowance for another, and 3,000 moves of one window.
- The years 0 and 9999, leap seconds, offsets, fractions, odd targets, months, notes and cursors,
  unknown and repeated fields, and repeats with an idempotency key.
- Strangers, probes and customers on the routes that aren't theirs, and a customer's pages among
  25,000 products and 25,000 windows that are hidden from them.
- Ten probes sending 12 minutes of checks on 1,000 components again, all at once.
- The data folder through a link, under a second server (refused), and with its journal replaced
  while in use (503) or emptied (refused). A journal that's cut in half after a kill opens with
  what's left, and only the store library's log says so.
