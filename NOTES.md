# Notes

## Open questions
None.

## Rules that must always hold
1. Every second is counted once, as exactly one of up, down, maintenance or unknown. So components
   that fail at the same time cost a product that time only once.
2. Silence never counts as up.
3. An outage is declared when enough locations' fresh checks agree, and only then.
4. Maintenance announced after an outage began can't excuse it.
5. No second is maintenance while the failing components alone would leave the product too few,
   even if their probes are silent.
6. The figure never flatters us, and nobody can change it afterward. The only exception is that
   rule 5 goes for every saved month, even one that an earlier version called final.
7. A month never has more maintenance than the allowance that it began with, and none of it comes
   from a window that gave less than that month's notice, whatever an operator does during the
   month.
8. Moving a window's end never changes what a second that has already passed counts as. The window's
   `added` has just those of its seconds that a move announced, each with the time of that move.
9. Only probes report checks, and only operators change anything else.
10. Customers read only their own products, and can read every description that any second of those
    was counted by.
11. No check is forgotten while it can still change an answer, and operators see each location's
    latest check, however old it is.
12. With up to 1,000 components, 100 locations still reporting and 3,000 checks a second in all, a
    valid batch is accepted whole, even if it's late, follows a break, or comes after many locations
    have gone.

## Other rules

### Requests
- Names of components, products, locations and customers are 1 to 64 lowercase letters, digits,
  `-` or `_`.
- Times are whole seconds, and a fraction is dropped. The current second shows in a status and can
  begin or end an incident, but isn't counted until it has passed.
- In a list of revisions or incidents, a `from` that isn't a time gets 400.
- A customer's key names up to 100 products. Any other product gets 404.

### Checks
- A check may be dated up to 10 seconds ahead, and one further ahead is refused. An early pass
  counts from its date. An early failure counts as one in each second from its arrival through its
  date. So a probe whose clock is fast can lengthen an outage by that much.
- A check of an unknown component, however it's spelled, is refused by itself. But the whole batch
  gets 400 if it's too long, a field is missing or of the wrong type, or a time isn't RFC 3339.
- A batch counts as arriving when its turn comes, so a check can become too late while it waits for
  other batches.
- If a location reports both results for one second, the failure stands.
- Any probe may check any component. Its checks still count after its key is revoked, so a broken
  probe's last failure votes until it's stale. A pass from a new key for that location ends that.
- While this service is off, checks go stale as usual. That time is unknown, unless the probes send
  their checks again within 15 minutes.

### Components, products and incidents
- A component can't be changed or removed. Add another, and revise the products that use it.
- A product can't be removed. A revision counts from the second in which it's made, even during an
  outage, which stays open until the revised product is up. So dropping the component that failed
  can end it.
- A description that's replaced within its own second never counted, and isn't listed among the
  revisions. Sending the current description again adds nothing. But a change that's undone within
  its second leaves a revision that's just like the one before.
- An outage is listed as an incident even if maintenance excuses all of it. Silence alone isn't one.
- An outage that's under way when its product or component is created is listed from that second.
- An incident that spans months is listed in each, with its true times and that month's seconds.

### Months
- Months are calendar months in UTC. A product's first month, and that month's budget, begin when
  the product was created. Earlier months and future ones get 404.
- A month's target and terms are those of the revision that counts in its first second, even one
  that's made in that second. A revision that was saved before there were terms has a notice of 0
  and no limit.
- A month is final once a check of any component, made 15 minutes or more after its end, has been
  saved. So while every probe is silent, it stays open. Until then, late checks can change it, and
  can move when its allowance ran out. Operators can't reopen a final month.
- Availability is null if no second outside maintenance has passed.

### Maintenance
- A window can't start in the past. It can be announced at any notice, and has no longest length. So
  if a product has no allowance, one window can excuse every outage to come.
- An outage only begins when the quorum is reached. So maintenance that's announced after one
  location has seen a failure, but before enough agree, is in time if the product's notice has
  passed by then. And a component that goes silent without failing doesn't stop work on another from
  counting, which turns unknown time into maintenance.
- Maintenance on a spare excuses nothing. If the rest of the product fails, it's down.
- A window shows a customer only the components that were their product's during it, or when it was
  canceled. But it has one note, of up to 2,000 bytes, which every customer whom it concerns can
  read. So a note can tell one customer about another.
- `is_short_notice` only compares a window's first announcement with its start, by the terms of the
  month in which it starts. Those are the latest terms for a month that's still to come, and the
  first month's if it started before the product existed. So no move changes it, and it doesn't say
  whether the window counts.
- A move leaves `announced_at` as it was, and has its own stretch in `added`, even if the move
  before it was made in the same second. Time that was taken off and put back is announced afresh,
  so an end that's mistyped during an outage can't be undone. Added time counts only if the window
  gave the notice too.
- A move is refused for its body first, then an unknown id, a clock that's behind, a window that's
  over, and last an end that's too early. It's accepted even if the time that it adds won't count.

### A clock that's set back
- The server's clock only counts as behind if a newer check is saved. Until it has caught up with
  that check:
  - Announcing, moving or canceling maintenance, and describing a product, get 409. A revision also
    waits for the product's last one. But if the clock stepped back by a minute or less, with no
    restart, a write is dated no earlier than the one before it, and so isn't refused.
  - A check is too late if it's over 15 minutes older than the newest one.
  - Figures and incidents still run as far as the newest check.
  - A component's latest checks are those as of the clock. If that's over 15 minutes behind, a
    location's check from then may be gone. No figure depends on it.
- So a wrong clock can do harm in two ways. If it's set back no further than the newest check,
  maintenance can be announced, moved or canceled in seconds that have really passed, though never
  in a final month. And if the server's clock and a probe's both jump far ahead and come back, the
  time in between is unknown, and its months are final.
