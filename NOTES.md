# Notes

## Open questions
None.

## Rules that must always hold
1. Every second is counted once, as exactly one of up, down, maintenance or unknown.
2. Silence never counts as up.
3. An outage is declared when enough locations' fresh checks agree, and only then.
4. Components that fail at the same time cost a product that time only once.
5. Maintenance announced after an outage began can't excuse it.
6. The figure never flatters us, and nobody can change it afterward.
7. Only probes report checks, only operators change anything else, and customers read only their
   own products.
8. A customer can read every description that any second of their product was counted by, and none
   of anyone else's product.
9. No check is forgotten while it can still change an answer.
10. No second is maintenance while the failing components alone would leave the product too few,
    even if their probes are silent. That goes for every saved month, even one that an earlier
    version called final, and is the only exception to rule 6's "nobody can change it".
11. A month never has more maintenance than the allowance that it began with, and none of it comes
    from a window that gave less than that month's notice, whatever an operator does during the
    month.
12. A product with no terms has just the figures that it had before products could have terms.
13. Moving a window's end never changes what a second that has already passed counts as.
14. A window whose end was never moved counts just as it did before ends could be moved.
15. A window's `added` has just those of its seconds that a move announced, each with the time of
    that move.
16. With up to 1,000 components, 100 locations still reporting and 3,000 checks a second in all, a
    valid batch is accepted whole, even if it's late, follows a break, or comes after many locations
    have gone.
17. Operators see each location's latest check, however old it is.

## Other rules
- Names of components, products, locations and customers are 1 to 64 lowercase letters, digits,
  `-` or `_`.
- Times are whole seconds, and a fraction is dropped. The current second shows in a status and can
  begin or end an incident, but isn't counted until it has passed.
- A check may be dated up to 10 seconds ahead, and one further ahead is refused. An early pass counts
  from its date. An early failure counts as one in each second from its arrival through its date. So
  a probe whose clock is fast can lengthen an outage by that much.
- A check of an unknown component, however it's spelled, is refused by itself. But a batch gets 400
  if a field is missing or of the wrong type, or a time isn't RFC 3339.
- A batch may have to wait for others. It counts as arriving when its turn comes, so a check can
  become too late while it waits.
- If a location reports both results for one second, the failure stands.
- A component's latest checks are those as of the clock. If that's set back by over 15 minutes, a
  location's check from then may be gone. No figure depends on it.
- Any probe may check any component. Its past checks still count after its key is revoked.
- A component can't be changed or removed. Add another, and revise the products that use it.
- A product can't be removed. A revision counts from the second in which it's made, and an outage
  that's open stays open until the revised product is up.
- A product can be revised during an outage, even by dropping the component that failed.
- A description that's replaced within its own second never counted, and isn't listed among the
  revisions. Sending the current description again adds nothing. But a change that's undone
  within its second leaves a revision that's just like the one before.
- In a list of revisions or incidents, a `from` that isn't a time gets 400.
- Months are calendar months in UTC.
- A month keeps the target and the terms that it began with, so new ones apply from the next month.
  It begins with the revision that counts in its first second, even one that's made in that second.
- A product that was saved before there were terms has a notice of 0 and no limit.
- A product's first month, and that month's budget, begin when the product was created. Earlier
  months and future ones get 404.
- A month is final once a check of any component, made 15 minutes or more after its end, has been
  saved. Until then, late checks can change it. So while every probe is silent, it stays open.
  Operators can't reopen a final month.
- While this service is off, checks go stale as usual. That time is unknown, unless the probes send
  their checks again within 15 minutes.
- Availability is null if no second outside maintenance has passed.
- Maintenance can't start in the past. It can be announced at any notice, and has no longest length.
  Each product's terms decide how much of it counts for that product.
- `is_short_notice` only compares a window's announcement with its start, by the terms of the month
  in which it starts. Those are the latest terms for a month that's still to come, and the first
  month's if it started before the product existed. So it doesn't say whether the window counts.
- A late check that changes which seconds were maintenance also moves when the allowance ran out.
- An outage begins when the quorum is reached. So maintenance that's announced after one location
  has seen a failure, but before enough agree, is in time if the product's notice has passed by then.
- The time that a move adds to a window is announced by that move, though `announced_at` stays as it
  was. That goes for time that was taken off and put back, too. The rest keeps its announcement.
- Each move has its own stretch in `added`, even if the one before it was made in the same second.
- A second that a move added counts for a product only if the move came at least the notice before
  that second, and the window gave that notice too. A move never changes `is_short_notice`.
- A move is refused for its body first, then an unknown id, a clock that's behind, a window that's
  over, and last an end that's too early. So an `ends_at` that isn't a time always gets 400.
- Maintenance on a spare excuses nothing. If the rest of the product fails, it's down.
- A window has one note, which every customer whom it concerns can read.
- If the server's clock is set back, announcing, moving or canceling maintenance and describing a
  product get 409 until it has caught up with the newest check. A revision also waits for the last
  revision. A check is too late if it's over 15 minutes older than the newest one. Figures and
  incidents still run as far as the newest check. So if the server's clock and a probe's both jump
  far ahead and come back, the time in between is unknown, and its months are final.
- A write that comes after the clock has stepped back by a minute or less, with no restart, is dated
  no earlier than the write before it. So it isn't refused for the clock.
- An outage is listed as an incident even if maintenance excuses all of it. Silence alone isn't one.
- An outage that's under way when its product or component is created is listed from that second.
- An incident that spans months is listed in each, with its true times and that month's seconds.
- A customer's key names up to 100 products. Any other product gets 404, and a window shows them
  only the components that were their product's during it, or when it was canceled.
