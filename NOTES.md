# Notes

## Open questions
The spec leaves these open. Each has the answer that the program gives today.
- **Does unknown time count against a product?** Yes. It lowers availability and spends the budget,
  or turning the probes off would improve the figure. So does time when this service is off, unless
  the probes send their checks again within 15 minutes.
- **When does an outage begin?** When the quorum is reached. So maintenance that's announced after
  one location has seen a failure, or while the probes are silent, but before enough of them agree,
  excuses it. The alternative is to go by the first of the failing checks that made the quorum.
- **When does an outage end?** When the component or product is next seen up. Silence in between is
  counted as unknown, but doesn't end the outage, or maintenance announced during it could excuse
  the rest.
- **Can maintenance that overruns be extended?** No. The extension is announced after the outage
  began, so the overrun is downtime.
- **What if maintenance only takes away a product's spare?** The product isn't in maintenance, and
  if the rest fails it's down. Otherwise a standby kept in maintenance would excuse every outage.
- **What if a failed component goes silent during another's maintenance?** If the product needs
  both, those seconds are maintenance, though they'd be down if the failure were still reported. So
  silence improves the figure there. The alternative is to count them as unknown.
- **Can a product be revised during an outage?** Yes. Dropping the failed component ends the outage,
  and customers see only the latest description. The alternative is to refuse that, or to show them
  every revision.
- **What if the server's clock is behind the newest check?** The past is protected, even if that
  stops new checks from counting until the clock has caught up (see below). So if the server's clock
  and a probe's both jump far ahead and come back, that time is unknown, its months are final, and
  only a backup can undo it. The alternative is a way for operators to reopen final months.
- **Whose month?** The calendar month in UTC.

## Rules that must always hold
1. Every second is counted once, as exactly one of up, down, maintenance or unknown.
2. Silence never counts as up.
3. An outage is declared when enough locations' fresh checks agree, and only then.
4. Components that fail at the same time cost a product that time only once.
5. Maintenance announced after an outage began can't excuse it.
6. The figure never flatters us, and nobody can change it afterward.
7. Only probes report checks, only operators change anything else, and customers read only their
   own products.

## Other rules
- Names of components, products, locations and customers are 1 to 64 lowercase letters, digits,
  `-` or `_`.
- Times are whole seconds, and a fraction is dropped. The current second shows in a status and can
  begin or end an incident, but isn't counted until it has passed.
- A check may be dated up to 10 seconds ahead, and one further ahead is refused. An early pass counts
  from its date. An early failure counts as one in each second from its arrival through its date. So
  a probe whose clock is fast can lengthen an outage by that much.
- A check of an unknown component, however it's spelled, is refused by itself. But a batch gets 400
  if a field is missing or of the wrong type, or a time isn't RFC 3339.
- If a location reports both results for one second, the failure stands.
- Any probe may check any component. Its past checks still count after its key is revoked.
- A component can't be changed or removed. Add another, and revise the products that use it.
- A product can't be removed. A revision counts from the second in which it's made, and an outage
  that's open stays open until the revised product is up.
- A month keeps the target that it began with, so a new target applies from the next month.
- A product's first month, and that month's budget, begin when the product was created. Earlier
  months and future ones get 404.
- A month is final once a check of any component, made 15 minutes or more after its end, has been
  saved. Until then, late checks can change it. So while every probe is silent, it stays open.
- Availability is null if no second outside maintenance has passed.
- Maintenance can't start in the past. It needs no notice, and has no longest length.
- If the server's clock is set back, announcing or canceling maintenance and describing a product
  get 409 until it has caught up with the newest check. A revision also waits for the last revision.
  A check is too late if it's over 15 minutes older than the newest one. Figures and incidents
  still run as far as the newest check.
- An outage is listed as an incident even if maintenance excuses all of it. Silence alone isn't one.
- An outage that's under way when its product or component is created is listed from that second.
- An incident that spans months is listed in each, with its true times and that month's seconds.
- A customer's key names up to 100 products. Any other product gets 404, and a window shows them
  only the components that were their product's during it, or when it was canceled.
