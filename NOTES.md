# Notes

## Open questions
The spec leaves these open. Each has the answer that the program gives today.
- **Does unknown time count against a product?** Yes. It lowers availability and spends the budget,
  or turning the probes off would improve the figure. So does time when this service is off, unless
  the probes send their checks again within 15 minutes.
- **When does an outage end?** When the component or product is next seen up. Silence in between is
  counted as unknown, but doesn't end the outage, or maintenance announced during it could excuse
  the rest.
- **Can maintenance that overruns be extended?** No. The extension is announced after the outage
  began, so the overrun is downtime.
- **What if maintenance only takes away a product's spare?** The product isn't in maintenance, and
  if the rest fails it's down. Otherwise a standby kept in maintenance would excuse every outage.
- **Whose month?** The calendar month in UTC.

## Rules that must always hold
1. Every second is counted once, as exactly one of up, down, maintenance or unknown.
2. Silence never counts as up.
3. An outage is declared when enough locations' fresh checks agree, and only then.
4. Components that fail at the same time cost a product that time only once.
5. Maintenance announced after an outage began can't excuse it.
6. The figure never flatters us, and nobody can change it afterward.
7. Only probes report checks, only operators change anything else, and customers read only their
   own products.
