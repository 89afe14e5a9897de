# Notes

## Open questions

- **What should happen when a new base table doesn't fit a site's override?** The spec only speaks of
  refusing overrides. The base table is refused, since dropping the override or leaving the site on the
  old table would change its machines behind its back. So one site can hold up a model's owner. An owner
  who doesn't manage that site learns that some override is in the way, and nothing else about it. The
  admin can send the same table to see which site it is.
- **May an override add or remove steps?** Taken as no. It changes steps that the base table has.
- **May an override be less careful than the base table,** with a later trip or a higher ceiling? Taken
  as yes, for "odd cooling", as long as the merged table keeps the rules.
- **May two steps have the same ceiling?** The spec's first line says "lower", and its rules say "never
  rises". The rules win, so they may.
- **Should an agent's key end when the operator who made it leaves the site?** It doesn't, since the
  site's machines couldn't then fetch their tables. But an operator who kept a copy can read that site's
  merged tables until the key is revoked. The list of keys says who made each.

## Rules that must always hold

1. A hotter machine is never allowed a higher clock: in every table, trips strictly increase from step to
   step, and the ceiling never rises.
2. Every step releases at least the table's margin below its trip.
3. My override changes only the steps that I named, and only the values that I gave.
4. A change that would break a site's table is refused and saves nothing, whether it's an override or a
   new base table, and even if both arrive at once. A refused override names the offending step.
5. No search, count or page reveals or counts an override from a site that I don't manage.
6. Only a model's owners change its base table, and only a site's operators change its overrides.
7. An agent's key fetches its own site's tables and does nothing else, and stops when it's revoked.
