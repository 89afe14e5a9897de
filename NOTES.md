# Notes

## Rules that must always hold

1. A hotter machine is never allowed a higher clock: in every table, trips strictly increase from step to
   step, and the ceiling never rises.
2. Every step releases at least the table's margin below its trip.
3. My override changes only the steps that I named, and only the values that I gave. Dropping one of its steps
   changes none of the others. Neither changes a base table or another site.
4. A change that would break a site's table is refused and saves nothing, even if several arrive at once. That
   goes for an override, a new base table, and the drop of a step that the rest of my override needs. A refused
   override or drop gets a 422 that names the offending step.
5. No search, count, page, tag or refusal reveals or counts an override or a derating at a site that I don't
   manage, and no tag or 412 tells me anything else about such a site. The one exception is the 409 for my base
   table. It never names the site or its steps, but whether it comes tells of overrides, as README.md explains.
6. Only a model's owners change its base table, and only a site's operators change its overrides and
   deratings.
7. An agent's key fetches its own site's tables and does nothing else, and stops when it's revoked.
8. A derating never raises a trip, a release or a ceiling, and a derated table keeps rules 1 and 2.
9. Base tables, overrides and drops are accepted or refused exactly as if there were no deratings, and no table
   gets a derating refused. Once I lift one, my site has exactly the tables that it would have had without it.
10. Two operators who drop different steps at the same moment never undo each other's change.
11. A change that I send with a tag never overwrites one that I haven't seen, even if they arrive at once at
    different copies.

## Other rules

### Tables and overrides

- A table has 1 to 100 steps. A temperature that's filed is from -2,731 to 100,000, a margin from 0 to
  100,000, and a ceiling from 1 to 1,000,000. Anything else gets 400. A derated temperature can go down to
  -3,731.
- Two steps may have the same ceiling, and releases needn't increase from step to step.
- A site has one override for each model, which has to name a step. A PUT replaces all of it.
- An override can't change the margin, or add, remove or reorder steps. Lowering a trip doesn't lower its release.
- An override may be less careful than the base table, with a later trip or a higher ceiling, as long as
  the merged table keeps the rules.
- An override may name a step and give it no value. That step counts as overridden, and a base table can't
  leave it out until the site has dropped it.
- Two overridden steps may each need the other, and can then only go together, by a PUT or by withdrawing.
- Models, sites and base tables can't be removed.
- There's no limit on publishing. Each publish that waits for its model's turn holds a connection to the
  database, so an owner who keeps many going at once can delay agents' fetches.

### Deratings

- A PUT replaces all of a derating. A `null` in one gets 400, and its `models` read back in the order given.
- A derating may name a registered model that has no base table yet.

### Requests

- Names of models, sites, steps, deratings, saved searches and added users are 1 to 64 lower-case letters,
  digits, `-` or `_`. Any other gets 400 in a body, and 404 in a path.
- A site that you don't manage gets 404, as if it didn't exist.
- A change that has several faults gets the first that applies of 400, 412, 422 and 409. With `If-Match`, a PUT
  of an override gets 412 and not 404 if the model has no base table.
- If something is changed and then changed back, its first tag is good again.
- A weak tag matches nothing, and nor does an empty `If-Match` or one of over 2 KB.
- A misspelled query parameter is ignored, so `?fliter=…` finds everything that you may see.
- The `Idempotency-Key` header is ignored. Asking again for a key makes another.

### Searches

- Each copy of the server runs four searches at once, at most three of them for one person. One that has
  waited 20 s for its turn gets 429.
- A user may save 1,000 searches. One that's over the limits in README.md stays in its owner's list, and gets
  400 when it's run.

### Users and keys

- A user who forgets their password has to be removed and added again.
- A site may have 1,000 keys.
- An agent's key goes on working when the operator who made it leaves the site. If they kept a copy, they
  can read that site's tables, later changes included, until it's revoked. The list of keys has each maker's
  id, but only the admin can look that up, and only until the user is removed. So revoke their keys first.

### Rows that another program has damaged

- If a table is left with no steps, with a value out of range, or breaking rule 1 or 2, fetching it gets 500, and
  so does a page of a search that would show it. A number that's out of range has to be mended in the database,
  since publishing or withdrawing then gets 500 too.
- A base table that can't be read (500) has no tag, so the PUT that mends it has to go without `If-Match`.
- If all of an override's steps are deleted, the site's machines get the base table, with any deratings. Unless
  it's derated, a page that would show that table gets 500 until the override is withdrawn.
