# Reviews

## 2027-01-07, of aaba585

One bug was found. Everything was tried over HTTP, on two built copies of the server and Postgres 15.

### Bug: a search for tables with no step in a range times out

**Input.** Take the fleet that README.md times, as test/derated_fleet.py sets it up with `SITES=1000`. That's 40
models of eight steps at 1,000 derated sites. Run `vacuum analyze`, and then, as the admin, `GET /tables` with
this `filter`:

    not steps.any(trip >= 600 and trip <= 900 and ceiling >= 1000 and ceiling <= 3000)

**The right answer** is 200 with a `total` of 0, in about a second. SPEC.md has operators search by temperature and
ceiling, and README.md gives 0.1 to 0.9 s for a search of this fleet that mentions `steps` once. Without its
`not`, the same filter finds all 40,040 tables in 0.5 s.

**What it did.** It ran for 30 s and got 504, `the request took too long`. It did so on every try, with the server
otherwise idle, and with `limit=1` too. For operators, it goes by how many sites they manage:

| Sites | 30 | 100 | 200 | 500 |
|-|-|-|-|-|
| Reply | 0.06 s | 0.1 s | 13 s | 504 after 30 s |

It isn't just this filter or this fleet. With 1,000 sites that each override 20 of those models, and half of them
derated, the admin and an operator of 500 got the same 504, as they did for
`not steps.any(name starts_with 's' and trip >= 600 and trip <= 900)`. Just after that fleet was loaded, and
before `vacuum analyze`, an operator of only 30 sites waited 18 s for this one, which has no `not`. Afterward it
took 0.13 s.

    margin = 50 and derated and steps.any(trip >= 0 and trip <= 5000 and ceiling >= 1 and ceiling <= 5000
      and release >= 0 and release <= 5000)

### For the owner to decide

These could hurt a user, and each was seen. NOTES.md or README.md gives all but the last.

- **An owner can read a hidden override.** An owner of no site found a site's ceiling of 1,537 in ten publishes.
  The tries that fitted were really published.
- **A drop can be refused.** With `warm` held to 1,800 and `hot` to 1,537, dropping `hot` got 422. This is the open
  question in NOTES.md.
- **An override can turn off a step.** Moving `crit` to a trip of 100,000 (10,000 °C) was accepted, and sent to the agent.
- **`If-Match` is ignored.** A PUT of an override with a stale one got 200, so it can wipe out another operator's change.
  A drop ignores it too.
- **A removed user's key still fetches** the site's tables, until someone revokes it.
- **A misspelled parameter is ignored.** `?fliter=…` finds everything that the caller may see.
- **A missing row isn't noticed.** After `crit`'s row was deleted with psql, the agent got 200 and a table without `crit`.

### What held

- 7,500 random publishes, overrides, drops, deratings and searches, at the edges of each range, matched a separate
  model. So did the agent's table after each, and every page and total of 1,700 random searches by three people.
- Odd JSON (repeated, misspelled and null fields, fractions), odd paths, names, filters and cursors.
- Each of a site's routes, called by a stranger, another site's operator, an owner and an agent. Each got just what
  a site that doesn't exist gives them.
- 100 drops from one override at once, up to 100 overrides or deratings at once, publishes among overrides, and
  4,000 fetches by 800 callers with one key. With 32 publishes at once over 1,000 sites, an agent waited at most
  0.2 s, so the delay that NOTES.md warns of wasn't seen.
- `kill -9` during a run of drops. Every drop that had been answered was there after the restart.
- 100 models of 100 steps with 64-letter names, all overridden and under 100 deratings.
