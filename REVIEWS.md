# Reviews

## 2027-01-07, of aaba585

One bug was found. Everything was tried over HTTP, on two built copies of the server and Postgres 15.

### Bug: a search for tables with no step in a range times out

**Input.** Take the fleet that README.md times, as test/derated_fleet.py sets it up with `SITES=1000`. That's 40
models of eight steps at 1,000 derated sites. Run `vacuum analyze`, and then, as the admin, `GET /tables` with
this `filter`:

    not steps.any(trip >= 600 and trip <= 900 and ceiling >= 1000 and ceiling <= 3000)

**The right answer** is 200 with a `total` of 0, in about a second. SPEC.md has operators search by temperature and
ceiling, and README.md gives 0.1 to 0.9 s for a search of this fleet that mentions `steps` once. Without its
`not`, the same filter finds all 40,040 tables in 0.5 s.

**What it did.** It ran for 30 s and got 504, `the request took too long`. It did so on every try, with the server
otherwise idle, and with `limit=1` too. For operators, it goes by how many sites they manage:

| Sites | 30 | 100 | 200 | 500 |
|-|-|-|-|-|
| Reply | 0.06 s | 0.1 s | 13 s | 504 after 30 s |

It isn't just this filter or this fleet. With 1,000 sites that each override 20 of those models, and half of them
derated, the admin and an operator of 500 got the same 504, as they did for
`not steps.any(name starts_with 's' and trip >= 600 and trip <= 900)`. Just after that fleet was loaded, and
before `vacuum analyze`, an operator of only 30 sites waited 18 s for this one, which has no `not`. Afterward it
took 0.13 s.

    margin = 50 and derated and steps.any(trip >= 0 and trip <= 5000 and ceiling >= 1 and ceiling <= 5000
      and release >= 0 and release <= 5000)

### For the owner to decide

These could hurt a user, and each was seen. NOTES.md or README.md gives all but the last.

- **An owner can read a hidden override.** An owner of no site found a site's ceiling of 1,537 in ten publishes.
  The tries that fitted were really published.
- **A drop can be refused.** With `warm` held to 1,800 and `hot` to 1,537, dropping `hot` got 422. This is the open
  question in NOTES.md.
- **An override can turn off a step.** Moving `crit` to a trip of 100,000 (10,000 °C) was accepted, and sent to the agent.
- **`If-Match` is ignored.** A PUT of an override with a stale one got 200, so it can wipe out another operator's change.
  A drop ignores it too.
- **A removed user's key still fetches** the site's tables, until someone revokes it.
- **A misspelled parameter is ignored.** `?fliter=…` finds everything that the caller may see.
- **A missing row isn't noticed.** After `crit`'s row was deleted with psql, the agent got 200 and a table without `crit`.

### What held

- 7,500 random publishes, overrides, drops, deratings and searches, at the edges of each range, matched a separate
  model. So did the agent's table after each, and every page and total of 1,700 random searches by three people.
- Odd JSON (repeated, misspelled and null fields, fractions), odd paths, names, filters and cursors.
- Each of a site's routes, called by a stranger, another site's operator, an owner and an agent. Each got just what
  a site that doesn't exist gives them.
- 100 drops from one override at once, up to 100 overrides or deratings at once, publishes among overrides, and
  4,000 fetches by 800 callers with one key. With 32 publishes at once over 1,000 sites, an agent waited at most
  0.2 s, so the delay that NOTES.md warns of wasn't seen.
- `kill -9` during a run of drops. Every drop that had been answered was there after the restart.
- 100 models of 100 steps with 64-letter names, all overridden and under 100 deratings.

## 2027-01-07, of d30f25d

This looked where the review above didn't, again over HTTP and on Postgres 15. It found two more searches that time
out, and no wrong answer, leak or lost data. The code hasn't changed since that review, so its bug is still open.

Both bugs were seen on the fleet that README.md times (test/derated_fleet.py with `SITES=1000`), after
`vacuum analyze`, with the server otherwise idle. README.md gives 0.1 to 0.9 s for a search of that fleet which
mentions `steps` once or twice.

### Bug 1: sorting a filtered search by its steps times out

**Input.** As the admin, `GET /tables` with `sort=steps.trip` and this `filter`:

    site starts_with "site0" and model starts_with "m0" and steps.ceiling <= 1500

**The right answer** is 200 with a `total` of 10,000, in about a second. SPEC.md has operators search and sort by
model, site, temperature and ceiling. The filter alone takes 0.4 s, and the order alone 0.3 s.

**What it did.** It ran for 30 s and got 504, on every try, and with `limit=1` or `sort=-steps.ceiling` too. So did
`model like "m%" and site like "site%"` with `sort=steps.trip`, which takes 0.4 s unsorted. Unlike the earlier bug,
neither has a `not` or a range.

| An operator's sites | 30 | 100 | 200 | 500 |
|-|-|-|-|-|
| Without the order | 0.05 s | 0.07 s | 0.1 s | 0.2 s |
| With it | 0.08 s | 0.4 s | 1.1 s | 504 after 30 s |

It holds up others too. While two people each ran it twice, an operator of one site waited 20 s for a plain
`GET /tables`, and got 429. An agent wasn't delayed. Of 943 random searches of a like fleet, with more overrides,
six got 504, and each of those was sorted through `steps`.

### Bug 2: a search that compares two steps of a table times out

**Input.** As the admin, `GET /tables` with this `filter`, which asks for tables where two steps share a ceiling:

    steps.any(^steps.any(ceiling = ^ceiling and name != ^name))

README.md doesn't mention `^`, so fewer people will meet this. But it's in `stet doc filters.parse`, and is accepted.

**The right answer** is 200 with a `total` of 10,000, in about a second, since each table has only eight steps.

**What it did.** It got 504 after 30 s, as it did for an operator of 500 sites. Operators of 30, 100 and 200 sites
got the right totals after 2.4, 7.5 and 15 s.

### For the owner to decide

Each was seen, and none is in the list above.

- **An old override outlasts a safer base table.** A site held `crit` to 900 when the base table said 1,000. The owner
  then cut it to 500 and got 200, with no warning, and the site's agent still got 900. NOTES.md allows this.
- **`/healthz` says `ok` while the database is unreachable,** though every other call that was tried got 503.
  README.md says that it tells whether the server is ready.
- **Restoring a backup brings back an agent's key** that was revoked after the backup was made. README.md has nothing
  on backups.
- **Paging can skip a step.** A derating filed between two pages of `/steps` moved `crit` before the cursor, and no
  page showed it.
- **A 21st login ends an earlier session.** After 130 logins by one user, only 20 of the tokens worked. Neither
  README.md nor NOTES.md says so.
- **Names are sorted by the database's collation, but compared by their bytes.** With `en-US` on the columns, `_`
  sorts before `-` and the digits, while `<` in a filter puts it after them. Paging was still right.

### What held

- Accounts: odd names, passwords and key labels, a changed password, logging out, and a user who's removed and added
  again, who gets nothing back. Revoking a key or removing an operator or a user took effect at once in another copy.
- An unreachable or silent database gave 503, never 401 or 404, and the server recovered by itself. With connections
  cut at random through 5,200 drops, lifts and fetches, each reply was true of what had been saved.
- Upgrading from the build before deratings (9610303), with both running, kept sessions, keys, ETags and saved
  searches. After a dump and restore, searches gave the same steps, and deratings still covered new models.
- 4,000 random searches with `^`, `like` and one field against another matched a separate model on every page, for
  three people, with and without `en-US` collation. About 70 odd filters gave the same totals when saved, or were
  refused both ways.
- The limits of 1,000 keys and 1,000 saved searches held when raced, and lists of that many long ones came back whole.
- Publishing or adding a model wasn't starved by a steady run of overrides or deratings elsewhere. With 200 models,
  100 callers at once derated 1,000 sites in 2 s. It took 2,000 models, and 32 callers at one site of 100 deratings,
  to get a 503.
- Weak and listed ETags, and `HEAD`.
