# Throttle Table Registry

An HTTP service on Postgres that keeps a fleet's clock-throttling tables. Owners publish a base table for
each hardware model, operators override some of its steps or derate their whole sites, and machine agents
fetch the result. A change that would break a table is refused. Temperatures are whole tenths of a degree
Celsius, and ceilings are whole megahertz. NOTES.md has the rules, and what was decided where SPEC.md is
silent.

## Running it

Postgres 14 or later has to be installed. This builds the server and runs it at http://127.0.0.1:8080, on
a development database:

    ADMIN_NAME=admin ADMIN_PASSWORD=choose-a-long-secret stet run

In production, set `DATABASE_URL`, and `HOST`, `PORT` and `HOSTS` (the names that it answers to). Tokens
travel in the clear, so put it behind TLS. Any number of copies can share a database. A build from before
deratings ignores them, so upgrade every copy before anyone files one. The same goes for `If-Match`.

Restoring a backup of the database brings back any agents' keys that were revoked after it was made, so revoke
those again.

In another shell, log in, publish a table, override it, derate it and fetch it as an agent:

    api=http://127.0.0.1:8080
    field() { python3 -c "import json, sys; print(json.load(sys.stdin)['$1'])"; }
    token=$(curl -s $api/login --json '{"name": "admin", "password": "choose-a-long-secret"}' | field token)
    call() { curl -s -w '\n' -H "Authorization: Bearer $token" -X "$1" "$api$2" ${3:+--json "$3"}; }

    call PUT /models/x1
    call PUT /sites/oslo
    call PUT /models/x1/table '{"margin": 50, "steps": [
      {"name": "warm", "trip": 700, "release": 650, "ceiling": 3000},
      {"name": "hot", "trip": 850, "release": 800, "ceiling": 2000}]}'
    call PUT /sites/oslo/overrides/x1 '{"steps": {"hot": {"ceiling": 1500}}}'
    call PUT /sites/oslo/overrides/x1 '{"steps": {"hot": {"ceiling": 3100}}}'  # 422, with "step": "hot"
    call PUT /sites/oslo/deratings/room '{"earlier": 50, "percent": 90}'
    call GET '/steps?filter=ceiling%3C2500&sort=-ceiling'

    key=$(call POST /sites/oslo/keys '{"label": "rack 1", "password": "choose-a-long-secret"}' | field key)
    curl -si -H "Authorization: Bearer $key" $api/agent/tables/x1

### Removing an admin

No route removes an admin. One admin can't remove another (403), and a new `ADMIN_PASSWORD` resets nothing.
To replace one:

1. Start the server with a new `ADMIN_NAME` and `ADMIN_PASSWORD`, which adds another admin.
2. As the new admin, revoke any agents' keys that you don't want the old one to keep, since those go on
   working. `GET /users` gives the old admin's id, and each site's list of keys gives their makers' ids.
3. Delete the account, whose sessions then stop working at once:

       psql "$DATABASE_URL" -c "delete from st_member where name = 'admin'"

Starting the server with the old name again doesn't bring it back. Users that it added stay.

## Routes

The admin counts as an owner of every model and an operator of every site.

| Who | Route | What it does |
|-|-|-|
| Anyone | `POST /login` | Takes `name` and `password`, and returns a bearer `token`. A user has up to 20 sessions, so a 21st login ends their oldest |
| | `GET /healthz` | Gets 200 if this copy's database answers within 4 s, and otherwise 503. Slow searches don't hold it up |
| A user | `POST /logout`, `POST /password` | The second takes `old_password` and `password`, and returns a new token |
| | `GET /models`, `GET /sites` | Lists all models with their owners, or your sites with their operators |
| | `GET /models/:model/table` | Shows a base table |
| | `GET /tables`, `GET /steps` | Searches (below) |
| | `GET /searches`, `PUT`, `DELETE /searches/:name` | Your saved searches. Each has a `subject` (`tables` or `steps`), `filter` and `sort` |
| | `GET /searches/:name/results` | Runs one |
| An owner | `PUT /models/:model/table` | Replaces the base table, whose steps go from coolest to hottest |
| An operator | `GET`, `PUT`, `DELETE /sites/:site/overrides/:model` | The site's override: for each step, any of `trip`, `release` and `ceiling` |
| | `DELETE /sites/:site/overrides/:model/steps/:step` | Drops one step from the override (below), and returns the site's table |
| | `GET /sites/:site/deratings`, `GET`, `PUT`, `DELETE /sites/:site/deratings/:name` | The site's deratings (below), listed by name |
| | `GET /sites/:site/tables/:model` | Shows the site's table |
| | `GET`, `POST /sites/:site/keys`, `DELETE /sites/:site/keys/:id` | Agents' keys. A new one takes a `label` and your `password`, and is shown once |
| An agent | `GET /agent/tables/:model` | Fetches its site's table. To learn of changes, poll with the ETag in `If-None-Match`, which gets 304 until there is one |
| The admin | `GET`, `POST /users`, `DELETE /users/:user` | A new user has a `name` and a `password` |
| | `PUT /models/:model`, `PUT /sites/:site` | Adds a model or a site |
| | `PUT`, `DELETE /models/:model/owners/:user` and `/sites/:site/operators/:user` | Says who owns or manages it |

A table or an override that breaks a rule gets 422. The reply has the offending `step`, the `neighbor` that
it clashes with if there is one, and a `code`: `ceiling_rises`, `trip_out_of_order`, `release_too_close`,
`unknown_step` or `repeated_step`. A base table that an existing override wouldn't fit gets 409
`breaks_override`, with the `site`, `step` and `problem` if you manage that site. If you don't, the 409
names nothing, and the admin can send the same table to see which site is holding you up.

Whether the 409 comes still depends on those sites. So **an owner can work out the exact values of overrides at
sites that they don't manage**, and you should make someone an owner only if they may know those values.

- By trying tables, an owner can learn which steps are overridden somewhere, and the exact trips, ceilings and
  gaps between trip and release that are in the way.
- Where several sites override a step, the owner finds the tightest value on each side. That can show that
  there's more than one override. They aren't told whose it is, but may well guess.
- A try that fits is really published, and reaches the fleet's machines. A refused one changes nothing.

A step that's dropped from an override follows the base table again, and the other steps stay as they were
filed. Dropping the last one withdraws the override. A step that the override doesn't name gets 404. If the
other steps wouldn't fit without it, the drop gets the same 422 as filing them would, and changes nothing.
Its `step` is then one that's still overridden, and its `neighbor` is the one that you tried to drop.

### Not overwriting someone else's change

Reading a base table, an override or a derating gives an `ETag`, which changes just when that thing's contents
do. Send it in `If-Match` with a PUT or DELETE of that thing, or a drop of the override's step. The change is
then made only if the header lists the current tag, or is `*` and the thing exists. Otherwise it gets 412
`precondition_failed` and saves nothing, so read it again. Deleting or dropping something that isn't there
still gets 404. Without the header, the last change wins.

## Deratings

A site's table is the base table, then its override, then the deratings that cover the model. So a derating
follows the tables as they change. It has at least one of the first three of these:

| Field | Range | What it does |
|-|-|-|
| `earlier` | 1 to 1,000 | Is taken off every trip and release |
| `percent` | 1 to 99 | Cuts every ceiling to that share, rounded down but at least 1 |
| `at_most` | 1 to 1,000,000 | Caps every ceiling, after `percent` |
| `models` | 1 to 100 different names | Limits it to those models. Without it, it covers all, including any added later |

Several don't add up: the largest `earlier`, the smallest `percent` and the smallest `at_most` apply, once.
Base tables and overrides are judged, and read back, as if there were no deratings.

Any other body gets 400. A model that isn't registered gets 422 `unknown_model`, with the first such as
`model`. A site may have 100 deratings, and another gets 409 `too_many_deratings`.

## Searching

A search covers every base table, whose `site` is null, and each table that one of your sites overrides or
derates, with its derated values. A site that does neither uses the base table, and has no result of its own.
`derated` is true if a derating covers the table, even if no value changed.
A search takes `filter`, `sort`, `limit` (up to 100) and `after`. It returns `items`, the `total` on all
pages and, if there are more, the `next` to pass as `after`. Other lists, apart from keys, are paged in
the same way.

| | Fields | A filter | An order |
|-|-|-|-|
| `/steps` | `model`, `site`, `name`, `trip`, `release`, `ceiling`, `margin`, `overridden`, `derated`, `table_id` | `site = "oslo" and (trip >= 850 or overridden)` | `-ceiling,model` |
| `/tables` | `model`, `site`, `margin`, `derated`, `id`, and any of the above through `steps` | `steps.any(trip < 900 and ceiling <= 1500)` | `steps.trip` |

A filter may also use `not`, `!=`, `in (…)`, `contains`, `starts_with` and `like`. An order through `steps`
goes by a table's lowest value, or with a minus sign by its highest.

Names are sorted by the database's collation, but a filter compares their bytes. So with `en-US`, `_` sorts before
`-` and the digits, while `<` in a filter puts it after them.

Each page shows the tables as they are when it's read. If a change between two pages moves a step to a place in
the order that you've already passed, the search skips that step.

A search may mention `steps` six times, between its filter and its order, but never inside `steps`. So it
can't compare two steps of a table, as `steps.any(^steps.any(…))` or `steps.trip < steps.release` would. A
search that's over these limits gets 400, whether it's run or saved.

These are the times with 1,000 derated sites and 40 models of eight steps, which make 40,040 tables and
320,320 steps. They're for a page of 100 with its total, on four cores that also ran Postgres 15, both just
after loading and once it had gathered its statistics. `SITES=1000 stet test --scripts` has
test/derated_fleet.py run such searches.

| Search | The admin, who sees every site | An operator of 500 | An operator of one |
|-|-|-|-|
| Tables, by their own fields | 0.05 to 0.1 s | 0.05 to 0.1 s | 0.01 s |
| Tables, mentioning `steps` once or twice | 0.2 to 1.1 s | 0.1 to 0.6 s | 0.02 to 0.05 s |
| Tables, mentioning `steps` six times | 0.5 to 4 s | 0.3 to 3 s | 0.15 s |
| Steps of one site or one model | 0.03 s | 0.02 s | 0.01 s |
| All steps, filtered or sorted by their values | 0.2 to 0.4 s | 0.1 to 0.4 s | 0.01 s |
| All steps, with 490 conditions on `ceiling` | 16 to 25 s | 7 to 13 s | 0.1 s |

A search reads a summary of each site's deratings, which the database keeps up to date, so it takes as long
with 100 deratings at a site as with one.

## What's proved, and what isn't

The proofs cover what's worked out between reading the database and saving to it. That the right rows are
read, all of them reach the proved code, and its answer is then saved, is only tested.

**Proved of tables,** for every input (src/throttle.stet):
- Every table that's built, merged or sent has a step. Its trips strictly increase, the ceiling never
  rises, and each release is at least the margin below its trip. So of two temperatures that have each
  tripped a step, the hotter never gets the higher ceiling.
- A merge takes the values that the override gives, and leaves every other value and step as it was.
- Building or merging refuses only a table that would break those rules, or that repeats a step's name or
  overrides a step that isn't there. A refused merge names a step that's in the override and really has
  that problem. Putting that in the 422 is only tested.
- Neither building nor merging can crash.

**Proved of deratings,** for every table and any number of them (src/derating.stet):
- They never raise a trip, a release or a ceiling, and the derated table keeps the rules above. So a
  temperature that would have tripped a step still trips it, and gets no higher a clock.
- Each value is the lowest that any one of them gives, so they don't add up. The margin and the steps' names
  and order stay. With none, the table is unchanged.
- Working that out can't fail or crash. Finding the deratings that cover a model is only tested.

**Proved of changes** (mostly in src/registry.stet and src/stored.stet), once the request has been read, its
caller let in and any `If-Match` met:
- The override that's saved is exactly the one that was sent and merged, with nothing left of the last one.
  It's accepted if it fits the base table, and only then.
- Dropping a step takes out that step and leaves the override's others exactly as they were. The override
  is withdrawn just when no step is left, and the reply is the merge of what's saved, after the deratings.
  A drop is accepted if the override names the step and the rest fits the base table, and only then.
- No change to an override alters the base table, or leaves the site with an override that breaks a rule.
- Only the functions that src/main.stet lists write to the database, apart from the library's own, such as
  for accounts and keys.
- The base table that's saved is exactly the one that was sent and checked. It's accepted only if each
  override that the database lists for the model fits it, and gets `breaks_override` only if one doesn't.
  It's written before that check, and undoing the write after a refusal is only tested.
- That 409 reads the same whichever unmanaged sites are in the way, and whatever is wrong at each. Whether
  it comes at all isn't hidden, and **gives away those overrides' values** (see above).

It's also proved that no change to a base table, an override or a derating succeeds without passing the check
of `If-Match`. That the check compares the right tags is only tested.

**Checked on every fetch and search,** by checks that are proved to be made. If one fails, as when another
program has left rows that break a rule, the caller gets 500.
- Each table that's fetched, or that a search shows, is merged and derated by the proved code, and so keeps
  the rules. A fetch **can't notice a missing row**: if a step, an override or a derating is lost, the agent
  can be sent a table without it.
- Each step that a search shows has the values that the proved code gives it, and says truly whether it's
  overridden or derated.
- A search shows only base tables and the tables of your own sites, which a second query confirms. A fetch
  has no such second check, so that it gets its own site's rows is only tested.

**Only tested:**
- Which tables and steps a search matches, their order, the `total` and where the pages end. SQL works
  those out, with its own merging and derating. src/access.stet gives it only the overrides and deratings of
  the caller's sites, and tests compare each person's pages with a plain model, and outsiders' replies with
  and without a hidden override or derating. How long a search or a publish takes isn't hidden.
- That searches are quick. Drawn ones are timed on 1,000 sites, with true statistics and with misleading ones,
  and compared with a plain model.
- ETags and 412s, in a run of random changes, and that outsiders' replies don't depend on a tag. Changes with
  the same tag are raced in simulation and through two real copies of the server.
- `/healthz`, with a database that refuses connections, freezes or fails over, and among slow searches.
- Saving and lifting deratings, their limits, and that a lifted one leaves nothing behind, in tables or in
  searches. They're in the runs of random changes, and are raced against one another and against new models.
- Who owns or manages what, who may call what, and agents' keys. The checks above trust the one rule for
  who manages a site.
- The statements that save and load tables, and that a refused change saves nothing. Runs of random changes
  are compared with a plain model, and two changes are tried with simulated crashes and lost replies.
- That an override and a base table which clash can't both be saved at once, in simulation and through two
  real copies of the server.
- That drops of different steps at once don't undo each other, in the same two ways. A drop is also raced
  against a new override and a new base table, in simulation.
- Size. With 100 steps overridden at each of 1,000 sites, a fetch took 10 ms, publishing 0.4 s, a search of
  every step 0.3 to 2 s, and one that mentions `steps` six times 1 to 2 s, or 9 s with 480 `like` conditions.
  Checking a page of steps adds about 5 ms, or 0.1 s for the largest page.
- That one person's slow searches hold up neither anyone else's nor an agent. Two people's can take every
  turn to search. With 1,000 sites, an owner who kept 16 publishes going delayed agents by up to 5 s.
