# Throttle Table Registry

This HTTP service tells a fleet's machines how far to slow their clocks as they get hot. It keeps a throttling
table for each hardware model, lets each site adjust that for its own cooling, and refuses any change that
would let a hotter machine run faster. Its data is in Postgres.

## What it keeps

A **table** is a list of **steps**, from coolest to hottest. Each step has a name and three numbers. A machine
that warms to the step's **trip** temperature holds its clock to the step's **ceiling**, until it has cooled to
the **release** temperature. The table's **margin** is the least that a release has to sit below its trip, so
that a machine doesn't keep switching back and forth. Temperatures are whole tenths of a degree Celsius, so 700
is 70 °C, and ceilings are whole megahertz.

A model's **owners** publish its **base table**. A site's **operators** can adjust that in two ways. An
**override** replaces some values in the steps that it names, for one model. A **derating** makes every step
trip earlier or lowers every ceiling, for all of the site's models or for some of them. The **agent** on each
machine fetches its site's table, which is the base table merged with the override, and then derated.

In every table, trips strictly increase, the ceiling never rises, and each release keeps the margin. NOTES.md
has all the rules that must always hold, and the smaller ones that this page leaves out.

## Trying it

Stet and Postgres 14 or later have to be installed. This builds the server, which can take a few minutes,
and runs it at http://127.0.0.1:8080 on a development database:

```sh
ADMIN_NAME=admin ADMIN_PASSWORD=choose-a-long-secret stet run
```

Once it's listening, run this in another shell. It needs Python 3, and curl 7.82 or later.

```sh
api=http://127.0.0.1:8080
field() { python3 -c "import json, sys; print(json.load(sys.stdin)['$1'])"; }
token=$(curl -s $api/login --json '{"name": "admin", "password": "choose-a-long-secret"}' | field token)
call() { curl -s -w '\n' -H "Authorization: Bearer $token" -X "$@"; }

# Add a model and a site, and publish a base table.
call PUT $api/models/x1
call PUT $api/sites/oslo
call PUT $api/models/x1/table --json '{"margin": 50, "steps": [
  {"name": "warm", "trip": 700, "release": 650, "ceiling": 3000},
  {"name": "hot", "trip": 850, "release": 800, "ceiling": 2000}]}'

# At Oslo, hold the hot step to 1,500 MHz. Then trip 5 degrees earlier, and cut each ceiling to 90%.
call PUT $api/sites/oslo/overrides/x1 --json '{"steps": {"hot": {"ceiling": 1500}}}'
call PUT $api/sites/oslo/deratings/room --json '{"earlier": 50, "percent": 90}'

# Make a key for the agents at Oslo, and fetch the table as one of them.
key=$(call POST $api/sites/oslo/keys --json '{"label": "rack 1", "password": "choose-a-long-secret"}' | field key)
curl -s -w '\n' -H "Authorization: Bearer $key" $api/agent/tables/x1
```

The last command prints the table that the agent gets, on one line:

```json
{"model":"x1","site":"oslo","margin":50,"steps":[
  {"name":"warm","trip":650,"release":600,"ceiling":2700},
  {"name":"hot","trip":800,"release":750,"ceiling":1350}]}
```

The first call below would let `hot` run faster than `warm`, so it gets a 422 that names both steps. The second
searches for ceilings under 2,500 MHz, and finds `hot` in the base table and at Oslo.

```sh
call PUT $api/sites/oslo/overrides/x1 --json '{"steps": {"hot": {"ceiling": 3100}}}'
call GET "$api/steps?filter=ceiling%3C2500&sort=-ceiling"
```

## Running it in production

Set `DATABASE_URL`, `HOST`, `PORT` and `HOSTS`, which lists the names that the server answers to. Tokens travel
in the clear, so put it behind TLS. Any number of copies can share a database. A build from before deratings
ignores them, so upgrade every copy before anyone files one. The same goes for `If-Match`.

Restoring a backup of the database brings back any agents' keys that were revoked after it was made, so revoke
those again.

### Removing an admin

No route removes an admin. One admin can't remove another (403), and a new `ADMIN_PASSWORD` resets nothing.
To replace one:

1. Start the server with a new `ADMIN_NAME` and `ADMIN_PASSWORD`, which adds another admin.
2. As the new admin, revoke any agents' keys that you don't want the old one to keep, since those go on
   working. `GET /users` gives the old admin's id, and each site's list of keys gives their makers' ids.
3. Delete the account, whose sessions then stop working at once:

       psql "$DATABASE_URL" -c "delete from st_member where name = 'admin'"

Starting the server with the old name again doesn't bring it back. Users that it added stay.

## Routes

The admin counts as an owner of every model and an operator of every site.

| Who | Route | What it does |
|-|-|-|
| Anyone | `POST /login` | Takes `name` and `password`, and returns a bearer `token`. A user has up to 20 sessions, so a 21st login ends their oldest |
| | `GET /healthz` | Gets 200 if this copy's database answers within 4 s, and otherwise 503. Slow searches don't hold it up |
| A user | `POST /logout`, `POST /password` | The second takes `old_password` and `password`, and returns a new token |
| | `GET /models`, `GET /sites` | Lists all models with their owners, or your sites with their operators |
| | `GET /models/:model/table` | Shows a base table |
| | `GET /tables`, `GET /steps` | Searches (below) |
| | `GET /searches`, `PUT`, `DELETE /searches/:name` | Your saved searches. Each has a `subject` (`tables` or `steps`), `filter` and `sort` |
| | `GET /searches/:name/results` | Runs one |
| An owner | `PUT /models/:model/table` | Replaces the base table, whose steps go from coolest to hottest |
| An operator | `GET`, `PUT`, `DELETE /sites/:site/overrides/:model` | The site's override: for each step, any of `trip`, `release` and `ceiling` |
| | `DELETE /sites/:site/overrides/:model/steps/:step` | Drops one step from the override (below), and returns the site's table |
| | `GET /sites/:site/deratings`, `GET`, `PUT`, `DELETE /sites/:site/deratings/:name` | The site's deratings (below), listed by name |
| | `GET /sites/:site/tables/:model` | Shows the site's table |
| | `GET`, `POST /sites/:site/keys`, `DELETE /sites/:site/keys/:id` | Agents' keys. A new one takes a `label` and your `password`, and is shown once |
| An agent | `GET /agent/tables/:model` | Fetches its site's table. To learn of changes, poll with the ETag in `If-None-Match`, which gets 304 until there is one |
| The admin | `GET`, `POST /users`, `DELETE /users/:user` | A new user has a `name` and a `password` |
| | `PUT /models/:model`, `PUT /sites/:site` | Adds a model or a site |
| | `PUT`, `DELETE /models/:model/owners/:user` and `/sites/:site/operators/:user` | Says who owns or manages it |

The lists of models, sites, users, deratings and saved searches come in pages. Each takes `limit` (up to 100) and
`after`, and returns `items` and, if there are more, the `next` to pass as `after`. Unlike a search, they have
no `total`. A site's keys are listed all at once.

### When a change is refused

A table or an override that breaks a rule gets 422. The reply has the offending `step`, the `neighbor` that
it clashes with if there is one, and a `code`: `ceiling_rises`, `trip_out_of_order`, `release_too_close`,
`unknown_step` or `repeated_step`. A base table that an existing override wouldn't fit gets 409
`breaks_override`, with the `site`, `step` and `problem` if you manage that site. If you don't, the 409
names nothing, and the admin can send the same table to see which site is holding you up.

Whether the 409 comes still depends on those sites. So **an owner can work out the exact values of overrides at
sites that they don't manage**, and you should make someone an owner only if they may know those values.

- By trying tables, an owner can learn which steps are overridden somewhere, and the exact trips, ceilings and
  gaps between trip and release that are in the way.
- Where several sites override a step, the owner finds the tightest value on each side. That can show that
  there's more than one override. They aren't told whose it is, but may well guess.
- A try that fits is really published, and reaches the fleet's machines. A refused one changes nothing.

### Dropping a step

A step that's dropped from an override follows the base table again, and the other steps stay as they were
filed. Dropping the last one withdraws the override. A step that the override doesn't name gets 404. If the
other steps wouldn't fit without it, the drop gets the same 422 as filing them would, and changes nothing.
Its `step` is then one that's still overridden, and its `neighbor` is the one that you tried to drop.

### Not overwriting someone else's change

Reading a base table, an override or a derating gives an `ETag`, which changes just when that thing's contents
do. Send it in `If-Match` with a PUT or DELETE of that thing, or a drop of the override's step. The change is
then made only if the header lists the current tag, or is `*` and the thing exists. Otherwise it gets 412
`precondition_failed` and saves nothing, so read it again. Deleting or dropping something that isn't there
still gets 404. Without the header, the last change wins.

## Deratings

A site's table is the base table, then its override, then the deratings that cover the model. So a derating
follows the tables as they change. It has at least one of the first three of these:

| Field | Range | What it does |
|-|-|-|
| `earlier` | 1 to 1,000 | Is taken off every trip and release |
| `percent` | 1 to 99 | Cuts every ceiling to that share, rounded down but at least 1 |
| `at_most` | 1 to 1,000,000 | Caps every ceiling, after `percent` |
| `models` | 1 to 100 different names | Limits it to those models. Without it, it covers all, including any added later |

Several don't add up: the largest `earlier`, the smallest `percent` and the smallest `at_most` apply, once.
Base tables and overrides are judged, and read back, as if there were no deratings.

Any other body gets 400. A model that isn't registered gets 422 `unknown_model`, with the first such as
`model`. A site may have 100 deratings, and another gets 409 `too_many_deratings`.

## Searching

A search covers every base table, whose `site` is null, and each table that one of your sites overrides or
derates, with its derated values. A site that does neither uses the base table, and has no result of its own.
`derated` is true if a derating covers the table, even if no value changed.

A search takes `filter`, `sort`, `limit` (up to 100) and `after`. It returns `items`, the `total` on all
pages and, if there are more, the `next` to pass as `after`.

| | Fields | A filter | An order |
|-|-|-|-|
| `/steps` | `model`, `site`, `name`, `trip`, `release`, `ceiling`, `margin`, `overridden`, `derated`, `table_id` | `site = "oslo" and (trip >= 850 or overridden)` | `-ceiling,model` |
| `/tables` | `model`, `site`, `margin`, `derated`, `id`, and any of the above through `steps` | `steps.any(trip < 900 and ceiling <= 1500)` | `steps.trip` |

A filter may also use `not`, `!=`, `in (…)`, `contains`, `starts_with` and `like`. An order through `steps`
goes by a table's lowest value, or with a minus sign by its highest.

Names are sorted by the database's collation, but a filter compares their bytes. So with `en-US`, `_` sorts before
`-` and the digits, while `<` in a filter puts it after them.

Each page shows the tables as they are when it's read. If a change between two pages moves a step to a place in
the order that you've already passed, the search skips that step.

A search may mention `steps` six times, between its filter and its order, but never inside `steps`. So it
can't compare two steps of a table, as `steps.any(^steps.any(…))` or `steps.trip < steps.release` would. A
search that's over these limits gets 400, whether it's run or saved.

## How long things take

These are the times with 1,000 derated sites and 40 models of eight steps, which make 40,040 tables and
320,320 steps. They're for a page of 100 with its total, on four cores that also ran Postgres 15, both just
after loading and once it had gathered its statistics.

| Search | The admin, who sees every site | An operator of 500 | An operator of one |
|-|-|-|-|
| Tables, by their own fields | 0.05 to 0.1 s | 0.05 to 0.1 s | 0.01 s |
| Tables, mentioning `steps` once or twice | 0.2 to 1.1 s | 0.1 to 0.6 s | 0.02 to 0.05 s |
| Tables, mentioning `steps` six times | 0.5 to 4 s | 0.3 to 3 s | 0.15 s |
| Steps of one site or one model | 0.03 s | 0.02 s | 0.01 s |
| All steps, filtered or sorted by their values | 0.2 to 0.4 s | 0.1 to 0.4 s | 0.01 s |
| All steps, with 490 conditions on `ceiling` | 16 to 25 s | 7 to 13 s | 0.1 s |

A search reads a summary of each site's deratings, which the database keeps up to date, so it takes as long
with 100 deratings at a site as with one.

The next times are for the largest table, whose 100 steps are all overridden at each of 1,000 sites.

| Job | Time |
|-|-|
| An agent's fetch | 10 ms |
| An agent's fetch, while an owner keeps 16 publishes going | Up to 5 s |
| Publishing | 0.4 s |
| A search of every step | 0.3 to 2 s |
| A search that mentions `steps` six times | 1 to 2 s, or 9 s with 480 `like` conditions |
| Checking a page of steps before it's sent | About 5 ms, or 0.1 s for the largest page |

test/derated_fleet.py and test/largest.py load these two fleets, with fewer sites, and time such calls. For the
full size, run `SITES=1000 stet test --scripts --script-env SITES`.

## What's proved, and what's only tested

`stet prove` checks the proofs, which hold for every input. `stet test --scripts` runs the tests in src/ and the
Python scripts in test/. The numbers below are those of the rules in NOTES.md.

The proofs cover what's worked out between reading the database and saving to it, once the request has been
read, its caller let in and any `If-Match` met. For every rule, it's only tested that the right rows are read,
that all of them reach the proved code, and that its answer is then saved. For that, random_changes.tests
compares a long run of random changes with a plain model of the spec.

### Every table is safe to use (rules 1 and 2)

- **Proved** (throttle.stet): Every table that's built, merged or sent has a step. Its trips strictly increase,
  the ceiling never rises, and each release is at least the margin below its trip. So of two temperatures that
  have each tripped a step, the hotter never gets the higher ceiling. Neither building nor merging can crash.
- **Checked on every fetch and search** (fetching.stet, shown.stet): Each table is merged and derated by the
  proved code. Each step that a search shows has the values that this code gives it, and says truly whether it's
  overridden or derated. It's proved that these checks are made. If one fails, as when another program has left
  rows that break a rule, the caller gets 500 (damage.tests).
- **Not checked:** A fetch can't notice a missing row. If a step, an override or a derating is lost from the
  database, the agent can be sent a table without it.

### An override changes only what it names (rule 3)

- **Proved** (throttle.stet, overriding.stet, registry.stet):
  - A merge takes the values that the override gives, and leaves every other value and step as it was.
  - The override that's saved is exactly the one that was sent and merged, with nothing left of the last one.
  - Dropping a step takes out that step and leaves the override's others exactly as they were. The override is
    withdrawn just when no step is left, and the reply is the merge of what's saved, after the deratings.
  - No change to an override alters the base table.
- **Only tested** (overriding.tests, drops.tests): Other sites' tables stay as they were.

### A change that would break a table is refused (rule 4)

- **Proved** (throttle.stet, overriding.stet, publishing.stet, registry.stet):
  - Building or merging refuses only a table that would break rule 1 or 2, or that repeats a step's name or
    overrides a step that isn't there. A refused merge names a step that's in the override and really has that
    problem.
  - An override is accepted if it fits the base table, and only then. A drop is accepted if the override names
    the step and the rest fits, and only then. Neither leaves the site with an override that breaks a rule.
  - The base table that's saved is exactly the one that was sent and checked. It's accepted only if each
    override that the database lists for the model fits it, and gets `breaks_override` only if one doesn't.
  - Only the functions that main.stet lists write to the database, apart from the library's own, such as those
    for accounts and keys.
- **Only tested** (publishing.tests, overriding.tests, drops.tests, registry.tests, two_copies.py):
  - The 422 has the name of the offending step.
  - A refused change saves nothing. A base table is written before it's checked, so that write has to be undone.
    It and an override are tried with simulated crashes and lost replies.
  - An override and a base table that clash can't both be saved at once. They're raced in simulation and through
    two real copies of the server. A drop is raced against each of them in simulation.

### Other people's sites are hidden (rule 5)

- **Proved** (refusals.stet): A base table's 409 reads the same whichever unmanaged sites are in the way, and
  whatever is wrong at each. Whether it comes at all isn't hidden, and
  [gives away those overrides' values](#when-a-change-is-refused).
- **Checked on every search** (shown.stet): A page shows only base tables and the tables of your own sites, which
  a second query confirms. It's proved that this check is made, but it trusts the rule for who manages a site.
- **Only tested:**
  - A search matches the right tables and steps, in the right order, with the right `total` and pages. SQL works
    those out, with its own merging and derating (search_rows.stet), from the rows that access.stet gives it.
    random_searches.tests compares each person's pages with the plain model.
  - Outsiders get the same replies with and without a hidden override or derating (search.tests, access.tests).
    The two `two_worlds` tests in access.tests make up their own requests, except for drops, of which they try
    only a few hand-picked ones.
  - An outsider's replies don't depend on the tag that they send (tags.tests).
- **Not hidden:** How long a search or a publish takes can depend on other people's sites.

### Only the right callers get in (rules 6 and 7)

- **Only tested** (access.tests, fleet.tests, users.tests, agents.tests): Each route lets in just the callers that
  it should, by who owns or manages what. An agent's key fetches its own site's tables until it's revoked. Unlike
  a search, a fetch has no second check that its rows are the right site's.

### A derating only slows machines down (rules 8 and 9)

- **Proved** (derating.stet), for every table and any number of deratings:
  - They never raise a trip, a release or a ceiling, and the derated table keeps rules 1 and 2. So a temperature
    that would have tripped a step still trips it, and gets no higher a clock.
  - Each value is the lowest that any one of them gives, so they don't add up. The margin and the steps' names
    and order stay. With none, the table is unchanged. Working that out can't fail or crash.
- **Only tested** (derating_routes.tests, search.tests, two_copies.py): The deratings that cover a model are found.
  They're saved and lifted within their limits, have no say in whether a table is refused, and leave nothing
  behind in tables or searches. They're also raced against one another and against new models.

### Changes don't overwrite one another (rules 10 and 11)

- **Proved** (main.stet, derating_routes.stet): No change to a base table, an override or a derating succeeds
  without passing the check of `If-Match`.
- **Only tested** (tags.tests, drops.tests, two_copies.py): That check compares the right tags, in a run of random
  changes. Changes with the same tag are raced in simulation and through two real copies, and so are drops of
  different steps.

### The service keeps answering

These are only tested:

- Searches of 1,000 sites are quick, whether Postgres has true statistics, misleading ones or none
  (searches_by_steps_are_quick.py, random_searches.py). The random ones are also compared with a plain model.
- No search waits for Postgres to compile it (searches_skip_jit.py).
- The largest table goes through each route that takes or shows one (largest.py).
- One person's slow searches hold up neither anyone else's nor an agent (searches_take_turns.py). Two people's
  can take every turn to search.
- `/healthz` tells the truth when the database refuses connections, freezes or fails over, and among slow
  searches (health.tests, health.py).

## Finding your way in the code

| Job | Modules in src/ |
|-|-|
| Starting up, and the database's tables | main, database |
| Who may reach which rows | access |
| The rules, which read and save nothing | throttle, derating, stored, shown, names |
| Routes and their replies | users, fleet, table_routes, derating_routes, agents, search, saved_searches, tags, refusals |
| Changing tables | publishing and overriding, which both save through registry |
| Reading tables | fetching, and page_sources for the check of a search's page |
| A search's SQL | search_rows, mentions |

Each .tests file is named for its subject. They share the helpers in scenes.tests and samples.tests, and the random
runs also use plain_model.tests and generators.tests. The scripts share harness.py and fleet.py.
