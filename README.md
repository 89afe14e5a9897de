# Throttle Table Registry

An HTTP service on Postgres that keeps a fleet's clock-throttling tables. Owners publish a base table for
each hardware model, operators override some of its steps for their sites, and machine agents fetch the
merged table. A change that would break a table is refused. Temperatures are whole tenths of a degree
Celsius, and ceilings are whole megahertz. NOTES.md has the rules, and what was decided where SPEC.md is
silent.

## Running it

Postgres 14 or later has to be installed. This builds the server and runs it at http://127.0.0.1:8080, on
a development database:

    ADMIN_NAME=admin ADMIN_PASSWORD=choose-a-long-secret stet run

In production, set `DATABASE_URL`, and `HOST`, `PORT` and `HOSTS` (the names that it answers to). Tokens
travel in the clear, so put it behind TLS. Any number of copies can share a database.

In another shell, log in, publish a table, override it and fetch it as an agent:

    api=http://127.0.0.1:8080
    field() { python3 -c "import json, sys; print(json.load(sys.stdin)['$1'])"; }
    token=$(curl -s $api/login --json '{"name": "admin", "password": "choose-a-long-secret"}' | field token)
    call() { curl -s -w '\n' -H "Authorization: Bearer $token" -X "$1" "$api$2" ${3:+--json "$3"}; }

    call PUT /models/x1
    call PUT /sites/oslo
    call PUT /models/x1/table '{"margin": 50, "steps": [
      {"name": "warm", "trip": 700, "release": 650, "ceiling": 3000},
      {"name": "hot", "trip": 850, "release": 800, "ceiling": 2000}]}'
    call PUT /sites/oslo/overrides/x1 '{"steps": {"hot": {"ceiling": 1500}}}'
    call PUT /sites/oslo/overrides/x1 '{"steps": {"hot": {"ceiling": 3100}}}'  # 422, with "step": "hot"
    call GET '/steps?filter=ceiling%3C2500&sort=-ceiling'

    key=$(call POST /sites/oslo/keys '{"label": "rack 1", "password": "choose-a-long-secret"}' | field key)
    curl -si -H "Authorization: Bearer $key" $api/agent/tables/x1

## Routes

The admin counts as an owner of every model and an operator of every site.

| Who | Route | What it does |
|-|-|-|
| Anyone | `POST /login` | Takes `name` and `password`, and returns a bearer `token` |
| | `GET /healthz` | Says whether the server is ready |
| A user | `POST /logout`, `POST /password` | The second takes `old_password` and `password`, and returns a new token |
| | `GET /models`, `GET /sites` | Lists all models with their owners, or your sites with their operators |
| | `GET /models/:model/table` | Shows a base table |
| | `GET /tables`, `GET /steps` | Searches (below) |
| | `GET /searches`, `PUT`, `DELETE /searches/:name` | Your saved searches. Each has a `subject` (`tables` or `steps`), `filter` and `sort` |
| | `GET /searches/:name/results` | Runs one |
| An owner | `PUT /models/:model/table` | Replaces the base table, whose steps go from coolest to hottest |
| An operator | `GET`, `PUT`, `DELETE /sites/:site/overrides/:model` | The site's override: for each step, any of `trip`, `release` and `ceiling` |
| | `GET /sites/:site/tables/:model` | Shows the merged table |
| | `GET`, `POST /sites/:site/keys`, `DELETE /sites/:site/keys/:id` | Agents' keys. A new one takes a `label` and your `password`, and is shown once |
| An agent | `GET /agent/tables/:model` | Fetches its site's merged table. To learn of changes, poll with the ETag in `If-None-Match`, which gets 304 until there is one |
| The admin | `GET`, `POST /users`, `DELETE /users/:user` | A new user has a `name` and a `password` |
| | `PUT /models/:model`, `PUT /sites/:site` | Adds a model or a site |
| | `PUT`, `DELETE /models/:model/owners/:user` and `/sites/:site/operators/:user` | Says who owns or manages it |

A table or an override that breaks a rule gets 422. The reply has the offending `step`, the `neighbor` that
it clashes with if there is one, and a `code`: `ceiling_rises`, `trip_out_of_order`, `release_too_close`,
`unknown_step` or `repeated_step`. A base table that an existing override wouldn't fit gets 409
`breaks_override`, with the `site`, `step` and `problem` if you manage that site. If you don't, the 409
names nothing. But by seeing which tables get one, **an owner can work out the exact values of overrides at
sites that they don't manage**. NOTES.md says how much that gives away.

## Searching

A search covers every base table, whose `site` is null, and the merged table of each override at your
sites. It takes `filter`, `sort`, `limit` (up to 100) and `after`. It returns `items`, the `total` on all
pages and, if there are more, the `next` to pass as `after`. Other lists, apart from keys, are paged in
the same way.

| | Fields | A filter | An order |
|-|-|-|-|
| `/steps` | `model`, `site`, `name`, `trip`, `release`, `ceiling`, `margin`, `overridden`, `table_id` | `site = "oslo" and (trip >= 850 or overridden)` | `-ceiling,model` |
| `/tables` | `model`, `site`, `margin`, `id`, and any of the above through `steps` | `steps.any(trip < 900 and ceiling <= 1500)` | `steps.trip` |

A filter may also use `not`, `!=`, `in (…)`, `contains`, `starts_with` and `like`. An order through `steps`
goes by a table's lowest value, or with a minus sign by its highest.

## What's proved, and what isn't

**Proved,** for every input, in src/throttle.stet:
- In every table that's built or merged, trips strictly increase, the ceiling never rises, and each release
  is at least the margin below its trip. So of two temperatures that have each tripped a step, the hotter
  never gets the higher ceiling.
- A merge takes the values that the override gives, and leaves every other value and step as it was.
- Building or merging refuses only a table that would break those rules, or that repeats a step's name or
  overrides a step that isn't there. A refused merge names a step that's in the override and really has
  that problem.
- Neither can crash.

It's also proved that a base table is only published if each override that was read for the check fits it.
Finding and reading those overrides is only tested.

**Checked on every fetch:** the stored rows are merged again by the proved code. If another program has
made them break a rule, the agent gets 500 and not a bad table.

**Only tested:**
- Saving, loading and sending tables, and that a refused change saves nothing. A run of random changes is
  compared with a plain model.
- That an override and a base table which clash can't both be saved at once, in simulation and through two
  real copies of the server.
- Searches, whose SQL does its own merging, and that their results, counts and pages leave out other sites'
  overrides. How long a search takes isn't hidden.
- Who may call what, and agents' keys.
- Size. With 100 steps overridden at each of 1,000 sites, a fetch took 10 ms, publishing 0.4 s, a search of
  every step 0.5 to 2 s, and one that mentions `steps` six times 12 s. Such searches are faster with
  Postgres's `jit` off.
