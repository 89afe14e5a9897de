#!/usr/bin/env python3
"""Races overrides against base tables through two copies of the server, while agents fetch.
Then races deratings against new models, drops of different steps against one another, and changes
that have the same tag."""
from concurrent.futures import ThreadPoolExecutor

from harness import server

SITES = [f"site{n}" for n in range(8)]


def base(warm_ceiling):
    return {"margin": 50, "steps": [
        {"name": "warm", "trip": 700, "release": 650, "ceiling": warm_ceiling},
        {"name": "hot", "trip": 850, "release": 800, "ceiling": 2000},
    ]}


def ceilings(agent):
    return [step["ceiling"] for step in agent.ok("GET", "/agent/tables/x1")["steps"]]


with server(0) as first, server(1) as second, ThreadPoolExecutor(20) as pool:
    copies = [first, second]
    first.ok("PUT", "/models/x1")
    for site in SITES:
        second.ok("PUT", f"/sites/{site}")
    agents = [copies[n % 2].add_agent(site) for n, site in enumerate(SITES)]

    # The lower base table and the overrides each fit what's stored, but not one another.
    for turn in range(30):
        first.ok("PUT", "/models/x1/table", base(3000))
        calls = [(f"/sites/{site}/overrides/x1", {"steps": {"hot": {"ceiling": 2500}}}) for site in SITES]
        place = turn % len(calls)
        calls.insert(place, ("/models/x1/table", base(2200)))
        sent = [pool.submit(copies[n % 2].call, "PUT", *call) for n, call in enumerate(calls)]
        meanwhile = list(pool.map(ceilings, agents))
        filed = [each.result()[0] for each in sent]
        published = filed.pop(place)

        assert (published, set(filed)) in [(200, {422}), (409, {200})], (published, filed)
        expected = [2200, 2000] if published == 200 else [3000, 2500]
        assert all(seen in [[3000, 2000], expected] for seen in meanwhile), meanwhile
        assert all(ceilings(agent) == expected for agent in agents)
        if published == 409:
            for site in SITES:
                second.ok("DELETE", f"/sites/{site}/overrides/x1")

    # However these interleave, a search finds each new model derated at just the sites that say so.
    for turn in range(20):
        model, derated = f"new{turn}", SITES[turn % 2::2]
        calls = [("PUT", f"/sites/{site}/deratings/room", {"percent": 50}) for site in derated]
        if turn > 0:
            calls += [("DELETE", f"/sites/{site}/deratings/room") for site in SITES if site not in derated]
        calls.insert(turn % len(calls), ("PUT", f"/models/{model}"))
        for sent in [pool.submit(copies[n % 2].ok, *call) for n, call in enumerate(calls)]:
            sent.result()

        first.ok("PUT", f"/models/{model}/table", base(3000))
        found = second.ok("GET", f"/tables?filter=derated%20and%20model%3D'{model}'")["items"]
        assert [each["site"] for each in found] == derated, found

    # Every step but one is dropped at once, or every step. No drop may bring another's step back.
    steps = [{"name": f"s{n}", "trip": 700 + n, "release": 600, "ceiling": 2000} for n in range(16)]
    changes = {step["name"]: {"release": 500 + n} for n, step in enumerate(steps)}
    path = f"/sites/{SITES[0]}/overrides/x2"
    first.ok("PUT", "/models/x2")
    first.ok("PUT", "/models/x2/table", {"margin": 50, "steps": steps})
    for turn in range(10):
        first.ok("PUT", path, {"steps": changes})
        kept = {name: change for name, change in changes.items() if turn % 2 and name == f"s{turn}"}
        calls = [("DELETE", f"{path}/steps/{name}") for name in changes if name not in kept]
        for sent in [pool.submit(copies[n % 2].ok, *call) for n, call in enumerate(calls)]:
            sent.result()

        status, left = second.call("GET", path)
        assert (left == {"steps": kept}) if kept else status == 404, (status, left)

    # Everyone has read the same thing, so just one may replace it. No value is sent twice.
    for path, body_with in [
        (path, lambda n: {"steps": {"s15": {"ceiling": n}}}),
        (f"/sites/{SITES[0]}/deratings/cap", lambda n: {"at_most": n}),
        ("/models/new0/table", lambda n: base(2000 + n)),
    ]:
        first.ok("PUT", path, body_with(1))
        assert first.call("PUT", path, body_with(2), tag="")[0] == 412
        for turn in range(1, 21):
            tag = copies[turn % 2].tag_of(path)
            bodies = [body_with(8 * turn + n) for n in range(8)]
            sent = [pool.submit(copies[n % 2].call, "PUT", path, body, tag) for n, body in enumerate(bodies)]
            statuses = [each.result()[0] for each in sent]
            assert sorted(statuses) == [200] + [412] * 7, (path, statuses)
            assert bodies[statuses.index(200)].items() <= second.ok("GET", path).items()
