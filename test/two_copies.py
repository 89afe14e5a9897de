#!/usr/bin/env python3
"""Races overrides against base tables through two copies of the server, while agents fetch."""
from concurrent.futures import ThreadPoolExecutor

from harness import server

SITES = [f"site{n}" for n in range(8)]


def base(warm_ceiling):
    return {"margin": 50, "steps": [
        {"name": "warm", "trip": 700, "release": 650, "ceiling": warm_ceiling},
        {"name": "hot", "trip": 850, "release": 800, "ceiling": 2000},
    ]}


def ceilings(agent):
    return [step["ceiling"] for step in agent.ok("GET", "/agent/tables/x1")["steps"]]


with server(0) as first, server(1) as second, ThreadPoolExecutor(20) as pool:
    copies = [first, second]
    first.ok("PUT", "/models/x1")
    for site in SITES:
        second.ok("PUT", f"/sites/{site}")
    agents = [copies[n % 2].add_agent(site) for n, site in enumerate(SITES)]

    # The lower base table and the overrides each fit what's stored, but not one another.
    for turn in range(30):
        first.ok("PUT", "/models/x1/table", base(3000))
        calls = [(f"/sites/{site}/overrides/x1", {"steps": {"hot": {"ceiling": 2500}}}) for site in SITES]
        place = turn % len(calls)
        calls.insert(place, ("/models/x1/table", base(2200)))
        sent = [pool.submit(copies[n % 2].call, "PUT", *call) for n, call in enumerate(calls)]
        meanwhile = list(pool.map(ceilings, agents))
        filed = [each.result()[0] for each in sent]
        published = filed.pop(place)

        assert (published, set(filed)) in [(200, {422}), (409, {200})], (published, filed)
        expected = [2200, 2000] if published == 200 else [3000, 2500]
        assert all(seen in [[3000, 2000], expected] for seen in meanwhile), meanwhile
        assert all(ceilings(agent) == expected for agent in agents)
        if published == 409:
            for site in SITES:
                second.ok("DELETE", f"/sites/{site}/overrides/x1")
