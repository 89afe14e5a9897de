#!/usr/bin/env python3
"""Sends the largest table through each route, with every step overridden at SITES sites."""
import os
import time
from concurrent.futures import ThreadPoolExecutor
from urllib.parse import urlencode

from harness import WIDEST, server

SITE_COUNT = int(os.environ.get("SITES", 150))


def longest(kind, number):
    return f"{kind}{number:05}".ljust(64, "x")


def timed(what, call, *arguments):
    start = time.monotonic()
    reply = call(*arguments)
    print(f"{time.monotonic() - start:6.2f} s  {what}", flush=True)
    return reply


def search(path, **query):
    return timed(f"{path} {str(query)[:80]}", admin.ok, "GET", f"{path}?{urlencode(query)}")


def seconds_to_find_nothing(condition):
    start = time.monotonic()
    assert search("/tables", filter=condition)["total"] == 0
    return time.monotonic() - start


def joins(count):
    return " or ".join(f"steps.trip = {n}" for n in range(count))


def override(site):
    admin.ok("PUT", f"/sites/{site}")
    assert admin.ok("PUT", f"/sites/{site}/overrides/{model}", {"steps": changes})["steps"] == merged


def file_derating(derating):
    body = {field: value for field, value in derating.items() if field != "name"}
    return admin.ok("PUT", f"/sites/{sites[0]}/deratings/{derating['name']}", body)


model, sites = longest("model", 0), [longest("site", n) for n in range(SITE_COUNT)]
steps = [
    {"name": longest("step", n), "trip": 99_901 + n, "release": -2731, "ceiling": 1_000_000 - n}
    for n in range(100)
]
changes = {
    step["name"]: {"trip": step["trip"] - 1, "release": -2730, "ceiling": step["ceiling"] - 1}
    for step in steps
}
merged = [{"name": name, **change} for name, change in changes.items()]
table = f"/models/{model}/table"

with server() as admin, ThreadPoolExecutor(4) as pool:
    admin.ok("PUT", f"/models/{model}")
    one_more = {**steps[0], "name": "extra", "trip": 99_900}
    assert admin.call("PUT", table, {"margin": 100_000, "steps": [one_more] + steps})[0] == 400
    timed("publish", admin.ok, "PUT", table, {"margin": 100_000, "steps": steps})
    timed(f"override {SITE_COUNT} sites", lambda: list(pool.map(override, sites)))

    timed("publish over them", admin.ok, "PUT", table, {"margin": 1, "steps": steps})
    status, refusal = timed("refuse to", admin.call, "PUT", table, {"margin": 1, "steps": steps[:1]})
    assert (status, refusal["site"]) == (409, sites[0]), refusal

    # Only the last site's override is in the way of this one.
    tight = {steps[0]["name"]: {"release": steps[0]["trip"] - 1}}
    admin.ok("PUT", f"/sites/{sites[-1]}/overrides/{model}", {"steps": tight})
    status, refusal = admin.call("PUT", table, {"margin": 2, "steps": steps})
    assert (status, refusal["site"]) == (409, sites[-1]), refusal
    override(sites[-1])

    agent = admin.add_agent(sites[-1])
    assert timed("fetch", agent.ok, "GET", f"/agent/tables/{model}")["steps"] == merged

    found = search("/tables", filter="steps.ceiling < 999901", sort="-steps.trip")
    assert found["total"] == SITE_COUNT and [each["steps"] for each in found["items"]] == [merged] * 100
    found = search("/steps", sort="-ceiling,trip")
    assert found["total"] == 100 * (SITE_COUNT + 1)
    assert len(search("/steps", sort="-ceiling,trip", after=found["next"])["items"]) == 100
    assert search("/steps", filter=" or ".join(f"trip = {n}" for n in range(490)))["total"] == 0
    assert search("/tables", filter=joins(6))["total"] == 0
    assert admin.call("GET", "/tables?" + urlencode({"filter": joins(7)}))[0] == 400

    # Reading the steps six times over shouldn't take much more than six times as long.
    once, widest = seconds_to_find_nothing(joins(1)), seconds_to_find_nothing(WIDEST)
    assert widest < 3 + 10 * once, (once, widest)

    # More searches than there are database connections are all answered, and so is an agent.
    with ThreadPoolExecutor(24) as searchers:
        searches = [searchers.submit(admin.ok, "GET", "/steps?sort=ceiling") for _ in range(24)]
        time.sleep(0.2)
        timed("fetch among 24 searches", agent.ok, "GET", f"/agent/tables/{model}")
        assert all(each.result()["total"] == found["total"] for each in searches)

    # A page is checked against the whole table of each row, so this one loads the most that any can.
    models = [longest("other", n) for n in range(100)]
    for other in models:
        admin.ok("PUT", f"/models/{other}")
        admin.ok("PUT", f"/models/{other}/table", {"margin": 1, "steps": steps})
        admin.ok("PUT", f"/sites/{sites[0]}/overrides/{other}", {"steps": changes})
    of_others = "model starts_with 'other' and site != null"
    found = search("/steps", filter=f"{of_others} and ceiling = 999999")
    assert [(each["model"], each["trip"]) for each in found["items"]] == [(other, 99_900) for other in models]
    assert [each["steps"] for each in search("/tables", filter=of_others)["items"]] == [merged] * 100

    # A site with as many deratings as it may have, each of which names as many models as it may.
    deratings = f"/sites/{sites[0]}/deratings"
    filed = [
        {"name": longest("derating", n), "earlier": 901 + n, "percent": 99, "at_most": 1_000_000, "models": models}
        for n in range(100)
    ]
    timed("file 100 deratings", lambda: list(pool.map(file_derating, filed)))
    assert admin.call("PUT", f"{deratings}/another", {"earlier": 1})[0] == 409
    assert timed("replace one", file_derating, filed[0]) == filed[0]
    assert timed("list them", admin.ok, "GET", deratings) == {"items": filed}

    derated = [
        {**step, "trip": step["trip"] - 1000, "release": -3730, "ceiling": step["ceiling"] * 99 // 100}
        for step in merged
    ]
    agent = admin.add_agent(sites[0])
    assert timed("fetch derated", agent.ok, "GET", f"/agent/tables/{models[0]}")["steps"] == derated
    path = f"/sites/{sites[0]}/overrides/{models[0]}"
    assert timed("override derated", admin.ok, "PUT", path, {"steps": changes})["steps"] == derated
    assert [each["steps"] for each in search("/tables", filter="derated")["items"]] == [derated] * 100
    assert len(search("/steps", filter="derated and trip = 98900")["items"]) == 100
    timed("lift one", admin.ok, "DELETE", f"{deratings}/{filed[0]['name']}")

    # The hottest step is the only one whose base trip doesn't meet the next step's override.
    path = f"/sites/{sites[-1]}/overrides/{model}"
    status, refusal = timed("refuse a drop", admin.call, "DELETE", f"{path}/steps/{steps[0]['name']}")
    assert (status, refusal["step"]) == (422, steps[1]["name"]), refusal
    for kept in reversed(range(100)):
        assert admin.ok("DELETE", f"{path}/steps/{steps[kept]['name']}")["steps"] == merged[:kept] + steps[kept:]
    assert admin.call("GET", path)[0] == 404

    path = f"/sites/{sites[0]}/overrides/{models[0]}/steps/{steps[-1]['name']}"
    hottest = {**steps[-1], "trip": 99_000, "release": -3731, "ceiling": 989_901}
    assert timed("drop a derated step", admin.ok, "DELETE", path)["steps"] == derated[:-1] + [hottest]
