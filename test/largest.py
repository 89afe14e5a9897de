#!/usr/bin/env python3
"""Sends the largest table through each route, with every step overridden at SITES sites.

The checks share a database, and each builds on what those before it have saved."""
import os
import time
from concurrent.futures import ThreadPoolExecutor
from urllib.parse import urlencode

from harness import WIDEST, search, server, timed


def longest(kind, number):
    return f"{kind}{number:05}".ljust(64, "x")


SITE_COUNT = int(os.environ.get("SITES", 150))
SITES = [longest("site", n) for n in range(SITE_COUNT)]

# Every site overrides MODEL. The first also overrides and derates OTHER_MODELS.
MODEL = longest("model", 0)
OTHER_MODELS = [longest("other", n) for n in range(100)]

STEPS = [
    {"name": longest("step", n), "trip": 99_901 + n, "release": -2731, "ceiling": 1_000_000 - n}
    for n in range(100)
]
CHANGES = {
    step["name"]: {"trip": step["trip"] - 1, "release": -2730, "ceiling": step["ceiling"] - 1}
    for step in STEPS
}
MERGED = [{"name": name, **change} for name, change in CHANGES.items()]
DERATED = [
    {**step, "trip": step["trip"] - 1000, "release": -3730, "ceiling": step["ceiling"] * 99 // 100}
    for step in MERGED
]
STEPS_OF_MODEL = len(STEPS) * (SITE_COUNT + 1)


def publish(admin, steps, margin):
    return admin.call("PUT", f"/models/{MODEL}/table", {"margin": margin, "steps": steps})


def override(admin, site, model, changes=CHANGES):
    """Returns the steps of the site's table."""
    return admin.ok("PUT", f"/sites/{site}/overrides/{model}", {"steps": changes})["steps"]


def mentions(count):
    """Returns a filter that mentions `steps` so many times, and matches nothing."""
    return " or ".join(f"steps.trip = {n}" for n in range(count))


def check_publishing(admin):
    admin.ok("PUT", f"/models/{MODEL}")
    one_more = {**STEPS[0], "name": "extra", "trip": 99_900}
    assert publish(admin, [one_more] + STEPS, margin=100_000)[0] == 400
    with timed("publish"):
        assert publish(admin, STEPS, margin=100_000)[0] == 200


def check_overriding(admin):
    def add(site):
        admin.ok("PUT", f"/sites/{site}")
        assert override(admin, site, MODEL) == MERGED

    with timed(f"override {SITE_COUNT} sites"), ThreadPoolExecutor(4) as pool:
        list(pool.map(add, SITES))


def check_publishing_over_overrides(admin):
    with timed("publish over them"):
        assert publish(admin, STEPS, margin=1)[0] == 200
    with timed("refuse to"):
        status, refusal = publish(admin, STEPS[:1], margin=1)
    assert (status, refusal["site"]) == (409, SITES[0]), refusal

    # Only the last site's override is in the way of this one.
    override(admin, SITES[-1], MODEL, {STEPS[0]["name"]: {"release": STEPS[0]["trip"] - 1}})
    status, refusal = publish(admin, STEPS, margin=2)
    assert (status, refusal["site"]) == (409, SITES[-1]), refusal
    assert override(admin, SITES[-1], MODEL) == MERGED


def check_fetching(admin):
    agent = admin.add_agent(SITES[-1])
    with timed("fetch"):
        assert agent.ok("GET", f"/agent/tables/{MODEL}")["steps"] == MERGED


def check_searching(admin):
    found = search(admin, "/tables", SITE_COUNT, filter="steps.ceiling < 999901", sort="-steps.trip")
    assert [each["steps"] for each in found["items"]] == [MERGED] * 100

    first = search(admin, "/steps", STEPS_OF_MODEL, sort="-ceiling,trip")
    second = search(admin, "/steps", STEPS_OF_MODEL, sort="-ceiling,trip", after=first["next"])
    assert len(second["items"]) == 100


def check_widest_searches(admin):
    search(admin, "/steps", 0, filter=" or ".join(f"trip = {n}" for n in range(490)))
    search(admin, "/tables", 0, filter=mentions(6))
    assert admin.call("GET", "/tables?" + urlencode({"filter": mentions(7)}))[0] == 400

    # Reading the steps six times over shouldn't take much more than six times as long.
    with timed("one mention") as once:
        search(admin, "/tables", 0, filter=mentions(1))
    with timed("six wide mentions", within=3 + 10 * once.seconds):
        search(admin, "/tables", 0, filter=WIDEST)


def check_more_searches_than_connections(admin):
    """They're all answered, and so is an agent."""
    agent = admin.add_agent(SITES[-1])
    with ThreadPoolExecutor(24) as pool:
        searches = [pool.submit(admin.ok, "GET", "/steps?sort=ceiling") for _ in range(24)]
        time.sleep(0.2)
        with timed("fetch among 24 searches"):
            agent.ok("GET", f"/agent/tables/{MODEL}")
        assert all(each.result()["total"] == STEPS_OF_MODEL for each in searches)


def check_largest_pages(admin):
    """A page is checked against the whole table of each row, so these load the most that any can."""
    for model in OTHER_MODELS:
        admin.add_model(model, STEPS, margin=1)
        override(admin, SITES[0], model)

    of_others = "model starts_with 'other' and site != null"
    steps = search(admin, "/steps", 100, filter=f"{of_others} and ceiling = 999999")["items"]
    assert [(each["model"], each["trip"]) for each in steps] == [(model, 99_900) for model in OTHER_MODELS]
    tables = search(admin, "/tables", 100, filter=of_others)["items"]
    assert [each["steps"] for each in tables] == [MERGED] * 100


def check_filing_deratings(admin):
    """A site has as many as it may, each of which names as many models as it may."""
    path = f"/sites/{SITES[0]}/deratings"
    deratings = [
        {"name": longest("derating", n), "earlier": 901 + n, "percent": 99, "at_most": 1_000_000,
         "models": OTHER_MODELS}
        for n in range(100)
    ]

    def file(derating):
        body = {field: value for field, value in derating.items() if field != "name"}
        return admin.ok("PUT", f"{path}/{derating['name']}", body)

    with timed("file 100 deratings"), ThreadPoolExecutor(4) as pool:
        list(pool.map(file, deratings))
    assert admin.call("PUT", f"{path}/another", {"earlier": 1})[0] == 409
    with timed("replace one"):
        assert file(deratings[0]) == deratings[0]
    with timed("list them"):
        assert admin.ok("GET", path) == {"items": deratings}


def check_derated_tables(admin):
    agent = admin.add_agent(SITES[0])
    with timed("fetch derated"):
        assert agent.ok("GET", f"/agent/tables/{OTHER_MODELS[0]}")["steps"] == DERATED
    with timed("override derated"):
        assert override(admin, SITES[0], OTHER_MODELS[0]) == DERATED
    assert [each["steps"] for each in search(admin, "/tables", 100, filter="derated")["items"]] == [DERATED] * 100
    assert len(search(admin, "/steps", 100, filter="derated and trip = 98900")["items"]) == 100
    with timed("lift one"):
        admin.ok("DELETE", f"/sites/{SITES[0]}/deratings/{longest('derating', 0)}")


def check_dropping_every_step(admin):
    """The hottest step is the only one whose base trip doesn't meet the next step's override."""
    path = f"/sites/{SITES[-1]}/overrides/{MODEL}"
    with timed("refuse a drop"):
        status, refusal = admin.call("DELETE", f"{path}/steps/{STEPS[0]['name']}")
    assert (status, refusal["step"]) == (422, STEPS[1]["name"]), refusal
    for kept in reversed(range(100)):
        assert admin.ok("DELETE", f"{path}/steps/{STEPS[kept]['name']}")["steps"] == MERGED[:kept] + STEPS[kept:]
    assert admin.call("GET", path)[0] == 404


def check_dropping_a_derated_step(admin):
    path = f"/sites/{SITES[0]}/overrides/{OTHER_MODELS[0]}/steps/{STEPS[-1]['name']}"
    hottest = {**STEPS[-1], "trip": 99_000, "release": -3731, "ceiling": 989_901}
    with timed("drop a derated step"):
        assert admin.ok("DELETE", path)["steps"] == DERATED[:-1] + [hottest]


def main():
    with server() as admin:
        check_publishing(admin)
        check_overriding(admin)
        check_publishing_over_overrides(admin)
        check_fetching(admin)
        check_searching(admin)
        check_widest_searches(admin)
        check_more_searches_than_connections(admin)
        check_largest_pages(admin)
        check_filing_deratings(admin)
        check_derated_tables(admin)
        check_dropping_every_step(admin)
        check_dropping_a_derated_step(admin)


main()
