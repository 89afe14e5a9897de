#!/usr/bin/env python3
"""Times searches of SITES derated sites, with 40 models of eight steps, and checks what they find."""
import os
import time
from concurrent.futures import ThreadPoolExecutor
from urllib.parse import urlencode

from harness import PASSWORD, WIDEST, log_in, server

SITE_COUNT = int(os.environ.get("SITES", 200))

models, sites = [f"m{n:02}" for n in range(40)], [f"site{n:04}" for n in range(SITE_COUNT)]
steps = [
    {"name": f"s{n}", "trip": 600 + 50 * n, "release": 550 + 50 * n, "ceiling": 4000 - 400 * n}
    for n in range(8)
]


def derate(number):
    site = f"/sites/{sites[number]}"
    admin.ok("PUT", site)
    admin.ok("PUT", f"{site}/deratings/room", {"earlier": 1 + number % 100, "percent": 90})
    admin.ok("PUT", f"{site}/deratings/chiller", {"at_most": 3000, "models": models[:10]})
    admin.ok("PUT", f"{site}/overrides/m00", {"steps": {"s7": {"ceiling": 1000}}})


def search(person, path, total, **query):
    start = time.monotonic()
    found = person.ok("GET", f"{path}?{urlencode(query)}")
    print(f"{time.monotonic() - start:6.2f} s  {path} {str(query)[:80]}", flush=True)
    assert found["total"] == total, (path, query, found["total"])
    return found


def search_as(person, site_count):
    tables = 40 * (site_count + 1)
    search(person, "/tables", tables)
    search(person, "/tables", tables - 40, filter="derated")
    search(person, "/tables", site_count, filter="steps.ceiling = 900")
    search(person, "/tables", tables, sort="steps.trip")
    search(person, "/tables", 10 * site_count, filter="steps.ceiling = 3000", sort="-steps.trip")
    search(person, "/tables", tables - site_count, filter="not steps.overridden")
    search(person, "/tables", 0, filter=" or ".join(f"steps.trip = {n}" for n in range(6)))
    search(person, "/tables", 0, filter=WIDEST)
    search(person, "/steps", 8 * 40, filter=f"site = '{sites[0]}'")
    search(person, "/steps", 8 * (site_count + 1), filter="model = 'm07'")
    search(person, "/steps", 8 * tables)
    found = search(person, "/steps", tables - 40, filter="ceiling < 1200", sort="ceiling")
    assert (found["items"][0]["ceiling"], found["items"][0]["overridden"]) == (900, True)
    found = search(person, "/steps", 8 * tables, sort="-ceiling,trip")
    search(person, "/steps", 8 * tables, sort="-ceiling,trip", after=found["next"])


with server() as admin, ThreadPoolExecutor(4) as pool:
    for model in models:
        admin.ok("PUT", f"/models/{model}")
        admin.ok("PUT", f"/models/{model}/table", {"margin": 50, "steps": steps})
    start = time.monotonic()
    list(pool.map(derate, range(SITE_COUNT)))
    print(f"{time.monotonic() - start:6.2f} s  derate {SITE_COUNT} sites", flush=True)

    print("The admin, who sees every site:")
    search_as(admin, SITE_COUNT)

    print("An operator of one:")
    admin.ok("POST", "/users", {"name": "ann", "password": PASSWORD})
    admin.ok("PUT", f"/sites/{sites[0]}/operators/ann")
    search_as(log_in(admin.port, "ann"), 1)
