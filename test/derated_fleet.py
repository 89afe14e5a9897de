#!/usr/bin/env python3
"""Times searches of SITES derated sites, with 40 models of eight steps, and checks what they find."""
import os

import fleet
from harness import WIDEST, search, server, timed

SITE_COUNT = int(os.environ.get("SITES", 200))


def search_as(person, site_count):
    tables = 40 * (site_count + 1)
    search(person, "/tables", tables)
    search(person, "/tables", tables - 40, filter="derated")
    search(person, "/tables", site_count, filter="steps.ceiling = 900")
    search(person, "/tables", tables, sort="steps.trip")
    search(person, "/tables", 10 * site_count, filter="steps.ceiling = 3000", sort="-steps.trip")
    search(person, "/tables", tables - site_count, filter="not steps.overridden")
    search(person, "/tables", 0, filter=" or ".join(f"steps.trip = {n}" for n in range(6)))
    search(person, "/tables", 0, filter=WIDEST)
    search(person, "/steps", 8 * 40, filter=f"site = '{fleet.site_name(0)}'")
    search(person, "/steps", 8 * (site_count + 1), filter="model = 'm07'")
    search(person, "/steps", 8 * tables)
    found = search(person, "/steps", tables - 40, filter="ceiling < 1200", sort="ceiling")
    assert (found["items"][0]["ceiling"], found["items"][0]["overridden"]) == (900, True)
    found = search(person, "/steps", 8 * tables, sort="-ceiling,trip")
    search(person, "/steps", 8 * tables, sort="-ceiling,trip", after=found["next"])


with server() as admin:
    fleet.add_models(admin)
    with timed(f"derate {SITE_COUNT} sites"):
        fleet.add_sites(admin, range(SITE_COUNT))

    print("The admin, who sees every site:")
    search_as(admin, SITE_COUNT)

    print("An operator of one:")
    search_as(fleet.add_operator(admin, "ann", 1), 1)
