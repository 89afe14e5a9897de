#!/usr/bin/env python3
"""Checks that searches by steps are quick at 1,000 sites, both just after loading and once settled."""
import fleet
from harness import search, server

FIRST_MODELS = 'site starts_with "site0" and model starts_with "m0" and steps.ceiling <= 1500'
IN_RANGE = "steps.any(trip >= 600 and trip <= 900 and ceiling >= 1000 and ceiling <= 3000)"
IN_WIDE_RANGE = """margin = 50 and derated and steps.any(trip >= 0 and trip <= 5000
    and ceiling >= 1 and ceiling <= 5000 and release >= 0 and release <= 5000)"""


def search_as(person, site_count):
    def find_tables(total, **query):
        return search(person, "/tables", total, within=5, **query)

    found = find_tables(10 * site_count, filter=FIRST_MODELS, sort="steps.trip")
    assert found["items"][0]["steps"][0]["trip"] == 500
    find_tables(10 * site_count, filter=FIRST_MODELS, sort="-steps.ceiling")
    find_tables(40 * site_count, filter='model like "m%" and site like "site%"', sort="steps.trip")
    find_tables(0, filter=f"not {IN_RANGE}")
    find_tables(40 * (site_count + 1), filter=IN_RANGE)
    find_tables(40 * site_count, filter=IN_WIDE_RANGE)


with server() as admin:
    fleet.hold_statistics()
    fleet.add_models(admin)
    fleet.add_sites(admin, range(1000))
    people = [(admin, 1000)]
    for name, site_count in [("bob", 500), ("ann", 200)]:
        people.append((fleet.add_operator(admin, name, site_count), site_count))

    for state in ["just loaded", "settled"]:
        for person, site_count in people:
            print(f"With {site_count} sites, {state}:")
            search_as(person, site_count)
        fleet.gather_statistics()
