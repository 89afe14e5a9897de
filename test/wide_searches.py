#!/usr/bin/env python3
"""Checks that no search waits for Postgres to compile it, however costly the planner thinks it is."""
import os
import time
from urllib.parse import quote, urlencode

from harness import WIDEST, server

# This has Postgres treat all but the simplest statements as it does those on a large fleet.
eager = " ".join(f"-c jit{stage}_above_cost=25" for stage in ["", "_inline", "_optimize"])
separator = "&" if "?" in os.environ["DATABASE_URL"] else "?"
os.environ["DATABASE_URL"] += separator + "options=" + quote(f"-c jit=on {eager}")

SEARCHES = [
    ("tables", {"filter": f"not ({WIDEST})"}),
    ("tables", {"sort": "steps.trip,steps.release,steps.ceiling,steps.name,steps.site,steps.overridden"}),
    ("steps", {"filter": " and ".join(f"trip != {n}" for n in range(490))}),
]

with server() as admin:
    admin.ok("PUT", "/models/x1")
    warm = {"name": "warm", "trip": 700, "release": 650, "ceiling": 3000}
    admin.ok("PUT", "/models/x1/table", {"margin": 50, "steps": [warm]})

    for subject, query in SEARCHES:
        admin.ok("PUT", "/searches/wide", {"subject": subject, **query})
        for path in [f"/{subject}?{urlencode(query)}", "/searches/wide/results"]:
            start = time.monotonic()
            assert admin.ok("GET", path)["total"] == 1
            seconds = time.monotonic() - start
            print(f"{seconds:6.2f} s  {path[:80]}", flush=True)
            assert seconds < 3, f"one step took {seconds:.0f} s to search"
