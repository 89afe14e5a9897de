#!/usr/bin/env python3
"""Checks that no search waits for Postgres to compile it, however costly the planner thinks it is."""
import os
from urllib.parse import quote

from harness import WARM, WIDEST, search, server

# This has Postgres treat all but the simplest statements as it does those on a large fleet.
eager = " ".join(f"-c jit{stage}_above_cost=25" for stage in ["", "_inline", "_optimize"])
separator = "&" if "?" in os.environ["DATABASE_URL"] else "?"
os.environ["DATABASE_URL"] += separator + "options=" + quote(f"-c jit=on {eager}")

SEARCHES = [
    ("tables", {"filter": f"not ({WIDEST})"}),
    ("tables", {"sort": "steps.trip,steps.release,steps.ceiling,steps.name,steps.site,steps.overridden"}),
    ("steps", {"filter": " and ".join(f"trip != {n}" for n in range(490))}),
]

with server() as admin:
    admin.add_model("x1", [WARM])
    for subject, query in SEARCHES:
        admin.ok("PUT", "/searches/wide", {"subject": subject, **query})
        search(admin, f"/{subject}", 1, within=3, **query)
        search(admin, "/searches/wide/results", 1, within=3)
