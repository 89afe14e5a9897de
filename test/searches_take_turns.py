#!/usr/bin/env python3
"""Checks that one person's slow searches hold up nobody else."""
import itertools
import time
from concurrent.futures import ThreadPoolExecutor

from harness import WARM, log_in, operators_held_up, server

SEARCHES = ["/tables", "/steps", "/searches/all/results"]

with server() as admin:
    admin.add_model("x1", [WARM])
    admin.ok("PUT", "/sites/oslo")
    agent = admin.add_agent("oslo")

    # Logging in again mustn't get her a larger share.
    sessions = [admin.add_user("ann")] + [log_in(admin.port, "ann") for _ in range(3)]
    for person in [admin, sessions[0]]:
        person.ok("PUT", "/searches/all", {"subject": "steps"})

    # The larger count is more than the server has connections to the database.
    for paths, count in itertools.product([[path] for path in SEARCHES] + [SEARCHES], [4, 40]):
        with ThreadPoolExecutor(count) as pool, operators_held_up():
            slow = [pool.submit(sessions[n % 4].ok, "GET", paths[n % len(paths)]) for n in range(count)]
            time.sleep(0.5)
            for path in SEARCHES:
                assert admin.ok("GET", path)["total"] == 1
            assert agent.ok("GET", "/agent/tables/x1")["steps"] == [WARM]
            assert not any(each.done() for each in slow)

        # Hers only had to wait.
        assert [each.result()["total"] for each in slow] == [1] * count
