#!/usr/bin/env python3
"""Checks that one person's slow searches hold up nobody else, and that /healthz outlasts two people's."""
import contextlib
import itertools
import os
import subprocess
import time
from concurrent.futures import ThreadPoolExecutor

from harness import PASSWORD, Client, log_in, server

SEARCHES = ["/tables", "/steps", "/searches/all/results"]


@contextlib.contextmanager
def operators_held_up():
    """Makes operators' searches slow, by locking who manages what. The admin's don't read that."""
    command = ["psql", "-XAtq", "-v", "ON_ERROR_STOP=1", os.environ["DATABASE_URL"]]
    with subprocess.Popen(command, stdin=subprocess.PIPE, stdout=subprocess.PIPE, text=True) as psql:
        print("begin; lock table site_operator; select 'locked';", file=psql.stdin, flush=True)
        assert psql.stdout.readline() == "locked\n"
        yield


with server() as admin:
    admin.ok("POST", "/users", {"name": "ann", "password": PASSWORD})
    admin.ok("PUT", "/sites/oslo")
    admin.ok("PUT", "/models/x1")
    warm = {"name": "warm", "trip": 700, "release": 650, "ceiling": 3000}
    admin.ok("PUT", "/models/x1/table", {"margin": 50, "steps": [warm]})
    agent = admin.add_agent("oslo")

    # Logging in again mustn't get her a larger share.
    sessions = [log_in(admin.port, "ann") for _ in range(4)]
    for person in [admin, sessions[0]]:
        person.ok("PUT", "/searches/all", {"subject": "steps"})

    # The larger count is more than the server has connections to the database.
    for paths, count in itertools.product([[path] for path in SEARCHES] + [SEARCHES], [4, 40]):
        with ThreadPoolExecutor(count) as pool, operators_held_up():
            slow = [pool.submit(sessions[n % 4].ok, "GET", paths[n % len(paths)]) for n in range(count)]
            time.sleep(0.5)
            for path in SEARCHES:
                assert admin.ok("GET", path)["total"] == 1
            assert agent.ok("GET", "/agent/tables/x1")["steps"] == [warm]
            assert not any(each.done() for each in slow)

        # Hers only had to wait.
        assert [each.result()["total"] for each in slow] == [1] * count

    # Two people's take every turn to search, for longer than a silent database may go unnoticed.
    admin.ok("POST", "/users", {"name": "bob", "password": PASSWORD})
    people = [sessions[0], log_in(admin.port, "bob")]
    with ThreadPoolExecutor(41) as pool, operators_held_up():
        slow = [pool.submit(people[n % 2].ok, "GET", "/tables") for n in range(40)]
        time.sleep(0.5)
        slow.append(pool.submit(admin.ok, "GET", "/tables"))
        for _ in range(7):
            with Client(admin.port).send("GET", "/healthz") as reply:
                assert reply.status == 200
            time.sleep(1)
        assert not any(each.done() for each in slow)

    assert [each.result()["total"] for each in slow] == [1] * 41
