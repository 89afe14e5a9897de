#!/usr/bin/env python3
"""Checks that one person's slow searches hold up nobody else."""
import contextlib
import os
import subprocess
import time
from concurrent.futures import ThreadPoolExecutor

from harness import PASSWORD, log_in, server


@contextlib.contextmanager
def operators_held_up():
    """Makes operators' searches slow, by locking who manages what. The admin's don't read that."""
    command = ["psql", "-XAtq", "-v", "ON_ERROR_STOP=1", os.environ["DATABASE_URL"]]
    with subprocess.Popen(command, stdin=subprocess.PIPE, stdout=subprocess.PIPE, text=True) as psql:
        print("begin; lock table site_operator; select 'locked';", file=psql.stdin, flush=True)
        assert psql.stdout.readline() == "locked\n"
        yield


with server() as admin:
    admin.ok("POST", "/users", {"name": "ann", "password": PASSWORD})
    ann = log_in(admin.port, "ann")

    with ThreadPoolExecutor(4) as pool, operators_held_up():
        for _ in range(4):
            pool.submit(ann.call, "GET", "/steps")
        time.sleep(1)
        admin.ok("GET", "/steps")
