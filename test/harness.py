"""Starts the built server for the scripts beside this file, calls it and times it."""
import contextlib
import json
import math
import os
import subprocess
import time
import urllib.error
import urllib.request
from types import SimpleNamespace
from urllib.parse import urlencode

PASSWORD = "a password for the scripts"
WARM = {"name": "warm", "trip": 700, "release": 650, "ceiling": 3000}
PSQL = ["psql", "-XAtq", "-v", "ON_ERROR_STOP=1", os.environ["DATABASE_URL"]]

# A filter for /tables that mentions `steps` as often as it may, with nearly as many conditions.
WIDEST = " or ".join(
    "steps.any(" + " or ".join(f"(trip = {trip} and ceiling = {n})" for n in range(40)) + ")"
    for trip in range(6)
)


class Client:
    def __init__(self, port, token=None):
        self.port, self.token = port, token

    def send(self, method, path, body=None, tag=None):
        """Returns the reply, to be read and closed. `tag` is sent in If-Match."""
        headers = {"content-type": "application/json"}
        if tag is not None:
            headers["if-match"] = tag
        if self.token:
            headers["authorization"] = f"Bearer {self.token}"
        sent = None if body is None else json.dumps(body).encode()
        request = urllib.request.Request(f"http://127.0.0.1:{self.port}{path}", sent, headers, method=method)
        try:
            return urllib.request.urlopen(request, timeout=60)
        except urllib.error.HTTPError as refusal:
            return refusal

    def call(self, method, path, body=None, tag=None):
        """Returns the status and the reply's JSON."""
        with self.send(method, path, body, tag) as reply:
            return reply.status, json.loads(reply.read() or "null")

    def tag_of(self, path):
        with self.send("GET", path) as reply:
            return reply.headers["etag"]

    def ok(self, method, path, body=None):
        status, reply = self.call(method, path, body)
        assert 200 <= status < 300, (method, path, status, reply)
        return reply

    def add_model(self, model, steps, margin=50):
        """Registers the model, and publishes its base table."""
        self.ok("PUT", f"/models/{model}")
        self.ok("PUT", f"/models/{model}/table", {"margin": margin, "steps": steps})

    def add_user(self, name):
        """Returns the new user, logged in."""
        self.ok("POST", "/users", {"name": name, "password": PASSWORD})
        return log_in(self.port, name)

    def add_agent(self, site):
        added = self.ok("POST", f"/sites/{site}/keys", {"label": "script", "password": PASSWORD})
        return Client(self.port, added["key"])


@contextlib.contextmanager
def server(copy=0, **changed):
    """Runs a copy of the server, and yields its admin."""
    port = int(os.environ["PORT"]) + copy
    settings = {**os.environ, "PORT": str(port), "ADMIN_NAME": "admin", "ADMIN_PASSWORD": PASSWORD, **changed}
    with open(f"server{copy}.log", "w+") as log:
        process = subprocess.Popen([os.environ["PROGRAM"]], env=settings, stderr=log)
        try:
            yield log_in(port)
        except BaseException:
            log.seek(0)
            print("".join(log.readlines()[-30:]))
            raise
        finally:
            process.terminate()
            process.wait(60)


def log_in(port, name="admin"):
    deadline = time.monotonic() + 60
    while True:
        try:
            session = Client(port).ok("POST", "/login", {"name": name, "password": PASSWORD})
            return Client(port, session["token"])
        except urllib.error.URLError:
            assert time.monotonic() < deadline, "the server didn't start"
            time.sleep(0.1)


@contextlib.contextmanager
def timed(what, within=math.inf):
    """Prints how long the block took, which has to be under `within` seconds. What it yields then has `seconds`."""
    taken, start = SimpleNamespace(), time.monotonic()
    yield taken
    taken.seconds = time.monotonic() - start
    print(f"{taken.seconds:6.2f} s  {what[:110]}", flush=True)
    assert taken.seconds < within, f"{taken.seconds:.1f} s for {what}"


def search(person, path, total, within=30, **query):
    """Times a search, checks its total, and returns its page."""
    with timed(f"{path} {query}", within):
        found = person.ok("GET", f"{path}?{urlencode(query)}")
    assert found["total"] == total, (path, query, found["total"])
    return found


@contextlib.contextmanager
def operators_held_up():
    """Makes operators' searches slow, by locking who manages what. The admin's don't read that."""
    with subprocess.Popen(PSQL, stdin=subprocess.PIPE, stdout=subprocess.PIPE, text=True) as psql:
        print("begin; lock table site_operator; select 'locked';", file=psql.stdin, flush=True)
        assert psql.stdout.readline() == "locked\n"
        yield
