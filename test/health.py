#!/usr/bin/env python3
"""Checks that /healthz says whether a copy can serve, when its database goes away and when it's only busy."""
import contextlib
import os
import socket
import threading
import time
from concurrent.futures import ThreadPoolExecutor
from urllib.parse import urlsplit

from harness import WARM, Client, operators_held_up, server, timed

DATABASE = urlsplit(os.environ["DATABASE_URL"])


class Relay:
    def __init__(self):
        self.listener = socket.create_server(("127.0.0.1", 0))
        self.sockets, self.lost, self.is_refusing = [], set(), False
        self.flowing = threading.Event()
        self.flowing.set()
        threading.Thread(target=self.accept, daemon=True).start()

    def url(self):
        user = DATABASE.netloc.rpartition("@")[0]
        return DATABASE._replace(netloc=f"{user}@127.0.0.1:{self.listener.getsockname()[1]}").geturl()

    def accept(self):
        while True:
            near, _ = self.listener.accept()
            if self.is_refusing:
                near.close()
                continue
            far = socket.create_connection((DATABASE.hostname, DATABASE.port))
            self.sockets += [near, far]
            for ends in [(near, far), (far, near)]:
                threading.Thread(target=self.pass_on, args=ends, daemon=True).start()

    def pass_on(self, source, target):
        with contextlib.suppress(OSError):
            while data := source.recv(65536):
                self.flowing.wait()
                if source not in self.lost:
                    target.sendall(data)
            if source not in self.lost:
                target.shutdown(socket.SHUT_RDWR)

    @contextlib.contextmanager
    def refusing(self):
        self.is_refusing = True
        for each in self.sockets:
            with contextlib.suppress(OSError):
                each.shutdown(socket.SHUT_RDWR)
        yield
        self.is_refusing = False

    @contextlib.contextmanager
    def frozen(self):
        """Takes connections, and answers only afterward."""
        self.flowing.clear()
        yield
        self.flowing.set()

    @contextlib.contextmanager
    def failing_over(self):
        """Takes connections, and never answers on those or on the old ones."""
        with self.frozen():
            yield
            self.lost.update(self.sockets)


def health(port):
    """Asks several times at once, as a load balancer's probes might."""
    def ask(turn):
        time.sleep(0.3 * turn)
        with timed("/healthz", within=5), Client(port).send("GET", "/healthz") as reply:
            return reply.status

    with ThreadPoolExecutor(4) as pool:
        return set(pool.map(ask, range(4)))


def check_outage(copy, outage):
    """Each outage has a copy of its own, which reaches the database through a relay."""
    relay = Relay()
    with server(copy, DATABASE_URL=relay.url()) as admin:
        # This leaves the pool full of connections for the outage to spoil.
        with ThreadPoolExecutor(16) as pool:
            list(pool.map(lambda _: admin.ok("GET", "/tables"), range(64)))
        assert health(admin.port) == {200}, outage

        with outage(relay):
            time.sleep(5)
            assert health(admin.port) == {503}, outage

        time.sleep(6)
        assert health(admin.port) == {200}, outage
        admin.ok("GET", "/tables")


def check_among_slow_searches():
    """Two people's take every turn to search, for longer than a silent database may go unnoticed."""
    with server() as admin:
        admin.add_model("x1", [WARM])
        people = [admin.add_user("ann"), admin.add_user("bob")]
        with ThreadPoolExecutor(41) as pool, operators_held_up():
            slow = [pool.submit(people[n % 2].ok, "GET", "/tables") for n in range(40)]
            time.sleep(0.5)
            slow.append(pool.submit(admin.ok, "GET", "/tables"))
            for _ in range(7):
                with Client(admin.port).send("GET", "/healthz") as reply:
                    assert reply.status == 200
                time.sleep(1)
            assert not any(each.done() for each in slow)

        assert [each.result()["total"] for each in slow] == [1] * 41


with ThreadPoolExecutor(3) as outages:
    list(outages.map(check_outage, range(3), [Relay.refusing, Relay.frozen, Relay.failing_over]))

check_among_slow_searches()
