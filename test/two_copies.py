#!/usr/bin/env python3
"""Races changes against one another, through two copies of the server that share a database."""
from concurrent.futures import ThreadPoolExecutor

from harness import WARM, server

SITES = [f"site{n}" for n in range(8)]
HOT = {"name": "hot", "trip": 850, "release": 800, "ceiling": 2000}


class Copies:
    """The admin of each copy."""

    def __init__(self, first, second, pool):
        self.first, self.second, self.pool = first, second, pool

    def in_turn(self, number):
        return self.second if number % 2 else self.first

    def start(self, calls):
        """Sends the calls at once, to each copy in turn. Returns a future for each."""
        return [self.pool.submit(self.in_turn(n).call, *call) for n, call in enumerate(calls)]

    def race(self, calls):
        """Like `start`, but waits, and returns the statuses."""
        return statuses_of(self.start(calls))


def statuses_of(started):
    return [each.result()[0] for each in started]


def base(warm_ceiling):
    return {"margin": 50, "steps": [{**WARM, "ceiling": warm_ceiling}, HOT]}


def race_overrides_against_a_base_table(copies):
    """Each fits what's stored, but the base table doesn't fit the overrides. Agents fetch meanwhile."""
    def ceilings(agent):
        return [step["ceiling"] for step in agent.ok("GET", "/agent/tables/x1")["steps"]]

    copies.first.ok("PUT", "/models/x1")
    agents = [copies.in_turn(n).add_agent(site) for n, site in enumerate(SITES)]
    for turn in range(30):
        copies.first.ok("PUT", "/models/x1/table", base(3000))
        calls = [("PUT", f"/sites/{site}/overrides/x1", {"steps": {"hot": {"ceiling": 2500}}}) for site in SITES]
        place = turn % len(calls)
        calls.insert(place, ("PUT", "/models/x1/table", base(2200)))
        started = copies.start(calls)
        meanwhile = list(copies.pool.map(ceilings, agents))
        filed = statuses_of(started)
        published = filed.pop(place)

        assert (published, set(filed)) in [(200, {422}), (409, {200})], (published, filed)
        expected = [2200, 2000] if published == 200 else [3000, 2500]
        assert all(seen in [[3000, 2000], expected] for seen in meanwhile), meanwhile
        assert all(ceilings(agent) == expected for agent in agents)
        if published == 409:
            for site in SITES:
                copies.second.ok("DELETE", f"/sites/{site}/overrides/x1")


def race_deratings_against_a_new_model(copies):
    """However they interleave, a search finds the model derated at just the sites that say so."""
    for turn in range(20):
        model, derated = f"new{turn}", SITES[turn % 2::2]
        calls = [("PUT", f"/sites/{site}/deratings/room", {"percent": 50}) for site in derated]
        if turn > 0:
            calls += [("DELETE", f"/sites/{site}/deratings/room") for site in SITES if site not in derated]
        calls.insert(turn % len(calls), ("PUT", f"/models/{model}"))
        statuses = copies.race(calls)
        assert set(statuses) == {200, 204}, statuses

        copies.first.ok("PUT", f"/models/{model}/table", base(3000))
        found = copies.second.ok("GET", f"/tables?filter=derated%20and%20model%3D'{model}'")["items"]
        assert [each["site"] for each in found] == derated, found


def race_drops_of_different_steps(copies):
    """Every step but one is dropped at once, or every step. No drop may bring another's step back."""
    steps = [{"name": f"s{n}", "trip": 700 + n, "release": 600, "ceiling": 2000} for n in range(16)]
    changes = {step["name"]: {"release": 500 + n} for n, step in enumerate(steps)}
    path = f"/sites/{SITES[0]}/overrides/x2"
    copies.first.add_model("x2", steps)
    for turn in range(10):
        copies.first.ok("PUT", path, {"steps": changes})
        kept = {name: change for name, change in changes.items() if turn % 2 and name == f"s{turn}"}
        statuses = copies.race([("DELETE", f"{path}/steps/{name}") for name in changes if name not in kept])
        assert set(statuses) == {200}, statuses

        status, left = copies.second.call("GET", path)
        assert (left == {"steps": kept}) if kept else status == 404, (status, left)


def race_changes_with_the_same_tag(copies):
    """Everyone has read the same thing, so just one may replace it. No value is sent twice."""
    copies.first.add_model("x3", [WARM, HOT])
    for path, body_with in [
        (f"/sites/{SITES[0]}/overrides/x3", lambda n: {"steps": {"hot": {"ceiling": n}}}),
        (f"/sites/{SITES[0]}/deratings/cap", lambda n: {"at_most": n}),
        ("/models/x3/table", lambda n: base(2000 + n)),
    ]:
        copies.first.ok("PUT", path, body_with(1))
        assert copies.first.call("PUT", path, body_with(2), tag="")[0] == 412
        for turn in range(1, 21):
            tag = copies.in_turn(turn).tag_of(path)
            bodies = [body_with(8 * turn + n) for n in range(8)]
            statuses = copies.race([("PUT", path, body, tag) for body in bodies])
            assert sorted(statuses) == [200] + [412] * 7, (path, statuses)
            assert bodies[statuses.index(200)].items() <= copies.second.ok("GET", path).items()


def main():
    with server(0) as first, server(1) as second, ThreadPoolExecutor(20) as pool:
        for site in SITES:
            second.ok("PUT", f"/sites/{site}")

        copies = Copies(first, second, pool)
        race_overrides_against_a_base_table(copies)
        race_deratings_against_a_new_model(copies)
        race_drops_of_different_steps(copies)
        race_changes_with_the_same_tag(copies)


main()
