#!/usr/bin/env python3
"""Draws searches of 1,000 sites. Each has to be quick, and to find what a plain model does, in its order.

Postgres plans each one from statistics that it took of three sites, and then from true ones.
SEARCHES and SEED draw more, or others."""
import os
import random
from types import SimpleNamespace as Row

import fleet
from harness import search, server

SEARCH_COUNT = int(os.environ.get("SEARCHES", 20))
rng = random.Random(int(os.environ.get("SEED", 1)))

# These sites keep only the derating of the first ten models, so that some overrides have none.
COOLED = range(0, 1000, 7)


def plain_table(model, number=None):
    """Returns a base table, or that of the numbered site, which may have none."""
    site = None if number is None else fleet.site_name(number)
    in_room = site is not None and number not in COOLED
    is_capped = site is not None and model < "m10"
    changed = {"m00": "s7", "m20": "s6" if number in COOLED else None}.get(model) if site else None
    if site and not (in_room or is_capped or changed):
        return None

    name = f"{model}@{site}" if site else model
    own = {"id": name, "model": model, "site": site, "margin": 50, "derated": in_room or is_capped}
    earlier, percent = (1 + number % 100, 90) if in_room else (0, 100)
    steps = []
    for step in fleet.STEPS:
        overridden = step["name"] == changed
        ceiling = (step["ceiling"] - 200 * overridden) * percent // 100
        steps.append(Row(
            **own, table_id=name, name=step["name"], overridden=overridden, trip=step["trip"] - earlier,
            release=step["release"] - earlier, ceiling=min(ceiling, 3000) if is_capped else ceiling,
        ))
    return Row(**own, steps=steps)


# Each condition is drawn twice over: as a filter, and as Python about the table `t` or the step `s`.

def on_table(up="", row="t"):
    text, code = rng.choice([
        ('^site starts_with "site0"', "(@site or '').startswith('site0')"),
        ('^site like "site%"', "(@site or '').startswith('site')"),
        ('^site contains "1"', "'1' in (@site or '')"),
        ('^site < "site0400"', "(@site or 'z') < 'site0400'"),
        ('^site in ("site0007", "site0600")', "@site in ('site0007', 'site0600')"),
        ("^site != null", "@site is not None"),
        ('^model starts_with "m0"', "@model.startswith('m0')"),
        ('^model like "m%"', "True"),
        ('^model = "m20"', "@model == 'm20'"),
        ("^margin = 50", "True"),
        ("^margin >= 0 and ^margin <= 60", "True"),
        ("^derated", "@derated"),
    ])
    return text.replace("^", up), code.replace("@", f"{row}.")


def on_step(has_table=True):
    field = rng.choice(["trip", "release", "ceiling"])
    low = rng.randrange(900, 4000, 50) if field == "ceiling" else rng.randrange(450, 950, 10)
    choices = [
        (f"{field} >= {low}", f"s.{field} >= {low}"),
        (f"{field} <= {low}", f"s.{field} <= {low}"),
        (f"{field} = {low}", f"s.{field} == {low}"),
        (f"{field} >= {low} and {field} <= {low + 300}", f"{low} <= s.{field} <= {low + 300}"),
        (f"{field} >= 0 and {field} <= 5000", "True"),
        ('name starts_with "s"', "True"),
        ('name != "s7"', "s.name != 's7'"),
        ("overridden", "s.overridden"),
        ("ceiling < trip", "s.ceiling < s.trip"),
        on_table(row="s"),
    ]
    if has_table:
        choices += [
            (f"{field} > ^margin", f"s.{field} > t.margin"),
            ("site = ^site", "t.site is not None"),
            ("model != ^id", "s.model != t.id"),
            on_table("^"),
        ]
    return rng.choice(choices)


def combined(draw, depth=2):
    if depth == 0 or rng.random() < 0.2:
        return draw()
    joint, negation = rng.choice([" and ", " and ", " or "]), rng.choice(["", "", "", "not "])
    parts = [combined(draw, depth - 1) for _ in range(rng.choice([2, 2, 3]))]
    return tuple(negation + "(" + joint.join(f"({part})" for part in side) + ")" for side in zip(*parts))


STEP_FIELDS = ["trip", "release", "ceiling", "name", "overridden", "table_id", "model", "site", "derated"]


def draw_table_search():
    mentions = rng.choice([1, 2, 3, 6])
    order = [f"steps.{field}" for field in rng.sample(STEP_FIELDS, min(mentions, rng.randrange(3)))]
    mentions -= len(order)

    def condition():
        nonlocal mentions
        if mentions == 0 or rng.random() < 0.4:
            return on_table()
        mentions -= 1
        negation, (text, code) = rng.choice(["", "not "]), combined(on_step)
        return f"{negation}steps.any({text})", f"{negation}any({code} for s in t.steps)"

    return combined(condition), order or ["site"]


def sort(rows, order, key):
    """A null is the largest value, and ties go by `key`, in the direction of the order's last field."""
    rows.sort(key=key, reverse=order[-1].startswith("-"))
    for path in reversed(order):
        descending, field = path.startswith("-"), path.lstrip("-").removeprefix("steps.")

        def value(row):
            values = [getattr(each, field) for each in (row.steps if "." in path else [row])]
            return (True,) if None in values else (False, max(values) if descending else min(values))

        rows.sort(key=value, reverse=descending)


def try_search(person, tables):
    if rng.random() < 0.8:
        (text, code), order = draw_table_search()
        path, key = "/tables", lambda t: t.id
        expected = list(filter(eval(f"lambda t: {code}"), tables))
    else:
        (text, code), order = combined(lambda: on_step(has_table=False)), rng.sample(STEP_FIELDS, 1)
        path, key = "/steps", lambda s: (s.table_id, s.name)
        expected = list(filter(eval(f"lambda s: {code}"), (s for t in tables for s in t.steps)))

    order = [rng.choice(["", "-"]) + field for field in order]
    sort(expected, order, key)
    query = {"filter": text, "sort": ",".join(order)}
    found = search(person, path, len(expected), within=10, **query)
    if "next" in found and rng.random() < 0.3:
        found["items"] += search(person, path, len(expected), within=10, **query, after=found["next"])["items"]

    names = [(each["model"], each["site"], each.get("name")) for each in found["items"]]
    wanted = expected[:max(100, len(names))]
    assert names == [(each.model, each.site, getattr(each, "name", None)) for each in wanted], query


with server() as admin:
    fleet.hold_statistics()
    fleet.add_models(admin)
    fleet.add_sites(admin, range(3))
    fleet.gather_statistics()
    fleet.add_sites(admin, range(3, 1000))
    for site in map(fleet.site_name, COOLED):
        admin.ok("DELETE", f"/sites/{site}/deratings/room")
        admin.ok("PUT", f"/sites/{site}/overrides/m20", {"steps": {"s6": {"ceiling": 1400}}})

    by_site = [[plain_table(model, number) for model in fleet.MODELS] for number in [None, *range(1000)]]
    people = []
    for site_count in [1000, 500, 200, 10]:
        person = admin if site_count == 1000 else fleet.add_operator(admin, f"of-{site_count}", site_count)
        people.append((person, [table for tables in by_site[:site_count + 1] for table in tables if table]))

    for state in ["three sites", "every site"]:
        print(f"With statistics of {state}:")
        for turn in range(SEARCH_COUNT):
            try_search(*people[turn % len(people)])
        fleet.gather_statistics()
