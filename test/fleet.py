"""Loads the fleet that README.md times: 40 models of eight steps, at derated sites."""
import subprocess
from concurrent.futures import ThreadPoolExecutor

from harness import PSQL

MODELS = [f"m{n:02}" for n in range(40)]
STEPS = [
    {"name": f"s{n}", "trip": 600 + 50 * n, "release": 550 + 50 * n, "ceiling": 4000 - 400 * n}
    for n in range(8)
]


def site_name(number):
    return f"site{number:04}"


def add_models(admin):
    for model in MODELS:
        admin.add_model(model, STEPS)


def add_sites(admin, numbers):
    def add(number):
        site = f"/sites/{site_name(number)}"
        admin.ok("PUT", site)
        admin.ok("PUT", f"{site}/deratings/room", {"earlier": 1 + number % 100, "percent": 90})
        admin.ok("PUT", f"{site}/deratings/chiller", {"at_most": 3000, "models": MODELS[:10]})
        admin.ok("PUT", f"{site}/overrides/m00", {"steps": {"s7": {"ceiling": 1000}}})

    with ThreadPoolExecutor(4) as pool:
        list(pool.map(add, numbers))


def add_operator(admin, name, site_count):
    """Returns a new user who manages the first so many sites."""
    operator = admin.add_user(name)
    for number in range(site_count):
        admin.ok("PUT", f"/sites/{site_name(number)}/operators/{name}")
    return operator


def on_every_table(command):
    each = f"select format('{command}', tablename) from pg_tables where schemaname = current_schema() \\gexec"
    subprocess.run(PSQL, input=each, text=True, check=True)


def hold_statistics():
    """From now on, the database learns what its tables hold only from `gather_statistics`."""
    on_every_table("alter table %I set (autovacuum_enabled = off)")


def gather_statistics():
    on_every_table("vacuum analyze %I")
