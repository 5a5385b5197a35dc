#!/usr/bin/env python3
"""Times README.md's slow shapes, which takes a few minutes. Run it as `slow/timings.py tmp/main`."""
import collections
import json
import random
import subprocess
import sys
import time

MODULES, SCREENS = 10_000, 300


def few_screens(rng):
    return min(int(rng.paretovariate(0.6)), SCREENS)


def many_screens(rng):
    return rng.randint(1, SCREENS)


def scattered_app(user_count, visit_count, request_limit):
    """Each module is on `user_count(rng)` random screens, and each visit opens 1 to 8."""
    rng = random.Random(1)
    names = [f"s{at}" for at in range(SCREENS)]
    modules, needs = [], {name: [] for name in names}
    for number in range(MODULES):
        modules.append({"name": f"m{number}", "bytes": int(rng.lognormvariate(8, 1.3))})
        for user in rng.sample(names, user_count(rng)):
            needs[user].append(f"m{number}")

    return {
        "request_limit": request_limit,
        "modules": modules,
        "screens": [{"name": name, "admin": False, "modules": needs[name]} for name in names],
        "visits": [{"screens": rng.sample(names, rng.randint(1, 8)), "count": rng.randint(1, 1000)}
                   for _ in range(visit_count)],
    }


def group_count(app):
    users = collections.defaultdict(list)
    for screen in app["screens"]:
        for name in screen["modules"]:
            users[name].append(screen["name"])
    return len({tuple(screens) for screens in users.values()})


for user_count, visit_count, request_limit in [
    (few_screens, 10_000, 25),
    (many_screens, 10_000, 25),
    (many_screens, 1_000, 25),
]:
    app = scattered_app(user_count, visit_count, request_limit)
    source = json.dumps(app).encode()
    start = time.monotonic()
    subprocess.run([sys.argv[1]], input=source, capture_output=True, check=True)
    print(f"{user_count.__name__}, {group_count(app):,} groups, {visit_count:,} visits, "
          f"limit {request_limit}: {time.monotonic() - start:.0f} s", flush=True)
