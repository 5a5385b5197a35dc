#!/usr/bin/env python3
"""Checks that choosing merges takes time that grows with the square of the number of groups.

The yardstick is a run on the same application with nothing to merge, which prices every pair of
groups and then stops. Both runs are measured in CPU time, so the machine's speed doesn't matter.
"""
import json
import os
import random
import resource
import subprocess

MAX_SLOWDOWN = 12


def describe(modules, screen_count, visits, **settings):
    """A module is its size and the screens that need it. A visit is its screens and its count."""
    needs = [[] for _ in range(screen_count)]
    for number, (_, users) in enumerate(modules):
        for user in users:
            needs[user].append(f"m{number}")

    return {
        **settings,
        "modules": [{"name": f"m{at}", "bytes": size} for at, (size, _) in enumerate(modules)],
        "screens": [{"name": f"s{at}", "admin": False, "modules": needed}
                    for at, needed in enumerate(needs)],
        "visits": [{"screens": [f"s{at}" for at in opened], "count": count}
                   for opened, count in visits],
    }


def with_empty_modules():
    """Every other group would like to merge with the same empty one, since that wastes nothing."""
    rng = random.Random(1)
    modules = [(0 if rng.random() < 0.3 else rng.randint(1000, 9000),
                rng.sample(range(24), rng.randint(1, 24))) for _ in range(4000)]
    visits = [([at], 10**6 // (at + 1)**2) for at in range(24)]
    return describe(modules, 24, visits, request_limit=len(modules))


def cpu_seconds(app):
    before = resource.getrusage(resource.RUSAGE_CHILDREN)
    subprocess.run([os.environ["PROGRAM"]], input=json.dumps(app).encode(), capture_output=True,
                   check=True)
    after = resource.getrusage(resource.RUSAGE_CHILDREN)
    return after.ru_utime + after.ru_stime - before.ru_utime - before.ru_stime


def check(name, app):
    nothing_to_merge = {**app, "request_limit": len(app["modules"]), "request_cost": 0}
    slowdown = cpu_seconds(app) / cpu_seconds(nothing_to_merge)
    assert slowdown <= MAX_SLOWDOWN, f"{name}: {slowdown:.0f} times as long as with nothing to merge"


check("empty modules", with_empty_modules())
