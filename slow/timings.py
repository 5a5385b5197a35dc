#!/usr/bin/env python3
"""Repeats README.md's table of times, in a few minutes. Run it as `slow/timings.py tmp/main`."""
import os
import pathlib
import random
import sys

sys.path.insert(0, str(pathlib.Path(__file__).resolve().parent.parent / "test"))
from harness import describe, groups_of, large_app, run

MODULES, SCREENS = 10_000, 300


def few_screens(rng):
    return min(int(rng.paretovariate(0.6)), SCREENS)


def many_screens(rng):
    return rng.randint(1, SCREENS)


def scattered_app(user_count, visit_count):
    """Each module is on `user_count(rng)` random screens, and each visit opens 1 to 8."""
    rng = random.Random(1)
    screens = range(SCREENS)
    modules = [(int(rng.lognormvariate(8, 1.3)), rng.sample(screens, user_count(rng)))
               for _ in range(MODULES)]
    visits = [(rng.sample(screens, rng.randint(1, 8)), rng.randint(1, 1000))
              for _ in range(visit_count)]
    return describe(modules, SCREENS, visits, request_limit=25)


os.environ["PROGRAM"] = sys.argv[1]
for shape, app in [
    ("a few neighboring screens", large_app(MODULES, SCREENS, 10_000)),
    ("a few random screens", scattered_app(few_screens, 10_000)),
    ("1 to 300 random screens", scattered_app(many_screens, 10_000)),
    ("1 to 300 random screens", scattered_app(many_screens, 1_000)),
]:
    print(f"{shape}, {len(groups_of(app)):,} groups, {len(app['visits']):,} visits: "
          f"{run(app).seconds:.0f} s", flush=True)
