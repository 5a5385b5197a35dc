#!/usr/bin/env python3
"""Checks that choosing merges takes time that grows with the square of the number of groups.

The yardstick is a run on the same application with nothing to merge, which prices every pair of
groups and then stops. Both runs are measured in CPU time, so the machine's speed doesn't matter.
"""
import random

from harness import describe, run

MAX_SLOWDOWN = 12


def with_empty_modules():
    """Every other group would like to merge with the same empty one, since that wastes nothing."""
    rng = random.Random(1)
    modules = [(0 if rng.random() < 0.3 else rng.randint(1000, 9000),
                rng.sample(range(24), rng.randint(1, 24))) for _ in range(10_000)]
    visits = [([at], 10**6 // (at + 1)**2) for at in range(24)]
    return describe(modules, 24, visits, request_limit=len(modules))


def drawn_app(seed):
    """Draws each thing that decides which merges are cheap, and how many of them are tied."""
    rng = random.Random(seed)
    screens = range(rng.choice([24, 60, 150]))

    def some_screens():
        return rng.sample(screens, rng.randint(1, len(screens)))

    def run_of_screens():
        start = rng.choice(screens)
        return screens[start:rng.randint(start + 1, len(screens))]

    size = rng.choice([
        lambda: int(rng.lognormvariate(8, 1.5)),
        lambda: 1000,
        lambda: rng.randint(0, 3),
        lambda: rng.choice([0, 5000, rng.randint(1, 50_000)]),
        lambda: rng.choice([rng.randint(1, 50), rng.randint(50_000, 51_000)]),
    ])
    users = rng.choice([some_screens, run_of_screens])
    modules = [(size(), users()) for _ in range(2000)]
    modules.sort(key=rng.choice([lambda _: 0, lambda each: each[0], lambda each: -len(each[1])]))
    visits = rng.choice([
        [([at], 10**6 // (at + 1)**2) for at in screens],
        [([at], 100) for at in screens],
        [(screens[:at + 1], 100) for at in screens],
        [(rng.sample(screens, rng.randint(1, 5)), rng.randint(1, 100)) for _ in range(100)],
    ])
    most_needed = max(sum(at in users for _, users in modules) for at in screens)
    limit = rng.choice([2, 25, most_needed * 9 // 10, most_needed])
    cost = rng.choice([1000, 100_000, 10_000_000])
    return describe(modules, len(screens), visits, request_limit=limit, request_cost=cost)


def with_few_visits(app):
    """Only every fifth screen is visited, so many merges waste none of the real visitors' bytes."""
    visits = [{"screens": [screen["name"]], "count": 100} for screen in app["screens"][::5]]
    return {**app, "visits": visits}


def slowdown(app):
    # With no bytes to spare, a pair is only sure to be priced in full if it can waste none.
    empty = [{**module, "bytes": 0} for module in app["modules"]]
    nothing_to_merge = {**app, "modules": empty, "request_limit": len(empty), "request_cost": 0}
    return run(app).cpu_seconds / run(nothing_to_merge).cpu_seconds


slowdowns = {f"seed {seed}": slowdown(drawn_app(seed)) for seed in range(40)}
slowdowns["empty modules"] = slowdown(with_empty_modules())
for seed in range(12):
    slowdowns[f"seed {seed}, few visits"] = slowdown(with_few_visits(drawn_app(seed)))
too_slow = [f"{name}: {times:.0f}" for name, times in slowdowns.items() if times > MAX_SLOWDOWN]
assert not too_slow, f"times as long as with nothing to merge: {', '.join(too_slow)}"
