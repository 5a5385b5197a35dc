#!/usr/bin/env python3
"""Runs the built program on large inputs, and checks each printed manifest against the rules."""
import json
import os
import random
import subprocess


def large_app(module_count, screen_count, visit_count):
    """Most modules and visits keep to nearby screens. The last tenth are an administrator's."""
    rng = random.Random(1)
    first_admin = screen_count * 9 // 10

    def nearby(count):
        start = rng.randrange(screen_count)
        return [(start + rng.randrange(10)) % screen_count for _ in range(count)]

    modules, needs = [], [[] for _ in range(screen_count)]
    for number in range(module_count):
        kind = rng.random()
        if kind < 0.03:
            users = range(screen_count)
        elif kind < 0.15:
            users = rng.sample(range(screen_count), rng.randint(2, screen_count // 4))
        else:
            users = nearby(rng.randrange(6))
        modules.append({
            "name": f"m{number}",
            "bytes": int(rng.lognormvariate(8, 1.3)),
            "admin_only": number % 2 == 0 and all(user >= first_admin for user in users),
        })
        for user in users:
            needs[user].append(f"m{number}")

    return {
        "request_limit": 25,
        "modules": modules,
        "screens": [
            {"name": f"s{at}", "admin": at >= first_admin, "modules": needed}
            for at, needed in enumerate(needs)
        ],
        "visits": [
            {"screens": [f"s{at}" for at in nearby(rng.randint(1, 7))],
             "count": int(rng.paretovariate(0.8))}
            for _ in range(visit_count)
        ],
    }


def heaviest_app():
    """Its totals are within a few bytes of the largest that are allowed."""
    size = (2**63 - 1) // (3 * (2**20 + 3)) - 1000
    return {
        "request_limit": 1,
        "modules": [{"name": name, "bytes": size} for name in "abc"],
        "screens": [{"name": names, "admin": False, "modules": list(names)}
                    for names in ["a", "ab", "abc"]],
        "visits": [{"screens": ["a", "abc"], "count": 2**20}],
    }


def check(app):
    run = subprocess.run([os.environ["PROGRAM"]], input=json.dumps(app).encode(),
                         stdout=subprocess.PIPE, check=True)
    manifest = json.loads(run.stdout)
    assert manifest["plan"] == "new_accepted"
    sizes = {module["name"]: module["bytes"] for module in app["modules"]}
    bundles = {bundle["id"]: bundle for bundle in manifest["bundles"]}
    screens = {screen["name"]: screen for screen in manifest["screens"]}
    public = {name for screen in app["screens"] if not screen["admin"] for name in screen["modules"]}

    assert sorted(name for bundle in bundles.values() for name in bundle["modules"]) == sorted(sizes)
    for bundle in bundles.values():
        assert bundle["bytes"] == sum(sizes[name] for name in bundle["modules"])
        assert all((name in public) == bundle["public"] for name in bundle["modules"])

    home = {name: number for number, bundle in bundles.items() for name in bundle["modules"]}
    users, home_of_group = {name: set() for name in sizes}, {}
    for screen in app["screens"]:
        for name in screen["modules"]:
            users[name].add(screen["name"])
    for name, group in users.items():
        assert home_of_group.setdefault(frozenset(group), home[name]) == home[name]

    for screen in app["screens"]:
        entry = screens[screen["name"]]
        received = {name for number in entry["bundles"] for name in bundles[number]["modules"]}
        assert received >= set(screen["modules"])
        assert entry["bundles"] == sorted({home[name] for name in screen["modules"]})
        assert screen["admin"] or received <= public
        assert len(entry["bundles"]) <= app["request_limit"]
        assert entry["fetched_bytes"] == sum(sizes[name] for name in received)
        assert entry["needed_bytes"] == sum(sizes[name] for name in set(screen["modules"]))

    replayed, requests = dict.fromkeys(screens, 0), 0
    for visit in app["visits"]:
        cache = set()
        for name in visit["screens"]:
            missing = set(screens[name]["bundles"]) - cache
            replayed[name] += visit["count"] * sum(bundles[number]["bytes"] for number in missing)
            requests += visit["count"] * len(missing)
            cache |= missing

    assert replayed == {name: each["replayed_bytes"]["new_plan"] for name, each in screens.items()}
    old, new = manifest["replay"]["old_plan"], manifest["replay"]["new_plan"]
    assert new == {"bytes": sum(replayed.values()), "requests": requests}
    assert old["bytes"] == sum(each["replayed_bytes"]["old_plan"] for each in screens.values())
    assert new["bytes"] <= old["bytes"]
    request_cost = app.get("request_cost", 1000)
    assert new["bytes"] + request_cost * requests <= old["bytes"] + request_cost * old["requests"]
    return new["bytes"] / old["bytes"]


assert check(large_app(10_000, 300, 10_000)) < 0.5, "the new plan should at least halve the bytes"
check(heaviest_app())
