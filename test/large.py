#!/usr/bin/env python3
"""Runs the built program on large inputs, and checks each printed manifest against the rules."""
import collections
import itertools
import json
import random

from harness import describe, groups_of, large_app, run


def heaviest_app():
    """Its totals are within a few bytes of the largest that are allowed."""
    size = (2**63 - 1) // (3 * (2**20 + 3)) - 1000
    modules = [(size, [0, 1, 2]), (size, [1, 2]), (size, [2])]
    return describe(modules, 3, [([0, 2], 2**20)], request_limit=1)


def plan(app, last=None, percent=None):
    options = [] if percent is None else ["--prefetch", str(percent)]
    if last is not None:
        with open("last.json", "w") as file:
            json.dump(last, file)
        options += ["--last", "last.json"]

    manifest = run(app, *options).manifest
    check(app, manifest)
    return manifest


def check(app, manifest):
    assert manifest["plan"] == "new_accepted"
    sizes = {module["name"]: module["bytes"] for module in app["modules"]}
    bundles = {bundle["id"]: bundle for bundle in manifest["bundles"]}
    screens = {screen["name"]: screen for screen in manifest["screens"]}
    public = {name for screen in app["screens"] if not screen["admin"] for name in screen["modules"]}

    assert sorted(name for bundle in bundles.values() for name in bundle["modules"]) == sorted(sizes)
    for bundle in bundles.values():
        assert bundle["bytes"] == sum(sizes[name] for name in bundle["modules"])
        assert all((name in public) == bundle["public"] for name in bundle["modules"])

    bundle_of = {name: number for number, bundle in bundles.items() for name in bundle["modules"]}
    position = {number: at for at, number in enumerate(bundles)}
    for group in groups_of(app):
        assert len({bundle_of[name] for name in group}) == 1

    for screen in app["screens"]:
        entry = screens[screen["name"]]
        received = {name for number in entry["bundles"] for name in bundles[number]["modules"]}
        assert received >= set(screen["modules"])
        assert entry["bundles"] == sorted({bundle_of[name] for name in screen["modules"]},
                                          key=position.get)
        assert screen["admin"] or received <= public
        assert len(entry["bundles"]) <= app["request_limit"]
        assert entry["fetched_bytes"] == sum(sizes[name] for name in received)
        assert entry["needed_bytes"] == sum(sizes[name] for name in set(screen["modules"]))

    replayed, requests = dict.fromkeys(screens, 0), 0
    for visit in app["visits"]:
        cache = set()
        for name in visit["screens"]:
            missing = set(screens[name]["bundles"]) - cache
            replayed[name] += visit["count"] * sum(bundles[number]["bytes"] for number in missing)
            requests += visit["count"] * len(missing)
            cache |= missing

    assert replayed == {name: each["replayed_bytes"]["new_plan"] for name, each in screens.items()}
    old, new = manifest["replay"]["old_plan"], manifest["replay"]["new_plan"]
    assert new == {"bytes": sum(replayed.values()), "requests": requests}
    assert old["bytes"] == sum(each["replayed_bytes"]["old_plan"] for each in screens.values())
    assert new["bytes"] <= old["bytes"]
    request_cost = app.get("request_cost", 1000)
    assert new["bytes"] + request_cost * requests <= old["bytes"] + request_cost * old["requests"]


def small_release(app):
    """Edits five modules, adds one to a screen, and changes the visits' counts a little."""
    rng = random.Random(2)
    modules = [dict(module) for module in app["modules"]] + [{"name": "added", "bytes": 4000}]
    for module in rng.sample(modules, 5):
        module.update(bytes=module["bytes"] + rng.randrange(2), edited=True)

    first, *others = app["screens"]
    screens = [{**first, "modules": first["modules"] + ["added"]}, *others]
    visits = [{**visit, "count": visit["count"] + rng.randrange(2)} for visit in app["visits"]]
    return {**app, "modules": modules, "screens": screens, "visits": visits}


def check_ids(app, manifest, last):
    def code(bundle):
        return frozenset(bundle["modules"]), bundle["bytes"], bundle["public"]

    edited = {module["name"] for module in app["modules"] if module.get("edited")}
    kept = {code(bundle): bundle["id"] for bundle in last["bundles"]
            if edited.isdisjoint(bundle["modules"])}
    new_ids = itertools.count(last.get("next_id", len(last["bundles"])))
    for bundle in manifest["bundles"]:
        assert bundle["id"] == (kept[code(bundle)] if code(bundle) in kept else next(new_ids))
    assert manifest["next_id"] == next(new_ids)


def check_prefetch(app, manifest, plain, percent):
    """`plain` is the manifest of the same run without the option."""
    visitors, followers = collections.Counter(), collections.Counter()
    for visit in app["visits"]:
        route = visit["screens"]
        visitors.update(dict.fromkeys(route, visit["count"]))
        followers.update(dict.fromkeys(zip(route, route[1:]), visit["count"]))

    uses = {entry["name"]: set(entry["bundles"]) for entry in plain["screens"]}
    wanted = collections.defaultdict(set)
    for (name, following), count in followers.items():
        if 100 * count >= percent * visitors[name]:
            wanted[name] |= uses[following] - uses[name]

    screens = [
        {**entry, "prefetch": [
            bundle["id"] for bundle in plain["bundles"]
            if bundle["id"] in wanted[screen["name"]] and (bundle["public"] or screen["admin"])
        ]}
        for screen, entry in zip(app["screens"], plain["screens"])
    ]
    assert manifest == {**plain, "screens": screens}


def check_warnings(app):
    # The old plan ignores the visits, so one visitor for each screen replays what it gives them.
    alone = run({**app, "visits": [{"screens": [screen["name"]]} for screen in app["screens"]]})
    old_bytes = [entry["replayed_bytes"]["old_plan"] for entry in alone.manifest["screens"]]

    # With only a few popular screens, the others are loaded with code that they don't need.
    skewed = run({**app, "visits": [{**visit, "count": 10**6} for visit in app["visits"][:20]]})
    screens, lines = skewed.manifest["screens"], skewed.warnings
    assert lines and lines == [
        f"regroup: screen {entry['name']} fetches {entry['fetched_bytes']:,} bytes, "
        f"where the old plan gives it {old:,}"
        for entry, old in zip(screens, old_bytes) if entry["fetched_bytes"] > 2 * old
    ], lines


app = large_app(10_000, 300, 10_000)
first = plan(app)
old, new = first["replay"]["old_plan"], first["replay"]["new_plan"]
assert new["bytes"] < old["bytes"] / 2, "the new plan should at least halve the bytes"
check_prefetch(app, plan(app, percent=1), first, 1)
check_warnings(app)

changed = small_release(app)
second = plan(changed, first)
check_ids(changed, second, first)
carried, fresh = second["release"]["carried_plan"], second["release"]["fresh_plan"]
assert second["release"]["choice"] == "carried"
assert carried["returning_bytes"] < fresh["returning_bytes"]
touched = {module["name"] for module in changed["modules"] if module.get("edited")} | {"added"}
for bundle in second["bundles"]:
    assert (bundle in first["bundles"]) == touched.isdisjoint(bundle["modules"])
check_prefetch(changed, plan(changed, first, percent=10), second, 10)

heaviest = heaviest_app()
for last in [plan(heaviest), {"bundles": [], "next_id": 2**63 - 2}]:
    check_ids(heaviest, plan(heaviest, last), last)
