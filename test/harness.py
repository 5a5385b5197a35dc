"""Builds descriptions, and runs the built program on them, for the scripts here and in slow/."""
import collections
import json
import os
import random
import resource
import subprocess
import time

Run = collections.namedtuple("Run", "manifest warnings seconds cpu_seconds")


def run(app, *options):
    """Runs $PROGRAM, which has to succeed. The times leave out writing and parsing the JSON."""
    source = json.dumps(app).encode()
    start, cpu_start = time.monotonic(), cpu_seconds_of_children()
    done = subprocess.run([os.environ["PROGRAM"], *options], input=source, capture_output=True)
    seconds, cpu_seconds = time.monotonic() - start, cpu_seconds_of_children() - cpu_start
    assert done.returncode == 0, f"exit code {done.returncode}: {done.stderr.decode()}"
    return Run(json.loads(done.stdout), done.stderr.decode().splitlines(), seconds, cpu_seconds)


def cpu_seconds_of_children():
    usage = resource.getrusage(resource.RUSAGE_CHILDREN)
    return usage.ru_utime + usage.ru_stime


def describe(modules, screen_count, visits, admin_screens=(), **settings):
    """A module is its size and the screens that need it. A visit is its screens and its count."""
    needs = [[] for _ in range(screen_count)]
    for number, (_, users) in enumerate(modules):
        for user in users:
            needs[user].append(f"m{number}")

    return {
        **settings,
        "modules": [{"name": f"m{at}", "bytes": size} for at, (size, _) in enumerate(modules)],
        "screens": [{"name": f"s{at}", "admin": at in admin_screens, "modules": needed}
                    for at, needed in enumerate(needs)],
        "visits": [{"screens": [f"s{at}" for at in opened], "count": count}
                   for opened, count in visits],
    }


def large_app(module_count, screen_count, visit_count):
    """Most modules and visits keep to nearby screens. The last tenth are an administrator's."""
    rng = random.Random(1)
    admin_screens = range(screen_count * 9 // 10, screen_count)

    def nearby(count):
        start = rng.randrange(screen_count)
        return [(start + rng.randrange(10)) % screen_count for _ in range(count)]

    def drawn_module():
        kind = rng.random()
        if kind < 0.03:
            users = range(screen_count)
        elif kind < 0.15:
            users = rng.sample(range(screen_count), rng.randint(2, screen_count // 4))
        else:
            users = nearby(rng.randrange(6))
        return int(rng.lognormvariate(8, 1.3)), users

    modules = [drawn_module() for _ in range(module_count)]
    visits = [(nearby(rng.randint(1, 7)), int(rng.paretovariate(0.8))) for _ in range(visit_count)]
    app = describe(modules, screen_count, visits, admin_screens, request_limit=25)
    for number, (_, users) in enumerate(modules):
        is_marked = number % 2 == 0 and all(user in admin_screens for user in users)
        app["modules"][number]["admin_only"] = is_marked
    return app


def groups_of(app):
    """Returns the first grouping: for each set of screens, the modules that just those need."""
    users = {module["name"]: set() for module in app["modules"]}
    for screen in app["screens"]:
        for name in screen["modules"]:
            users[name].add(screen["name"])

    groups = collections.defaultdict(list)
    for name, screens in users.items():
        groups[frozenset(screens)].append(name)
    return list(groups.values())
