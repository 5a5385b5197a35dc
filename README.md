# regroup

`regroup` decides which of a web application's modules are downloaded together, in *bundles*. Large
bundles make visitors fetch code for screens that they never open, and small ones take many requests.

You give it a *description* of your modules, screens and typical visits, with a *request limit*, which
is the most bundles that one screen may need. It prints a *manifest* of the bundles to build.

It starts by grouping the modules that the same screens need, and then makes two plans. The *old plan*
comes from the earlier bundler, a Rust module that merges the smallest groups until the limit is met.
The *new plan* chooses its merges from the modules' sizes and the visits. The visits are replayed
against both, and the new plan ships unless it fetches more bytes or has a higher *cost*, which is its
bytes plus a price for each request.

## Trying it
You need Stet, and cargo 1.85 or later. Run this from the project's top:

```sh
stet build
tmp/main <<'END'
{
  "request_limit": 2,
  "modules": [
    {"name": "core", "bytes": 40000},
    {"name": "prices", "bytes": 20000},
    {"name": "payment", "bytes": 50000}
  ],
  "screens": [
    {"name": "home", "admin": false, "modules": ["core"]},
    {"name": "product", "admin": false, "modules": ["core", "prices"]},
    {"name": "checkout", "admin": false, "modules": ["core", "prices", "payment"]}
  ],
  "visits": [
    {"screens": ["home"], "count": 900},
    {"screens": ["home", "product", "checkout"], "count": 100}
  ]
}
END
```

It prints this manifest, though with more line breaks:

```json
{
  "plan": "new_accepted",
  "replay": {
    "old_plan": {"bytes": 65000000, "requests": 1100},
    "new_plan": {"bytes": 47000000, "requests": 1100}
  },
  "bundles": [
    {"id": 0, "public": true, "bytes": 40000, "modules": ["core"]},
    {"id": 1, "public": true, "bytes": 70000, "modules": ["prices", "payment"]}
  ],
  "screens": [
    {"name": "home", "bundles": [0], "needed_bytes": 40000, "fetched_bytes": 40000,
     "replayed_bytes": {"old_plan": 60000000, "new_plan": 40000000}},
    {"name": "product", "bundles": [0, 1], "needed_bytes": 60000, "fetched_bytes": 110000,
     "replayed_bytes": {"old_plan": 0, "new_plan": 7000000}},
    {"name": "checkout", "bundles": [0, 1], "needed_bytes": 110000, "fetched_bytes": 110000,
     "replayed_bytes": {"old_plan": 5000000, "new_plan": 0}}
  ]
}
```

The checkout screen needs three modules in two requests, so two must share a bundle. The old plan joins
the smallest, core and prices, and 900 visitors fetch prices for nothing. The new plan joins prices and
payment, which the same visitors use, and saves 18 MB.

## Installing it
The program needs the folder of its Rust module beside it, and **that folder has to be named after the
program.** These steps install or upgrade both in ~/.local/bin, which has to be on your PATH.

    stet build
    mkdir -p ~/.local/bin
    rm -rf ~/.local/bin/regroup.foreign
    cp -R tmp/main.foreign ~/.local/bin/regroup.foreign
    cp tmp/main ~/.local/bin/regroup

## Running it
    regroup demo/shop.json > tmp/manifest.json

With no file, or `-`, it reads standard input. It exits with 0 if it printed a manifest, 1 for a mistake
in the description or the last manifest, 2 for a wrong option or a file that can't be read, 3 if output
was lost, and 4 if it caught a bug in a bundler.

A description has these fields, and any other is refused.

| Field | Meaning |
|-|-|
| `request_limit` | The most bundles that one screen may need, at least 1 |
| `request_cost` | How many wasted bytes are as bad as one more request. The default is 1000 |
| `returning_percent` | With `--last`, how many visitors in 100 have the last release's bundles. The default is 50 |
| `modules` | Each has a `name`, its `bytes`, `"admin_only": true` if no public screen may need it, and for `--last`, `"edited": true` if its code changed since that release |
| `screens` | Each has a `name`, `admin` (true or false), and all the `modules` that it needs, directly or not |
| `visits` | Each has the `screens` that a visitor opens, in order, and a `count` of such visitors (default 1) |

A manifest has these. In a replay, a visitor starts with an empty cache and fetches each bundle at most
once.

| Field | Meaning |
|-|-|
| `plan` | `new_accepted`, or `new_rejected` if the bundles are the old plan's |
| `replay` | The `bytes` and `requests` of all the visits, for `old_plan` and `new_plan` |
| `bundles` | Each has an `id`, its `modules`, its `bytes`, and whether it's `public`. Serve the others only to administrators |
| `screens` | Each has its `name`, its `bundles`, the `needed_bytes` of its own modules, the `fetched_bytes` of its bundles, and the `replayed_bytes` that all the visitors fetched on opening it, under each plan. With `--prefetch`, it ends with `prefetch` |
| `release` | Only with `--last`. The `choice`, `carried` or `fresh`, and for `carried_plan` and `fresh_plan`, the replay's `bytes` and `requests`, and its `returning_bytes` and `returning_requests` if every visitor were returning |
| `next_id` | Only with `--last`. The id that the next new bundle would get |

**When you add a screen, list the visits that you expect for it.** Only the plans' totals are compared,
so a screen that few visits open can get far heavier. One that fetches more than twice its bytes under
the old plan gets a warning on standard error, and the run still succeeds.

**Renaming a screen can change the plan,** and with it the ids, even under `--last`. That's because the
old plan takes the screens in the order of their names.

### From one release to the next
    regroup --last tmp/manifest.json demo/shop.json > tmp/next.json

With `--last`, returning visitors keep what they can of the last release. A bundle is *unchanged* if
that release had one with the same modules, `bytes` and `public`, and none of its modules is marked
`edited`. It keeps its id, and every other bundle gets one that has never been used.

Two plans are weighed. The *fresh* plan is the one that would ship without the option, and the *carried*
plan puts the groups back where the last release had them. A plan's *release cost* counts
`returning_percent` of the visitors as having its unchanged bundles already.

**Mark every edited module.** An edit that keeps a bundle's size can't be seen without the mark, and nor
can two that cancel out, so returning visitors would run the old code. Clear the marks after each
release, or those bundles get new ids again.

**Always pass the manifest that shipped last.** A run without the option, or against an older manifest,
uses ids again. Print to another file, since the shell empties the one after `>` before it's read.

### Prefetching the next screens
    regroup --prefetch 30 demo/shop.json > tmp/manifest.json

With `--prefetch PERCENT`, a whole number from 1 to 100, each screen lists the bundles to download once
it has loaded. They're the ones that it lacks for its *likely next* screens, which at least PERCENT in
100 of its visitors open directly afterward. A public screen never prefetches administrator-only code.

**A low PERCENT wastes bytes that no figure shows.** Every visitor prefetches the list, even those who
go elsewhere, and the request limit, the replay and the choice of plan all leave it out.

## How long it takes
**At the same sizes, a run can take seconds or minutes.** These times are for generated applications
with 10,000 modules, 300 screens and a limit of 25. They vary by a quarter or so between runs, and more
between machines. `slow/timings.py tmp/main` repeats them.

| Each module is on | Groups | Visits | Time |
|-|-|-|-|
| mostly a few neighboring screens | 6,173 | 10,000, of 1 to 7 neighboring screens, mostly with small counts | 2 s |
| mostly a few random screens | 6,499 | 10,000, of 1 to 8 random screens, with counts of 1 to 1,000 | 13 s |
| 1 to 300 random screens | 9,968 | the same | 80 to 100 s |
| 1 to 300 random screens | 9,968 | 1,000 of that kind | 15 s |

The time grows with the square of the number of groups, with modules that are on many screens, and with
many different visits that have large counts. With every count set to 1, the slowest shape took 14
seconds. The first took about 75 seconds at three times the size, and 10,000 modules with many empty
ones took up to half a minute. `--prefetch` added little, and `--last` at worst about doubled the time.

## What's proved
Apart from `--help`, a run that succeeds prints just one manifest, for exactly the description that it
read. These rules then hold, whatever merges are chosen and whatever a last manifest says.
- Every screen receives all the modules that it needs. To load, it fetches only bundles that hold one of
  them, each once.
- Each module is in exactly one bundle, the bundles list nothing else, and no two have the same id.
  Modules that exactly the same screens need share a bundle.
- Every count of bytes or requests in the manifest is right, and stands under its own plan's name.
- The new plan is rejected exactly when its replayed bytes or its cost are higher than the old plan's.
  So the visits never fetch or cost more in total, leaving out prefetching.
- A screen is warned of exactly when it fetches more than twice its old bytes, once and in the order
  given.
- With `--last`, a bundle keeps its id exactly when it's unchanged. The others are numbered in order
  from the last `next_id`, or else from after the highest id, or else from 0. The new `next_id` is above
  every id, and never falls.
- The carried plan ships exactly when its release cost is no higher than the fresh plan's, and it
  neither fetches nor costs more than the old plan.
- With `--prefetch`, a screen lists a bundle exactly when a likely next screen uses it, the screen lacks
  it, and it's public or the screen is an administrator's. Each is listed once, in the manifest's order,
  and adding the lists changes nothing else.

For input whose fields have the right types and ranges, it's also proved what's refused.
- A description is refused exactly when two modules or two screens share a name, it uses a name that it
  doesn't define, a public screen needs an `admin_only` module, the limit is 1 and a screen needs both
  public and administrator-only code, or its totals could overflow.
- A last manifest is refused exactly when it repeats an id or a module, its `next_id` isn't above all
  its ids, or the new `next_id` would overflow.

## What's checked on every run
The bundlers aren't proved to keep these rules, so the program checks their answers and exits with 4 if
one is broken. It's proved that no manifest skips the checks.
- A public bundle holds no module that's marked `admin_only` or that no public screen needs, and a
  public screen fetches only public bundles.
- No screen is over the request limit.
- The first grouping puts two modules together exactly when the same screens need them.

## What's only tested
- An accepted description always gets a manifest. The proofs say nothing about a run that panics.
- The old, new and carried plans make the right merges, which slow models check. The proofs take the old
  plan as the Rust module gives it, so a poor one would make the new plan easier to accept.
- Merging to save requests never raises the visits' cost, and never causes a rejection.
- The same input gives the same manifest, and the screens' order changes only the order of `screens`.
- The fresh plan is the one that would ship without `--last`, and `--prefetch` changes no plan or id.
- A manifest is read back rightly as the next run's last one, so over many releases an id never comes to
  name different code. Planning against it again, with no edits, changes no bundle and no id.
- The field names, defaults, options, messages, failures' exit codes, order of bundles, speed, example
  and steps to install are as described.

## Working on it
[NOTES.md](NOTES.md) has the finer rules, such as how merges are chosen. Start reading the code at
[src/outcome.stet](src/outcome.stet), which takes an application to its manifest. The main claims are in
[src/rules.stet](src/rules.stet), [src/release_rules.stet](src/release_rules.stet) and
[src/prefetch_rules.stet](src/prefetch_rules.stet). Check a change with `stet prove --thorough`, and
then `stet test --thorough --scripts`.
