# regroup

Regroups a web application's modules into shared downloads, by weighing wasted bytes against extra
requests.

The old Rust module groups the modules by the screens that use them, and then merges the smallest
groups until the request limit is met. `regroup` keeps that grouping, and chooses its own merges from
the modules' sizes and the typical visits. It replays the visits against both plans, and prints a
manifest of the new plan, or of the old one if the new one fetches more bytes or costs more. A plan's
cost is its replayed bytes, plus `request_cost` for each replayed request.

## Installing it
Building needs cargo 1.85 or later. The program needs the folder of its Rust module beside it, and
**that folder has to be named after the program:** regroup.foreign for `regroup`. These steps install
or upgrade both, in ~/.local/bin, which has to be on your PATH. Run them from the project's top.

    stet build
    mkdir -p ~/.local/bin
    rm -rf ~/.local/bin/regroup.foreign
    cp -R tmp/main.foreign ~/.local/bin/regroup.foreign
    cp tmp/main ~/.local/bin/regroup

To try it without installing it, run `stet build`, and write `tmp/main` for `regroup` below.

## Running it
    regroup demo/shop.json > tmp/manifest.json

With no file, or `-`, it reads standard input. In the demo, the visits fetch 138,610,000 bytes in
1,505 requests, where the old plan took 159,115,000 in 2,500.

It exits with 0 if it printed a manifest, 1 for a mistake in the description or the last manifest, 2
for a wrong option or a file that can't be read, 3 if output was lost, and 4 if a bug in a bundler was
caught.

## The description
[demo/shop.json](demo/shop.json) is an example. An unknown field is refused.

| Field | Meaning |
|-|-|
| `request_limit` | The most bundles that one screen may need, at least 1 |
| `request_cost` | How many wasted bytes are as bad as one more request. The default is 1000 |
| `returning_percent` | With `--last`, how many visitors in 100 have the last release's bundles, from 0 to 100. The default is 50 |
| `modules` | Each has a `name`, its `bytes`, `"admin_only": true` if no public screen may need it, and for `--last`, `"edited": true` if its code changed since that release |
| `screens` | Each has a `name`, `admin` (true or false), and all the `modules` that it needs, directly or not |
| `visits` | Each has the `screens` that a visitor opens, in order, and a `count` of such visitors (default 1) |

## The manifest
| Field | Meaning |
|-|-|
| `plan` | `new_accepted`, or `new_rejected` if the bundles are the old plan's |
| `replay` | The `bytes` and `requests` of all the visits, for `old_plan` and `new_plan` |
| `bundles` | Each has an `id`, its `modules`, its `bytes`, and whether it's `public`. Serve the others only to administrators |
| `screens` | Each has its `name`, its `bundles`, the `needed_bytes` of its own modules, the `fetched_bytes` of its bundles, and the `replayed_bytes` that all the visitors fetched on opening it, under each plan. Only with `--prefetch`, it ends with `prefetch` |
| `release` | Only with `--last`. The `choice`, `carried` or `fresh`, and for `carried_plan` and `fresh_plan`, the replay's `bytes` and `requests`, and its `returning_bytes` and `returning_requests` if every visitor were returning |
| `next_id` | Only with `--last`. The id that the next new bundle would get |

In a replay, a visitor starts with an empty cache, and fetches each bundle at most once.

## Warnings of heavy screens
Only the plans' totals are compared, so one screen can get far heavier, above all if few visits open it.
Each screen whose `fetched_bytes` is **more than twice** what it would fetch under the old plan, from an
empty cache, gets a line on standard error, in the order given:

    regroup: screen signup fetches 5,001,000 bytes, where the old plan gives it 1,000

That goes for every screen, visited or not, public or not. Exactly twice gets no line, and prefetching
doesn't count. The manifest is printed as usual, and the exit code is still 0.

**When you add a screen, list the visits that you expect for it.** Until you do, its bytes count for
little or nothing in the choice of plan.

## From one release to the next
    regroup --last tmp/manifest.json demo/shop.json > tmp/next.json

With `--last`, returning visitors keep what they can of the last release. Only that manifest's
`bundles` and any `next_id` are read. A bundle is *unchanged* if the last release had one with the same
modules, `bytes` and `public`, and none of its modules is marked `edited`. It keeps its id, and every
other bundle gets one that has never been used.

**Mark every edited module. An edit that keeps a bundle's size can't be seen without the mark,** and
nor can two edits whose sizes cancel out. The bundle would keep its id, and returning visitors would
run the old code. Clear the marks after each release, or those bundles get new ids again.

Always pass the manifest that shipped last. A run without the option, or against an older manifest,
uses ids again. Print to another file, since the shell empties the one after `>` before it's read.

Two plans are weighed:
- The *fresh* plan is the one that would ship without the option.
- The *carried* plan starts from today's first grouping. Each group's home is the last bundle that held
  most of its bytes, and groups of the same home and kind are joined. Then it meets the limit, by step
  1 below, and makes no merges to save requests.

A plan's *release cost* is `returning_percent` times the cost of its replay without the unchanged
bundles, plus (100 - `returning_percent`) times its usual cost. The carried plan ships, as the
manifest's new plan, if its release cost is no higher than the fresh plan's and it wouldn't be rejected.

## Prefetching the next screens
    regroup --prefetch 30 demo/shop.json > tmp/manifest.json

With `--prefetch PERCENT`, a whole number from 1 to 100, each screen's entry ends with `prefetch`: the
ids of the bundles to download while idle, once the screen has loaded.

A screen's *visitors* are those whose visit opens it at all. Another screen is *likely next* if at least
PERCENT in 100 of them open it directly afterward. A visit counts its `count` once in each total, however
often it repeats the screen or the step. The list has the likely next screens' bundles that the screen
doesn't already have, each once and in the manifest's order, and may be empty. They're the bundles of
the plan that ships, also after a rejection or with `--last`, unchanged or not.

**A public screen never prefetches administrator-only code.** If an administrator's screen is likely
next, only its public bundles are listed.

**A low PERCENT wastes bytes that no figure shows.** Every visitor prefetches the list, also those who
leave or go elsewhere, and the request limit, the replay and the choice of plan all leave it out.

## How merges are chosen
The old merging takes the screens in the order of their names, compared byte by byte in UTF-8, so `Zoo`
comes before `about`, and `p10` before `p2`. The order in which you list them changes nothing but the
order of the manifest's `screens`. But **renaming a screen can change the plan,** and with it the ids,
even under `--last`.

The new merging has two steps:
1. While a screen is over the limit, make the merge that wastes the fewest of the visitors' bytes for
   each request that it takes from such screens.
2. Then make the merges whose saved requests are worth more than their waste, best first. The real
   visitors' waste has to fit, in all, in the bytes that step 1 saved over the old plan. In each merge,
   it also has to be no more than their own saved requests are worth.

In both steps, a screen that no visit opens is assumed to have one visitor, so that it isn't loaded
with just any code. That visitor counts everywhere but in step 2's two conditions on real visitors.
Merges are compared exactly, however large the totals.

This is greedy, so it may miss the best plan.

## How long it takes
**At the same sizes, a run can take seconds or minutes.** These times were measured on generated
applications with 10,000 modules, 300 screens and a limit of 25. They vary from run to run by a quarter
or so, and more between machines. [slow/timings.py](slow/timings.py) repeats them.

| Each module is on | Groups | Visits | Time |
|-|-|-|-|
| mostly a few neighboring screens | 6,173 | 10,000, of 1 to 7 neighboring screens, mostly with small counts | 2 s |
| mostly a few random screens | 6,499 | 10,000, of 1 to 8 random screens, with counts of 1 to 1,000 | 13 s |
| 1 to 300 random screens | 9,968 | the same | 80 to 100 s |
| 1 to 300 random screens | 9,968 | 1,000 of that kind | 15 s |

The time goes into pricing pairs of groups, by counting the visitors who fetch both. So these multiply:
- **Many groups.** The pairs grow with their square.
- **Modules that are on many screens.** Step 1 prices each pair that shares a screen that's over the
  limit, which is then nearly every pair. It prices them again as merges are made.
- **Many different visits, with large counts.** Each price goes through all of them. Visits that open
  the same screens count as one, and one takes longer for each 1 in its count in binary. With every count
  set to 1, the slowest shape above took 14 seconds.

The first shape took about 75 seconds with three times the modules, screens and visits. With many empty
modules and a generous limit, 10,000 modules took up to half a minute. `--last` added little after a
small release, and about doubled the time when the last bundles were no help. `--prefetch` added little.

## What's proved
Whenever the command exits with 0, other than for `--help`, its standard output is just one JSON
manifest, for the description that it read. These rules then hold, whatever merges are chosen and
whatever a last manifest says. [src/rules.stet](src/rules.stet) states the main ones.
- Every screen receives all the modules that it needs. To load, it fetches only bundles that hold one of
  them, each once, under either plan.
- Each module is listed once, in exactly one bundle, and the bundles list nothing else. No two bundles
  have the same id.
- Every figure is right: a bundle's `bytes`, a screen's `needed_bytes`, `fetched_bytes` and
  `replayed_bytes`, and the replay's `bytes` and `requests`. The two plans' figures are never mixed up,
  and a plan's `replayed_bytes` add up to its total.
- The new plan is rejected exactly when its replayed bytes or its cost are higher than the old plan's.
  So the visits never fetch more in total than under the old plan, and never cost more. **One screen
  may still fetch far more,** above all if few visits open it, or none. The totals start from an empty
  cache, and leave out prefetching.
- Modules that exactly the same screens need share a bundle, under either plan.
- A screen is warned of exactly when it fetches more than twice its bytes under the old plan, once and
  in the order given. The warning's text is only tested.

With `--last`, these are proved too. [src/release_rules.stet](src/release_rules.stet) states the main
ones.
- A bundle keeps an id of the last release exactly when it's unchanged: it has the same modules, `bytes`
  and `public` as the bundle with that id, and no module that's marked as edited.
- The other bundles are numbered in order from the last `next_id`, or else from after the highest id,
  or else from 0. The new `next_id` comes next, so it's above every id and never falls.
- Under `release`, each plan's four figures are right.
- The carried plan ships exactly when its release cost is no higher than the fresh plan's, and it
  neither fetches nor costs more than the old plan.
- A last manifest whose fields have the right types, with no negative number, is refused exactly when it
  repeats an id or a module, its `next_id` isn't above all its ids, or the new `next_id` would overflow.

For `--prefetch`, these are proved, and [src/prefetch_rules.stet](src/prefetch_rules.stet) states the
first three.
- A screen prefetches a bundle exactly when one of its likely next screens uses it, it doesn't have it
  already, and the bundle is public or the screen is an administrator's. That includes counting the
  visitors, to find which screens are likely next.
- Each list has only the manifest's ids, each once and in the order of its bundles.
- With the option every screen has a list, and without it none does.
- Adding the lists to a manifest changes nothing else in it.

About the description, these are proved:
- The plans are made for just what it says: each screen's modules and `admin` flag, and each visit's
  screens, their order and its count.
- If its fields have the right types and ranges (no empty name, negative size or `count` below 1, for
  example), it's refused exactly when:
  - two modules or two screens have the same name, or it uses a name that it doesn't define,
  - a public screen needs a module that's marked `admin_only`,
  - the limit is 1, and a screen needs both public and administrator-only code, or
  - its totals could overflow.

## What's checked on every run
It's proved that no manifest skips these checks. If one fails, the command exits with 4.
- A public bundle holds no module that's marked `admin_only` or that no public screen needs, and a
  public screen fetches only public bundles. So no such module reaches a public screen, by its
  `bundles` or its `prefetch`.
- No screen is over the request limit.
- The Rust module's first grouping puts two modules together exactly when the same screens need them.

## What's only tested
- That an accepted description always gets a manifest, with no overflow and no failed check. The
  proofs say nothing about a run that panics.
- Which merges are chosen, by the Rust module and by the new merging. Each is compared with a slow
  model, also with totals near the largest. The new merging's model checks that each merge is the best
  to the byte, in both steps and in the carried plan. The "old plan" of the proofs is whatever the Rust
  module makes of the real sizes and limit, with the screens in the order of their names, so a poor
  answer from it would make the new plan easier to accept.
- Which groups the carried plan joins, against a slow model, and that it makes no merge to save
  requests.
- That the order in which the screens are listed changes nothing else in the manifest.
- That the fresh plan is the one that would ship without `--last`.
- That planning a description against its own manifest, with nothing edited, changes no bundle and no
  id.
- That a printed manifest is read back rightly as the next run's last one. The proofs cover one run,
  and generated chains of releases check that an id never comes to name different code.
- That saving requests never raises the real visitors' cost, and never causes a rejection.
- That a run with `--prefetch` chooses the same plan and ids as a run without it.
- How long merging takes.
- That the steps to install it work.
- The JSON's field names and defaults, the options, the messages and which code a failure exits with.
- That the same description gives the same manifest, and the order of its bundles.
