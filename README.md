# regroup

Regroups a web application's modules into shared downloads, by weighing wasted bytes against extra
requests.

The old Rust module groups the modules by the screens that use them, and then merges the smallest
groups until the request limit is met. `regroup` keeps that grouping, and chooses its own merges from
the modules' sizes and the typical visits. It replays the visits against both plans, and prints a
manifest of the new plan, or of the old one if the new one fetches more bytes or costs more. A plan's
cost is its replayed bytes, plus `request_cost` for each replayed request.

## Running it
Building needs cargo 1.85 or later. Keep the folder main.foreign beside the program.

    stet build
    tmp/main demo/shop.json > tmp/manifest.json

With no file, or `-`, it reads standard input. In the demo, the visits fetch 138,610,000 bytes in
1,505 requests, where the old plan took 159,115,000 in 2,500.

It exits with 0 if it printed a manifest, 1 for a mistake in the description, 2 for a wrong option or
a file that can't be read, 3 if output was lost, and 4 if a bug in a bundler was caught.

## The description
[demo/shop.json](demo/shop.json) is an example. An unknown field is refused.

| Field | Meaning |
|-|-|
| `request_limit` | The most bundles that one screen may need, at least 1 |
| `request_cost` | How many wasted bytes are as bad as one more request. The default is 1000 |
| `modules` | Each has a `name`, its `bytes`, and `"admin_only": true` if no public screen may need it |
| `screens` | Each has a `name`, `admin` (true or false), and all the `modules` that it needs, directly or not |
| `visits` | Each has the `screens` that a visitor opens, in order, and a `count` of such visitors (default 1) |

## The manifest
| Field | Meaning |
|-|-|
| `plan` | `new_accepted`, or `new_rejected` if the bundles are the old plan's |
| `replay` | The `bytes` and `requests` of all the visits, for `old_plan` and `new_plan` |
| `bundles` | Each has an `id`, its `modules`, its `bytes`, and whether it's `public`. Serve the others only to administrators |
| `screens` | Each has its `name`, its `bundles`, the `needed_bytes` of its own modules, the `fetched_bytes` of its bundles, and the `replayed_bytes` that all the visitors fetched on opening it, under each plan |

In a replay, a visitor starts with an empty cache, and fetches each bundle at most once.

## How merges are chosen
1. While a screen is over the limit, make the merge that wastes the fewest of the visitors' bytes for
   each request that it takes from such screens.
2. Then make the merges whose saved requests are worth more than their waste, best first. The real
   visitors' waste has to fit, in all, in the bytes that step 1 saved over the old plan. In each merge,
   it also has to be no more than their own saved requests are worth.

In both steps, a screen that no visit opens is assumed to have one visitor, so that it isn't loaded
with just any code. That visitor counts everywhere but in step 2's two conditions on real visitors.

This is greedy, so it may miss the best plan. Its time grows with about the square of the number of
groups, and also with the screens and the different visits. On generated applications, 10,000 modules
with 300 screens and 10,000 visits took about 3 seconds, and three times as many of each took about a
minute. With many empty modules and a generous limit, 10,000 took up to half a minute.

## What's proved
Whenever the command exits with 0, other than for `--help`, its standard output is just one manifest,
as JSON that reads back the same, for the description that it read.
[src/rules.stet](src/rules.stet) states the rules by the names in those two. These hold whatever
merges the Rust module or the new merging proposes:
- Every screen receives all the modules that it needs. It fetches only bundles that hold one of them,
  each once, under either plan.
- Each module's name is listed once, in exactly one bundle, and no other name is listed.
- Every figure is right: a bundle's `bytes`, a screen's `needed_bytes`, `fetched_bytes` and
  `replayed_bytes`, and the replay's `bytes` and `requests`. The replay's figures each stand under
  their own plan, and a plan's `replayed_bytes` add up to its total.
- The new plan is rejected exactly when its total bytes or its cost are higher, so the plan in the
  manifest never fetches more than the old one, and never costs more.
- Neither plan splits a group of the first grouping.

It's also proved that resolving names drops, adds and changes nothing: not a screen's modules or its
`admin` flag, and not a visit's screens, their order or its count. A description that has the right
fields is refused exactly when it has a repeated or unknown name, a public screen that needs a marked
module, a limit of 1 with a screen that needs both kinds of code, or totals that could overflow.

## What's checked on every run
It's proved that no manifest skips these checks. If one fails, the command exits with 4.
- A public bundle holds no module that's marked `admin_only` or that no public screen needs, and a
  public screen fetches only public bundles.
- No screen is over the request limit.
- The Rust module's first grouping puts two modules together exactly when the same screens need them.

## What's only tested
- That an accepted description always gets a manifest, with no overflow and no failed check. The
  proofs say nothing about a run that panics.
- Which merges are chosen, by the Rust module and by the new merging. Each is compared with a slow
  model, also with totals near the largest. The "old plan" of the proofs is whatever the Rust module
  makes of the real sizes and limit, so a poor answer from it would make the new plan easier to
  accept.
- That saving requests never raises the real visitors' cost, and never causes a rejection.
- How long merging takes.
- The JSON's field names and defaults, the options, the messages and which code a failure exits with.
- That the same description gives the same manifest, and the order of its bundles.
