# Notes

## Open questions
None.

## Rules that must always hold
They hold for the plan that ships, whatever a last manifest says. Rules 4, 5, 7, 8 and 14 are about
what a screen fetches in order to load, and leave out what it prefetches afterward. A plan's *cost* is
its replayed bytes, plus `request_cost` for each replayed request. Comments cite these rules by number.

1. Every screen receives all the modules that it needs.
2. Each module lives in exactly one bundle.
3. Administrator-only code never enters a public bundle, and no public screen downloads it, not even
   by prefetching.
4. The typical visits never fetch more bytes than under the old plan, and never cost more.
5. No screen needs more requests than the limit.
6. The first grouping puts modules together exactly when the same screens need them, and they stay
   together.
7. A screen fetches only bundles that hold a module that it needs, each once.
8. Saving requests never raises the real visitors' cost, and is never the reason for a rejection.
9. From release to release, an id never comes to name different code. It's kept exactly while its
   bundle is unchanged, and is never used again. This relies on each release being planned against the
   one before, with its edits marked.
10. Planning the same description against its own manifest, with nothing edited, changes no bundle and
    no id.
11. A screen prefetches only bundles that one of its likely next screens uses, and none that it already
    has. `--prefetch` changes nothing else in the manifest.
12. The same input always gives the same manifest. Listing the screens in another order changes only the
    order of its `screens`.
13. Each merge is the best one that its step allows, to the byte.
14. A screen is warned of exactly when it fetches more than twice its bytes under the old plan.

## Other rules
These are the ones that neither SPEC.md nor README.md gives.

### Input
- Whatever no public screen needs is administrator-only, marked or not.
- A module that a screen lists twice counts once.
- An empty name, a negative size or cost, and a `count` below 1 are refused. So is a `returning_percent`
  outside 0 to 100, even without `--last`.
- A description's totals could overflow if they'd pass 2^63 - 1 with every visitor, assumed ones too,
  fetching every module by its own request.
- Only the last manifest's `bundles` and any `next_id` are read. Another field may hold anything, also
  inside a bundle. A negative number or a `next_id` of null is refused. So is a repeated module, even
  within one bundle, or if it's gone today.
- Only the last of a repeated option counts, even if an earlier one is wrong. `+5` and `050` are whole
  numbers for `--prefetch`.

### Merging
- The old merging takes the screens by their names' bytes in UTF-8, so `Zoo` comes before `about`, and
  `p10` before `p2`. It merges each one's two smallest bundles of the same kind, public or not, until
  that screen meets the limit.
- The new merging is greedy, so it may miss the best plan. A screen that no visit opens is *assumed* to
  have one visitor, so that it isn't loaded with just any code. The replay doesn't count that visitor,
  who can therefore get the new plan rejected.
- Step 1 meets the limit. While a screen is over it, the step makes the merge that wastes the fewest of
  all the visitors' bytes for each request that it takes from such screens.
- Step 2 saves requests. It makes the merges that qualify, starting with the one that lowers all the
  visitors' cost most. A merge qualifies exactly when all of these hold:
  - Its saved requests are worth more than its waste, counting the assumed visitors.
  - The real visitors' waste, with theirs from this step's earlier merges, fits in the bytes that step 1
    saved over the old plan. If it lost bytes, not even a waste of 0 fits.
  - The real visitors' waste is no more than their own saved requests are worth.
- In both steps, a tie goes to the pair whose later bundle comes first, and then to the one whose
  earlier bundle does. The step's own bundles come after the others, in the order that it made them.

### Releases
- A group's *home* is, of the last bundles that held any of its modules, the one that held most of its
  bytes at today's sizes, with ties to the lowest id. A group of only new modules has none, and nor has
  the group that no screen needs.
- The carried plan joins the groups of the same home and kind, and then takes step 1 but not step 2. If
  it ships, it's the manifest's new plan.
- A plan's release cost is `returning_percent` times the cost of its replay without the unchanged
  bundles, plus (100 - `returning_percent`) times its usual cost.
- A bundle can be unchanged with its modules in another order.
- Ids overflow if the `next_id` to print would pass 2^63 - 1. Only the plan that ships uses up ids.

### Prefetching
- A screen's visitors are those whose visit opens it at all, wherever they go next. The share who open
  another screen next is compared with the percent exactly. A visit counts its `count` once in each
  total, however often it repeats the screen or the step.
- A screen that no visit opens has no likely next screen. Its list is there but empty.
- An unchanged bundle is listed like any other.

### Output
- Bundles are in the order of their first modules. Without `--last` they're numbered from 0.
- Modules that no screen needs share one bundle, which isn't public and which no screen fetches.
- After a rejection the command succeeds. A line on standard error gives the extra bytes if there are
  any, and otherwise the bytes saved, even 0, and the extra requests.
- A warning reads `regroup: screen signup fetches 5,001,000 bytes, where the old plan gives it 1,000`.
  As in other messages, a name that isn't one plain word is quoted and escaped.
- Nothing is said when a public screen's `prefetch` leaves out a bundle that isn't public.
- The message for a wrong percent names `--prefetch`.
- If both the description and the last manifest are at fault, the description is reported.
