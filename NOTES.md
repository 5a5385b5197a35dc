# Notes

## Open questions
None.

## Rules that must always hold
A plan's *cost* is its replayed bytes, plus `request_cost` for each replayed request. Rules 4, 5,
7, 8 and 16 are about what a screen fetches in order to load, and leave out what it prefetches
afterward.

1. Every screen receives all the modules that it needs.
2. Each module lives in exactly one bundle.
3. Administrator-only code never enters a public bundle, and no public screen downloads it, not even
   by prefetching.
4. The plan that ships never makes the typical visits fetch more bytes than the old plan does, and
   never costs more.
5. No screen needs more requests than the limit.
6. The first grouping puts modules together exactly when the same screens need them, and they stay
   together.
7. A screen fetches only bundles that hold a module that it needs, each once.
8. Saving requests never raises the real visitors' cost, and is never the reason for a rejection.
9. From release to release, an id never comes to name different code. It's kept exactly while its
   bundle is unchanged, and is never used again. This relies on each release being planned against the
   one before, with its edits marked.
10. Planning the same description against its own manifest, with nothing edited, changes no bundle and
    no id.
11. Whatever the last manifest says, the plan that ships keeps rules 1 to 8.
12. A screen prefetches only bundles that one of its likely next screens uses, and none that it already
    has.
13. `--prefetch` changes nothing else in the manifest.
14. The order in which the screens are listed changes nothing in a manifest but the order of its
    `screens`.
15. Each merge is the best one that its step allows, to the byte.
16. A screen is warned of exactly when it fetches more than twice its bytes under the old plan.

## Other rules
- The request limit is the most bundles that one screen may need, on an empty cache.
- Whatever no public screen needs is administrator-only, marked or not. An input in which a public
  screen needs a marked module is refused.
- The new plan is rejected exactly when it fetches more bytes than the old plan, or its cost is higher.
  Equal bytes or an equal cost are no reason to reject it, and a lower cost never excuses more bytes.
- A rejection prints the old plan, and the command succeeds. A line on standard error gives the extra
  bytes if there are any, and otherwise the bytes saved, even 0, and the extra requests.
- A warning names its screen as other messages do, so a name that isn't one plain word is quoted and
  escaped. A screen that fetches nothing under the old plan is warned of for even 1 byte.
- Only the last of a repeated option counts, even if an earlier one is wrong.
- The old module keeps administrator-only code apart.
- The old plan is whatever the Rust module answers, if it keeps the rules above. Its merging isn't
  repeated on a run to check it.
- A wrong first grouping from the Rust module ends the run with exit code 4, and no manifest.
- When saving requests, a merge qualifies exactly when all of these hold:
  - Its saved requests are worth more than its waste, counting the one visitor that's assumed for each
    screen that no visit opens.
  - The real visitors' waste, with theirs from that step's earlier merges, fits in the bytes that
    meeting the limit saved over the old plan. If it lost bytes, not even a waste of 0 fits.
  - The real visitors' waste is no more than their own saved requests are worth.
- In both steps, a tie goes to the pair whose later bundle comes first, and then to the one whose
  earlier bundle does. The step's own bundles come after the others, in the order that it made them.
- Assumed visitors count in full in meeting the limit, and in the order of the merges that save
  requests. So through the former they can still get the new plan rejected.
- If the old plan wastes nothing in the replay, nor does the plan that ships, whatever a request costs.
- The replay doesn't count the visitor that merging assumes for a screen that no visit opens.
- Modules that no screen needs share one bundle, which isn't public and which no screen fetches.
- An administrator's screen fetches public bundles too. If it needs both kinds of code, a limit of 1
  is refused.
- The old merging merges each screen's two smallest bundles of the same kind, until that screen meets
  the limit.
- Two modules, or two screens, can't have the same name. A module that a screen lists twice counts
  once.
- A description is refused if its totals could pass 2^63 - 1, as they would if every visitor fetched
  every module by its own request.
- The same description, with the same last manifest if any, always gives the same manifest. Bundles are
  in the order of their first modules. Without `--last` they're numbered from 0, so an id can change
  when the description does.

With `--last`:
- A bundle is *unchanged* if the last release had one with the same modules, in any order, the same
  `bytes` and the same `public`, and none of its modules is marked `edited`.
- A group's *home* is, of the last bundles that held any of its modules, the one that held most of its
  bytes at today's sizes, with ties to the lowest id. A group of only new modules has none, and nor has
  the group that no screen needs.
- The *carried* plan joins the groups of the same kind that have the same home, and then meets the
  limit. It makes no merges to save requests. The *fresh* plan is what would ship without the option.
- A plan's *release cost* is `returning_percent` times the cost of its replay without the unchanged
  bundles, plus (100 - `returning_percent`) times its usual cost.
- The carried plan ships, as the manifest's new plan, exactly when its release cost is no higher than
  the fresh plan's and it wouldn't be rejected as a new plan.
- The bundles that aren't unchanged are numbered in order from the last `next_id`, or else from after
  the highest id, or else from 0.
- Ids overflow if the `next_id` to print would pass 2^63 - 1. Only the plan that ships uses up ids.
- In the last manifest, a field that isn't read may hold anything, also inside a bundle. A `next_id` of
  null is refused. So is a repeated module, even within one bundle, or if it's gone today.
- If both the description and the last manifest are at fault, the description is reported.
- A `returning_percent` outside 0 to 100 is refused, even without the option.

With `--prefetch PERCENT`:
- PERCENT is a whole number from 1 to 100, and `+5` and `050` are whole numbers. Any other value exits
  with 2, and the message names the option.
- A screen's *visitors* are those whose visit opens it at all. Another screen is *likely next* if at
  least PERCENT in 100 of them open it directly afterward, compared exactly. A visit counts its `count`
  once in each total, however often it repeats the screen or the step. A screen that no visit opens has
  no likely next screen.
- Each screen's entry ends with `prefetch`, even if that's empty. It has the ids of the likely next
  screens' bundles in the plan that ships, other than the screen's own, each once and in the order of the
  manifest's bundles. An unchanged bundle is listed like any other.
- A public screen's list leaves out the bundles that aren't public, with no message. Visitors who go on
  to an administrator's screen still count in both totals.
