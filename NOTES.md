# Notes

## Open questions
None.

## Rules that must always hold
They hold for the plan that ships, whatever a last manifest says. Rules 4, 5, 7, 8 and 14 are about
what a screen fetches in order to load, and leave out what it prefetches afterward. A plan's *cost* is
its replayed bytes, plus `request_cost` for each replayed request. Comments cite these rules by number.

1. Every screen receives all the modules that it needs.
2. Each module lives in exactly one bundle.
3. Administrator-only code never enters a public bundle, and no public screen downloads it, not even
   by prefetching.
4. The typical visits never fetch more bytes than under the old plan, and never cost more.
5. No screen needs more requests than the limit.
6. The first grouping puts modules together exactly when the same screens need them, and they stay
   together.
7. A screen fetches only bundles that hold a module that it needs, each once.
8. Saving requests never raises the real visitors' cost, and is never the reason for a rejection.
9. From release to release, an id never comes to name different code. It's kept exactly while its
   bundle is unchanged, and is never used again. This relies on each release being planned against the
   one before, with its edits marked.
10. Planning the same description against its own manifest, with nothing edited, changes no bundle and
    no id.
11. A screen prefetches only bundles that one of its likely next screens uses, and none that it already
    has. `--prefetch` changes nothing else in the manifest.
12. The same input always gives the same manifest. Listing the screens in another order changes only the
    order of its `screens`.
13. Each merge is the best one that its step allows, to the byte.
14. A screen is warned of exactly when it fetches more than twice its bytes under the old plan.

## Other rules
These are the ones that neither SPEC.md nor README.md gives.

### Input
- Whatever no public screen needs is administrator-only, marked or not.
- A module that a screen lists twice counts once.
- A description's totals could overflow if they'd pass 2^63 - 1 with every visitor, assumed ones too,
  fetching every module by its own request. A `returning_percent` outside 0 to 100 is refused even
  without `--last`.
- In the last manifest, a field that isn't read may hold anything, also inside a bundle. A `next_id` of
  null is refused. So is a repeated module, even within one bundle, or if it's gone today.
- Only the last of a repeated option counts, even if an earlier one is wrong. `+5` and `050` are whole
  numbers for `--prefetch`.

### Merging
- The old merging merges each screen's two smallest bundles of the same kind, public or not, until that
  screen meets the limit.
- When saving requests, if meeting the limit lost bytes to the old plan, not even a waste of 0 fits.
- In both steps, a tie goes to the pair whose later bundle comes first, and then to the one whose
  earlier bundle does. The step's own bundles come after the others, in the order that it made them.
- The replay doesn't count assumed visitors. They count in full in meeting the limit, so they can get
  the new plan rejected.
- A group's home goes by its modules' sizes today, with ties to the lowest id. A group of only new
  modules has none, and nor has the group that no screen needs.

### The manifest
- Bundles are in the order of their first modules. Without `--last` they're numbered from 0.
- Modules that no screen needs share one bundle, which isn't public and which no screen fetches.
- A bundle can be unchanged with its modules in another order.
- Ids overflow if the `next_id` to print would pass 2^63 - 1. Only the plan that ships uses up ids.
- A share of visitors is compared with `--prefetch`'s percent exactly. Visitors who go on to an
  administrator's screen count like any others, and a screen that no visit opens has no likely next
  screen.

### Messages
- After a rejection the command succeeds. A line on standard error gives the extra bytes if there are
  any, and otherwise the bytes saved, even 0, and the extra requests.
- A warning names its screen as other messages do, so a name that isn't one plain word is quoted and
  escaped. A screen that fetches nothing under the old plan is warned of for even 1 byte.
- Nothing is said when a public screen's `prefetch` leaves out a bundle that isn't public.
- The message for a wrong percent names `--prefetch`.
- If both the description and the last manifest are at fault, the description is reported.
