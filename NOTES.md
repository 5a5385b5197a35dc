# Notes

## Open questions
SPEC.md is a short brief, so these were decided without the owner.

- **What does the request limit count?** Here it's the most bundles that one screen may need, on an
  empty cache. It could also have meant the number of bundles in the whole application.
- **What is administrator-only code?** Here it's any module that no public screen needs, whether or
  not it's marked. An input in which a public screen needs a marked module is refused.
- **What happens when the new plan is rejected?** Here the manifest holds the old plan and says so,
  and the command succeeds, so that a build can still ship. It could have failed instead.
- **Did the old module keep administrator-only code apart?** Here it does, since its plan is the one
  that ships after a rejection.
- **May a screen that nobody visits outweigh real visitors?** Here it may, through the one visitor
  that it's assumed to have. If a million visitors all need two bundles and there are no bytes to
  spare, an unvisited error page that needs just one of them stops their merge. That spares it 200
  bytes, say, and costs a million requests. With small counts, that visitor can also get the new plan
  rejected. Counting only real visitors would avoid both, but could load such a screen with any code.
- **Should a new plan ship if it saves no bytes and takes more requests?** Here it does, since SPEC.md
  rejects only for more bytes. That happened for 14 of 10,000 small random applications, in one case
  with 60 requests in place of 40. The old plan could ship whenever it's cheaper by `request_cost`.
- **Is the old plan whatever the Rust module answers?** Here it is, if it keeps the rules below. A
  change there that merged too much would fail the tests, but a run wouldn't notice, and would accept
  a new plan more easily. To check it on every run, Stet would have to repeat the old merging.

## Rules that must always hold
1. Every screen receives all the modules that it needs.
2. Each module lives in exactly one bundle.
3. Administrator-only code never enters a public bundle, and no public screen downloads it.
4. The plan that ships never makes the typical visits fetch more bytes than the old plan does.
5. No screen needs more requests than the limit.
6. The first grouping puts modules together exactly when the same screens need them, and they stay
   together.
7. A screen fetches only bundles that hold a module that it needs, each once.

## Other rules
- A rejection is also reported on standard error. On a tie in bytes, the new plan ships.
- A wrong first grouping from the Rust module ends the run with exit code 4, and no manifest.
- Only the modules' bytes decide a rejection. `request_cost` isn't counted, and the new plan may take
  more requests than the old one.
- If the old plan wastes nothing in the replay, nor does the plan that ships, whatever a request costs.
- The replay doesn't count the visitor that merging assumes for a screen that no visit opens.
- Modules that no screen needs share one bundle, which isn't public and which no screen fetches.
- An administrator's screen fetches public bundles too. If it needs both kinds of code, a limit of 1
  is refused.
- The old merging takes the screens in the order given, and merges each one's two smallest bundles of
  the same kind until that screen meets the limit.
- Two modules, or two screens, can't have the same name. A module that a screen lists twice counts
  once.
- A description is refused if its totals could pass 2^63 - 1, as they would if every visitor fetched
  every module by its own request.
- The same description always gives the same manifest. Bundles are numbered by their first modules, so
  an id can change when the description does.
