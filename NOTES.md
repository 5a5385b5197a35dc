# Notes

## Open questions
SPEC.md is a short brief, so these were decided without the owner.

- **What does the request limit count?** Here it's the most bundles that one screen may need, on an
  empty cache. It could also have meant the number of bundles in the whole application.
- **What is administrator-only code?** Here it's any module that no public screen needs, whether or
  not it's marked. An input in which a public screen needs a marked module is refused.
- **What happens when the new plan is rejected?** Here the manifest holds the old plan and says so,
  and the command succeeds, so that a build can still ship. It could have failed instead.
- **Did the old module keep administrator-only code apart?** Here it does, since its plan is the one
  that ships after a rejection.

## Rules that must always hold
1. Every screen receives all the modules that it needs.
2. Each module lives in exactly one bundle.
3. Administrator-only code never enters a public bundle, and no public screen downloads it.
4. The plan that ships never makes the typical visits fetch more bytes than the old plan does.
5. No screen needs more requests than the limit.
6. Modules that the first grouping puts together stay together.
