# Reviews

## 2027-01-07, of c018b47
**No bug found.**

### What I tried
- A separate model of README.md and NOTES.md, against the built program, on 2,400 drawn chains of four
  releases. They had up to about 20 modules and 7 screens, with ties, empty modules, unvisited screens,
  edits, screens that change kind, `--last` and `--prefetch`. All 9,600 manifests matched, and planning
  against each one again changed no bundle and no id.
- Odd JSON in both files: nulls, repeated keys, a byte-order mark, UTF-16, control characters in names,
  deep nesting, numbers at the 63-bit edge, a file cut short, the same content twice, and a description
  as the last manifest. Also odd option values.
- A full or closed output, a closed input, links to the input and to the program, a missing
  main.foreign, and the program piped into its own `--last`.
- 46 large generated applications, with up to 30,000 modules, 3,000 screens or a million visits.

### For the owner to decide
I saw each of these. All follow the written rules, but could hurt a user.

1. **An id can come to name different code, with no warning,** so returning visitors would run old code.
   README.md warns of all three ways. Should the program guard against them?
   - An edit that keeps its bundle's size, and isn't marked, keeps the id.
   - Planning against an older manifest, as after a rollback, uses ids again. With one module growing
     from 100 to 101 to 102 bytes, releases 2 and 3 both got id 1 when planned against release 1.
   - A run without `--last` starts again at 0. That's tempting after `--last m.json shop.json > m.json`,
     which exits with 1 and leaves m.json empty.
2. **One screen can get far heavier than under the old plan,** since only totals are compared. Take a
   limit of 2, and the modules core (1,000 bytes), ui (2,000) and editor (5,000,000). Home needs all
   three and has 1,000 visitors, help needs ui and has 10,000, and a new screen, signup, needs core and
   has none yet. The new plan is accepted for saving 0.2%, and signup fetches 5,001,000 bytes, where the
   old plan gave it 3,000. Its `replayed_bytes` are 0 under both plans. Should there be a cap or a warning?
3. **A large run can take minutes, at sizes for which README.md gives seconds.** The time does grow as it
   says, but its figures are for one shape of application. These have a limit of 25, and visits of 1 to 8
   screens with counts of 1 to 1,000. Is that fast enough?

   | Modules | Groups | Screens | Visits | Time | README.md |
   |-|-|-|-|-|-|
   | 10,000, most on few screens | 6,269 | 300 | 10,000 | 15 s | about 3 s |
   | 10,000, each on 1 to 300 screens | 9,965 | 300 | 10,000 | 89 s | about 3 s |
   | 10,000, most on few screens | 6,269 | 300 | 100,000 | 112 s | |
   | 30,000, most on few screens | 19,008 | 900 | 30,000 | 309 s, beside other runs | about a minute |
4. **Prefetching can outweigh everything else, and no figure shows it.** Home needs 1,000 bytes, and 100
   of its 10,000 visitors go on to a screen that needs 5 MB more. With `--prefetch 1`, they'd fetch 50 GB
   in all, while `replay` says 510 MB. Should the manifest give the prefetched bytes?
5. **An unvisited screen can get the new plan rejected.** Take a limit of 2, and a, b, c and d of
   100,000, 50,000, 10,000 and 5,000 bytes. One visitor opens a screen with c and d, another opens one
   with a, b and c, and nobody opens one with b, c and d. The old plan ships, at 225,000 bytes. Without the
   assumed visitor, my model's new plan fetches 180,000. This matters most when the counts are small.
6. **A sign-in page prefetches none of the administrator-only code that follows it,** with no message.
   That's the open question in NOTES.md, and I'd keep it so.

## 2027-01-07, second review, of 7076fc2
**One very small bug,** which needs totals of petabytes. I found none at a real site's sizes.

### What I tried
I looked where the first review didn't.
- The Rust module's process: killed before and after its calls, signals to the program, an empty
  environment, a deleted working folder, low limits on files and stack, a renamed program, and 64 runs at
  once. No run printed a wrong manifest or left a process behind.
- Nonblocking pipes and sockets, a terminal, a full or closed standard error, an input replaced during a
  run, odd file names, repeated options, and odd spellings of numbers, keys and names in the JSON.
- 400 sites of up to 400 modules and 140 screens, each said in other ways: visits split into single
  visitors and shuffled, needs listed twice, sizes scaled to near the limit, and modules or screens
  reordered. Only the screens' order changed the bundles (item 7).
- 10 chains of 200 releases, with `--prefetch`. No id named different code or came back, and a carried
  plan never fetched over about 13% more than the fresh one.
- The time for 2,889 drawn shapes of 2,500 modules. Four of the slowest grew with the square up to 20,000,
  as README.md says. Also 20,000 screens, 300,000 modules, and a visit of a million steps.

### Bug
**With a waste above 2^53 bytes (9 petabytes), step 1 may not make the merge that wastes least.**

    {"request_limit": 2,
     "modules": [{"name": "a", "bytes": 10000000000000001}, {"name": "b", "bytes": 10000000000000000},
                 {"name": "c", "bytes": 0}],
     "screens": [{"name": "s", "admin": false, "modules": ["a", "b", "c"]},
                 {"name": "t", "admin": false, "modules": ["c"]},
                 {"name": "u", "admin": false, "modules": ["a"]},
                 {"name": "v", "admin": false, "modules": ["b"]}],
     "visits": [{"screens": ["s"]}, {"screens": ["t"]}, {"screens": ["u"]}, {"screens": ["v"]}]}

- **The right answer** is `new_accepted`, with 50,000,000,000,000,002 bytes under both plans. README.md's
  step 1 makes "the merge that wastes the fewest" bytes, and joining b and c wastes one byte less than
  joining a and c. With one zero fewer in each size, the program does accept the new plan.
- **The program** printed `new_rejected`, with 50,000,000,000,000,003 bytes for the new plan, and said
  "kept the old plan, since the new one fetches 1 byte more". The plan that shipped kept every rule.
- README.md says that merging is compared with a slow model "with totals near the largest", but that model
  rounds its prices too, so it can't see this.

### For the owner to decide
I saw each of these. All follow the written rules. They're numbered on from the first review's.

7. **Just listing the screens in another order can make returning visitors fetch everything again.** The
   old plan depends on that order, and the carried plan has to match it. Take a limit of 2, with a, b and
   d of 30,000 bytes and c of 20,000. Screen x needs a, b and c (1,000 visitors), y needs b, c and d (100),
   and z needs c (1,000). Plan it, swap x and y, and plan with `--last`. No id is kept, so returning
   visitors fetch 138,000,000 bytes where they'd have fetched none, to save 2% on an empty cache.
   Reversing the screens lost the carried plan on 13 of 160 sites with a limit of 2 or 25. Should
   README.md say to keep the order fixed?
8. **A few wasted bytes can cost returning visitors gigabytes.** Take a limit of 25, and lib (5,000,000
   bytes), icon (10) and page (2,000). Home needs lib and icon and has 1,000 visitors, and help needs all
   three and has one. In the next release, help drops icon. The carried plan wastes 10 bytes in all, so
   the fresh one ships. Its `returning_bytes` are 5,005,010,000 against the carried plan's 0, and it takes
   twice the requests. SPEC.md's rule against more bytes demands this. Should it bend with `--last`?
9. **With `--last`, a new screen can be loaded with any code, however generous the limit.** Joining by
   home assumes no visitor for an unvisited screen, and a new screen has no visits yet. Take a limit of
   25, and home with core (1,000 bytes), editor (5,000,000) and 1,000 visitors. The next release adds
   signup, which needs only core. It fetches 5,001,000 bytes with `--last`, and 1,000 without. Unlike in
   item 2, no limit forces a merge. Should the carried plan count the assumed visitor?
10. **Renaming the program stops it,** as when it's installed as `regroup`, even with main.foreign beside
    it as README.md says. It exits with 2, and asks for regroup.foreign. A run also panics, with the
    unlisted exit code 101, under `ulimit -f 512`, and then wrongly blames "too many open files". Both
    come from Stet's runtime. Should README.md say that the folder takes the program's name?
