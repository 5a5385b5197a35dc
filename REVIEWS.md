# Reviews

## 2027-01-07, of c018b47
**No bug found.**

### What I tried
- A separate model of README.md and NOTES.md, against the built program, on 2,400 drawn chains of four
  releases. They had up to about 20 modules and 7 screens, with ties, empty modules, unvisited screens,
  edits, screens that change kind, `--last` and `--prefetch`. All 9,600 manifests matched, and planning
  against each one again changed no bundle and no id.
- Odd JSON in both files: nulls, repeated keys, a byte-order mark, UTF-16, control characters in names,
  deep nesting, numbers at the 63-bit edge, a file cut short, the same content twice, and a description
  as the last manifest. Also odd option values.
- A full or closed output, a closed input, links to the input and to the program, a missing
  main.foreign, and the program piped into its own `--last`.
- 46 large generated applications, with up to 30,000 modules, 3,000 screens or a million visits.

### For the owner to decide
I saw each of these. All follow the written rules, but could hurt a user.

1. **An id can come to name different code, with no warning,** so returning visitors would run old code.
   README.md warns of all three ways. Should the program guard against them?
   - An edit that keeps its bundle's size, and isn't marked, keeps the id.
   - Planning against an older manifest, as after a rollback, uses ids again. With one module growing
     from 100 to 101 to 102 bytes, releases 2 and 3 both got id 1 when planned against release 1.
   - A run without `--last` starts again at 0. That's tempting after `--last m.json shop.json > m.json`,
     which exits with 1 and leaves m.json empty.
2. **One screen can get far heavier than under the old plan,** since only totals are compared. Take a
   limit of 2, and the modules core (1,000 bytes), ui (2,000) and editor (5,000,000). Home needs all
   three and has 1,000 visitors, help needs ui and has 10,000, and a new screen, signup, needs core and
   has none yet. The new plan is accepted for saving 0.2%, and signup fetches 5,001,000 bytes, where the
   old plan gave it 3,000. Its `replayed_bytes` are 0 under both plans. Should there be a cap or a warning?
3. **A large run can take minutes, at sizes for which README.md gives seconds.** The time does grow as it
   says, but its figures are for one shape of application. These have a limit of 25, and visits of 1 to 8
   screens with counts of 1 to 1,000. Is that fast enough?

   | Modules | Groups | Screens | Visits | Time | README.md |
   |-|-|-|-|-|-|
   | 10,000, most on few screens | 6,269 | 300 | 10,000 | 15 s | about 3 s |
   | 10,000, each on 1 to 300 screens | 9,965 | 300 | 10,000 | 89 s | about 3 s |
   | 10,000, most on few screens | 6,269 | 300 | 100,000 | 112 s | |
   | 30,000, most on few screens | 19,008 | 900 | 30,000 | 309 s, beside other runs | about a minute |
4. **Prefetching can outweigh everything else, and no figure shows it.** Home needs 1,000 bytes, and 100
   of its 10,000 visitors go on to a screen that needs 5 MB more. With `--prefetch 1`, they'd fetch 50 GB
   in all, while `replay` says 510 MB. Should the manifest give the prefetched bytes?
5. **An unvisited screen can get the new plan rejected.** Take a limit of 2, and a, b, c and d of
   100,000, 50,000, 10,000 and 5,000 bytes. One visitor opens a screen with c and d, another opens one
   with a, b and c, and nobody opens one with b, c and d. The old plan ships, at 225,000 bytes. Without the
   assumed visitor, my model's new plan fetches 180,000. This matters most when the counts are small.
6. **A sign-in page prefetches none of the administrator-only code that follows it,** with no message.
   That's the open question in NOTES.md, and I'd keep it so.
