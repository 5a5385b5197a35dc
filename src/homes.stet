// Puts the groups of the first grouping back where the last release had them. Like merging, it only
// proposes labels, which Plan.merged turns into a plan that keeps the rules.
//
// A group's *home* is the bundle of the last release that held most of it.
import bitset { BitSet }
import ./app { App }
import ./last { LastRelease }
import ./plan { Bundle, Plan }

// Gives two groups the same label if they have the same home, and today are of the same kind.
pub fn join_by_home(groups: Plan, last: LastRelease) -> List<Size> {
  needed = BitSet.of(groups.downloads.flat_map(fetched => fetched))
  var first_with = Map<(Int, Bool), Size>(), labels = List<Size>()
  for number, group in groups.bundles {
    if needed.has(number) and home_of(group, groups.app, last) is some(home) {
      labels.push(first_with.get_or_insert((home, group.is_public), number))
    } else {
      labels.push(number)
    }
  }

  labels
}

// Returns the id of the last bundle that held most of the group's bytes, at today's sizes.
fn home_of(group: Bundle, app: App, last: LastRelease) -> Int? {
  var held_bytes = Map<Int, Int>()
  for member in group.modules {
    holder = last.holder_of(app.modules[member].name) else continue
    held_bytes.get_or_insert(last.bundles[holder].id, 0) += app.modules[member].bytes
  }

  held_bytes.entry_list().min_by(held => (-held.value, held.key))?.key
}
