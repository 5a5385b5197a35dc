// These tests call the real Rust code, in its sandbox.

type Few = Size where it < 6

fn public(bytes: Int) -> Group { Group { bytes, is_public: true } }
fn private(bytes: Int) -> Group { Group { bytes, is_public: false } }

test "modules share a group exactly when the same screens need them" (screens: List<List<Few>>) {
  needs = screens.map(modules => modules.map(number => Size(number)))
  labels = OldBundler.group(6, needs)
  expect labels.size == 6
  for a in 0..6 {
    for b in 0..6 {
      expect (labels[a] == labels[b]) == needs.all(modules => modules.has(a) == modules.has(b))
    }
  }
}

test "the smallest groups are merged until the limit is met" {
  groups = [public(50), public(10), public(40), public(20)]
  expect OldBundler.merge_smallest(groups, [[0, 1, 2, 3]], 4) == [0, 1, 2, 3]
  expect OldBundler.merge_smallest(groups, [[0, 1, 2, 3]], 3) == [0, 1, 2, 1]
  expect OldBundler.merge_smallest(groups, [[0, 1, 2, 3]], 2) == [0, 1, 1, 1]
}

test "public groups stay apart from the others, even over the limit" {
  groups = [public(1), private(2), public(90), private(80)]
  expect OldBundler.merge_smallest(groups, [[0, 1, 2, 3]], 3) == [0, 1, 2, 1]
  expect OldBundler.merge_smallest(groups, [[0, 1, 2, 3]], 1) == [0, 1, 0, 1]
}

// Tries every pair at each step. A tie goes to public groups, and then to earlier ones.
fn merge_slowly(groups: [Group], downloads: [List<Size>], limit: Size) -> List<Size> {
  var labels = List.filled_by(groups.size, group => Size(group))
  for screen in downloads {
    loop {
      bundles = Set.of(screen.map(group => labels[group])).keys()
      if bundles.size <= limit { break }
      var bytes = List.filled(groups.size, 0), pairs = List<(Size, Size)>()
      for at, group in groups { bytes[labels[at]] += group.bytes }
      for a in bundles {
        for b in bundles {
          if a < b and groups[a].is_public == groups[b].is_public { pairs.push((a, b)) }
        }
      }

      (kept, gone) =
        pairs.min_by(((a, b)) => (bytes[a] + bytes[b], not groups[a].is_public, a, b)) else break
      labels = labels.map(label => if label == gone { kept } else { label })
    }
  }

  labels
}

test "merging agrees with a slow model" (
  drawn: [(Few, Bool); 6],
  screens: List<List<Few>>,
  limit: Few,
) {
  unit = each(1, Int.max_value() / 30)  // Six of the largest groups just fit in an Int.
  groups = drawn.map(((units, is_public)) => Group { bytes: units * unit, is_public })
  downloads = screens.map(screen => screen.map(group => Size(group)))
  expect OldBundler.merge_smallest(groups, downloads, limit)
    == merge_slowly(groups, downloads, limit)
}
