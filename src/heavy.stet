// Finds the screens that the manifest makes much heavier than the old plan does. The plans are
// compared only by their totals, so any one screen may be, above all if few visits open it.
import system
import ./manifest { Manifest }
import ./plan { Plan }

// Both figures are for loading the screen from an empty cache.
pub data Weight { screen: Text, fetched_bytes: Int, old_bytes: Int }

pub Weight is Shown {
  fn text(self) -> LogLine {
    // A LogLine would put a number with commas in quotes.
    fetched = system.unquoted_line(@fetched_bytes.with_noun("byte"))
    before = system.unquoted_line(@old_bytes.with_commas())
    "screen {@screen} fetches {fetched}, where the old plan gives it {before}"
  }
}

// Rule 14. The list has just the screens that fetch more than twice their bytes under the old plan,
// each once and in the manifest's order, with the right figures.
pub spec fn lists_heavy_screens(listed: [Weight], manifest: Manifest, old_plan: Plan) -> Bool {
  positions = range_list(0, manifest.screens.size).filter(at => is_heavy(manifest, old_plan, at))
  listed.size == positions.size and every i, at in positions {
    listed[i].screen == manifest.screens[at].name
      and listed[i].fetched_bytes == manifest.screens[at].fetched_bytes
      and listed[i].old_bytes == bytes_to_load(old_plan, at)
  }
}

spec fn is_heavy(manifest: Manifest, old_plan: Plan, at: Int) -> Bool {
  0 <= at < manifest.screens.size
    and manifest.screens[at].fetched_bytes > 2 * bytes_to_load(old_plan, at)
}

spec fn bytes_to_load(plan: Plan, at: Int) -> Int {
  fetched = plan.downloads.get(at) else return 0
  fetched.sum(number => plan.bundles[number].bytes)
}

pub fn heavy_screens(manifest: Manifest, old_plan: Plan) -> List<Weight> {
  claim lists_heavy_screens(result, manifest, old_plan)

  var heavy = List<Weight>()
  for at, entry in manifest.screens {
    old_bytes = old_plan.downloads[at].sum(number => old_plan.bundles[number].bytes)

    // A screen's bytes fit in an Int, but twice them may not.
    if i128(entry.fetched_bytes) > 2 * i128(old_bytes) {
      heavy.push(Weight { screen: entry.name, fetched_bytes: entry.fetched_bytes, old_bytes })
    }
  }

  heavy
}
