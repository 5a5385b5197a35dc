// What a run that succeeds says on standard error: that the new plan was rejected, and which
// screens are much heavier than under the old plan. The plans are compared only by their totals, so
// any one screen may be, above all if few visits open it.
import system
import ./comparison { Comparison }
import ./manifest { Manifest }
import ./plan { Plan }
import ./replay { Totals }

pub fn warn_about(manifest: Manifest, comparison: Comparison) {
  claim has_warned(manifest, comparison)

  log_each(warning_lines(manifest, comparison))
}

pub spec fn has_warned(manifest: Manifest, comparison: Comparison) -> Bool {
  any log_each(lines) returned _ {
    are_warnings(lines, manifest, comparison) and has_logged_just(lines)
  }
}

fn log_each(lines: [LogLine]) {
  claim has_logged_just(lines)

  for line in lines { Log.line(line) }
}

spec fn has_logged_just(lines: [LogLine]) -> Bool {
  Log.line.calls.size == lines.size
    and every at, line in lines { Log.line.calls[at].args.s == line }
}

// There's a line for a rejection, if there was one, and then one for each heavy screen.
spec fn are_warnings(lines: [LogLine], manifest: Manifest, comparison: Comparison) -> Bool {
  first = if comparison.is_new_plan_worse() { 1 } else { 0 }
  any heavy: List<Weight> {
    lists_heavy_screens(heavy, manifest, comparison.old_way.plan)
      and lines.size == first + heavy.size
      and (first == 0 or lines[0] == rejection_line(comparison))
      and every at, weight in heavy { lines[first + at] == heavy_line(weight) }
  }
}

fn warning_lines(manifest: Manifest, comparison: Comparison) -> List<LogLine> {
  claim are_warnings(result, manifest, comparison)

  var lines = heavy_screens(manifest, comparison.old_way.plan).map(heavy_line)
  if comparison.rejects_new_plan() { lines.insert(0, rejection_line(comparison)) }
  lines
}

// Here and below, a number with commas is marked as unquoted, or the line would put it in quotes.
fn rejection_line(comparison: Comparison) -> LogLine {
  reason = rejection_reason(comparison.old_way.replay.totals, comparison.new_way.replay.totals)
  "regroup: kept the old plan, since the new one {system.unquoted_line(reason)}"
}

fn rejection_reason(old_totals: Totals, new_totals: Totals) -> Text {
  extra_bytes = new_totals.bytes - old_totals.bytes
  bytes = extra_bytes.abs().with_noun("byte")
  if extra_bytes > 0 { return "fetches {bytes} more" }

  requests = (new_totals.requests - old_totals.requests).with_noun("request")
  "saves {bytes} but takes {requests} more"
}

// Both figures are for loading the screen from an empty cache.
data Weight { screen: Text, fetched_bytes: Int, old_bytes: Int }

fn heavy_line(weight: Weight) -> LogLine {
  fetched = system.unquoted_line(weight.fetched_bytes.with_noun("byte"))
  before = system.unquoted_line(weight.old_bytes.with_commas())
  "regroup: screen {weight.screen} fetches {fetched}, where the old plan gives it {before}"
}

// Rule 14. The list has just the screens that fetch more than twice their bytes under the old plan,
// each once and in the manifest's order, with the right figures.
spec fn lists_heavy_screens(listed: [Weight], manifest: Manifest, old_plan: Plan) -> Bool {
  positions = range_list(0, manifest.screens.size).filter(at => is_heavy(manifest, old_plan, at))
  listed.size == positions.size and every i, at in positions {
    listed[i].screen == manifest.screens[at].name
      and listed[i].fetched_bytes == manifest.screens[at].fetched_bytes
      and listed[i].old_bytes == bytes_to_load(old_plan, at)
  }
}

spec fn is_heavy(manifest: Manifest, old_plan: Plan, at: Int) -> Bool {
  0 <= at < manifest.screens.size
    and manifest.screens[at].fetched_bytes > 2 * bytes_to_load(old_plan, at)
}

spec fn bytes_to_load(plan: Plan, at: Int) -> Int {
  fetched = plan.downloads.get(at) else return 0
  fetched.sum(number => plan.bundles[number].bytes)
}

fn heavy_screens(manifest: Manifest, old_plan: Plan) -> List<Weight> {
  claim lists_heavy_screens(result, manifest, old_plan)

  var heavy = List<Weight>()
  for at, entry in manifest.screens {
    old_bytes = old_plan.screen_bytes(at)

    // A screen's bytes fit in an Int, but twice them may not.
    if i128(entry.fetched_bytes) > 2 * i128(old_bytes) {
      heavy.push(Weight { screen: entry.name, fetched_bytes: entry.fetched_bytes, old_bytes })
    }
  }

  heavy
}
