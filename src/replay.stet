// Replays the typical visits against a plan. A visitor starts with an empty cache, and keeps each
// bundle for the rest of the visit.
import ./app { Visit }
import ./plan { Plan }

// Totals over all visitors. A bundle's bytes count toward the screen that first fetches it.
pub data Replay { bytes: Int, requests: Int, bytes_by_screen: List<Int> }

pub spec fn bytes_fetched(plan: Plan, visits: [Visit]) -> Int {
  visits.sum(visit => bytes_for_visit(plan, visit, plan.bundles.size))
}

// Counts each bundle before `end` once for each visitor, if one of the visit's screens fetches it.
spec fn bytes_for_visit(plan: Plan, visit: Visit, end: Int) -> Int {
  range_list(0, end).sum(number => {
    if 0 <= number < plan.bundles.size and is_fetched(plan, visit.screens, number) {
      visit.count * plan.bundles[number].bytes
    } else {
      0
    }
  })
}

spec fn is_fetched(plan: Plan, opened: [Size], number: Int) -> Bool {
  any screen in opened {
    screen < plan.downloads.size and any each in plan.downloads[screen] { each == number }
  }
}

pub fn Replay.of(plan: Plan) -> Replay {
  claim result.bytes == bytes_fetched(plan, plan.app.visits)

  by_screen = List.filled(plan.downloads.size, 0)
  var replay = Replay { bytes: 0, requests: 0, bytes_by_screen: by_screen }
  for visit in plan.app.visits { replay.add_visit(plan, visit) }
  replay
}

fn Replay.add_visit(edit self, plan: Plan, visit: Visit) {
  claim @bytes == old @bytes + bytes_for_visit(plan, visit, plan.bundles.size)

  for number, fetcher in first_fetchers(plan, visit.screens) {
    screen = fetcher else continue
    bytes = visit.count * plan.bundles[number].bytes
    @bytes += bytes
    @bytes_by_screen[screen] += bytes
    @requests += visit.count
  }
}

// Returns, for each bundle, the first of the opened screens that fetches it.
fn first_fetchers(plan: Plan, opened: [Size]) -> List<Size?> {
  claim result.size == plan.bundles.size
  claim every number, fetcher in result {
    (fetcher is not none) == is_fetched(plan, opened, number)
  }

  var fetchers = List<Size?>.filled(plan.bundles.size, none)
  for screen in opened {
    for number in plan.downloads[screen] {
      if fetchers[number] is none { fetchers[number] = screen }
    }
  }

  fetchers
}
