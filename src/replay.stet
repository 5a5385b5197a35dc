// Replays the typical visits against a plan. A visitor keeps each bundle for the rest of the visit,
// and starts with an empty cache, unless a list says for each bundle whether it's cached.
import ./app { Visit }
import ./plan { Plan }

// What all the visitors fetch.
pub data Totals { bytes: Int, requests: Int }

// This can't overflow for a replay's totals, since an App's dearest total fits in an Int.
pub fn Totals.cost(self, request_cost: Int) -> Int { @bytes + request_cost * @requests }

// A bundle's bytes count toward the screen that first fetches it.
pub data Replay { totals: Totals, bytes_by_screen: List<Int> }

// Every figure is the right one for this plan, and the screens' bytes add up to the total.
pub spec fn Replay.is_of(self, plan: Plan) -> Bool {
  @totals.bytes == bytes_fetched(plan, plan.app.visits)
    and @totals.requests == requests_made(plan, plan.app.visits)
    and @bytes_by_screen.sum() == @totals.bytes
    and @bytes_by_screen.size == plan.app.screens.size
    and every screen, bytes in @bytes_by_screen {
      bytes == bytes_fetched_on(plan, plan.app.visits, screen)
    }
}

pub spec fn bytes_fetched(plan: Plan, visits: [Visit]) -> Int {
  uncached_bytes(plan, visits, empty_cache(plan))
}

pub spec fn requests_made(plan: Plan, visits: [Visit]) -> Int {
  uncached_requests(plan, visits, empty_cache(plan))
}

// What all the visitors fetch on opening this screen.
pub spec fn bytes_fetched_on(plan: Plan, visits: [Visit], screen: Int) -> Int {
  uncached_bytes_on(plan, visits, empty_cache(plan), screen)
}

// The visits' bytes, plus the application's request cost for each of their requests.
pub spec fn cost_of(plan: Plan) -> Int {
  bytes_fetched(plan, plan.app.visits)
    + plan.app.request_cost * requests_made(plan, plan.app.visits)
}

pub spec fn empty_cache(plan: Plan) -> [Bool] { range_list(0, plan.bundles.size).map(_ => false) }

pub spec fn uncached_bytes(plan: Plan, visits: [Visit], is_cached: [Bool]) -> Int {
  visits.sum(visit => bytes_for_visit(plan, visit, is_cached, plan.bundles.size))
}

// Counts each bundle before `end` once for each visitor, if they have to download it.
pub spec fn bytes_for_visit(plan: Plan, visit: Visit, is_cached: [Bool], end: Int) -> Int {
  range_list(0, end).sum(number => {
    if 0 <= number < plan.bundles.size and misses_cache(plan, visit, is_cached, number) {
      visit.count * plan.bundles[number].bytes
    } else {
      0
    }
  })
}

pub spec fn uncached_requests(plan: Plan, visits: [Visit], is_cached: [Bool]) -> Int {
  visits.sum(visit => requests_for_visit(plan, visit, is_cached, plan.bundles.size))
}

pub spec fn requests_for_visit(plan: Plan, visit: Visit, is_cached: [Bool], end: Int) -> Int {
  visit.count * range_list(0, end).count(number => misses_cache(plan, visit, is_cached, number))
}

spec fn uncached_bytes_on(plan: Plan, visits: [Visit], is_cached: [Bool], screen: Int) -> Int {
  visits.sum(visit => bytes_on_screen(plan, visit, is_cached, screen, plan.bundles.size))
}

spec fn bytes_on_screen(plan: Plan, visit: Visit, is_cached: [Bool], screen: Int, end: Int) -> Int {
  range_list(0, end).sum(number => {
    if 0 <= number < plan.bundles.size
        and misses_cache(plan, visit, is_cached, number)
        and is_first_to_fetch(plan, visit.screens, screen, number) {
      visit.count * plan.bundles[number].bytes
    } else {
      0
    }
  })
}

pub spec fn misses_cache(plan: Plan, visit: Visit, is_cached: [Bool], number: Int) -> Bool {
  0 <= number < is_cached.size and not is_cached[number] and is_fetched(plan, visit.screens, number)
}

// The screen is opened, and needs the bundle, at a step before which no screen has fetched it.
spec fn is_first_to_fetch(plan: Plan, opened: [Size], screen: Int, number: Int) -> Bool {
  any step, each in opened {
    each == screen
      and has_download(plan, screen, number)
      and every earlier in 0..step { not has_download(plan, opened[earlier], number) }
  }
}

pub spec fn is_fetched(plan: Plan, opened: [Size], number: Int) -> Bool {
  any screen in opened { has_download(plan, screen, number) }
}

pub spec fn has_download(plan: Plan, screen: Int, number: Int) -> Bool {
  0 <= screen < plan.downloads.size and any each in plan.downloads[screen] { each == number }
}

pub fn Replay.of(plan: Plan) -> Replay {
  claim result.is_of(plan)

  is_cached = List.filled(plan.bundles.size, false)
  Replay.with_cache(plan, is_cached)
}

// Replays the visits as if every visitor started with some of the bundles.
pub fn Replay.with_cache(plan: Plan, is_cached: [Bool]) -> Replay {
  require is_cached.size == plan.bundles.size
  claim result.totals.bytes == uncached_bytes(plan, plan.app.visits, is_cached)
  claim result.totals.requests == uncached_requests(plan, plan.app.visits, is_cached)
  claim result.bytes_by_screen.sum() == result.totals.bytes
  claim result.bytes_by_screen.size == plan.app.screens.size
  claim every screen, bytes in result.bytes_by_screen {
    bytes == uncached_bytes_on(plan, plan.app.visits, is_cached, screen)
  }

  by_screen = List.filled(plan.downloads.size, 0)
  var replay = Replay { totals: Totals { bytes: 0, requests: 0 }, bytes_by_screen: by_screen }
  for at, visit in plan.app.visits {
    invariant every screen, bytes in replay.bytes_by_screen {
      bytes == uncached_bytes_on(plan, plan.app.visits[..at], is_cached, screen)
    }

    replay.add_visit(plan, visit, is_cached)
  }

  replay
}

fn Replay.add_visit(edit self, plan: Plan, visit: Visit, is_cached: [Bool]) {
  require is_cached.size == plan.bundles.size

  spec end = plan.bundles.size
  claim @totals.bytes == old @totals.bytes + bytes_for_visit(plan, visit, is_cached, end)
  claim @totals.requests == old @totals.requests + requests_for_visit(plan, visit, is_cached, end)
  claim @bytes_by_screen.sum() - @totals.bytes == (old @bytes_by_screen).sum() - old @totals.bytes
  claim @bytes_by_screen.size == (old @bytes_by_screen).size
  claim every screen, bytes in @bytes_by_screen {
    bytes == (old @bytes_by_screen)[screen] + bytes_on_screen(plan, visit, is_cached, screen, end)
  }

  for number, fetcher in first_fetchers(plan, visit.screens) {
    invariant @totals.bytes == old @totals.bytes + bytes_for_visit(plan, visit, is_cached, number)
    invariant @totals.requests
      == old @totals.requests + requests_for_visit(plan, visit, is_cached, number)

    // Each screen has been charged for the bundles before `number` that it was first to fetch.
    invariant every at, bytes in @bytes_by_screen {
      bytes == (old @bytes_by_screen)[at] + bytes_on_screen(plan, visit, is_cached, at, number)
    }

    screen = fetcher else continue
    if is_cached[number] { continue }
    bytes = visit.count * plan.bundles[number].bytes
    @totals.bytes += bytes
    @totals.requests += visit.count
    @bytes_by_screen[screen] += bytes
  }
}

// Returns, for each bundle, the first of the opened screens that fetches it.
fn first_fetchers(plan: Plan, opened: [Size]) -> List<Size?> {
  claim result.size == plan.bundles.size
  claim every number, fetcher in result { is_first_fetcher(plan, opened, fetcher, number) }

  var fetchers = List<Size?>.filled(plan.bundles.size, none)
  for step, screen in opened {
    // The answer is right for the screens that have been opened so far.
    invariant every number, fetcher in fetchers {
      is_first_fetcher(plan, opened[..step], fetcher, number)
    }

    spec before = fetchers
    for at, number in plan.downloads[screen] {
      invariant every bundle, fetcher in fetchers {
        fetcher
          == if before[bundle] is none
              and any each in plan.downloads[screen][..at] { each == bundle } {
                some(screen)
              } else {
                before[bundle]
              }
      }

      if fetchers[number] is none { fetchers[number] = screen }
    }
  }

  fetchers
}

spec fn is_first_fetcher(plan: Plan, opened: [Size], fetcher: Size?, number: Int) -> Bool {
  if fetcher is some(screen) {
    is_first_to_fetch(plan, opened, screen, number)
  } else {
    not is_fetched(plan, opened, number)
  }
}
