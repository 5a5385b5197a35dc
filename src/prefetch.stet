// Finds the screens that visitors usually open next, and the bundles to download for them ahead of
// time.
import ./app { App, Visit, mark_all }
import ./plan { Plan }
import ./replay { has_download, is_fetched }

// How many in 100 of a screen's visitors have to open another screen next.
pub type Threshold = Int where 1 <= it <= 100

// One screen, and the one that's opened directly after it.
type Step = (Size, Size)

pub spec fn visitors_of(visits: [Visit], screen: Int) -> Int {
  visits.sum(visit => if opens(visit.screens, screen) { visit.count } else { 0 })
}

pub spec fn followers_of(visits: [Visit], from: Int, to: Int) -> Int {
  visits.sum(visit => if takes_step(visit.screens, from, to) { visit.count } else { 0 })
}

spec fn opens(route: [Size], screen: Int) -> Bool {
  any each in route { each == screen }
}

pub spec fn takes_step(route: [Size], from: Int, to: Int) -> Bool {
  any at in 1..route.size { route[at - 1] == from and route[at] == to }
}

pub spec fn is_likely_next(visits: [Visit], percent: Int, from: Int, to: Int) -> Bool {
  from != to
    and visitors_of(visits, from) > 0
    and 100 * followers_of(visits, from, to) >= percent * visitors_of(visits, from)
}

pub spec fn should_prefetch(plan: Plan, percent: Int, screen: Int, number: Int) -> Bool {
  may_prefetch(plan, screen, number) and any next in 0..plan.app.screens.size {
    is_likely_next(plan.app.visits, percent, screen, next) and has_download(plan, next, number)
  }
}

// The screen lacks the bundle, and is allowed to have it.
spec fn may_prefetch(plan: Plan, screen: Int, number: Int) -> Bool {
  0 <= screen < plan.app.screens.size
    and 0 <= number < plan.bundles.size
    and not has_download(plan, screen, number)
    and (plan.app.screens[screen].is_admin or plan.bundles[number].is_public)
}

pub spec fn is_prefetch_list(numbers: [Size], plan: Plan, percent: Int, screen: Int) -> Bool {
  is_ascending(numbers) and every number: Size {
    numbers.has(number) == should_prefetch(plan, percent, screen, number)
  }
}

spec fn is_ascending(numbers: [Size]) -> Bool {
  every later in 0..numbers.size {
    every earlier in 0..later { numbers[earlier] < numbers[later] }
  }
}

// Returns, for each screen, the bundles that it prefetches, in the plan's order.
pub fn list_prefetches(plan: Plan, percent: Threshold) -> List<List<Size>> {
  claim result.size == plan.app.screens.size
  claim every screen, numbers in result { is_prefetch_list(numbers, plan, percent, screen) }

  likely = likely_next_screens(plan.app, percent)
  List.filled_by(likely.size, screen => bundles_to_prefetch(plan, screen, likely[screen]))
}

fn bundles_to_prefetch(plan: Plan, screen: Size, next_screens: [Size]) -> List<Size> {
  claim is_ascending(result)
  claim every number: Size {
    result.has(number)
      == (may_prefetch(plan, screen, number) and is_fetched(plan, next_screens, number))
  }

  var is_lacking = List.filled(plan.bundles.size, false)
  for next in next_screens { mark_all(edit is_lacking, plan.downloads[next]) }
  for number in plan.downloads[screen] { is_lacking[number] = false }
  prove every number in 0..plan.bundles.size {
    is_lacking[number]
      == (is_fetched(plan, next_screens, number) and not has_download(plan, screen, number))
  }

  // Anyone can open a public screen, so it gets no administrator-only code, whatever comes next.
  is_admin = plan.app.screens[screen].is_admin
  var numbers = List<Size>()
  for number, bundle in plan.bundles {
    invariant every each: Size {
      numbers.has(each)
        == (each < number and is_lacking[each] and (is_admin or plan.bundles[each].is_public))
    }

    if is_lacking[number] and (is_admin or bundle.is_public) { numbers.push(number) }
  }

  numbers
}

// Returns, for each screen, the screens that are likely next.
fn likely_next_screens(app: App, percent: Threshold) -> List<List<Size>> {
  claim result.size == app.screens.size
  claim every from, next_screens in result {
    every to: Size {
      next_screens.has(to) == is_likely_next(app.visits, percent, from, to)
    }
  }

  visitors = count_visitors(app)
  followers = count_followers(app)
  var likely = List.filled(app.screens.size, List<Size>())
  for (from, to), count in followers {
    invariant every screen, next_screens in likely {
      every next: Size {
        next_screens.has(next)
          == (not _rest.has((screen, next)) and is_likely_next(app.visits, percent, screen, next))
      }
    }

    // A count of visitors fits in an Int, but a hundred times one may not.
    if from != to and 100 * i128(count) >= i128(percent) * i128(visitors[from]) {
      likely[from].push(to)
    }
  }

  likely
}

// Returns, for each screen, how many visitors open it at all.
fn count_visitors(app: App) -> List<Int> {
  claim result.size == app.screens.size
  claim every screen, count in result { count == visitors_of(app.visits, screen) }

  var visitors = List.filled(app.screens.size, 0)
  for at, visit in app.visits {
    invariant every screen, count in visitors { count == visitors_of(app.visits[..at], screen) }

    spec before = visitors
    opened = Set.of(visit.screens)
    for screen in opened {
      invariant every each, count in visitors {
        count
          == before[each]
            + if opens(visit.screens, each) and not _rest.has(each) { visit.count } else { 0 }
      }

      visitors[screen] += visit.count
    }
  }

  visitors
}

// Returns, for each step that's ever taken, how many visitors take it at all.
fn count_followers(app: App) -> Map<Step, Int> {
  claim every step: Step {
    (result.get(step) else 0) == followers_of(app.visits, step.0, step.1)
  }

  claim every _, count in result { count > 0 }

  var followers = Map<Step, Int>()
  for at, visit in app.visits {
    invariant every step: Step {
      (followers.get(step) else 0) == followers_of(app.visits[..at], step.0, step.1)
    }

    for step in steps_of(visit.screens) { followers.get_or_insert(step, 0) += visit.count }
  }

  followers
}

fn steps_of(route: [Size]) -> Set<Step> {
  claim every step: Step { result.has(step) == takes_step(route, step.0, step.1) }

  var steps = Set<Step>()
  for at in 1..route.size { steps.add((route[at - 1], route[at])) }
  steps
}
