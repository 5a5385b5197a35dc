// Finds the screens that visitors usually open next, and the bundles to download for them ahead of
// time.
import ./app { App, mark_all }
import ./plan { Plan }

// How many in 100 of a screen's visitors have to open another screen next.
pub type Threshold = Int where 1 <= it <= 100

// One screen, and the one that's opened directly after it.
type Step = (Size, Size)

// Returns, for each screen, the bundles that it prefetches, in the plan's order.
pub fn list_prefetches(plan: Plan, percent: Threshold) -> List<List<Size>> {
  likely = likely_next_screens(plan.app, percent)
  List.filled_by(likely.size, screen => bundles_to_prefetch(plan, screen, likely[screen]))
}

fn bundles_to_prefetch(plan: Plan, screen: Size, next_screens: [Size]) -> List<Size> {
  var is_lacking = List.filled(plan.bundles.size, false)
  for next in next_screens { mark_all(edit is_lacking, plan.downloads[next]) }
  for number in plan.downloads[screen] { is_lacking[number] = false }

  // Anyone can open a public screen, so it gets no administrator-only code, whatever comes next.
  is_admin = plan.app.screens[screen].is_admin
  var numbers = List<Size>()
  for number, bundle in plan.bundles {
    if is_lacking[number] and (is_admin or bundle.is_public) { numbers.push(number) }
  }

  numbers
}

// Returns, for each screen, the screens that are likely next.
fn likely_next_screens(app: App, percent: Threshold) -> List<List<Size>> {
  visitors = count_visitors(app)
  var likely = List.filled(app.screens.size, List<Size>())
  for (from, to), followers in count_followers(app) {
    // A count of visitors fits in an Int, but a hundred times one may not.
    if from != to and 100 * i128(followers) >= i128(percent) * i128(visitors[from]) {
      likely[from].push(to)
    }
  }

  likely
}

// Returns, for each screen, how many visitors open it at all.
fn count_visitors(app: App) -> List<Int> {
  var visitors = List.filled(app.screens.size, 0)
  for visit in app.visits {
    for screen in Set.of(visit.screens) { visitors[screen] += visit.count }
  }

  visitors
}

// Returns, for each step that's ever taken, how many visitors take it at all.
fn count_followers(app: App) -> Map<Step, Int> {
  var followers = Map<Step, Int>()
  for visit in app.visits {
    for step in steps_of(visit.screens) { followers.get_or_insert(step, 0) += visit.count }
  }

  followers
}

fn steps_of(route: [Size]) -> Set<Step> {
  var steps = Set<Step>()
  for at in 1..route.size { steps.add((route[at - 1], route[at])) }
  steps
}
