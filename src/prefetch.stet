// Finds the screens that visitors usually open next.
import ./app { App }

// How many in 100 of a screen's visitors have to open another screen next.
pub type Threshold = Int where 1 <= it <= 100

// One screen, and the one that's opened directly after it.
type Step = (Size, Size)

// Returns, for each screen, the screens that are likely next.
fn likely_next_screens(app: App, percent: Threshold) -> List<List<Size>> {
  visitors = count_visitors(app)
  var likely = List.filled(app.screens.size, List<Size>())
  for (from, to), followers in count_followers(app) {
    // A count of visitors fits in an Int, but a hundred times one may not.
    if from != to and 100 * i128(followers) >= i128(percent) * i128(visitors[from]) {
      likely[from].push(to)
    }
  }

  likely
}

// Returns, for each screen, how many visitors open it at all.
fn count_visitors(app: App) -> List<Int> {
  var visitors = List.filled(app.screens.size, 0)
  for visit in app.visits {
    for screen in Set.of(visit.screens) { visitors[screen] += visit.count }
  }

  visitors
}

// Returns, for each step that's ever taken, how many visitors take it at all.
fn count_followers(app: App) -> Map<Step, Int> {
  var followers = Map<Step, Int>()
  for visit in app.visits {
    for step in steps_of(visit.screens) { followers.get_or_insert(step, 0) += visit.count }
  }

  followers
}

fn steps_of(route: [Size]) -> Set<Step> {
  var steps = Set<Step>()
  for at in 1..route.size { steps.add((route[at - 1], route[at])) }
  steps
}
