// Applications for the other tests.
import random
import ./app { App, Description, Module, ScreenDescription, VisitDescription }

// Builds an application from short lists, such as "core:100 cart:20" for the modules,
// "home:core !staff:core,bans" for the screens, where ! marks an administrator's, and
// "9:home,staff" for the visits.
pub fn sketch(modules: Str, screens: Str, visits: Str = "", limit: Int = 9, cost: Int = 0) -> App {
  App.new(Description {
    request_limit: limit,
    request_cost: cost,
    modules: entries(modules).map(((name, bytes)) => Module { name, bytes: number(bytes) }),
    screens: entries(screens).map(((name, needs)) => ScreenDescription {
      name: name.trim_prefix("!"),
      admin: name.starts_with("!"),
      modules: names(needs),
    }),
    visits: entries(visits)
      .map(((count, opened)) => VisitDescription { screens: names(opened), count: number(count) }),
  })
}

fn entries(list: Str) -> List<(Text, Text)> {
  list.words().map(word => {
    (key, value) = word.cut(':')
    ("{key}", "{value else ""}")
  })
}

fn names(list: Str) -> List<Text> { list.replace(",", " ").words().map(name => "{name}") }
fn number(digits: Str) -> Int { digits.to_int() else panic("not a number") }

// A small application with up to 12 modules and 6 screens, of which the last two are an
// administrator's. Sizes and counts come from short lists, so that there are zeros and ties.
pub fn random_app(seed: u32) -> App {
  var rng = random.new(seed)
  module_count = rng.below(13)
  screen_count = 1 + rng.below(6)
  var modules = "", screens = "", visits = ""
  for at in 0..module_count {
    modules.add("{at}:{[0, 1, 10, 10, 35, 200, 900][rng.below(7)]} ")
  }

  for at in 0..screen_count {
    screens.add(if at >= 4 { " !{at}:" } else { " {at}:" })
    for needed in 0..module_count {
      is_allowed = at >= 4 or needed % 3 != 0
      if is_allowed and rng.below(2) == 0 { screens.add("{needed},") }
    }
  }

  for _ in 0..rng.below(7) {
    visits.add(" {[1, 1, 2, 7, 100][rng.below(5)]}:")
    for _ in 0..rng.below(4) { visits.add("{rng.below(screen_count)},") }
  }

  lowest_limit = if screen_count > 4 { 2 } else { 1 }
  limit = lowest_limit + rng.below(4)
  sketch(modules, screens, visits, limit, [0, 5, 100, 5000][rng.below(4)])
}
