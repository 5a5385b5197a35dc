// Applications for the other tests.
import ./app { App, Description, Module, ScreenDescription, VisitDescription }

// Builds an application from short lists, such as "core:100 cart:20" for the modules,
// "home:core !staff:core,bans" for the screens, where ! marks an administrator's, and
// "9:home,staff" for the visits.
pub fn sketch(modules: Str, screens: Str, visits: Str = "", limit: Int = 9, cost: Int = 0) -> App {
  App.new(Description {
    request_limit: limit,
    request_cost: cost,
    modules: entries(modules).map(((name, bytes)) => Module { name, bytes: number(bytes) }),
    screens: entries(screens).map(((name, needs)) => ScreenDescription {
      name: name.trim_prefix("!"),
      admin: name.starts_with("!"),
      modules: names(needs),
    }),
    visits: entries(visits)
      .map(((count, opened)) => VisitDescription { screens: names(opened), count: number(count) }),
  })
}

fn entries(list: Str) -> List<(Text, Text)> {
  list.words().map(word => {
    (key, value) = word.cut(':')
    ("{key}", "{value else ""}")
  })
}

fn names(list: Str) -> List<Text> { list.replace(",", " ").words().map(name => "{name}") }
fn number(digits: Str) -> Int { digits.to_int() else panic("not a number") }
