// The application to bundle, read from its JSON description. Names are resolved here, so the other
// modules refer to a module or a screen by its position.
import json { Json }

pub type Amount = Int where it >= 0
pub type Positive = Int where it >= 1
pub type Percent = Int where 0 <= it <= 100
type Name = Text where not it.is_empty(), "can't be empty"

// About what the headers of a request and its response weigh.
const default_request_cost = 1000

pub data Description {
  request_limit: Positive,
  request_cost: Amount = default_request_cost,
  returning_percent: Percent = 50,
  modules: List<Module>,
  screens: List<ScreenDescription>,
  visits: List<VisitDescription>,
}

// `edited` says that its code has changed since the last release.
pub data Module { name: Name, bytes: Amount, admin_only: Bool = false, edited: Bool = false }

// `admin` has no default, since leaving it out by mistake would publish the screen's code.
pub data ScreenDescription { name: Name, admin: Bool, modules: List<Text> }
pub data VisitDescription { screens: List<Text>, count: Positive = 1 }

pub Description is Json

pub data Screen { name: Text, is_admin: Bool, needs: List<Size> }

// The screens that a visitor opens, in order, and how many visitors do so.
pub data Visit { screens: List<Size>, count: Positive }

pub type App {
  pub readonly request_limit: Positive,
  pub readonly request_cost: Amount,        // How many wasted bytes are as bad as one more request.
  pub readonly returning_percent: Percent,  // The visitors who have the last release's bundles.
  pub readonly modules: List<Module>,
  pub readonly screens: List<Screen>,
  pub readonly visits: List<Visit>,
  pub readonly is_public: List<Bool>,  // For each module, whether a public screen needs it.
}
  // A position and a name each stand for one thing, so a rule about positions holds of names too.
  claim @modules.all_distinct(each => each.name) and @screens.all_distinct(each => each.name)
  claim every screen in @screens {
    screen.needs.all_distinct(needed => needed)
      and every needed in screen.needs { needed < @modules.size }
  }
  claim every visit in @visits {
    every opened in visit.screens { opened < @screens.size }
  }
  claim @is_public.size == @modules.size
  claim every at in 0..@modules.size { @is_public[at] == has_public_user(@screens, at) }
  claim every at in 0..@modules.size { not (@modules[at].admin_only and @is_public[at]) }

pub spec fn has_public_user(screens: [Screen], needed: Int) -> Bool {
  any screen in screens {
    not screen.is_admin and any each in screen.needs { each == needed }
  }
}

// The application says just what the description does, with positions in place of names.
pub spec fn App.matches(self, description: Description) -> Bool {
  @request_limit == description.request_limit
    and @request_cost == description.request_cost
    and @returning_percent == description.returning_percent
    and @modules == description.modules
    and screens_match(@screens, description)
    and visits_match(@visits, description)
}

spec fn screens_match(screens: [Screen], description: Description) -> Bool {
  screens.size == description.screens.size and every at, described in description.screens {
    screens[at].name == described.name
      and screens[at].is_admin == described.admin
      and needs_match(screens[at].needs, described.modules, description.modules)
  }
}

// No module is dropped, and none is added.
spec fn needs_match(needs: [Size], names: [Text], modules: [Module]) -> Bool {
  (every needed in needs { needed < modules.size and names.has(modules[needed].name) })
    and every name in names {
      any needed in needs { needed < modules.size and modules[needed].name == name }
    }
}

spec fn visits_match(visits: [Visit], description: Description) -> Bool {
  visits.size == description.visits.size and every at, described in description.visits {
    visits[at].count == described.count
      and route_matches(visits[at].screens, described.screens, description.screens)
  }
}

// The same screens are opened, in the same order.
spec fn route_matches(route: [Size], names: [Text], screens: [ScreenDescription]) -> Bool {
  route.size == names.size and every step, opened in route {
    opened < screens.size and screens[opened].name == names[step]
  }
}

// The descriptions that are accepted, by name and without regard to how they're resolved.
pub spec fn Description.is_valid(self) -> Bool {
  @dearest_total() <= Int.max_value()
    and @modules.all_distinct(each => each.name)
    and @screens.all_distinct(each => each.name)
    and @knows_modules()
    and @knows_screens()
    and (every each in @modules { not (each.admin_only and @is_public(each.name)) })
    and every screen in @screens { @request_limit >= 2 or not @needs_both_kinds(screen) }
}

// Whether a public screen needs the module of this name.
pub spec fn Description.is_public(self, name: Text) -> Bool {
  any screen in @screens { not screen.admin and screen.modules.has(name) }
}

spec fn Description.needs_both_kinds(self, screen: ScreenDescription) -> Bool {
  (any name in screen.modules { @is_public(name) })
    and any name in screen.modules { not @is_public(name) }
}

spec fn Description.knows_modules(self) -> Bool {
  every screen in @screens {
    every name in screen.modules {
      any each in @modules { each.name == name }
    }
  }
}

spec fn Description.knows_screens(self) -> Bool {
  every visit in @visits {
    every name in visit.screens {
      any each in @screens { each.name == name }
    }
  }
}

// No plan costs more than one in which every visitor fetches every module by its own request.
// Merging may assume one more visitor for each screen.
spec fn Description.dearest_total(self) -> Int {
  max(@modules.sum(each => each.bytes + max(@request_cost, 1)), 1)
    * max(@visits.sum(visit => visit.count) + @screens.size, 1)
}

pub type Problem =
  | repeated_module(Text)
  | repeated_screen(Text)
  | unknown_module(screen: Text, name: Text)
  | unknown_screen(visit_number: Int, name: Text)
  | exposed(screen: Text, name: Text)
  | limit_too_low(screen: Text)
  | too_large

pub Problem is Shown {
  fn text(self) -> LogLine {
    match self {
      :repeated_module(name) => "two modules are named {name}"
      :repeated_screen(name) => "two screens are named {name}"
      :unknown_module(screen, name) => "screen {screen} needs {name}, which isn't a module"
      :unknown_screen(number, name) => "visit {number} opens {name}, which isn't a screen"
      :exposed(screen, name) => "public screen {screen} needs {name}, which is administrator-only"
      :limit_too_low(screen) =>
        "screen {screen} needs both public and administrator-only code, which takes two requests"
      :too_large => "the sizes, request cost and visit counts are too large to add up in 63 bits"
    }
  }
}

pub fn App.read(source: [u8]) -> App {
  claim if json.decode_strict<Description>(source) returns description {
    succeeds == description.is_valid() and if succeeds { result.matches(description) }
  } else {
    fails
  }

  App.new(json.decode_strict<Description>(source))
}

pub fn App.new(description: Description) -> App {
  claim succeeds == description.is_valid()
  claim if succeeds { result.matches(description) }

  if not totals_fit(description) { fail Problem.too_large }
  screens = resolve_screens(description)
  visits = resolve_visits(description)
  proof public_by_name(description, screens)
  is_public = find_public_modules(description.modules, screens)
  for screen in screens {
    if fewest_requests(screen, is_public) > description.request_limit {
      fail Problem.limit_too_low(screen.name)
    }
  }

  App {
    request_limit: description.request_limit,
    request_cost: description.request_cost,
    returning_percent: description.returning_percent,
    modules: description.modules,
    screens,
    visits,
    is_public,
  }
}

proof fn public_by_name(description: Description, screens: [Screen]) {
  require description.modules.all_distinct(each => each.name), screens_match(screens, description)
  claim every at, each in description.modules {
    has_public_user(screens, at) == description.is_public(each.name)
  }
}

// If the dearest total fits in an Int, so does every other.
fn totals_fit(description: Description) -> Bool {
  claim result == (description.dearest_total() <= Int.max_value())

  request = i128(max(description.request_cost, 1))
  one_visit = description.modules.sum(each => i128(each.bytes) + request)
  visitors = description.visits.sum(visit => i128(visit.count)) + i128(description.screens.size)
  max(one_visit, 1) <= i128(Int.max_value()) / max(visitors, 1)
}

fn resolve_screens(description: Description) -> List<Screen> {
  claim succeeds
    == (description.modules.all_distinct(each => each.name) and description.knows_modules())
  claim if succeeds { screens_match(result, description) }
  claim if succeeds {
    every screen in result { screen.needs.all_distinct(needed => needed) }
  }

  var positions = Map<Text, Size>(), screens = List<Screen>()
  for at, each in description.modules {
    invariant every name, found in positions {
      found < at and description.modules[found].name == name
    }

    if positions.has(each.name) { fail Problem.repeated_module(each.name) }
    positions[each.name] = at
  }

  for at, screen in description.screens {
    invariant screens.size == at and every done, resolved in screens {
      resolved.name == description.screens[done].name
        and resolved.is_admin == description.screens[done].admin
        and resolved.needs.all_distinct(needed => needed)
        and needs_match(resolved.needs, description.screens[done].modules, description.modules)
    }

    listed = screen.modules.map(name => {
      positions.get(name) else fail Problem.unknown_module(screen.name, name)
    })

    needs = without_repeats(listed)
    screens.push(Screen { name: screen.name, is_admin: screen.admin, needs })
  }

  screens
}

fn without_repeats(positions: [Size]) -> List<Size> {
  claim result.all_distinct(at => at)
  claim every at in positions { result.has(at) }
  claim every at in result { positions.has(at) }

  Set.of(positions).keys()
}

fn resolve_visits(description: Description) -> List<Visit> {
  claim succeeds
    == (description.screens.all_distinct(each => each.name) and description.knows_screens())
  claim if succeeds { visits_match(result, description) }

  var positions = Map<Text, Size>(), visits = List<Visit>()
  for at, screen in description.screens {
    invariant every name, found in positions {
      found < at and description.screens[found].name == name
    }

    if positions.has(screen.name) { fail Problem.repeated_screen(screen.name) }
    positions[screen.name] = at
  }

  for at, visit in description.visits {
    screens = visit.screens.map(name => {
      positions.get(name) else fail Problem.unknown_screen(at + 1, name)
    })

    visits.push(Visit { screens, count: visit.count })
  }

  visits
}

fn find_public_modules(modules: [Module], screens: [Screen]) -> List<Bool> {
  claim if fails {
    any at, each in modules { each.admin_only and has_public_user(screens, at) }
  }

  claim if succeeds { result.size == modules.size }
  claim if succeeds {
    every at in 0..modules.size {
      result[at] == has_public_user(screens, at) and not (modules[at].admin_only and result[at])
    }
  }

  var is_public = List.filled(modules.size, false)
  for screen in screens {
    if screen.is_admin { continue }
    if screen.needs.first_where(needed => modules[needed].admin_only) is some(exposed) {
      fail Problem.exposed(screen.name, modules[exposed].name)
    }

    mark_all(edit is_public, screen.needs)
  }

  is_public
}

pub fn mark_all(edit marks: [Bool], positions: [Size]) {
  claim every at in 0..marks.size {
    marks[at] == ((old marks)[at] or any each in positions { each == at })
  }

  for at in positions { marks[at] = true }
}

// Public and administrator-only code can't share a bundle.
fn fewest_requests(screen: Screen, is_public: [Bool]) -> Int {
  Int(screen.needs.any(needed => is_public[needed]))
    + Int(screen.needs.any(needed => not is_public[needed]))
}
