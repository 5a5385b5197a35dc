// Applications for the other tests.
import random { Rng }
import ./app { App, Description, Module, ScreenDescription, VisitDescription }
import ./last { LastBundle, LastManifest, LastRelease }

// Builds an application from short lists, such as "core:100 *cart:20" for the modules, where *
// marks an edited one, "home:core !staff:core,bans" for the screens, where ! marks an
// administrator's, and "9:home,staff" for the visits.
pub fn sketch(modules: Str, screens: Str, visits: Str = "", limit: Int = 9, cost: Int = 0) -> App {
  App.new(describe(modules, screens, visits, limit, cost))
}

pub fn describe(modules: Str, screens: Str, visits: Str, limit: Int, cost: Int) -> Description {
  Description {
    request_limit: limit,
    request_cost: cost,
    modules: entries(modules).map(((name, bytes)) => Module {
      name: name.trim_prefix("*"),
      bytes: number(bytes),
      edited: name.starts_with("*"),
    }),
    screens: entries(screens).map(((name, needs)) => ScreenDescription {
      name: name.trim_prefix("!"),
      admin: name.starts_with("!"),
      modules: names(needs),
    }),
    visits: entries(visits)
      .map(((count, opened)) => VisitDescription { screens: names(opened), count: number(count) }),
  }
}

// Its new plan fetches 1 byte more than the old one. Merging spares the unvisited screen b 20
// bytes, at the cost of that byte in the only visit.
pub fn one_byte_worse(cost: Int = 0) -> Description {
  describe("x:1 y:10 z:20", "all:x,y,z a:z b:y c:x,z", "1:a", limit: 2, cost: cost)
}

// Its new plan saves 10,000 bytes and takes 20 requests more, so the plans tie at a cost of 500.
pub fn gallery(cost: Int) -> Description {
  modules = "gallery:200 framework:400 payment:500"
  screens = "home:framework checkout:gallery,framework,payment product:gallery,framework"
  describe(modules, screens, "50:checkout 20:product,home 100:home", limit: 2, cost: cost)
}

// Builds a last release from a list such as "0:120:core,cart !4:3:bans", which has each bundle's
// id, bytes and modules. A ! marks one that isn't public.
pub fn last_release(bundles: Str, next_id: Int? = none) -> LastRelease {
  LastRelease.new(last_manifest(bundles, next_id))
}

pub fn last_manifest(bundles: Str, next_id: Int? = none) -> LastManifest {
  listed = entries(bundles).map(((id, rest)) => {
    (bytes, modules) = rest.cut(':')
    LastBundle {
      id: number(id.trim_prefix("!")),
      public: not id.starts_with("!"),
      bytes: number(bytes),
      modules: names(modules else ""),
    }
  })

  LastManifest { bundles: listed, next_id }
}

fn entries(list: Str) -> List<(Text, Text)> {
  list.words().map(word => {
    (key, value) = word.cut(':')
    ("{key}", "{value else ""}")
  })
}

fn names(list: Str) -> List<Text> { list.replace(",", " ").words().map(name => "{name}") }
fn number(digits: Str) -> Int { digits.to_int() else panic("not a number") }

pub type Shape =
  | small
  // Screens that need nothing come between the others, so a set of screens takes several words.
  | wide
  // The sizes, counts and cost are scaled up, to nearly the largest totals that are allowed.
  | heavy
  // The sizes are huge, and only a few bytes apart, so many prices nearly tie.
  | close
  // The sizes are a few bytes, and the cost is huge, so many prices of saving requests nearly tie.
  | dear

// An application with up to 12 modules and 6 screens, of which the last two are an
// administrator's. Sizes and counts come from short lists, so that there are zeros and ties.
pub fn random_description(seed: u32, shape: Shape) -> Description {
  var rng = random.new(seed)
  module_count = rng.below(13)
  screen_count = 1 + rng.below(6)
  var modules = "", screens = "", visits = ""
  for at in 0..module_count {
    modules.add("{at}:{[0, 1, 10, 10, 35, 200, 900][rng.below(7)]} ")
  }

  for at in 0..screen_count {
    screens.add(if at >= 4 { " !{at}:" } else { " {at}:" })
    for needed in 0..module_count {
      is_allowed = at >= 4 or needed % 3 != 0
      if is_allowed and rng.below(2) == 0 { screens.add("{needed},") }
    }

    if shape is :wide {
      for blank in 1..32 { screens.add(" {at}-{blank}") }
    }
  }

  for _ in 0..rng.below(7) {
    visits.add(" {[1, 1, 2, 7, 100][rng.below(5)]}:")
    for _ in 0..rng.below(4) { visits.add("{rng.below(screen_count)},") }
  }

  lowest_limit = if screen_count > 4 { 2 } else { 1 }
  limit = lowest_limit + rng.below(4)
  description = describe(modules, screens, visits, limit, [0, 5, 100, 5000][rng.below(4)])
  match shape {
    :small | :wide => description
    :heavy => scaled_up(description, 3.pow(rng.below(20)))
    :close | :dear => with_near_ties(description, shape, edit rng)
  }
}

pub fn random_app(seed: u32, shape: Shape) -> App { App.new(random_description(seed, shape)) }

// An application with 60 modules and 24 screens, which takes many merges. It has enough ties and
// empty modules for a part to lose many of its offers.
pub fn crowded_description(seed: u32, visited_screens: Int) -> Description {
  var rng = random.new(seed), modules = "", screens = "", visits = ""
  for at in 0..60 {
    modules.add("{at}:{[0, 1, 10, 10, 35, 200, 900][rng.below(7)]} ")
  }

  for at in 0..24 {
    screens.add(" {at}:")
    for needed in 0..60 {
      if rng.below(2) == 0 { screens.add("{needed},") }
    }

    if at < visited_screens {
      visits.add(" {[1, 2, 7, 100][rng.below(4)]}:{at},{rng.below(visited_screens)}")
    }
  }

  describe(modules, screens, visits, limit: 1 + rng.below(35), cost: [5, 5000][rng.below(2)])
}

// A last release that scatters the application's modules over a few bundles, with no regard for the
// rules. Some modules are new since then, some are gone, and some sizes and kinds are out of date.
pub fn random_last(seed: u32, app: App) -> LastRelease {
  var rng = random.new(~seed), ids = [0, 1, 2, 5, 8, 9, 11, 20]
  rng.shuffle(edit ids)
  var bundles = ids[..1 + rng.below(8)].map(id => {
    LastBundle { id, public: rng.below(3) > 0, bytes: 0, modules: [] }
  })

  for each in app.modules {
    if rng.below(6) == 0 { continue }
    edit holder = bundles[rng.below(bundles.size)]
    holder.modules.insert(rng.below(holder.modules.size + 1), each.name)
    if rng.below(8) > 0 { holder.bytes += each.bytes }
  }

  if rng.below(3) == 0 { bundles[0].modules.push("gone") }
  LastRelease.new(LastManifest { bundles, next_id: if rng.below(2) == 0 { 30 } else { none } })
}

fn scaled_up(take small: Description, count_factor: Int) -> Description {
  var heavy = small
  for edit visit in heavy.visits { visit.count *= count_factor }
  visitors = heavy.visits.sum(visit => visit.count) + heavy.screens.size
  one_visit =
    heavy.modules.sum(each => each.bytes) + max(heavy.modules.size, 1) * heavy.request_cost
  factor = (Int.max_value() / visitors - heavy.modules.size) / max(one_visit, 1)
  for edit each in heavy.modules { each.bytes *= factor }
  heavy.request_cost *= factor
  heavy
}

// Shares out the largest totals that are allowed, between each module's size and its request.
fn with_near_ties(take small: Description, shape: Shape, edit rng: Rng) -> Description {
  var site = small
  for edit visit in site.visits { visit.count = 1 }
  share = Int.max_value() / (site.visits.size + site.screens.size) / max(site.modules.size, 1) - 4
  base = if shape is :close { share / 2 } else { 0 }
  for edit each in site.modules { each.bytes = base + rng.below(4) }
  site.request_cost = share - base
  site
}
