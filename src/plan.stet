// A division of the modules into bundles. A bundler only proposes which modules go together. The
// rest is worked out here, and the claims say that no Plan can break the rules, whoever proposed
// it.
import ./app { App, Screen, has_public_user }

pub data Bundle { modules: List<Size>, bytes: Int, is_public: Bool }

pub type Plan {
  pub readonly app: read App,
  pub readonly bundles: List<Bundle>,
  pub readonly bundle_of: List<Size>,        // For each module, the bundle that it's in.
  pub readonly downloads: List<List<Size>>,  // For each screen, the bundles that it fetches.
}
  claim @bundle_of.size == @app.modules.size and @downloads.size == @app.screens.size
  claim every number in @bundle_of { number < @bundles.size }
  claim every bundle in @bundles {
    every member in bundle.modules { member < @app.modules.size }
  }
  claim every fetched in @downloads {
    every number in fetched { number < @bundles.size }
  }
  // **One bundle each.** Each module is listed once in its own bundle, and in no other.
  claim every number, bundle in @bundles {
    every member, holder in @bundle_of {
      bundle.modules.count(each => each == member) == if holder == number { 1 } else { 0 }
    }
  }
  // **Nothing missing.** A screen fetches a bundle that lists each module that it needs.
  claim every at, screen in @app.screens {
    every needed in screen.needs {
      any number in @downloads[at] { @bundles[number].modules.has(needed) }
    }
  }
  // **Nothing extra.** A screen fetches only bundles that list a module that it needs, each once.
  claim every at, screen in @app.screens {
    every number in @downloads[at] {
      any needed in screen.needs { @bundles[number].modules.has(needed) }
    }
  }
  claim every fetched in @downloads { fetched.all_distinct(number => number) }
  // **Nothing exposed.** A public bundle holds only unmarked modules that a public screen needs,
  // and a public screen fetches only public bundles.
  claim every bundle in @bundles {
    every member in bundle.modules {
      if bundle.is_public {
        has_public_user(@app.screens, member) and not @app.modules[member].admin_only
      }
    }
  }
  claim every at, screen in @app.screens {
    every number in @downloads[at] { screen.is_admin or @bundles[number].is_public }
  }
  claim every bundle in @bundles {
    bundle.modules.size > 0 and bundle.modules.all_distinct(member => member)
  }
  // A bundle weighs what its modules do.
  claim every bundle in @bundles {
    bundle.bytes == bundle.modules.sum(member => @app.modules[member].bytes)
  }

// A proposal that breaks a rule. Only a bug in a bundler leads to one.
pub table BadProposal | message: LogLine {
  wrong_size          | "doesn't give every module one bundle"
  exposes             | "puts administrator-only code in a public bundle"
  misgroups           | "doesn't group the modules by the screens that need them"
  over_limit          | "leaves a screen over the request limit"
}

// Puts modules with the same label in one bundle. Bundles are in the order of their first modules.
pub fn Plan.new(app: App, labels: [Size]) -> Plan {
  claim if succeeds { identical(result.app, app) }
  claim if succeeds { groups_alike(result.bundle_of, labels) }

  if labels.size != app.modules.size { fail BadProposal.wrong_size }
  (bundle_of, count) = renumber(labels)
  bundles = make_bundles(app, list_members(bundle_of, count))
  prove every bundle in bundles { bundle.modules.size > 0 }
  downloads = list_downloads(app.screens, bundle_of)
  Plan { app, bundles, bundle_of, downloads }
}

// Two items share a label in one list exactly when they do in the other.
pub spec fn groups_alike(these: [Size], those: [Size]) -> Bool {
  these.size == those.size and every a in 0..these.size {
    every b in 0..these.size { (these[a] == these[b]) == (those[a] == those[b]) }
  }
}

// Merges the bundles that have the same label.
pub fn Plan.merged(take self, labels: [Size]) -> Plan {
  claim if succeeds { identical(result.app, old @app) }
  claim if succeeds {
    labels.size == (old @bundles).size
      and groups_alike(result.bundle_of, (old @bundle_of).map(number => labels[number]))
  }

  if labels.size != @bundles.size { fail BadProposal.wrong_size }
  Plan.new(@app, @bundle_of.map(number => labels[number]))
}

// What the screen fetches in order to load, from an empty cache.
pub fn Plan.screen_bytes(self, screen: Size) -> Int {
  @downloads[screen].sum(number => @bundles[number].bytes)
}

fn make_bundles(app: App, member_lists: [List<Size>]) -> List<Bundle> {
  proved require every members in member_lists {
    every member in members { member < app.modules.size }
  }

  claim if succeeds { result.size == member_lists.size }
  claim if succeeds {
    every number, bundle in result {
      bundle.modules == member_lists[number]
        and bundle.bytes == bundle.modules.sum(member => app.modules[member].bytes)
        and every member in bundle.modules { app.is_public[member] == bundle.is_public }
    }
  }

  var bundles = List<Bundle>()
  for modules in member_lists {
    is_public = modules.any(member => app.is_public[member])
    if is_public and modules.any(member => not app.is_public[member]) { fail BadProposal.exposes }
    bytes = modules.sum(member => app.modules[member].bytes)
    bundles.push(Bundle { modules, bytes, is_public })
  }

  bundles
}

// Numbers the different labels from 0, and also returns how many there are.
fn renumber(labels: [Size]) -> (List<Size>, Size) {
  claim groups_alike(result.0, labels)
  claim every number in result.0 { number < result.1 }
  claim every number in 0..result.1 { result.0.has(number) }

  var numbers = Map<Size, Size>(), renumbered = List<Size>()
  for at, label in labels {
    invariant renumbered.size == at
    invariant every done in 0..at { numbers.get(labels[done]) == renumbered[done] }
    invariant every _, number in numbers { number < numbers.size }
    invariant every a, first in numbers {
      every b, second in numbers { a == b or first != second }
    }

    next = numbers.size
    renumbered.push(numbers.get_or_insert(label, next))
  }

  (renumbered, numbers.size)
}

fn list_members(bundle_of: [Size], count: Size) -> List<List<Size>> {
  claim result.size == count
  claim every members in result {
    members.all_distinct(member => member) and every member in members { member < bundle_of.size }
  }

  claim every number, members in result {
    every member, holder in bundle_of {
      members.count(each => each == member) == if holder == number { 1 } else { 0 }
    }
  }

  var lists = List.filled(count, List<Size>())
  for next, its_bundle in bundle_of {
    // The modules before `next` are each listed once, in their own bundle, and the rest aren't yet.
    invariant every number, members in lists {
      every member, holder in bundle_of {
        members.count(each => each == member)
          == if member < next and holder == number { 1 } else { 0 }
      }
    }

    lists[its_bundle].push(next)
  }

  lists
}

fn list_downloads(screens: [Screen], bundle_of: [Size]) -> List<List<Size>> {
  claim result.size == screens.size
  claim every at, screen in screens { holds_exactly(result[at], screen.needs, bundle_of) }

  var downloads = List<List<Size>>()
  for screen in screens { downloads.push(bundles_holding(screen.needs, bundle_of)) }
  downloads
}

// Each of the modules is in one of the bundles, each of the bundles holds one of the modules, and
// no bundle is repeated.
spec fn holds_exactly(bundles: [Size], modules: [Size], bundle_of: [Size]) -> Bool {
  (every member in modules { member < bundle_of.size and bundles.has(bundle_of[member]) })
    and bundles.all_distinct(number => number)
    and every number in bundles {
      any member in modules { member < bundle_of.size and bundle_of[member] == number }
    }
}

fn bundles_holding(modules: [Size], bundle_of: [Size]) -> List<Size> {
  claim holds_exactly(result, modules, bundle_of)

  var numbers = Set<Size>()
  for member in modules { numbers.add(bundle_of[member]) }
  numbers.keys().sorted()
}
