import ./comparison { Comparison }
import ./samples { Shape, last_release, random_app, random_last, sketch }

// Returns the modules of each bundle, once the groups are joined.
fn joined(app: App, last: Str) -> List<Text> {
  groups = Comparison.run(app).groups
  plan = groups.merged(join_by_home(groups, last_release(last)))
  plan.bundles.map(bundle => bundle.modules.map(member => app.modules[member].name).join(","))
}

// Modules a and b are one group, and x and y are a group each.
fn with_sizes(a: Int, b: Int) -> App { sketch("a:{a} b:{b} x:1 y:1", "ab:a,b x:x y:y") }

test "a group goes to the bundle that held most of its bytes, at today's sizes" {
  last = "0:900:a,x 1:2:b,y"
  expect joined(with_sizes(6, 5), last) == ["a,b,x", "y"]
  expect joined(with_sizes(5, 6), last) == ["a,b,y", "x"]
}

test "a bundle's share of a group is added up over its modules" {
  app = sketch("a:5 b:3 c:3 x:1 y:1", "abc:a,b,c x:x y:y")
  expect joined(app, "0:6:a,x 1:7:b,c,y") == ["a,b,c,y", "x"]
}

test "a tie goes to the lowest id, wherever it's listed" {
  size = each(0, 5)
  expect joined(with_sizes(size, size), "9:6:a,x 4:6:b,y") == ["a,b,y", "x"]
  expect joined(with_sizes(size, size), "9:6:b,y 4:6:a,x") == ["a,b,x", "y"]
}

test "an empty module is enough for a home, and new modules alone have none" {
  expect joined(with_sizes(0, 900), "0:1:x 1:1:a,y") == ["a,b,y", "x"]
  expect joined(with_sizes(1, 1), each("", "0:1:gone")) == ["a,b", "x", "y"]
}

test "groups of one home stay apart by today's kind, and so does what no screen needs" {
  app = sketch("a:1 b:1 c:1 d:1 unused:1", "a:a b:b !c:c !d:d")
  expect joined(app, each("0:5:a,b,c,d,unused", "!0:5:a,b,c,d,unused")) == ["a,b", "c,d", "unused"]
}

// Searches every last bundle, from the lowest id, for the one that held most of the group's bytes.
fn slow_home(group: Bundle, app: App, last: LastRelease) -> Int? {
  if not app.screens.any(screen => screen.needs.has(group.modules[0])) { return none }
  var home: Int? = none, most_bytes = -1
  for earlier in last.bundles.sorted_by(each => each.id) {
    held = group.modules.filter(member => earlier.modules.has(app.modules[member].name))
    bytes = held.sum(member => app.modules[member].bytes)
    if not held.is_empty() and bytes > most_bytes {
      home = earlier.id
      most_bytes = bytes
    }
  }

  home
}

test "joining agrees with a slow model" (seed: u32) {
  app = random_app(seed, each(Shape.all))
  last = random_last(seed, app)
  groups = Comparison.run(app).groups
  labels = join_by_home(groups, last)
  homes = groups.bundles.map(group => slow_home(group, app, last))
  for a, this in groups.bundles {
    for b, that in groups.bundles[..a] {
      belong = homes[a] is not none and homes[a] == homes[b] and this.is_public == that.is_public
      expect (labels[a] == labels[b]) == belong
    }
  }
}
