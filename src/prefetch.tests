import json
import random
import ./app { Description, VisitDescription }
import ./last { LastRelease }
import ./manifest { Manifest }
import ./outcome { Outcome }
import ./samples { Shape, random_description, random_last, sketch }

// Returns each screen's likely next screens, as in "a:bc b: c:a".
fn likely(visits: Str, percent: Threshold) -> Text {
  app = sketch("", "a b c", visits)
  next_screens = likely_next_screens(app, percent)
  List
    .filled_by(app.screens.size, at => {
      names = next_screens[at].map(next => app.screens[next].name)
      "{app.screens[at].name}:{names.sorted().join("")}"
    })
    .join(" ")
}

test "a screen is likely next from exactly the given share of the visitors" {
  visits = "25:a,b 24:a,c 51:a"
  expect likely(visits, 24) == "a:bc b: c:"
  expect likely(visits, 25) == "a:b b: c:"
  expect likely(visits, 26) == "a: b: c:"
}

test "only the step directly afterward counts" {
  expect likely("1:a,b,c", each(1, 100)) == "a:b b:c c:"
}

test "a visitor who ends at a screen is one of its visitors" {
  expect likely("1:a,b 1:c,a", 50) == "a:b b: c:a"
  expect likely("1:a,b 1:c,a", 51) == "a: b: c:a"
}

test "a visit counts once, however often it repeats a screen or a step" {
  expect likely("1:a,b,a,b,a,b 2:a", 33) == "a:b b:a c:"
  expect likely("1:a,b,a,b,a,b 2:a", 34) == "a: b:a c:"
  expect likely("1:a,b,a,c,a", 100) == "a:bc b:a c:a"
}

test "a screen isn't next after itself, and a step doesn't span two visits" {
  expect likely("1:a,a,a,b 1:c", 1) == "a:b b: c:"
}

test "a screen that no visit opens has no likely next screen" {
  expect likely(each("", "5:", "5:a"), 1) == "a: b: c:"
}

test "the largest counts are compared exactly" {
  half = (Int.max_value() - 3) / 2
  expect likely("{half}:a,b {half - 1}:a,c 1:a", 50) == "a:b b: c:"
}

// Gives each module a bundle of its own, and returns what each screen prefetches.
fn prefetches(screens: Str, visits: Str) -> List<List<Size>> {
  app = sketch("core:1 cart:1 form:1 bans:1 logs:1", screens, visits)
  list_prefetches(Plan.new(app, [0, 1, 2, 3, 4]), 50)
}

test "a screen prefetches each bundle that it lacks once, in the plan's order" {
  expect prefetches("home:core sign:form,core pay:form,cart", "1:home,sign 1:home,pay,sign")
    == [[1, 2], [], [0]]
}

const with_staff = "login:core pay:cart !staff:core,cart,bans !audit:logs"

test "a public screen prefetches only the public bundles of an administrator's screen" {
  expect prefetches(with_staff, "1:login,staff") == [[1], [], [], []]
  expect prefetches(with_staff, "1:login,audit") == [[], [], [], []]
}

test "visitors who go on to an administrator's screen still count" {
  expect prefetches(with_staff, "2:login,audit 1:login,pay") == [[], [], [], []]
}

test "an administrator's screen prefetches both kinds of bundle" {
  expect prefetches(with_staff, "1:audit,staff") == [[], [], [], [0, 1, 3]]
}

fn slow_is_likely_next(visits: [VisitDescription], from: Text, to: Text, percent: Int) -> Bool {
  var visitors: i128 = 0, followers: i128 = 0
  for visit in visits {
    route = visit.screens
    var follows = false
    for at in 1..route.size {
      follows = follows or (route[at - 1] == from and route[at] == to)
    }

    if route.has(from) { visitors += visit.count }
    if follows { followers += visit.count }
  }

  from != to and visitors > 0 and followers * 100 >= visitors * percent
}

// Adds the lists by name, as README.md and NOTES.md describe them, and with rule 3.
fn slow_with_prefetch(take plain: Manifest, site: Description, percent: Int) -> Manifest {
  var manifest = copy plain
  for at, screen in plain.screens {
    likely_next = plain.screens.filter(
      next => slow_is_likely_next(site.visits, screen.name, next.name, percent)
    )
    wanted = plain.bundles.filter(bundle => {
      likely_next.any(next => next.bundles.has(bundle.id))
        and not screen.bundles.has(bundle.id)
        and (bundle.public or site.screens[at].admin)
    })

    manifest.screens[at].prefetch = wanted.map(bundle => bundle.id)
  }

  manifest
}

// Its visits are long enough to repeat steps.
fn wandering_site(seed: u32, shape: Shape) -> Description {
  var site = random_description(seed, shape), rng = random.new(seed ^ 1)
  for edit visit in site.visits {
    for _ in 0..rng.below(5) {
      visit.screens.push(site.screens[rng.below(site.screens.size)].name)
    }
  }

  site
}

test "the whole manifest agrees with a slow model" (seed: u32, drawn: Threshold) {
  site = wandering_site(seed, each(Shape.all))
  app = App.new(site)
  for last in [none, some(random_last(seed, app))] {
    plain = Outcome.new(app, last, none).manifest
    for percent in [drawn, 1, 50, 100] {
      expect Outcome.new(app, last, percent).manifest == slow_with_prefetch(plain, site, percent)
    }
  }
}

test "a manifest with lists to prefetch serves as the last one, like any other" (seed: u32) {
  app = App.new(wandering_site(seed, :small))
  plain = LastRelease.read(json.encode(Outcome.new(app, none, none).manifest))
  prefetching = LastRelease.read(json.encode(Outcome.new(app, none, prefetch: 1).manifest))
  expect prefetching.bundles == plain.bundles and prefetching.next_id == plain.next_id
}
