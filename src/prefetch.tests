import ./samples { sketch }

// Returns each screen's likely next screens, as in "a:bc b: c:a".
fn likely(visits: Str, percent: Threshold) -> Text {
  app = sketch("", "a b c", visits)
  next_screens = likely_next_screens(app, percent)
  List
    .filled_by(app.screens.size, at => {
      names = next_screens[at].map(next => app.screens[next].name)
      "{app.screens[at].name}:{names.sorted().join("")}"
    })
    .join(" ")
}

test "a screen is likely next from exactly the given share of the visitors" {
  visits = "25:a,b 24:a,c 51:a"
  expect likely(visits, 24) == "a:bc b: c:"
  expect likely(visits, 25) == "a:b b: c:"
  expect likely(visits, 26) == "a: b: c:"
}

test "only the step directly afterward counts" {
  expect likely("1:a,b,c", each(1, 100)) == "a:b b:c c:"
}

test "a visitor who ends at a screen is one of its visitors" {
  expect likely("1:a,b 1:c,a", 50) == "a:b b: c:a"
  expect likely("1:a,b 1:c,a", 51) == "a: b: c:a"
}

test "a visit counts once, however often it repeats a screen or a step" {
  expect likely("1:a,b,a,b,a,b 2:a", 33) == "a:b b:a c:"
  expect likely("1:a,b,a,b,a,b 2:a", 34) == "a: b:a c:"
  expect likely("1:a,b,a,c,a", 100) == "a:bc b:a c:a"
}

test "a screen isn't next after itself, and a step doesn't span two visits" {
  expect likely("1:a,a,a,b 1:c", 1) == "a:b b: c:"
}

test "a screen that no visit opens has no likely next screen" {
  expect likely(each("", "5:", "5:a"), 1) == "a: b: c:"
}

test "the largest counts are compared exactly" {
  half = (Int.max_value() - 3) / 2
  expect likely("{half}:a,b {half - 1}:a,c 1:a", 50) == "a:b b: c:"
}

// Gives each module a bundle of its own, and returns what each screen prefetches.
fn prefetches(screens: Str, visits: Str) -> List<List<Size>> {
  app = sketch("core:1 cart:1 form:1 bans:1 logs:1", screens, visits)
  list_prefetches(Plan.new(app, [0, 1, 2, 3, 4]), 50)
}

test "a screen prefetches each bundle that it lacks once, in the plan's order" {
  expect prefetches("home:core sign:form,core pay:form,cart", "1:home,sign 1:home,pay,sign")
    == [[1, 2], [], [0]]
}

const with_staff = "login:core pay:cart !staff:core,cart,bans !audit:logs"

test "a public screen prefetches only the public bundles of an administrator's screen" {
  expect prefetches(with_staff, "1:login,staff") == [[1], [], [], []]
  expect prefetches(with_staff, "1:login,audit") == [[], [], [], []]
}

test "visitors who go on to an administrator's screen still count" {
  expect prefetches(with_staff, "2:login,audit 1:login,pay") == [[], [], [], []]
}

test "an administrator's screen prefetches both kinds of bundle" {
  expect prefetches(with_staff, "1:audit,staff") == [[], [], [], [0, 1, 3]]
}
