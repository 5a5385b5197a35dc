import ./samples { sketch }

const modules = "core:100 cart:20 help:4"
const screens = "home:core pay:cart,core faq:help"

test "a visitor fetches a bundle once, at the first screen that needs it" {
  app = sketch(modules, screens, "3:home,pay,home 2:pay")
  expect Replay.of(Plan.new(app, [0, 1, 2])) == Replay {
    totals: Totals { bytes: 600, requests: 10 },
    bytes_by_screen: [300, 3 * 20 + 2 * 120, 0],
  }
}

test "a merged bundle is fetched whole" {
  app = sketch(modules, screens, "3:home 2:faq,pay")
  expect Replay.of(Plan.new(app, [0, 1, 1]))
    == Replay { totals: Totals { bytes: 548, requests: 7 }, bytes_by_screen: [300, 200, 48] }
}

test "an empty visit fetches nothing" {
  app = sketch(modules, screens, each("", "5:"))
  expect Replay.of(Plan.new(app, [0, 1, 2]))
    == Replay { totals: Totals { bytes: 0, requests: 0 }, bytes_by_screen: [0, 0, 0] }
}

test "a bundle that's already cached costs neither bytes nor a request" {
  app = sketch(modules, screens, "3:home,pay,home 2:faq")
  plan = Plan.new(app, [0, 1, 2])
  expect Replay.with_cache(plan, [false, false, false]).totals == Totals { bytes: 368, requests: 8 }
  expect Replay.with_cache(plan, [true, false, false]).totals == Totals { bytes: 68, requests: 5 }
  expect Replay.with_cache(plan, [true, true, true]).totals == Totals { bytes: 0, requests: 0 }
}
