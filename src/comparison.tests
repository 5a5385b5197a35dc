import ./replay { Totals }
import ./samples { Shape, gallery, last_release, one_byte_worse, random_app, sketch }

fn dashboard(limit: Int = 2) -> App {
  screens = "all:map,chart,table trip:map stats:chart,table sheet:table"
  sketch("map:10 chart:20 table:500", screens, "100:trip 100:stats 1:sheet", limit)
}

test "the new plan ships if it fetches fewer bytes" {
  app = dashboard()
  comparison = Comparison.run(app)
  expect comparison.old_way.plan.bundle_of == [0, 0, 1]
    and comparison.old_way.replay.totals.bytes == 56_500
  expect comparison.shipped().plan.bundle_of == [0, 1, 1]
    and comparison.new_way.replay.totals.bytes == 53_520
  expect not comparison.rejects_new_plan()
}

// In UTF-16, the emoji would come before the full-width letter.
test "screens are ordered by the bytes of their names in UTF-8" {
  app = sketch("", "😀 p2 é about Ａ p10 !Zoo z p")
  expect name_order(app.screens).map(at => app.screens[at].name).join(" ")
    == "Zoo about p p10 p2 z é Ａ 😀"
}

test "the new plan ships on a tie" {
  app = dashboard(limit: each(3, Int.max_value()))
  comparison = Comparison.run(app)
  expect comparison.new_way.replay.totals.bytes == comparison.old_way.replay.totals.bytes
  expect not comparison.rejects_new_plan()
}

test "the new plan is rejected if it fetches one byte more" {
  app = App.new(one_byte_worse())
  comparison = Comparison.run(app)
  expect comparison.new_way.replay.totals.bytes == 21
    and comparison.old_way.replay.totals.bytes == 20
  expect comparison.rejects_new_plan() and comparison.shipped().plan.bundle_of == [0, 0, 1]
}

test "both plans keep the first grouping, and neither is ever refused" (seed: u32) {
  app = random_app(seed, each(Shape.all))
  comparison = Comparison.run(app)
  for a in 0..app.modules.size {
    for b in 0..a {
      if app.screens.any(screen => screen.needs.has(a) != screen.needs.has(b)) { continue }
      for plan in [comparison.old_way.plan, comparison.new_way.plan] {
        expect plan.bundle_of[a] == plan.bundle_of[b]
      }
    }
  }
}

test "bytes that the new plan saves can pay for fewer requests" {
  modules = "map:10 chart:20 table:500 cart:5 pay:6"
  screens = "all:map,chart,table trip:map stats:chart,table sheet:table one:cart two:pay"
  app = sketch(modules, screens, "100:trip 100:stats 1:sheet 9:one,two 1:one", limit: 2, cost: 10)
  comparison = Comparison.run(app)
  expect comparison.shipped().plan.bundle_of == [0, 1, 1, 2, 2]
}

// Meeting the limit takes 2,980 bytes fewer than the old plan does, and merging cart with pay
// wastes pay's bytes once.
test "every spare byte can be spent on requests, and no more" {
  pay = each(2980, 2981)
  modules = "map:10 chart:20 table:500 cart:5 pay:{pay}"
  screens = "all:map,chart,table trip:map stats:chart,table sheet:table one:cart two:pay"
  app = sketch(modules, screens, "100:trip 100:stats 1:sheet 9:one,two 1:one", limit: 2, cost: 999)
  comparison = Comparison.run(app)
  expect not comparison.rejects_new_plan()
  expect comparison.shipped().plan.bundle_of[3..] == if pay == 2980 { [2, 2] } else { [2, 3] }
}

fn exact_cost(totals: Totals, app: App) -> i128 {
  i128(totals.bytes) + i128(app.request_cost) * i128(totals.requests)
}

test "saving requests never raises the cost, and never causes a rejection" (seed: u32) {
  app = random_app(seed, each(Shape.all))
  groups = Plan.new(app, OldBundler.group(app.modules.size, app.screens.map(each => each.needs)))
  fitted = Replay.of(groups.merged(merging.meet_limit(groups))).totals
  comparison = Comparison.run(app)
  (old_totals, new_totals) = (comparison.old_way.replay.totals, comparison.new_way.replay.totals)
  expect (new_totals.bytes > old_totals.bytes) == (fitted.bytes > old_totals.bytes)
  expect exact_cost(new_totals, app) <= exact_cost(fitted, app)
  if comparison.rejects_new_plan() {
    expect fitted.bytes > old_totals.bytes or exact_cost(fitted, app) > exact_cost(old_totals, app)
  }
}

test "the new plan is rejected as soon as its cost is higher" {
  cost = each(0, 499, 500, 501, (Int.max_value() / 173 - 1100) / 3)
  app = App.new(gallery(cost))
  expect Comparison.run(app).rejects_new_plan() == (cost > 500)
}

test "the carried plan joins groups by their homes, and then meets the limit" {
  app = dashboard()
  fresh = Comparison.run(app)
  expect fresh.carried_from(last_release("0:510:map,table")).new_way.plan.bundle_of == [0, 1, 0]
  expect fresh.carried_from(last_release("")).new_way.plan.bundle_of == [0, 1, 1]
}

test "the carried plan makes no merge to save requests" {
  app = sketch("cart:5 pay:6", "one:cart two:pay", "9:one,two", cost: 10)
  fresh = Comparison.run(app)
  expect fresh.new_way.plan.bundle_of == [0, 0]
  expect fresh.carried_from(last_release("")).new_way.plan.bundle_of == [0, 1]
}

test "a wrong answer from the Rust module is refused" {
  app = sketch("core:9 cart:9 bans:1", "pay:core,cart !staff:core,bans", limit: 2)
  OldBundler.group.answer_next([0, 1, 0])
  expect Comparison.run(app) fails BadProposal.exposes
  OldBundler.merge_smallest.answer_next([0, 1, 1])
  expect Comparison.run(app) fails BadProposal.exposes
  OldBundler.merge_smallest.answer_next([])
  expect Comparison.run(app) fails BadProposal.wrong_size

  crowded = dashboard()
  OldBundler.merge_smallest.answer_next([0, 1, 2])
  expect Comparison.run(crowded) fails BadProposal.over_limit
}

test "a first grouping that splits a group, or joins two, is refused" {
  app = sketch("core:9 cart:9 pay:9", "home:core shop:core,cart,pay")
  split: List<Size> = [0, 1, 2]
  joined: List<Size> = [0, 0, 0]
  OldBundler.group.answer_next(each(split, joined))
  expect Comparison.run(app) fails BadProposal.misgroups
}
