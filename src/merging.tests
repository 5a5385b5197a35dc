import ./app { App, Visit }
import ./comparison { Comparison }
import ./homes { join_by_home }
import ./replay { Replay }
import ./samples { Shape, crowded_description, random_app, random_last, sketch }

fn one_bundle_each(app: App) -> Plan {
  Plan.new(app, List.filled_by(app.modules.size, at => Size(at)))
}

fn fitted(app: App) -> List<Size> {
  plan = one_bundle_each(app)
  plan.merged(meet_limit(plan)).bundle_of
}

test "the visits decide which merge wastes least" {
  modules = "map:10 chart:20 table:500"
  screens = "all:map,chart,table trip:map stats:chart,table"
  expect fitted(sketch(modules, screens, "100:trip 100:stats", limit: 2)) == [0, 1, 1]

  apart = "all:map,chart,table trip:map stats:chart sheet:table"
  expect fitted(sketch(modules, apart, "9:trip,stats 9:sheet", limit: 2)) == [0, 0, 1]
  expect fitted(sketch(modules, apart, "9:trip,sheet 9:stats", limit: 2)) == [0, 1, 0]
}

test "nothing is merged while the limit is met" {
  expect fitted(sketch("a:1 b:1", "home:a,b", "5:home", limit: 2)) == [0, 1]
}

test "a free merge of public code with an administrator's isn't made" {
  app = sketch("a:9 b:9 bans:0", "one:a two:b !staff:a,b,bans", "5:one 5:two", limit: 2)
  expect fitted(app) == [0, 0, 1]
}

test "prices that are closer than a byte are told apart, and equal fractions tie" {
  most = Int.max_value()
  expect Price { bytes: most, per: 3 }.order(Price { bytes: most / 3, per: 1 }) > 0
  expect Price { bytes: most, per: most - 1 }.order(Price { bytes: most - 1, per: most - 2 }) < 0
  expect Price { bytes: -most, per: 1 }.order(Price { bytes: 1 - most, per: 1 }) < 0
  expect Price { bytes: most - 1, per: 6 }.order(Price { bytes: most / 3, per: 2 }) == 0
}

fn thrifty(app: App, spare_bytes: Int) -> List<Size> {
  plan = one_bundle_each(app)
  plan.merged(save_requests(plan, spare_bytes)).bundle_of
}

// Merging wastes 2 * 50 bytes, and saves 10 requests.
fn checkout(cost: Int) -> App {
  sketch("cart:9 pay:50", "one:cart two:pay", "10:one,two 2:one", cost: cost)
}

test "a merge is made if its requests are worth more than its waste" {
  expect thrifty(checkout(cost: 11), 1000) == [0, 0]
  expect thrifty(checkout(cost: 10), 1000) == [0, 1]
}

test "the dearest request that's allowed doesn't overflow a price" {
  // There are 12 visitors and 2 screens, and the 2 modules weigh 59 bytes.
  expect thrifty(checkout(cost: (Int.max_value() / 14 - 59) / 2), 1000) == [0, 0]
}

test "a merge isn't made without the bytes to spare" {
  expect thrifty(checkout(cost: 999), 100) == [0, 0]
  expect thrifty(checkout(cost: 999), each(99, 0, -1)) == [0, 1]
}

test "an assumed visitor's waste needs no spare bytes, but has to be worth the requests" {
  banner = each(2999, 3000)
  app = sketch("core:9 banner:{banner}", "home:core,banner error:core", "3:home", cost: 1000)
  expect thrifty(app, 0) == if banner == 2999 { [0, 0] } else { [0, 1] }
  expect thrifty(app, -1) == [0, 1]
}

// The real visitors waste 2 * faq bytes, and save 3 requests. The assumed one saves a fourth.
test "real visitors may break even on a merge, but never pay for an assumed visitor's request" {
  faq = each(150, 151)
  screens = "home:header help:header,faq error:header,faq"
  app = sketch("header:9 faq:{faq}", screens, "2:home 3:help", cost: 100)
  expect thrifty(app, 1000) == if faq == 150 { [0, 0] } else { [0, 1] }
}

// Each merge wastes 10 of the real visitors' bytes, and 10 of an assumed visitor's.
test "only the real visitors' waste adds up against the spare bytes" {
  screens = "ab:a,b a:a lone-a:a cd:c,d c:c lone-c:c"
  app = sketch("a:1 b:10 c:1 d:10", screens, "9:ab 1:a 5:cd 1:c", cost: 100)
  expect thrifty(app, 20) == [0, 0, 1, 1]
  expect thrifty(app, each(19, 10)) == [0, 0, 1, 2]
  expect thrifty(app, 9) == [0, 1, 2, 3]
}

// The model keeps a bundle as a list of modules, and prices every pair afresh at each step. Its
// prices are whole numbers, so nothing is rounded.
type Model { app: read App, bundles: List<List<Size>>, merges: List<List<Size>> = [] }

fn Model.new(app: App, start: Plan) -> Model {
  Model { app, bundles: start.bundles.map(bundle => bundle.modules) }
}

fn Model.fetches(self, screen: Size, bundle: [Size]) -> Bool {
  bundle.any(member => @app.screens[screen].needs.has(member))
}

fn Model.real_visitors(self, bundle: [Size]) -> Int {
  @app.visits.sum(visit => {
    if visit.screens.any(screen => @fetches(screen, bundle)) { visit.count } else { 0 }
  })
}

fn Model.visitors(self, bundle: [Size]) -> Int {
  var count = @real_visitors(bundle)
  for screen in 0..@app.screens.size {
    is_visited = @app.visits.any(visit => visit.screens.has(screen))
    if not is_visited and @fetches(screen, bundle) { count += 1 }
  }

  count
}

fn Model.traffic(self, bundle: [Size]) -> Int {
  @visitors(bundle) * bundle.sum(member => @app.modules[member].bytes)
}

fn Model.waste(self, a: [Size], b: [Size]) -> Int { @traffic(a + b) - @traffic(a) - @traffic(b) }

fn Model.real_traffic(self, bundle: [Size]) -> Int {
  @real_visitors(bundle) * bundle.sum(member => @app.modules[member].bytes)
}

fn Model.real_waste(self, a: [Size], b: [Size]) -> Int {
  @real_traffic(a + b) - @real_traffic(a) - @real_traffic(b)
}

fn Model.relieved(self, a: [Size], b: [Size]) -> Int {
  var count = 0
  for screen in 0..@app.screens.size {
    is_over = @bundles.count(bundle => @fetches(screen, bundle)) > @app.request_limit
    if is_over and @fetches(screen, a) and @fetches(screen, b) { count += 1 }
  }

  count
}

fn Model.cheapest(self, price: fn([Size], [Size]) -> i128?) -> (Size, Size)? {
  var priced = List<(i128, Size, Size)>()
  for later, a in @bundles {
    for earlier, b in @bundles[..later] {
      if @app.is_public[a[0]] != @app.is_public[b[0]] { continue }
      priced.push((price(a, b) else continue, later, earlier))
    }
  }

  (_, later, earlier) = try priced.min_by(entry => entry.0)
  (later, earlier)
}

fn Model.merge(edit self, later: Size, earlier: Size) {
  a = @bundles.remove(later)
  b = @bundles.remove(earlier)
  @bundles.push(a + b)
  @merges.push((a + b).sorted())
}

fn Model.bundle_of(self) -> List<Size> {
  in_order = @bundles.map(bundle => bundle.sorted()).sorted()
  List.filled_by(@app.modules.size, at => {
    Size(in_order.find_where(bundle => bundle.has(at)) else panic("a module was lost"))
  })
}

// The modules of each real merge, in order. A wrong choice often leads to the same bundles in the
// end, so those alone would hide it.
fn merges_made(start: Plan, goal: Goal) -> List<List<Size>> {
  var merger = Merger.new(start, goal), members = start.bundles.map(bundle => bundle.modules)
  merger.run()
  members.grow_to(merger.parts.size, [])
  for number, part in merger.parts {
    later = part.merged_into else continue
    members[later] = (members[later] + members[number]).sorted()
  }

  members.split_off(start.bundles.size)
}

// A merge relieves at most 6 screens, so its waste for each 60 requests is a whole number.
fn expect_fitted(start: Plan, bundle_of: [Size]) {
  var model = Model.new(start.app, start)
  loop {
    (later, earlier) = model.cheapest((a, b) => {
      relieved = model.relieved(a, b)
      expect relieved <= 6
      if relieved > 0 { i128(model.waste(a, b)) * i128(60 / relieved) } else { none }
    }) else break

    model.merge(later, earlier)
  }

  expect merges_made(start, :meet_limit) == model.merges
  expect bundle_of == model.bundle_of()
}

test "meeting the limit agrees with a slow model" (seed: u32) {
  app = random_app(seed, each(Shape.all))
  expect_fitted(one_bundle_each(app), fitted(app))
  expect Plan.new(app, fitted(app)).downloads.all(fetched => fetched.size <= app.request_limit)
}

test "the carried plan meets the limit as the slow model does" (seed: u32) {
  app = random_app(seed, each(Shape.all))
  last = random_last(seed, app)
  fresh = Comparison.run(app)
  joined = fresh.groups.merged(join_by_home(fresh.groups, last))
  expect_fitted(joined, fresh.carried_from(last).new_way.plan.bundle_of)
}

test "saving requests agrees with a slow model" (seed: u32) {
  app = random_app(seed, each(Shape.all))
  for spare_bytes in [-1, 0, 30, 1000, 1_000_000, 1 << 56, Int.max_value()] {
    var model = Model.new(app, one_bundle_each(app)), left = spare_bytes
    loop {
      (later, earlier) = model.cheapest((a, b) => {
        saved = model.visitors(a) + model.visitors(b) - model.visitors(a + b)
        price = model.waste(a, b) - saved * app.request_cost
        real_saved = model.real_visitors(a) + model.real_visitors(b) - model.real_visitors(a + b)
        real_waste = model.real_waste(a, b)
        qualifies = price < 0 and real_waste <= left and real_waste <= real_saved * app.request_cost
        if qualifies { i128(price) } else { none }
      }) else break

      left -= model.real_waste(model.bundles[later], model.bundles[earlier])
      model.merge(later, earlier)
    }

    goal = Goal.save_requests(app.request_cost, spare_bytes)
    expect merges_made(one_bundle_each(app), goal) == model.merges
    expect thrifty(app, spare_bytes) == model.bundle_of()
  }
}

test "saving requests keeps to the spare bytes in the replay, and never raises its cost" (
  seed: u32,
) {
  app = random_app(seed, each(Shape.all))
  before = Replay.of(one_bundle_each(app)).totals
  for spare_bytes in [0, 30, 1000, Int.max_value()] {
    after = Replay.of(Plan.new(app, thrifty(app, spare_bytes))).totals
    expect after.bytes - before.bytes <= spare_bytes
    expect after.bytes - before.bytes <= (before.requests - after.requests) * app.request_cost
  }
}

// Keeps no offers, and prices every pair afresh at each step.
fn Merger.run_slowly(edit self) {
  loop {
    var best: Offer? = none
    for at, part in @unmerged {
      for partner in @unmerged[..at] {
        price = @price(@parts[part], @parts[partner]) else continue
        if best is some(earlier) and price.order(earlier.price) >= 0 { continue }
        best = Offer { price, part, partner }
      }
    }

    cheapest = best else return
    _ = @merge(cheapest.part, cheapest.partner)
  }
}

test "keeping offers for later never changes a merge" (seed: u32) {
  app = App.new(crowded_description(seed, visited_screens: each(24, 4)))
  plan = one_bundle_each(app)
  for goal in [Goal.meet_limit, :save_requests(app.request_cost, each(0, 3000))] {
    var slow = Merger.new(plan, goal)
    slow.run_slowly()
    expect propose(plan, goal) == slow.labels(plan.bundles.size)
  }
}
