// Chooses which bundles to merge. It's greedy: each step makes the merge with the lowest price.
// It only proposes labels, which Plan.merged turns into a plan that keeps the rules.
import bitset { BitSet }
import ./crowd { Crowd, Visitors }
import ./plan { Plan }

// Merges until no screen is over the request limit. A merge's price is the bytes that it wastes,
// for each request that it takes from a screen that's over the limit.
pub fn meet_limit(plan: Plan) -> List<Size> { propose(plan, :meet_limit) }

// Merges while the requests that a merge saves are worth more than the bytes that it wastes, and
// wastes at most `spare_bytes` in all. A merge's price is the waste less that worth.
pub fn save_requests(plan: Plan, spare_bytes: Int) -> List<Size> {
  propose(plan, :save_requests(plan.app.request_cost, spare_bytes))
}

type Goal = meet_limit | save_requests(request_cost: Int, spare_bytes: Int)

fn propose(plan: Plan, goal: Goal) -> List<Size> {
  var merger = Merger.new(plan, goal)
  merger.run()
  merger.labels(plan.bundles.size)
}

// One of the plan's bundles, or the result of a merge.
type Part {
  bytes: Int,
  is_public: Bool,
  screens: BitSet,
  visitors: Visitors,
  visitor_count: Int,
  merged_into: Size? = none,
}

// A part's cheapest merge with an earlier part.
data Offer { price: F64, part: Size, partner: Size }

fn is_cheaper(a: Offer, b: Offer) -> Bool {
  a.price < b.price or (a.price == b.price and a.part < b.part)
}

type Merger {
  goal: Goal,
  crowd: Crowd,
  parts: List<Part>,     // A merge adds a part, and leaves its two halves as they were.
  unmerged: List<Size>,  // In ascending order.
  excess: List<Int>,     // For each screen, its requests less the limit.
  over_limit: BitSet,
  wasted: Int = 0,  // The bytes that the merges so far have wasted.
}

fn Merger.new(plan: Plan, goal: Goal) -> Merger {
  crowd = Crowd.new(plan.app)
  var users = List.filled(plan.bundles.size, List<Size>()), over_limit = BitSet.new()
  excess = plan.downloads.map(fetched => fetched.size - plan.app.request_limit)
  for screen, fetched in plan.downloads {
    for number in fetched { users[number].push(screen) }
    if excess[screen] > 0 { over_limit.add(screen) }
  }

  var parts = List<Part>(), unmerged = List<Size>()
  for number, bundle in plan.bundles {
    visitors = crowd.opening(users[number])
    visitor_count = crowd.count(visitors)
    screens = BitSet.of(users[number])
    parts.push(Part {
      bytes: bundle.bytes,
      is_public: bundle.is_public,
      screens,
      visitors,
      visitor_count,
    })

    unmerged.push(number)
  }

  Merger { goal, crowd, parts, unmerged, excess, over_limit }
}

// The price of merging two parts must never fall as other merges are made. An offer that's out of
// date is then too low, if anything, so it only has to be looked at when it reaches the top.
fn Merger.run(edit self) {
  var offers = Heap.of(@unmerged.filter_map(part => @best_offer(part)), is_cheaper)
  while offers.pop(is_cheaper) is some(offer) {
    if @parts[offer.part].merged_into is not none { continue }
    part = if @still_stands(offer) { @merge(offer.part, offer.partner) } else { offer.part }
    if @best_offer(part) is some(next) { offers.push(next, is_cheaper) }
  }
}

fn Merger.still_stands(self, offer: Offer) -> Bool {
  partner = @parts[offer.partner]
  partner.merged_into is none and @price(@parts[offer.part], partner) == offer.price
}

fn Merger.best_offer(self, part: Size) -> Offer? {
  var best: Offer? = none
  for partner in @unmerged {
    if partner >= part { break }
    price = @price(@parts[part], @parts[partner]) else continue
    if best is some(offer) and offer.price <= price { continue }
    best = Offer { price, part, partner }
  }

  best
}

// Returns none for a merge that isn't allowed or doesn't help.
fn Merger.price(self, a: Part, b: Part) -> F64? {
  if a.is_public != b.is_public { return none }
  match @goal {
    :meet_limit => {
      relieved = count_in_all(a.screens, b.screens, @over_limit)
      if relieved == 0 { return none }
      F64(wasted_bytes(a, b, @crowd.count_shared(a.visitors, b.visitors))) / F64(relieved)
    }
    :save_requests(request_cost, spare_bytes) => {
      saved_requests = @crowd.count_shared(a.visitors, b.visitors)
      waste = wasted_bytes(a, b, saved_requests)
      price = waste - saved_requests * request_cost
      if price < 0 and @wasted + waste <= spare_bytes { F64(price) } else { none }
    }
  }
}

// After a merge, the visitors who fetched just one of the parts fetch the other too.
fn wasted_bytes(a: Part, b: Part, shared_visitors: Int) -> Int {
  (a.visitor_count - shared_visitors) * b.bytes + (b.visitor_count - shared_visitors) * a.bytes
}

fn count_in_all(a: BitSet, b: BitSet, c: BitSet) -> Int {
  (x, y, z) = (a.key(), b.key(), c.key())  // A key leaves out the empty words at its end.
  var count = 0
  for at in 0..min(x.size, min(y.size, z.size)) { count += (x[at] & y[at] & z[at]).count_ones() }
  count
}

// Returns the new part.
fn Merger.merge(edit self, first: Size, second: Size) -> Size {
  var part = copy @parts[first]
  other = @parts[second]
  for screen in other.screens.iter() {
    if not part.screens.has(screen) { continue }
    @excess[screen] -= 1
    if @excess[screen] == 0 { @over_limit.remove(screen) }
  }

  @wasted += wasted_bytes(part, other, @crowd.count_shared(part.visitors, other.visitors))
  part.bytes += other.bytes
  part.screens.add_all(other.screens)
  part.visitors.add_all(other.visitors)
  part.visitor_count = @crowd.count(part.visitors)

  number = @parts.size
  @parts.push(part)
  @parts[first].merged_into = number
  @parts[second].merged_into = number
  @unmerged.retain(each => each != first and each != second)
  @unmerged.push(number)
  number
}

// Labels each of the first `count` parts with the part that it ended up in.
fn Merger.labels(self, count: Size) -> List<Size> {
  var labels = List.filled(@parts.size, Size(0))
  for number, part in reverse @parts {
    labels[number] = if part.merged_into is some(later) { labels[later] } else { number }
  }

  labels.truncate(count)
  labels
}
