// Chooses which bundles to merge. It's greedy: each step makes the merge with the lowest price.
// It only proposes labels, which Plan.merged turns into a plan that keeps the rules.
import bitset { BitSet }
import ./app { Positive }
import ./crowd { Audience, Crowd, Headcount, Visitors }
import ./plan { Plan }

// Merges until no screen is over the request limit. A merge's price is the bytes that it wastes,
// for each request that it takes from a screen that's over the limit.
pub fn meet_limit(plan: Plan) -> List<Size> { propose(plan, :meet_limit) }

// Merges while the requests that a merge saves are worth more than the bytes that it wastes. A
// merge's price is the waste less that worth, and counts the assumed visitors. The real visitors
// waste at most `spare_bytes` in all, and no merge raises their cost.
pub fn save_requests(plan: Plan, spare_bytes: Int) -> List<Size> {
  propose(plan, :save_requests(plan.app.request_cost, spare_bytes))
}

type Goal = meet_limit | save_requests(request_cost: Int, spare_bytes: Int)

fn propose(plan: Plan, goal: Goal) -> List<Size> {
  var merger = Merger.new(plan, goal)
  merger.run()
  merger.labels(plan.bundles.size)
}

// One of the plan's bundles, or the result of a merge.
type Part {
  bytes: Int,
  is_public: Bool,
  screens: BitSet,
  visitors: Visitors,
  headcount: Headcount,
  merged_into: Size? = none,
}

// What merging two parts does to an audience's replay.
data Effect { wasted_bytes: Int, saved_requests: Int }

// The visitors who fetched both parts save a request, and those who fetched just one of them now
// fetch the other too.
fn Effect.of(a: Part, b: Part, shared: Headcount, audience: Audience) -> Effect {
  both = shared.among(audience)
  only_a = a.headcount.among(audience) - both
  only_b = b.headcount.among(audience) - both
  Effect { wasted_bytes: only_a * b.bytes + only_b * a.bytes, saved_requests: both }
}

// Is below 0 if the saved requests are worth more than the waste.
fn Effect.added_cost(self, request_cost: Int) -> Int {
  @wasted_bytes - @saved_requests * request_cost
}

// The fraction `bytes / per`. It's never divided out, since rounding would make close prices tie.
// Different fractions can be the same price, so compare them by `order` and not by `==`.
data Price { bytes: Int, per: Positive }

// Is below 0 if this price is the lower one, and 0 if they're the same.
fn Price.order(self, other: Price) -> i128 {
  i128(@bytes) * i128(other.per) - i128(other.bytes) * i128(@per)
}

// A merge of a part with an earlier part.
data Offer { price: Price, part: Size, partner: Size }

fn is_cheaper(a: Offer, b: Offer) -> Bool {
  order = a.price.order(b.price)
  order < 0 or (order == 0 and (a.part, a.partner) < (b.part, b.partner))
}

fn is_dearer(a: Offer, b: Offer) -> Bool { is_cheaper(b, a) }

// A part's next offers, with the cheapest last. Many parts may want the same partners, such as
// empty ones, and pricing every partner again at each loss would take cubic time. So a part lists
// as many more offers as it has lost, and its searches get rarer.
type Shortlist { offers: List<Offer> = [], lost: Size = 0 }

type Merger {
  goal: Goal,
  crowd: Crowd,
  parts: List<Part>,            // A merge adds a part, and leaves its two halves as they were.
  unmerged: List<Size>,         // In ascending order.
  shortlists: List<Shortlist>,  // For each part.
  excess: List<Int>,            // For each screen, its requests less the limit.
  over_limit: BitSet,
  wasted: Int = 0,  // The real visitors' bytes that the merges so far have wasted.
}

fn Merger.new(plan: Plan, goal: Goal) -> Merger {
  crowd = Crowd.new(plan.app)
  var users = List.filled(plan.bundles.size, List<Size>()), over_limit = BitSet.new()
  excess = plan.downloads.map(fetched => fetched.size - plan.app.request_limit)
  for screen, fetched in plan.downloads {
    for number in fetched { users[number].push(screen) }
    if excess[screen] > 0 { over_limit.add(screen) }
  }

  var parts = List<Part>(), unmerged = List<Size>()
  for number, bundle in plan.bundles {
    visitors = crowd.opening(users[number])
    parts.push(Part {
      bytes: bundle.bytes,
      is_public: bundle.is_public,
      screens: BitSet.of(users[number]),
      visitors,
      headcount: crowd.count(visitors),
    })

    unmerged.push(number)
  }

  shortlists = List.filled(parts.size, Shortlist {})
  Merger { goal, crowd, parts, unmerged, shortlists, excess, over_limit }
}

// The price of merging two parts must never fall as other merges are made. An offer that's out of
// date is then too low, if anything, so it only has to be looked at when it reaches the top.
fn Merger.run(edit self) {
  var offers = Heap<Offer>()
  for part in 0..@parts.size {
    if @next_offer(part) is some(first) { offers.push(first, is_cheaper) }
  }

  while offers.pop(is_cheaper) is some(offer) {
    if @parts[offer.part].merged_into is not none { continue }
    var part = offer.part
    match @price_now(offer) {
      some(price) if price.order(offer.price) == 0 => part = @merge(offer.part, offer.partner)
      some(_) => @shortlists[part].offers.clear()  // It may still be the cheapest, so search again.
      none => @shortlists[part].lost += 1
    }

    if @next_offer(part) is some(next) { offers.push(next, is_cheaper) }
  }
}

fn Merger.price_now(self, offer: Offer) -> Price? {
  partner = @parts[offer.partner]
  if partner.merged_into is none { @price(@parts[offer.part], partner) } else { none }
}

fn Merger.next_offer(edit self, part: Size) -> Offer? {
  if @shortlists[part].offers.is_empty() {
    @shortlists[part].offers = @cheapest_offers(part, @shortlists[part].lost + 1)
  }

  @shortlists[part].offers.pop()
}

// Returns at most `count` of the part's offers, with the cheapest last.
fn Merger.cheapest_offers(self, part: Size, count: Size) -> List<Offer> {
  var kept = Heap<Offer>()
  for partner in @unmerged {
    if partner >= part { break }
    price = @price(@parts[part], @parts[partner]) else continue
    offer = Offer { price, part, partner }
    if kept.size < count {
      kept.push(offer, is_dearer)
    } else if kept.peek() is some(dearest) and is_cheaper(offer, dearest) {
      kept.replace_first(offer, is_dearer)
    }
  }

  var offers = kept.into_list()
  offers.sort_with(is_dearer)
  offers
}

// Returns none for a merge that isn't allowed or doesn't help.
fn Merger.price(self, a: Part, b: Part) -> Price? {
  if a.is_public != b.is_public { return none }
  match @goal {
    :meet_limit => @price_to_meet_limit(a, b)
    :save_requests(request_cost, spare_bytes) => {
      // This only saves time. Counting shared visitors is slow, and such a merge can't qualify.
      bytes_left = spare_bytes - @wasted
      if least_real_waste(a, b) > bytes_left { return none }
      @price_to_save_requests(a, b, request_cost, bytes_left)
    }
  }
}

fn Merger.price_to_meet_limit(self, a: Part, b: Part) -> Price? {
  relieved = count_in_all(a.screens, b.screens, @over_limit)
  if relieved == 0 { return none }

  shared = @crowd.count_shared(a.visitors, b.visitors)
  Price { bytes: Effect.of(a, b, shared, :everyone).wasted_bytes, per: relieved }
}

fn Merger.price_to_save_requests(
  self,
  a: Part,
  b: Part,
  request_cost: Int,
  bytes_left: Int,
) -> Price? {
  shared = @crowd.count_shared(a.visitors, b.visitors)
  added_cost = Effect.of(a, b, shared, :everyone).added_cost(request_cost)
  real = Effect.of(a, b, shared, :real_visitors)

  is_worthwhile = added_cost < 0
  fits_spare_bytes = real.wasted_bytes <= bytes_left
  spares_real_visitors = real.added_cost(request_cost) <= 0
  qualifies = is_worthwhile and fits_spare_bytes and spares_real_visitors
  if qualifies { Price { bytes: added_cost, per: 1 } } else { none }
}

// At best, all the real visitors of the less popular part fetch the other one already.
fn least_real_waste(a: Part, b: Part) -> Int {
  most_shared = Headcount { real: min(a.headcount.real, b.headcount.real), assumed: 0 }
  Effect.of(a, b, most_shared, :real_visitors).wasted_bytes
}

fn count_in_all(a: BitSet, b: BitSet, c: BitSet) -> Int {
  (x, y, z) = (a.key(), b.key(), c.key())  // A key leaves out the empty words at its end.
  var count = 0
  for at in 0..min(x.size, min(y.size, z.size)) { count += (x[at] & y[at] & z[at]).count_ones() }
  count
}

// Returns the new part.
fn Merger.merge(edit self, first: Size, second: Size) -> Size {
  var part = copy @parts[first]
  other = @parts[second]
  for screen in other.screens.iter() {
    if not part.screens.has(screen) { continue }
    @excess[screen] -= 1
    if @excess[screen] == 0 { @over_limit.remove(screen) }
  }

  shared = @crowd.count_shared(part.visitors, other.visitors)
  @wasted += Effect.of(part, other, shared, :real_visitors).wasted_bytes
  part.bytes += other.bytes
  part.screens.add_all(other.screens)
  part.visitors.add_all(other.visitors)
  part.headcount = @crowd.count(part.visitors)

  number = @parts.size
  @parts.push(part)
  @parts[first].merged_into = number
  @parts[second].merged_into = number
  @unmerged.retain(each => each != first and each != second)
  @unmerged.push(number)
  @shortlists[first] = Shortlist {}  // This only frees the memory.
  @shortlists[second] = Shortlist {}
  @shortlists.push(Shortlist {})
  number
}

// Labels each of the first `count` parts with the part that it ended up in.
fn Merger.labels(self, count: Size) -> List<Size> {
  var labels = List.filled(@parts.size, Size(0))
  for number, part in reverse @parts {
    labels[number] = if part.merged_into is some(later) { labels[later] } else { number }
  }

  labels.truncate(count)
  labels
}
