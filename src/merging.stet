// Chooses which bundles to merge. It's greedy: each step makes the merge with the lowest price.
// It only proposes labels, which Plan.merged turns into a plan that keeps the rules.
import bitset { BitSet }
import ./app { Positive }
import ./crowd { Crowd, Visitors }
import ./plan { Plan }

// Merges until no screen is over the request limit. A merge's price is the bytes that it wastes,
// for each request that it takes from a screen that's over the limit.
pub fn meet_limit(plan: Plan) -> List<Size> { propose(plan, :meet_limit) }

// Merges while the requests that a merge saves are worth more than the bytes that it wastes. A
// merge's price is the waste less that worth, and counts the assumed visitors. The real visitors
// waste at most `spare_bytes` in all, and no merge raises their cost.
pub fn save_requests(plan: Plan, spare_bytes: Int) -> List<Size> {
  propose(plan, :save_requests(plan.app.request_cost, spare_bytes))
}

type Goal = meet_limit | save_requests(request_cost: Int, spare_bytes: Int)

fn propose(plan: Plan, goal: Goal) -> List<Size> {
  var merger = Merger.new(plan, goal)
  merger.run()
  merger.labels(plan.bundles.size)
}

// One of the plan's bundles, or the result of a merge.
type Part {
  bytes: Int,
  is_public: Bool,
  screens: BitSet,
  visitors: Visitors,
  visitor_count: Int,
  real_count: Int,  // The visitors who aren't just assumed.
  merged_into: Size? = none,
}

// The fraction `bytes / per`. It's never divided out, since rounding would make close prices tie.
// Different fractions can be the same price, so compare them by `order` and not by `==`.
data Price { bytes: Int, per: Positive }

// Is below 0 if this price is the lower one, and 0 if they're the same.
fn Price.order(self, other: Price) -> i128 {
  i128(@bytes) * i128(other.per) - i128(other.bytes) * i128(@per)
}

// A merge of a part with an earlier part.
data Offer { price: Price, part: Size, partner: Size }

fn is_cheaper(a: Offer, b: Offer) -> Bool {
  order = a.price.order(b.price)
  order < 0 or (order == 0 and (a.part, a.partner) < (b.part, b.partner))
}

fn is_dearer(a: Offer, b: Offer) -> Bool { is_cheaper(b, a) }

// A part's next offers, with the cheapest last. Many parts may want the same partners, such as
// empty ones, and pricing every partner again at each loss would take cubic time. So a part lists
// as many more offers as it has lost, and its searches get rarer.
type Shortlist { offers: List<Offer> = [], lost: Size = 0 }

type Merger {
  goal: Goal,
  crowd: Crowd,
  parts: List<Part>,            // A merge adds a part, and leaves its two halves as they were.
  unmerged: List<Size>,         // In ascending order.
  shortlists: List<Shortlist>,  // For each part.
  excess: List<Int>,            // For each screen, its requests less the limit.
  over_limit: BitSet,
  wasted: Int = 0,  // The real visitors' bytes that the merges so far have wasted.
}

fn Merger.new(plan: Plan, goal: Goal) -> Merger {
  crowd = Crowd.new(plan.app)
  var users = List.filled(plan.bundles.size, List<Size>()), over_limit = BitSet.new()
  excess = plan.downloads.map(fetched => fetched.size - plan.app.request_limit)
  for screen, fetched in plan.downloads {
    for number in fetched { users[number].push(screen) }
    if excess[screen] > 0 { over_limit.add(screen) }
  }

  var parts = List<Part>(), unmerged = List<Size>()
  for number, bundle in plan.bundles {
    visitors = crowd.opening(users[number])
    visitor_count = crowd.count(visitors)
    screens = BitSet.of(users[number])
    parts.push(Part {
      bytes: bundle.bytes,
      is_public: bundle.is_public,
      screens,
      visitors,
      visitor_count,
      real_count: visitor_count - crowd.count_assumed(visitors, visitors),
    })

    unmerged.push(number)
  }

  shortlists = List.filled(parts.size, Shortlist {})
  Merger { goal, crowd, parts, unmerged, shortlists, excess, over_limit }
}

// The price of merging two parts must never fall as other merges are made. An offer that's out of
// date is then too low, if anything, so it only has to be looked at when it reaches the top.
fn Merger.run(edit self) {
  var offers = Heap<Offer>()
  for part in 0..@parts.size {
    if @next_offer(part) is some(first) { offers.push(first, is_cheaper) }
  }

  while offers.pop(is_cheaper) is some(offer) {
    if @parts[offer.part].merged_into is not none { continue }
    var part = offer.part
    match @price_now(offer) {
      some(price) if price.order(offer.price) == 0 => part = @merge(offer.part, offer.partner)
      some(_) => @shortlists[part].offers.clear()  // It may still be the cheapest, so search again.
      none => @shortlists[part].lost += 1
    }

    if @next_offer(part) is some(next) { offers.push(next, is_cheaper) }
  }
}

fn Merger.price_now(self, offer: Offer) -> Price? {
  partner = @parts[offer.partner]
  if partner.merged_into is none { @price(@parts[offer.part], partner) } else { none }
}

fn Merger.next_offer(edit self, part: Size) -> Offer? {
  if @shortlists[part].offers.is_empty() {
    @shortlists[part].offers = @cheapest_offers(part, @shortlists[part].lost + 1)
  }

  @shortlists[part].offers.pop()
}

// Returns at most `count` of the part's offers, with the cheapest last.
fn Merger.cheapest_offers(self, part: Size, count: Size) -> List<Offer> {
  var kept = Heap<Offer>()
  for partner in @unmerged {
    if partner >= part { break }
    price = @price(@parts[part], @parts[partner]) else continue
    offer = Offer { price, part, partner }
    if kept.size < count {
      kept.push(offer, is_dearer)
    } else if kept.peek() is some(dearest) and is_cheaper(offer, dearest) {
      kept.replace_first(offer, is_dearer)
    }
  }

  var offers = kept.into_list()
  offers.sort_with(is_dearer)
  offers
}

// Returns none for a merge that isn't allowed or doesn't help.
fn Merger.price(self, a: Part, b: Part) -> Price? {
  if a.is_public != b.is_public { return none }
  match @goal {
    :meet_limit => {
      relieved = count_in_all(a.screens, b.screens, @over_limit)
      if relieved == 0 { return none }
      waste = wasted_bytes(a, b, @crowd.count_shared(a.visitors, b.visitors))
      Price { bytes: waste, per: relieved }
    }
    :save_requests(request_cost, spare_bytes) => {
      // Counting shared visitors is slow, so skip a merge that wouldn't fit even at its best.
      bytes_left = spare_bytes - @wasted
      if real_waste(a, b, min(a.real_count, b.real_count)) > bytes_left { return none }

      saved_requests = @crowd.count_shared(a.visitors, b.visitors)
      price = wasted_bytes(a, b, saved_requests) - saved_requests * request_cost
      if price >= 0 { return none }

      real_saved = saved_requests - @crowd.count_assumed(a.visitors, b.visitors)
      waste = real_waste(a, b, real_saved)
      if waste > bytes_left or waste > real_saved * request_cost { return none }
      Price { bytes: price, per: 1 }
    }
  }
}

// After a merge, the visitors who fetched just one of the parts fetch the other too.
fn wasted_bytes(a: Part, b: Part, shared_visitors: Int) -> Int {
  (a.visitor_count - shared_visitors) * b.bytes + (b.visitor_count - shared_visitors) * a.bytes
}

fn real_waste(a: Part, b: Part, real_shared: Int) -> Int {
  (a.real_count - real_shared) * b.bytes + (b.real_count - real_shared) * a.bytes
}

fn count_in_all(a: BitSet, b: BitSet, c: BitSet) -> Int {
  (x, y, z) = (a.key(), b.key(), c.key())  // A key leaves out the empty words at its end.
  var count = 0
  for at in 0..min(x.size, min(y.size, z.size)) { count += (x[at] & y[at] & z[at]).count_ones() }
  count
}

// Returns the new part.
fn Merger.merge(edit self, first: Size, second: Size) -> Size {
  var part = copy @parts[first]
  other = @parts[second]
  for screen in other.screens.iter() {
    if not part.screens.has(screen) { continue }
    @excess[screen] -= 1
    if @excess[screen] == 0 { @over_limit.remove(screen) }
  }

  shared_visitors = @crowd.count_shared(part.visitors, other.visitors)
  @wasted += real_waste(
    part,
    other,
    shared_visitors - @crowd.count_assumed(part.visitors, other.visitors),
  )
  part.bytes += other.bytes
  part.screens.add_all(other.screens)
  part.visitors.add_all(other.visitors)
  part.visitor_count = @crowd.count(part.visitors)
  part.real_count = part.visitor_count - @crowd.count_assumed(part.visitors, part.visitors)

  number = @parts.size
  @parts.push(part)
  @parts[first].merged_into = number
  @parts[second].merged_into = number
  @unmerged.retain(each => each != first and each != second)
  @unmerged.push(number)
  @shortlists[first] = Shortlist {}  // This only frees the memory.
  @shortlists[second] = Shortlist {}
  @shortlists.push(Shortlist {})
  number
}

// Labels each of the first `count` parts with the part that it ended up in.
fn Merger.labels(self, count: Size) -> List<Size> {
  var labels = List.filled(@parts.size, Size(0))
  for number, part in reverse @parts {
    labels[number] = if part.merged_into is some(later) { labels[later] } else { number }
  }

  labels.truncate(count)
  labels
}
