// The visitors that merging plans for, arranged so that it's quick to count how many of them fetch
// both of two bundles.
//
// A set of visitors is a row of bits. Each visit's count is split into powers of two, and each
// power gets a bit. Bits of the same weight sit together in a band, so counting is a popcount per
// word.
import bitset { BitSet }
import ./app { App }

// The words from `start` to `end`, in which each bit stands for `weight` visitors.
data Band { start: Size, end: Size, weight: Int }

pub type Visitors { words: List<u64> }

// How many of some visitors are in the description's visits, and how many are only assumed.
pub data Headcount { real: Int, assumed: Int }

pub type Audience = everyone | real_visitors

pub fn Headcount.among(self, audience: Audience) -> Int {
  match audience {
    :everyone => @real + @assumed
    :real_visitors => @real
  }
}

pub type Crowd {
  bands: List<Band>,  // The real visitors.
  width: Size,
  by_screen: List<Visitors>,
  assumed_width: Size,  // The words before the bands have a bit for each assumed visitor.
}

pub fn Crowd.new(app: App) -> Crowd {
  // A screen that no visit opens gets one visitor, or merging would see no harm in loading it with
  // other screens' code.
  unvisited = unvisited_screens(app)
  assumed_width = unvisited.size.ceil_div(64)
  var by_screen =
    List.filled(app.screens.size, Visitors { words: List.filled(assumed_width, u64(0)) })
  for bit, screen in unvisited { by_screen[screen].words[bit / 64] = u64(1) << (bit % 64) }

  counts = count_by_screens(app)
  var bands = List<Band>(), width = assumed_width
  for power in 0..63 {
    weight = 1 << power
    start = width
    var bit = 0
    for screens, count in counts {
      if (count & weight) == 0 { continue }
      if bit % 64 == 0 {
        width += 1
        for edit visitors in by_screen { visitors.words.push(0) }
      }

      for screen in screens { by_screen[screen].words[width - 1] |= u64(1) << (bit % 64) }
      bit += 1
    }

    if width > start { bands.push(Band { start, end: width, weight }) }
  }

  Crowd { bands, width, by_screen, assumed_width }
}

fn unvisited_screens(app: App) -> List<Size> {
  BitSet.of(app.visits.flat_map(visit => visit.screens)).complement(app.screens.size).list()
}

// What a visitor fetches in all depends only on which screens they open.
fn count_by_screens(app: App) -> Map<List<Size>, Int> {
  var counts = Map<List<Size>, Int>()
  for visit in app.visits {
    counts.get_or_insert(Set.of(visit.screens).keys().sorted(), 0) += visit.count
  }

  counts
}

// The visitors who open at least one of the screens.
pub fn Crowd.opening(self, screens: [Size]) -> Visitors {
  var visitors = Visitors { words: List.filled(@width, u64(0)) }
  for screen in screens { visitors.add_all(@by_screen[screen]) }
  visitors
}

pub fn Visitors.add_all(edit self, others: Visitors) {
  for at, word in others.words { @words[at] |= word }
}

pub fn Crowd.count(self, visitors: Visitors) -> Headcount { @count_shared(visitors, visitors) }

// Merging spends most of its time here. Each call of a simd function tests the processor, so this
// is the one, and not its helper.
pub simd fn Crowd.count_shared(self, a: Visitors, b: Visitors) -> Headcount {
  var real = 0
  for band in @bands {
    real += band.weight * shared_bits(a.words[band.start..band.end], b.words[band.start..band.end])
  }

  Headcount { real, assumed: shared_bits(a.words[..@assumed_width], b.words[..@assumed_width]) }
}

inline fn shared_bits(a: [u64], b: [u64]) -> Int {
  require a.size == b.size

  var count = 0
  for at in 0..a.size { count += Int((a[at] & b[at]).count_ones()) }
  count
}
