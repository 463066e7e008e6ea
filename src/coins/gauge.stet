// Bounds how far the cups stray in a stretch of launches, without knowing what they held before.
//
// A cup's surplus is what it holds less its ideal share, times the proportions' total. The gauge
// only sees the cups now and then. In between, a surplus went highest if the cup's own marbles all
// came first, and lowest if they all came last.
import cpu/simd512
import ../proportions { Proportions, max_cups }
import ./chunk { Counts }
import ./flips { lane_count }

// A number of marbles for each lane.
type Sums = [u32; lane_count]

// What a cup got, and limits that its surplus didn't pass, if it had started from none.
pub data Swing { landed: Int, high: Int, low: Int }

pub data Stretch { swings: List<Swing>, delivered: Int }

type Surpluses = [Int; lane_count]

// Follows a stretch in each lane. Its lists have an item for each cup.
pub type Gauge {
  proportions: read Proportions,
  landed: List<Sums>,
  landed_before: List<Sums>,  // These are from the check before.
  highs: List<Surpluses>,
  lows: List<Surpluses>,
  delivered: Sums = [0; lane_count],
}

pub fn Gauge.new(proportions: Proportions) -> Gauge {
  cup_count = proportions.parts.size
  Gauge {
    proportions,
    landed: List.filled(cup_count, [u32(0); lane_count]),
    landed_before: List.filled(cup_count, [u32(0); lane_count]),
    highs: List.filled(cup_count, [0; lane_count]),
    lows: List.filled(cup_count, [0; lane_count]),
  }
}

// `counts` has all the launches so far, and `by_cup` says which of its buckets lead to each cup.
pub simd fn Gauge.check(edit self, counts: [Counts], by_cup: [List<u16>]) {
  require by_cup.size <= max_cups

  simd512.enable()
  swap(edit @landed, edit @landed_before)
  var sum = [0; lane_count]
  for cup, buckets in by_cup {
    landed = sum_of(counts, buckets)
    @landed[cup] = landed
    for k in 0..lane_count { sum[k] += landed[k] }
  }

  var delivered = [u32(0); lane_count]
  for k in 0..lane_count { delivered[k] = u32(sum[k]) }
  delivered_before = replace(edit @delivered, delivered)
  total = @proportions.total
  for cup, part in @proportions.parts {
    landed = @landed[cup]
    before = @landed_before[cup]
    var high = @highs[cup], low = @lows[cup]
    for k in 0..lane_count {
      highest = surplus(landed[k], Int(delivered_before[k]) - before[k], part, total)
      lowest = surplus(before[k], Int(delivered[k]) - landed[k], part, total)
      (high[k], low[k]) = (max(high[k], highest), min(low[k], lowest))
    }

    @highs[cup] = high
    @lows[cup] = low
  }
}

inline fn sum_of(counts: [Counts], buckets: [u16]) -> Sums {
  require buckets.size <= 65_536

  var sums = [u32(0); lane_count]
  for bucket in buckets {
    row = counts[bucket]
    for k in 0..lane_count { sums[k] += row[k] }
  }

  sums
}

inline fn surplus(own: Int, others: Int, part: Int, total: Int) -> Int {
  own * (total - part) - others * part
}

// Joins the stretches of these lanes, each of which takes up where the one before it ended.
pub inline fn Gauge.stretch(self, first_lane: Int, end_lane: Int) -> Stretch {
  total = @proportions.total
  swings = List.filled_by(@landed.size, cup => {
    part = @proportions.parts[cup]
    landed = @landed[cup]
    highs = @highs[cup]
    lows = @lows[cup]
    var swing = Swing { landed: 0, high: 0, low: 0 }, start = 0
    for k in first_lane..end_lane {
      swing.high = max(swing.high, start + highs[k])
      swing.low = min(swing.low, start + lows[k])
      swing.landed += landed[k]
      start += Int(landed[k]) * total - Int(@delivered[k]) * part
    }

    swing
  })

  Stretch { swings, delivered: @delivered[first_lane..end_lane].sum(count => Int(count)) }
}

// What the cups hold at some point in a run.
pub data Position { cups: List<Int>, delivered: Int }

// Returns a stray that no cup passes in the stretch, if it starts here.
pub fn Position.ceiling_in(self, stretch: Stretch, proportions: Proportions) -> Int {
  var ceiling = 0
  for cup, swing in stretch.swings {
    start = @cups[cup] * proportions.total - @delivered * proportions.parts[cup]
    ceiling = max(ceiling, max(start + swing.high, -(start + swing.low)))
  }

  ceiling
}

// Goes to the end of the stretch, and returns the stray there.
pub fn Position.advance(edit self, stretch: Stretch, proportions: Proportions) -> Int {
  @delivered += stretch.delivered
  var stray = 0
  for cup, swing in stretch.swings {
    @cups[cup] += swing.landed
    stray = max(stray, (@cups[cup] * proportions.total - @delivered * proportions.parts[cup]).abs())
  }

  stray
}
