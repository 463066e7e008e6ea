// Bounds how far the cups stray in a stretch of launches, without knowing what they held before.
//
// The gauge only sees the cups now and then. In between, a cup's surplus went highest if its own
// marbles all came first, and lowest if they all came last.
part proofs/gauge

import cpu/simd512
import ../course { hold, stray_of, surplus_of, surpluses_add_up }
import ../proportions { Proportions, max_cups }
import ./chunk { Counts }
import ./flips { lane_count }

// A number of marbles for each lane.
type Sums = [u32; lane_count]

// What a cup got, and limits that its surplus didn't pass, if it had started from none.
pub data Swing { landed: Int, high: Int, low: Int }

pub data Stretch { swings: List<Swing>, delivered: Int }

// It's true of these landings: it has their counts, and no surplus passed its limits on the way.
pub spec fn Stretch.describes(self, landings: [Int], proportions: Proportions) -> Bool {
  @delivered == landings.size
    and @swings.size == proportions.parts.size
    and every cup, swing in @swings {
      swing.landed == landings.count_of(cup)
        and stays_between(swing.low, swing.high, landings, cup, proportions)
    }
}

spec fn stays_between(
  low: Int,
  high: Int,
  landings: [Int],
  cup: Int,
  proportions: Proportions,
) -> Bool {
  opaque

  require 0 <= cup < proportions.parts.size

  every time in 0..=landings.size {
    low <= surplus_of(landings[..time], cup, proportions) <= high
  }
}

// In this lane, each cup's buckets add up to the marbles that have landed in it.
pub spec fn add_up_to(counts: [Counts], by_cup: [List<u16>], k: Int, landings: [Int]) -> Bool {
  require 0 <= k < lane_count

  (every cup in landings { 0 <= cup < by_cup.size })
    and every cup, buckets in by_cup { total_in(counts, buckets, k) == landings.count_of(cup) }
}

pub spec fn total_in(counts: [Counts], buckets: [u16], k: Int) -> Int {
  require 0 <= k < lane_count

  buckets.sum(bucket => if bucket < counts.size { Int(counts[bucket][k]) } else { 0 })
}

type Surpluses = [Int; lane_count]

// Follows a stretch in each lane. Its lists have an item for each cup.
pub type Gauge {
  pub readonly proportions: read Proportions,
  landed: List<Sums>,
  landed_before: List<Sums>,  // These are from the check before.
  highs: List<Surpluses>,
  lows: List<Surpluses>,
  delivered: Sums = [0; lane_count],
  pub readonly lanes: ProofOnly<List<List<Int>>>,  // Each lane's landings, up to the last check.
}
  claim @lanes.size == lane_count and @landed.size == @proportions.parts.size
  claim @landed_before.size == @landed.size
    and @highs.size == @landed.size
    and @lows.size == @landed.size
  claim every k, lane in @lanes {
    @delivered[k] == lane.size and every cup in 0..@landed.size {
      @landed[cup][k] == lane.count_of(cup)
        and stays_between(@lows[cup][k], @highs[cup][k], lane, cup, @proportions)
    }
  }

pub fn Gauge.new(proportions: Proportions) -> Gauge {
  claim result.proportions == proportions and every lane in result.lanes { lane == [] }

  cup_count = proportions.parts.size
  Gauge {
    proportions,
    landed: List.filled(cup_count, [u32(0); lane_count]),
    landed_before: List.filled(cup_count, [u32(0); lane_count]),
    highs: List.filled(cup_count, [0; lane_count]),
    lows: List.filled(cup_count, [0; lane_count]),
    lanes: proof_only(range_list(0, lane_count).map(_ => [])),
  }
}

// `counts` has all the launches so far, and `by_cup` says which of its buckets lead to each cup.
pub simd fn Gauge.check(
  edit self,
  counts: [Counts],
  by_cup: [List<u16>],
  lanes: ProofOnly<List<List<Int>>>,
) {
  require by_cup.size <= max_cups
  proved require by_cup.size == @proportions.parts.size and lanes.size == lane_count
  proved require every k, lane in lanes {
    @lanes[k].is_prefix_of(lane) and add_up_to(counts, by_cup, k, lane)
  }

  claim @lanes == lanes and @proportions == old @proportions

  simd512.enable()
  swap(edit @landed, edit @landed_before)
  var sum = [0; lane_count]
  for cup, buckets in by_cup {
    invariant every k in 0..lane_count { sum[k] == landed_below(lanes[k], cup) }
    invariant every done in 0..cup {
      every k in 0..lane_count { @landed[done][k] == lanes[k].count_of(done) }
    }

    landed = sum_of(counts, buckets)
    @landed[cup] = landed
    for k in 0..lane_count { sum[k] += landed[k] }
    prove every k in 0..lane_count { sum[k] == landed_below(lanes[k], cup + 1) }
  }

  var delivered = [u32(0); lane_count]
  for k in 0..lane_count { delivered[k] = u32(sum[k]) }
  prove every k in 0..lane_count { delivered[k] == lanes[k].size }
  delivered_before = replace(edit @delivered, delivered)
  for cup, part in @proportions.parts {
    invariant every later in cup..by_cup.size {
      @highs[later] == (old @highs)[later] and @lows[later] == (old @lows)[later]
    }

    // The limits of the cups that are done hold for the new landings too.
    invariant every done in 0..cup {
      every k in 0..lane_count {
        stays_between(@lows[done][k], @highs[done][k], lanes[k], done, @proportions)
      }
    }

    landed = @landed[cup]
    before = @landed_before[cup]
    var high = @highs[cup], low = @lows[cup]
    for k in 0..lane_count {
      invariant every later in k..lane_count {
        high[later] == @highs[cup][later] and low[later] == @lows[cup][later]
      }

      invariant every done in 0..k {
        stays_between(low[done], high[done], lanes[done], cup, @proportions)
      }

      own = Int(landed[k]) - before[k]  // These landed in the cup since the check before.
      highest = @proportions.surplus(part, landed[k], delivered_before[k] + own)
      lowest = @proportions.surplus(part, before[k], delivered[k] - own)
      proof order_is_at_worst_this(
        @lanes[k],
        lanes[k],
        cup,
        low[k],
        high[k],
        lowest,
        highest,
        @proportions,
      )
      (high[k], low[k]) = (max(high[k], highest), min(low[k], lowest))
    }

    @highs[cup] = high
    @lows[cup] = low
  }

  @lanes = lanes
}

inline fn sum_of(counts: [Counts], buckets: [u16]) -> Sums {
  require buckets.size <= 65_536
  claim every k in 0..lane_count { result[k] == total_in(counts, buckets, k) }

  var sums = [u32(0); lane_count]
  for bucket in buckets {
    row = counts[bucket]
    for k in 0..lane_count { sums[k] += row[k] }
  }

  sums
}

pub spec fn joined(lanes: [List<Int>], first: Int, end: Int) -> [Int] {
  require 0 <= first, end <= lanes.size

  if end <= first { [] } else { joined(lanes, first, end - 1) + lanes[end - 1] }
}

// Joins the stretches of these lanes, each of which takes up where the one before it ended.
pub inline fn Gauge.stretch(self, first_lane: Int, end_lane: Int) -> Stretch {
  require 0 <= first_lane <= end_lane <= lane_count
  claim result.describes(joined(@lanes, first_lane, end_lane), @proportions)

  swings = List.filled_by(@landed.size, cup => @swing(cup, first_lane, end_lane))
  var delivered = 0
  for k in first_lane..end_lane {
    invariant delivered == joined(@lanes, first_lane, k).size

    delivered += @delivered[k]
  }

  Stretch { swings, delivered }
}

inline fn Gauge.swing(self, cup: Int, first_lane: Int, end_lane: Int) -> Swing {
  require 0 <= cup < @landed.size, 0 <= first_lane <= end_lane <= lane_count
  claim result.landed == joined(@lanes, first_lane, end_lane).count_of(cup)
  claim stays_between(
    result.low,
    result.high,
    joined(@lanes, first_lane, end_lane),
    cup,
    @proportions,
  )

  part = @proportions.parts[cup]
  landed = @landed[cup]
  highs = @highs[cup]
  lows = @lows[cup]
  var swing = Swing { landed: 0, high: 0, low: 0 }, start = 0
  for k in first_lane..end_lane {
    spec so_far = joined(@lanes, first_lane, k)

    invariant swing.landed == so_far.count_of(cup)
      and start == surplus_of(so_far, cup, @proportions)

    proof swings_join(
      so_far,
      @lanes[k],
      cup,
      swing.low,
      swing.high,
      lows[k],
      highs[k],
      @proportions,
    )
    swing.high = max(swing.high, start + highs[k])
    swing.low = min(swing.low, start + lows[k])
    swing.landed += landed[k]
    start += @proportions.surplus(part, landed[k], @delivered[k])
  }

  swing
}

// What the cups hold at some point in a run.
pub data Position { cups: List<Int>, delivered: Int }

pub spec fn Position.is_after(self, landings: [Int], proportions: Proportions) -> Bool {
  @delivered == landings.size and @cups.size == proportions.parts.size and hold(@cups, landings)
}

// The run passes through this position, and the stretch is the rest of it.
pub spec fn Position.leads_to(
  self,
  run: [Int],
  stretch: Stretch,
  proportions: Proportions,
) -> Bool {
  0 <= @delivered <= run.size
    and @is_after(run[..@delivered], proportions)
    and stretch.describes(run[@delivered..], proportions)
}

// Returns a stray that no cup passes in the stretch, if it starts here.
pub fn Position.ceiling_in(
  self,
  stretch: Stretch,
  proportions: Proportions,
  run: ProofOnly<List<Int>>,
) -> Int {
  proved require @leads_to(run, stretch, proportions)
  claim every time in @delivered..=run.size { stray_of(run[..time], proportions) <= result }

  var ceiling = 0
  for cup, swing in stretch.swings {
    start = proportions.surplus(proportions.parts[cup], @cups[cup], @delivered)
    ceiling = max(ceiling, max(start + swing.high, -(start + swing.low)))
  }

  prove every time in @delivered..=run.size { stray_of(run[..time], proportions) <= ceiling } by {
    none_passes_the_ceiling(run, @delivered, time, stretch, ceiling, proportions)
  }

  ceiling
}

// Goes to the end of the stretch, and returns the stray there.
pub fn Position.advance(
  edit self,
  stretch: Stretch,
  proportions: Proportions,
  run: ProofOnly<List<Int>>,
) -> Int {
  proved require @leads_to(run, stretch, proportions)
  claim @is_after(run, proportions) and result == stray_of(run, proportions)

  @delivered += stretch.delivered
  var stray = 0
  for cup, swing in stretch.swings {
    invariant every done in 0..cup { -stray <= surplus_of(run, done, proportions) <= stray }

    @cups[cup] += swing.landed
    prove @cups[cup] == run.count_of(cup)
    surplus = proportions.surplus(proportions.parts[cup], @cups[cup], @delivered)
    stray = max(stray, surplus.abs())
  }

  stray
}
