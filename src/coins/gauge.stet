// Bounds how far the cups stray during a stretch of launches, without knowing what they held
// before.
//
// A cup's surplus is what it holds less its ideal share, times the proportions' total. The gauge
// only checks the surpluses now and then. Between two checks, a surplus can't go above the first or
// below the second by more than that cup's own marbles add to it.
import arrays
import ../proportions { Proportions, max_cups }
import ./flips { lane_count }

// A number of marbles for each lane.
pub type Sums = [u32; lane_count]

// What a cup got, and its highest and lowest surplus at a check, if it had started from none.
pub data Swing { landed: Int, high: Int, low: Int }

// No surplus was further than `leeway` outside its swing, even between checks.
pub data Stretch { swings: List<Swing>, delivered: Int, leeway: Int }

type Surpluses = [Int; lane_count]

// Follows a stretch in each lane.
pub type Gauge {
  proportions: read Proportions,
  landed: List<Sums>,
  highs: List<Surpluses>,
  lows: List<Surpluses>,
  delivered: Sums = [0; lane_count],
  leeway: Surpluses = [0; lane_count],
}

pub fn Gauge.new(proportions: Proportions) -> Gauge {
  cup_count = proportions.parts.size
  Gauge {
    proportions,
    landed: List.filled(cup_count, [u32(0); lane_count]),
    highs: List.filled(cup_count, [0; lane_count]),
    lows: List.filled(cup_count, [0; lane_count]),
  }
}

// `landed_in` gives all that a cup has had so far.
pub inline fn Gauge.check(edit self, landed_in: fn(Int) -> Sums) {
  require @proportions.parts.size <= max_cups

  total = @proportions.total
  parts = @proportions.parts[..]
  var sum = [0; lane_count], leeway = @leeway
  for cup, part in parts {
    invariant every k in 0..lane_count { 0 <= sum[k] <= cup * 0xffff_ffff }

    landed = landed_in(cup)
    before = replace(edit @landed[cup], landed)
    sum = arrays.filled_by(k => sum[k] + landed[k])
    gain = u32(total - part)
    for k in 0..lane_count {
      leeway[k] = max(leeway[k], (Int(landed[k]) - before[k]) * gain)
    }
  }

  delivered = arrays.map(sum, count => u32(count))
  (@delivered, @leeway) = (delivered, leeway)
  for cup, part in parts {
    landed = @landed[cup]
    var high = @highs[cup], low = @lows[cup]
    for k in 0..lane_count {
      surplus = Int(landed[k]) * total - Int(delivered[k]) * part
      (high[k], low[k]) = (max(high[k], surplus), min(low[k], surplus))
    }

    (@highs[cup], @lows[cup]) = (high, low)
  }
}

// Joins the stretches of these lanes, each of which takes up where the one before it ended.
pub fn Gauge.stretch(self, first_lane: Int, end_lane: Int) -> Stretch {
  swings = List.filled_by(@landed.size, cup => {
    var swing = Swing { landed: 0, high: 0, low: 0 }, delivered = 0
    for k in first_lane..end_lane {
      start = swing.landed * @proportions.total - delivered * @proportions.parts[cup]
      swing.high = max(swing.high, start + @highs[cup][k])
      swing.low = min(swing.low, start + @lows[cup][k])
      swing.landed += @landed[cup][k]
      delivered += @delivered[k]
    }

    swing
  })

  leeway = @leeway[first_lane..end_lane].max() else panic("a stretch has at least one lane")
  Stretch { swings, delivered: @delivered[first_lane..end_lane].sum(n => Int(n)), leeway }
}

// What the cups hold at some point in a run.
pub data Position { cups: List<Int>, delivered: Int }

// Returns the furthest stray at any of the stretch's checks, if it starts here.
pub fn Position.furthest_in(self, stretch: Stretch, proportions: Proportions) -> Int {
  var furthest = 0
  for cup, swing in stretch.swings {
    start = @cups[cup] * proportions.total - @delivered * proportions.parts[cup]
    furthest = max(furthest, max(start + swing.high, -(start + swing.low)))
  }

  furthest
}

pub fn Position.advance(edit self, stretch: Stretch) {
  for cup, swing in stretch.swings { @cups[cup] += swing.landed }
  @delivered += stretch.delivered
}
