// Bounds how far the cups stray in a stretch of launches, without knowing what they held before.
//
// A cup's surplus is what it holds less its ideal share, times the proportions' total. The gauge
// only sees the cups now and then. In between, a surplus went highest if the cup's own marbles all
// came first, and lowest if they all came last.
import arrays
import ../proportions { Proportions, max_cups }
import ./flips { lane_count }

// A number of marbles for each lane.
pub type Sums = [u32; lane_count]

// What a cup got, and limits that its surplus didn't pass, if it had started from none.
pub data Swing { landed: Int, high: Int, low: Int }

pub data Stretch { swings: List<Swing>, delivered: Int }

// This is one cup's swing in each lane.
type Track { high: [Int; lane_count], low: [Int; lane_count], landed: Sums, before: Sums }

pub type Gauge { proportions: read Proportions, tracks: List<Track>, delivered: Sums }

pub fn Gauge.new(proportions: Proportions) -> Gauge {
  blank = Track { high: [0; 8], low: [0; 8], landed: [0; 8], before: [0; 8] }
  Gauge { proportions, tracks: List.filled(proportions.parts.size, blank), delivered: [0; 8] }
}

// `landed_in` gives all that a cup has had so far.
pub inline fn Gauge.check(edit self, landed_in: fn(Int) -> Sums) {
  require @tracks.size <= max_cups

  edit tracks = @tracks[..]
  var sum = [0; lane_count]
  for cup in 0..tracks.size {
    landed = landed_in(cup)
    (tracks[cup].before, tracks[cup].landed) = (tracks[cup].landed, landed)
    sum = arrays.filled_by(k => sum[k] + landed[k])
  }

  delivered = arrays.map(sum, count => u32(count))
  delivered_before = replace(edit @delivered, delivered)
  total = @proportions.total
  for cup, part in @proportions.parts[..tracks.size] {
    Track { landed, before, .. } = tracks[cup]
    var high = tracks[cup].high, low = tracks[cup].low
    for k in 0..lane_count {
      highest = surplus(landed[k], Int(delivered_before[k]) - before[k], part, total)
      lowest = surplus(before[k], Int(delivered[k]) - landed[k], part, total)
      (high[k], low[k]) = (max(high[k], highest), min(low[k], lowest))
    }

    (tracks[cup].high, tracks[cup].low) = (high, low)
  }
}

inline fn surplus(own: Int, others: Int, part: Int, total: Int) -> Int {
  own * (total - part) - others * part
}

// Joins the stretches of these lanes, each of which takes up where the one before it ended.
pub inline fn Gauge.stretch(self, first_lane: Int, end_lane: Int) -> Stretch {
  total = @proportions.total
  swings = List.filled_by(@tracks.size, cup => {
    (track, part) = (@tracks[cup], @proportions.parts[cup])
    var swing = Swing { landed: 0, high: 0, low: 0 }, start = 0
    for k in first_lane..end_lane {
      swing.high = max(swing.high, start + track.high[k])
      swing.low = min(swing.low, start + track.low[k])
      swing.landed += track.landed[k]
      start += Int(track.landed[k]) * total - Int(@delivered[k]) * part
    }

    swing
  })

  Stretch { swings, delivered: @delivered[first_lane..end_lane].sum(count => Int(count)) }
}

// What the cups hold at some point in a run.
pub data Position { cups: List<Int>, delivered: Int }

// Returns a stray that no cup passes in the stretch, if it starts here.
pub fn Position.ceiling_in(self, stretch: Stretch, proportions: Proportions) -> Int {
  var ceiling = 0
  for cup, swing in stretch.swings {
    start = @cups[cup] * proportions.total - @delivered * proportions.parts[cup]
    ceiling = max(ceiling, max(start + swing.high, -(start + swing.low)))
  }

  ceiling
}

// Goes to the end of the stretch, and returns the stray there.
pub fn Position.advance(edit self, stretch: Stretch, proportions: Proportions) -> Int {
  @delivered += stretch.delivered
  var stray = 0
  for cup, swing in stretch.swings {
    @cups[cup] += swing.landed
    stray = max(stray, (@cups[cup] * proportions.total - @delivered * proportions.parts[cup]).abs())
  }

  stray
}
