// Counts where a chunk of launches go, in all its lanes at once.
import cpu/simd512
import ./flips { Flips, Lanes, Order, lane_count }
import ./gauge { Counts, Gauge }
import ./outlets { Outlets }

// A lane's counts are 16 bits wide.
pub const max_chunk_order = 15

// Each lane has 2^order launches, and the gauge checks the cups after every 2^block_order of them.
pub data Chunk { start: Flips, order: Order, block_order: Order }
  where block_order <= order <= max_chunk_order

pub fn Chunk.lanes(self) -> Lanes { @start.spread(@order) }

pub type Tally {
  pub readonly outlets: read Outlets,
  by_cup: List<List<u16>>,  // The outlets that lead to each cup.
}

pub fn Tally.new(outlets: Outlets) -> Tally {
  var by_cup = List.filled(outlets.design.cup_count(), List<u16>())
  for at, exit in outlets.design.exits {
    if exit.route is :cup(cup) { by_cup[cup].push(u16(at)) }
  }

  Tally { outlets, by_cup }
}

// Returns the gauge, and how often each lane used each outlet.
pub simd fn Tally.count(self, chunk: Chunk) -> (Gauge, List<Counts>) {
  simd512.enable()
  var lanes = chunk.lanes(), gauge = Gauge(@outlets.design.proportions)
  var counts = List.filled(@outlets.design.exits.size, [u16(0); lane_count])
  for _ in 0..1 << (chunk.order - chunk.block_order) {
    for _ in 0..1 << chunk.block_order {
      for k, flips in lanes.next() { counts[@outlets.find(flips)][k] += 1 }
    }

    gauge.check(cup => sum_of(counts, @by_cup[cup]))
  }

  (gauge, counts)
}

inline fn sum_of(counts: [Counts], outlets: [u16]) -> Counts {
  var sum = [u16(0); lane_count]
  for outlet in outlets {
    for k in 0..lane_count { sum[k] += counts[outlet][k] }
  }

  sum
}
