// Counts where a chunk of launches go, in all its lanes at once.
import cpu/simd512
import ./buckets { Buckets, Checker, are_uses, have_one_each, uses_add_up, uses_of }
import ./chunk { Chunk, ChunkOrder, Counts }
import ./flips { Flips, Lanes, lane_count, lane_order, min_order, steps_add_up }
import ./gauge { Gauge, joined }
import ./model { landed, launches_add_up }
import ./outlets { Outlets }
import ./paths { Paths }
import ./planes { Planes }
import ../design { Design }

// These orders size the blocks. They change how long a run takes, and never its answer.
const launches_per_bucket_order = 2
const least_longest_block = 9      // A check has a cost of its own, however few the buckets are.
const greatest_longest_block = 13  // However many there are, this keeps the ceilings close.

type Method = by_table | by_path(Paths) | by_plane(Planes)

fn fastest_method(design: Design) -> Method {
  if Planes.of(design) is some(planes) { return :by_plane(planes) }
  if Paths.of(design) is some(paths) { return :by_path(paths) }
  :by_table
}

pub type Tally { pub readonly outlets: read Outlets, method: Method, pub readonly buckets: Buckets }
  claim @buckets.design == @outlets.design and match @method {
    :by_table => has_every_exit(@buckets)
    :by_path(paths) => paths.lead_to(@buckets.outlets, @outlets.design)
    :by_plane(planes) => planes.fit(@outlets.design) and planes.bucket_outlets == @buckets.outlets
  }

pub fn Tally.new(outlets: Outlets) -> Tally {
  claim result.outlets == outlets

  Tally.with_method(outlets, fastest_method(outlets.design))
}

fn Tally.with_method(outlets: Outlets, take method: Method) -> Tally {
  proved require if method is :by_path(_) { outlets.design.round <= 65_536 }
  proved require if method is :by_plane(planes) { planes.fit(outlets.design) }
  claim result.outlets == outlets

  design = outlets.design
  bucket_outlets = match method {
    :by_table => List.filled_by(design.exits.size, exit => u16(exit))
    :by_path(paths) => paths.bucket_outlets(outlets)
    :by_plane(planes) => planes.bucket_outlets
  }

  Tally { outlets, method, buckets: Buckets(design, bucket_outlets) }
}

// A check takes time for each bucket, but long blocks give loose ceilings, and so more suspects.
// Short chunks get shorter blocks, since they're used where most launches are under suspicion.
pub fn Tally.chunk(self, start: Flips, order: ChunkOrder) -> Chunk {
  claim result.start == start and result.order == order

  block_order = max(order - lane_order, @shortest_block())
  Chunk { start, order, block_order: min(block_order, min(order, @longest_block())) }
}

// These two return orders. The longest block gives a lane four to eight launches for each bucket,
// so that counting them outweighs the check.
fn Tally.longest_block(self) -> Int {
  order = @buckets.outlets.size.bit_width() + launches_per_bucket_order
  order.clamp(least_longest_block, greatest_longest_block)
}

fn Tally.shortest_block(self) -> Int { max(@longest_block() - lane_order, min_order) }

// Below this order, it's quicker to roll the launches.
pub fn Tally.is_worth_a_chunk(self, order: Int) -> Bool { order >= @shortest_block() }

// `counts` has how many launches each lane put in each bucket, and `end` is for the next launch.
pub data Counted { gauge: Gauge, counts: List<Counts>, starts: Lanes, end: Flips }

// The gauge has seen each of the chunk's launches, once and in order.
pub simd fn Tally.count(self, chunk: Chunk) -> Counted {
  spec design = @outlets.design
  claim result.gauge.proportions == design.proportions
    and result.end == chunk.start.after(chunk.launches())
  claim every k in 0..lane_count {
    result.gauge.lanes[k] == landed(design, result.starts.lane(k), chunk.steps())
  }

  claim every k in 0..=lane_count {
    joined(result.gauge.lanes, 0, k) == landed(design, chunk.start, k * chunk.steps())
  }

  simd512.enable()
  starts = chunk.lanes()
  var lanes = copy starts
  var checker = Checker(@buckets, chunk, proof_only(starts))
  counts = match @method {
    :by_table => count_by_table(@outlets, edit lanes, edit checker)
    :by_path(paths) => paths.count(edit lanes, edit checker)
    :by_plane(planes) => planes.count(edit lanes, edit checker)
  }

  // That the flips skip ahead correctly isn't proved, so this checks it.
  if starts.lane(0) != chunk.start or not lanes.lead_into(starts) {
    panic("each lane starts where the one before it ends")
  }

  prove every k in 0..=lane_count {
    joined(checker.gauge.lanes, 0, k) == landed(design, chunk.start, k * chunk.steps())
      and (k == 0 or lanes.lane(k - 1) == chunk.start.after(k * chunk.steps()))
  } by {
    if k > 0 {
      launches_add_up(design, chunk.start, (k - 1) * chunk.steps(), chunk.steps())
    }
  }

  Counted { gauge: checker.gauge, counts, starts, end: lanes.lane(lane_count - 1) }
}

// This suits any design. Each exit has a bucket. If it's inlined, AVX2 runs out of registers.
simd fn count_by_table(outlets: Outlets, edit lanes: Lanes, edit checker: Checker) -> List<Counts> {
  proved require checker.steps_done == 0 and checker.starts == lanes
  proved require checker.buckets.design == outlets.design and has_every_exit(checker.buckets)
  claim checker.is_at(checker.chunk.steps(), old checker)
    and lanes.are_after(checker.chunk.steps(), old lanes)

  simd512.enable()
  spec exits = checker.buckets.outlets
  var counts = List.filled(outlets.design.exits.size, [u16(0); lane_count])
  for done in 0..checker.chunk.steps() {
    invariant checker.is_at(done, old checker) and lanes.are_after(done, old lanes)

    row = lanes.next()
    prove every k in 0..lane_count { row[k] == (old lanes).lane(k).at(done) } by {
      steps_add_up((old lanes).lane(k), done, 0)
    }

    for k, flips in row {
      invariant counts.size == exits.size and every exit in 0..counts.size {
        every lane in 0..lane_count {
          counts[exit][lane]
            == uses_of(exit, outlets.design, (old lanes).lane(lane), done + Int(lane < k))
        }
      }

      counts[outlets.find(flips)][k] += 1
    }

    proof uses_add_up(checker.buckets, counts, old lanes, done + 1)
    checker.after_steps(done + 1, counts)
  }

  counts
}

spec fn has_every_exit(buckets: Buckets) -> Bool {
  buckets.outlets.size == buckets.design.exits.size
    and every exit, outlet in buckets.outlets { outlet == exit }
}
