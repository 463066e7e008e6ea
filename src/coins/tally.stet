// Counts where a chunk of launches go, in all its lanes at once.
import cpu/simd512
import ./chunk { Chunk, ChunkOrder, Counts }
import ./flips { Flips, lane_count, lane_order, min_order }
import ./gauge { Gauge }
import ./outlets { Outlets }
import ./paths { Paths }
import ./planes { Planes }
import ../design { Design }

// A method counts launches in buckets. All the launches in a bucket have the same outlet.
type Method = by_table | by_path(Paths) | by_plane(Planes)

fn fastest_method(design: Design) -> Method {
  if Planes.of(design) is some(planes) { return :by_plane(planes) }
  if Paths.of(design) is some(paths) { return :by_path(paths) }
  :by_table
}

pub type Tally {
  pub readonly outlets: read Outlets,
  method: Method,
  pub readonly bucket_outlets: List<u16>,
  by_cup: List<List<u16>>,  // The buckets that lead to each cup.
}

pub fn Tally.new(outlets: Outlets) -> Tally {
  Tally.with_method(outlets, fastest_method(outlets.design))
}

fn Tally.with_method(outlets: Outlets, take method: Method) -> Tally {
  design = outlets.design
  bucket_outlets = match method {
    :by_table => List.filled_by(design.exits.size, exit => u16(exit))
    :by_path(paths) => paths.bucket_outlets(outlets)
    :by_plane(planes) => planes.bucket_outlets
  }

  var by_cup = List.filled(design.cup_count(), List<u16>())
  for bucket, outlet in bucket_outlets {
    if design.exits[outlet].route is :cup(cup) { by_cup[cup].push(u16(bucket)) }
  }

  Tally { outlets, method, bucket_outlets, by_cup }
}

// A check takes time for each bucket, but long blocks give loose ceilings, and so more suspects.
// Short chunks get shorter blocks, since they're used where most launches are under suspicion.
pub fn Tally.chunk(self, start: Flips, order: ChunkOrder) -> Chunk {
  block_order = max(order - lane_order, @shortest_block())
  Chunk { start, order, block_order: min(block_order, min(order, @longest_block())) }
}

fn Tally.longest_block(self) -> Int { (@bucket_outlets.size.bit_width() + 2).clamp(9, 13) }

fn Tally.shortest_block(self) -> Int { max(@longest_block() - lane_order, min_order) }

// Below this order, it's quicker to roll the launches.
pub fn Tally.is_worth_a_chunk(self, order: Int) -> Bool { order >= @shortest_block() }

// Returns the gauge, and how many launches each lane put in each bucket.
pub simd fn Tally.count(self, chunk: Chunk) -> (Gauge, List<Counts>) {
  simd512.enable()
  var gauge = Gauge(@outlets.design.proportions)
  lanes: ProofOnly<List<List<Int>>> = proof_only([])
  counts = match @method {
    :by_table => count_by_table(@outlets, chunk, so_far => gauge.check(so_far, @by_cup, lanes))
    :by_path(paths) => paths.count(chunk, so_far => gauge.check(so_far, @by_cup, lanes))
    :by_plane(planes) => planes.count(chunk, so_far => gauge.check(so_far, @by_cup, lanes))
  }

  (gauge, counts)
}

// This suits any design. Each exit has a bucket.
inline fn count_by_table(
  outlets: Outlets,
  chunk: Chunk,
  after_block: fn([Counts]),
) -> List<Counts> {
  var lanes = chunk.lanes(), counts = List.filled(outlets.design.exits.size, [u16(0); lane_count])
  for step in 1..=chunk.steps() {
    for k, flips in lanes.next() { counts[outlets.find(flips)][k] += 1 }
    if chunk.ends_block(step) { after_block(counts) }
  }

  counts
}
