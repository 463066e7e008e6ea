// Launches are counted in buckets. All the launches in a bucket have the same outlet.
part proofs/buckets

import ../design { Design }
import ./chunk { Chunk, Counts }
import ./flips { Flips, Lanes, lane_count }
import ./gauge { Gauge, add_up_to, total_in }
import ./model { cup_at, landed, launches_add_up, outlet_of }

pub type Buckets {
  pub readonly design: read Design,
  pub readonly outlets: List<u16>,
  by_cup: List<List<u16>>,  // The buckets that lead to each cup.
}
  claim every outlet in @outlets { outlet < @design.exits.size }
  claim are_grouped(@by_cup, @outlets, @design)

// A bucket is listed once under its own cup, and under no other.
spec fn are_grouped(by_cup: [List<u16>], outlets: [u16], design: Design) -> Bool {
  by_cup.size == design.proportions.parts.size and every cup, buckets in by_cup {
    (every bucket in buckets { bucket < outlets.size }) and every bucket: Int {
      buckets.count(each_bucket => each_bucket == bucket)
        == Int(leads_to(outlets, bucket, cup, design))
    }
  }
}

spec fn leads_to(outlets: [u16], bucket: Int, cup: Int, design: Design) -> Bool {
  0 <= bucket < outlets.size
    and outlets[bucket] < design.exits.size
    and cup_at(design, outlets[bucket]) == cup
}

pub fn Buckets.new(design: Design, take outlets: List<u16>) -> Buckets {
  claim result.design == design and result.outlets == outlets

  var by_cup = List.filled(design.cup_count(), List<u16>())
  for bucket, outlet in outlets {
    if design.exits[outlet].route is :cup(cup) { by_cup[cup].push(u16(bucket)) }
  }

  Buckets { design, outlets, by_cup }
}

// In each lane, the counts add up to just what this many launches deliver to each cup.
pub spec fn Buckets.match_landings(self, counts: [Counts], starts: Lanes, steps: Int) -> Bool {
  opaque

  every k in 0..lane_count {
    add_up_to(counts, @by_cup, k, landed(@design, starts.lane(k), steps))
  }
}

// Shows a chunk's counts to a gauge at the end of each block.
pub type Checker {
  pub readonly buckets: read Buckets,
  pub readonly chunk: Chunk,
  pub readonly gauge: Gauge,
  pub readonly starts: ProofOnly<Lanes>,
  pub readonly steps_done: ProofOnly<Int>,
}
  claim @gauge.proportions == @buckets.design.proportions and @steps_done >= 0
  claim every k in 0..lane_count {
    @gauge.lanes[k].is_prefix_of(landed(@buckets.design, @starts.lane(k), @steps_done))
  }

  // The last block ends with the chunk, so no launch is left unchecked.
  claim if @steps_done == @chunk.steps() {
    every k in 0..lane_count {
      @gauge.lanes[k] == landed(@buckets.design, @starts.lane(k), @steps_done)
    }
  }

pub spec fn Checker.is_at(self, steps_done: Int, earlier: Checker) -> Bool {
  @steps_done == steps_done
    and @buckets == earlier.buckets
    and @chunk == earlier.chunk
    and @starts == earlier.starts
}

pub fn Checker.new(buckets: Buckets, chunk: Chunk, starts: ProofOnly<Lanes>) -> Checker {
  claim result.buckets == buckets and result.chunk == chunk and result.starts == starts
  claim result.steps_done == 0

  gauge = Gauge(buckets.design.proportions)
  Checker { buckets, chunk, gauge, starts, steps_done: proof_only(0) }
}

pub inline fn Checker.after_steps(edit self, steps_done: Size, counts: [Counts]) {
  proved require steps_done >= @steps_done and @buckets.match_landings(counts, @starts, steps_done)
  claim @is_at(steps_done, old self)

  spec lanes =
    range_list(0, lane_count).map(k => landed(@buckets.design, @starts.lane(k), steps_done))
  prove every k in 0..lane_count { @gauge.lanes[k].is_prefix_of(lanes[k]) } by {
    launches_add_up(@buckets.design, @starts.lane(k), @steps_done, steps_done - @steps_done)
  }

  if @chunk.ends_block(steps_done) { @gauge.check(counts, @buckets.by_cup, proof_only(lanes)) }
  @steps_done = proof_only(steps_done)
}

// How many of the launches leave by this outlet.
pub spec fn uses_of(outlet: Int, design: Design, flips: Flips, launches: Int) -> Int {
  claim 0 <= result <= max(launches, 0)

  if launches <= 0 { return 0 }
  uses_of(outlet, design, flips, launches - 1)
    + Int(outlet_of(design, flips.at(launches - 1)) == outlet)
}

// Each exit that leads to a cup has just one bucket.
pub spec fn have_one_each(outlets: [u16], design: Design) -> Bool {
  (every later in 0..outlets.size {
    every sooner in 0..later { outlets[sooner] < outlets[later] }
  })
    and every at, exit in design.exits {
      if exit.route is :cup(_) {
        any outlet in outlets { outlet == at }
      }
    }
}

pub spec fn are_uses(
  counts: [Counts],
  outlets: [u16],
  design: Design,
  starts: Lanes,
  steps: Int,
) -> Bool {
  counts.size == outlets.size and every bucket in 0..counts.size {
    every k in 0..lane_count {
      counts[bucket][k] == uses_of(outlets[bucket], design, starts.lane(k), steps)
    }
  }
}
