// Runs the bulk of a long run's launches on all cores, and finds its furthest strays exactly.
//
// The launches are cut into chunks, and a wave of those is tallied at once. Their stretches are
// then put end to end, which gives the stray after each chunk and a ceiling that it didn't pass. A
// chunk whose ceiling is above the furthest known stray is a suspect. Most are cleared by a later
// chunk that ends further out before the next reading, and the rest are examined.
import ../design { Design }
import ../ranges { Marbles }
import ../stray { Reading, are_true, blank_readings, readings_stay_true, show, show_all }
import ./chunk { Chunk, ChunkOrder, max_chunk_order }
import ./flips { Flips, lane_count, lane_order }
import ./gauge { Position, Stretch, Swing }
import ./model { Launches, landed, launches_add_up }
import ./suspects { Suspect, append, are_open, drop_cleared, is_covered, settle, the_run_goes_on }
import ./tally { Counted, Tally }

// These change the time and the memory that a survey takes, and never its answer.
pub data Pace {
  min_order: ChunkOrder = 10,
  max_chunks_per_wave: Int = 128,
  max_suspects: Int = 64,  // Each has a copy of the cups. With more, memory grows with the run.
}

// A wave ends with idle cores, so it should be long, but its slots shouldn't take much memory.
const buckets_per_wave = 1 << 16
const min_chunks_per_wave = 16

// These limit a chunk to a quarter of the marbles so far, and an eighth of those that are left,
// unless that's below the pace's smallest. So chunks start small, where the readings are close
// together and each has a suspect or two. They end small too, so that every core has some.
const min_chunks_behind = 4
const min_chunks_ahead = 8

// Each of a wave's chunks goes to a slot. It adds up the buckets of all that it has had.
type Slot { stretch: Stretch, end: Flips, buckets: List<u32> }

spec fn Slot.has(self, chunk: Chunk, design: Design) -> Bool {
  @stretch.describes(landed(design, chunk.start, chunk.launches()), design.proportions)
    and @end == chunk.start.after(chunk.launches())
}

pub data Survey {
  flips: Flips,  // These are for the next launch.
  position: Position,
  outlet_uses: List<Int>,
  readings: List<Reading>,
  first_flips: ProofOnly<Flips>,
  launches: ProofOnly<Launches>,
}

pub spec fn Survey.landings(self, design: Design) -> [Int] {
  landed(design, @first_flips, @launches.count)
}

// It has the cups as they are after its launches, and no stray that didn't happen.
pub spec fn Survey.is_true(self, design: Design, marbles: Int) -> Bool {
  run = @landings(design)
  @launches.count >= 0
    and @flips == @first_flips.after(@launches.count)
    and @position.is_after(run, design.proportions)
    and run.size <= marbles
    and are_true(@readings, run, marbles, design.proportions)
    and show(@readings, run, design.proportions)
}

spec fn Survey.misses_only(self, suspects: [Suspect], design: Design) -> Bool {
  run = @landings(design)
  are_open(suspects, @readings, run, design)
    and every time in 0..=run.size { is_covered(time, suspects, @readings, run, design) }
}

// Stops when the marbles that are left couldn't fill a chunk.
pub fn run(tally: Tally, marbles: Marbles, seed: u64, pace: Pace = Pace {}) -> Survey {
  claim result.first_flips == Flips(seed) and result.is_true(tally.outlets.design, marbles)
  claim show_all(
    result.readings,
    result.landings(tally.outlets.design),
    0,
    tally.outlets.design.proportions,
  )

  design = tally.outlets.design
  var survey = Survey {
    flips: Flips(seed),
    position: Position { cups: List.filled(design.cup_count(), 0), delivered: 0 },
    outlet_uses: List.filled(design.exits.size, 0),
    readings: blank_readings(marbles),
    first_flips: proof_only(Flips(seed)),
    launches: proof_only(Launches { count: 0 }),
  }

  var slots = List<Slot>(), suspects = List<Suspect>()
  while marbles - survey.position.delivered >= lane_count << pace.min_order {
    // Between waves, every moment so far is in the readings or in a suspect.
    invariant survey.first_flips == Flips(seed)
      and survey.is_true(design, marbles)
      and survey.misses_only(suspects, design)

    chunks = survey.plan_wave(tally, marbles, pace)
    slots.grow_to(
      chunks.size,
      Slot.empty(design.cup_count(), tally.buckets.outlets.size, survey.flips),
    )
    fill_all(edit slots[..chunks.size], tally, chunks)
    for at, chunk in chunks {
      invariant survey.first_flips == Flips(seed)
        and survey.is_true(design, marbles)
        and survey.misses_only(suspects, design)
      invariant survey.position.delivered + launches_in(chunks[at..]) <= marbles

      survey.add(chunk, slots[at], design, edit suspects, proof_only(marbles))
    }

    drop_cleared(
      edit suspects,
      survey.readings,
      proof_only(survey.landings(design)),
      proof_only(design),
    )
    if suspects.size >= pace.max_suspects {
      survey.settle(replace(edit suspects, []), tally, proof_only(marbles))
    }
  }

  survey.settle(suspects, tally, proof_only(marbles))
  for slot in slots {
    for bucket, outlet in tally.buckets.outlets {
      survey.outlet_uses[outlet] += slot.buckets[bucket]
    }
  }

  survey
}

fn Survey.add(
  edit self,
  chunk: Chunk,
  slot: Slot,
  design: Design,
  edit suspects: List<Suspect>,
  marbles: ProofOnly<Int>,
) {
  proved require @is_true(design, marbles) and @misses_only(suspects, design)
  proved require slot.has(chunk, design) and @position.delivered + chunk.launches() <= marbles
  claim @is_true(design, marbles)
    and @misses_only(suspects, design)
    and @first_flips == old @first_flips
  claim @position.delivered <= old @position.delivered + chunk.launches()

  // That the flips skip ahead correctly isn't proved, so this checks it.
  if chunk.start != @flips { panic("each chunk starts where the one before it ends") }

  spec before = @landings(design)
  proof launches_add_up(design, @first_flips, @launches.count, chunk.launches())
  @launches = proof_only(Launches { count: @launches.count + chunk.launches() })
  @flips = slot.end
  spec longer = @landings(design)
  proof the_run_goes_on(suspects, @readings, before, longer, design)
  proof readings_stay_true(@readings, before, longer, marbles, design.proportions)
  append(
    chunk.start,
    chunk.order + lane_order,
    slot.stretch,
    design,
    edit @position,
    edit @readings,
    edit suspects,
    proof_only(longer),
  )
}

fn Survey.settle(edit self, suspects: [Suspect], tally: Tally, marbles: ProofOnly<Int>) {
  spec design = tally.outlets.design
  proved require @is_true(design, marbles) and @misses_only(suspects, design)
  claim @is_true(design, marbles) and @first_flips == old @first_flips
  claim show_all(@readings, @landings(design), 0, design.proportions)

  settle(suspects, tally, edit @readings, proof_only(@landings(design)))
}

spec fn launches_in(chunks: [Chunk]) -> Int { chunks.sum(chunk => chunk.launches()) }

// A launch delivers at most one marble, so a wave never goes past the last.
fn Survey.plan_wave(self, tally: Tally, marbles: Marbles, pace: Pace) -> List<Chunk> {
  require @position.delivered <= marbles
  claim launches_in(result) <= marbles - @position.delivered

  left = marbles - @position.delivered
  wanted_steps = min(@position.delivered / min_chunks_behind, left / min_chunks_ahead) / lane_count
  wanted_order = wanted_steps.bit_width() - 1  // This rounds down to a power of two.
  order = ChunkOrder(wanted_order.clamp(pace.min_order, max_chunk_order))
  room = max(buckets_per_wave / tally.buckets.outlets.size, min_chunks_per_wave)
  count = min(left / (lane_count << order), min(room, pace.max_chunks_per_wave))

  var chunks = List<Chunk>(), flips = @flips
  while chunks.size < count {
    invariant chunks.size <= max(count, 0) and every chunk in chunks { chunk.order == order }

    // These lanes start a whole chunk apart. One is left over, for the next spread to begin from.
    starts = flips.spread(order + lane_order)
    taken = min(count - chunks.size, lane_count - 1)
    for k in 0..taken { chunks.push(tally.chunk(starts.lane(k), order)) }

    flips = starts.lane(taken)
  }

  proof sum_bounds(chunks, chunk => chunk.launches(), 0, lane_count << order)
  chunks
}

fn Slot.empty(cup_count: Int, bucket_count: Int, end: Flips) -> Slot {
  stretch = Stretch {
    swings: List.filled(cup_count, Swing { landed: 0, high: 0, low: 0 }),
    delivered: 0,
  }

  Slot { stretch, end, buckets: List.filled(bucket_count, u32(0)) }
}

fn fill_all(edit slots: [Slot], tally: Tally, chunks: [Chunk]) {
  claim every at, slot in slots {
    at < chunks.size and slot.has(chunks[at], tally.outlets.design)
  }

  slots.parallel_each((at, edit slot) => slot.fill(tally, chunks[at]))
}

simd fn Slot.fill(edit self, tally: Tally, chunk: Chunk) {
  claim @has(chunk, tally.outlets.design)

  Counted { gauge, counts, end, .. } = tally.count(chunk)

  // The slot keeps its own list. Lists that one core makes and another frees leave gaps in the
  // heap.
  stretch = gauge.stretch(0, lane_count)
  @stretch.swings.copy_from(stretch.swings)
  @stretch.delivered = stretch.delivered
  @end = end
  for bucket, by_lane in counts { @buckets[bucket] += u32(by_lane.sum(count => Int(count))) }
}
