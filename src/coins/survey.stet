// Runs the bulk of a long run's launches on all cores, and finds its furthest strays exactly.
//
// The launches are cut into chunks, and a wave of those is tallied at once. Their stretches are
// then put end to end, which gives the stray after each chunk and a ceiling that it didn't pass. A
// chunk whose ceiling is above the furthest known stray is a suspect. Most are cleared by a later
// chunk that ends further out before the next reading, and the rest are examined.
import ../outcome { Marbles }
import ../stray { Reading, blank_readings }
import ./chunk { Chunk, ChunkOrder, max_chunk_order }
import ./flips { Flips, lane_count, lane_order }
import ./gauge { Position, Stretch, Swing }
import ./suspects { Suspect, append, settle }
import ./tally { Counted, Tally }

// These change the time and the memory that a survey takes, and never its answer.
pub data Pace {
  min_order: ChunkOrder = 10,
  max_chunks_per_wave: Int = 128,
  max_suspects: Int = 64,  // Each has a copy of the cups. With more, memory grows with the run.
}

// A wave ends with idle cores, so it should be long, but its slots shouldn't take much memory.
const buckets_per_wave = 1 << 16
const min_chunks_per_wave = 16

// Each of a wave's chunks goes to a slot. It adds up the buckets of all that it has had.
type Slot { stretch: Stretch, buckets: List<u32> }

pub data Survey {
  flips: Flips,  // These are for the next launch.
  position: Position,
  outlet_uses: List<Int>,
  readings: List<Reading>,
}

// Stops when the marbles that are left couldn't fill a chunk.
pub fn run(tally: Tally, marbles: Marbles, seed: u64, pace: Pace = Pace {}) -> Survey {
  design = tally.outlets.design
  var survey = Survey {
    flips: Flips(seed),
    position: Position { cups: List.filled(design.cup_count(), 0), delivered: 0 },
    outlet_uses: List.filled(design.exits.size, 0),
    readings: blank_readings(marbles),
  }

  var slots = List<Slot>(), suspects = List<Suspect>()
  while marbles - survey.position.delivered >= lane_count << pace.min_order {
    chunks = survey.plan_wave(tally, marbles, pace)
    slots.grow_to(chunks.size, Slot.empty(design.cup_count(), tally.buckets.outlets.size))
    slots[..chunks.size].parallel_each((at, edit slot) => slot.fill(tally, chunks[at]))
    for at, chunk in chunks {
      stretch = slots[at].stretch
      found = append(
        chunk.start,
        chunk.order + lane_order,
        stretch,
        design.proportions,
        edit survey.position,
        edit survey.readings,
      )
      if found is some(suspect) { suspects.push(suspect) }
    }

    suspects.retain(suspect => not suspect.is_cleared(survey.readings))
    if suspects.size >= pace.max_suspects {
      settle(replace(edit suspects, []), tally, edit survey.readings)
    }
  }

  settle(suspects, tally, edit survey.readings)
  for slot in slots {
    for bucket, outlet in tally.buckets.outlets {
      survey.outlet_uses[outlet] += slot.buckets[bucket]
    }
  }

  survey
}

// A launch delivers at most one marble, so a wave never goes past the last. Chunks start small,
// since the readings are close together at first, and each has a suspect or two.
fn Survey.plan_wave(edit self, tally: Tally, marbles: Marbles, pace: Pace) -> List<Chunk> {
  left = marbles - @position.delivered
  wanted = min(@position.delivered / 4, left / 8) / lane_count
  order = ChunkOrder((wanted.bit_width() - 1).clamp(pace.min_order, max_chunk_order))
  room = max(buckets_per_wave / tally.buckets.outlets.size, min_chunks_per_wave)
  count = min(left / (lane_count << order), min(room, pace.max_chunks_per_wave))

  var chunks = List<Chunk>()
  while chunks.size < count {
    starts = @flips.spread(order + lane_order)
    taken = min(count - chunks.size, lane_count - 1)
    for k in 0..taken { chunks.push(tally.chunk(starts.lane(k), order)) }

    @flips = starts.lane(taken)
  }

  chunks
}

fn Slot.empty(cup_count: Int, bucket_count: Int) -> Slot {
  stretch = Stretch {
    swings: List.filled(cup_count, Swing { landed: 0, high: 0, low: 0 }),
    delivered: 0,
  }

  Slot { stretch, buckets: List.filled(bucket_count, u32(0)) }
}

simd fn Slot.fill(edit self, tally: Tally, chunk: Chunk) {
  Counted { gauge, counts, .. } = tally.count(chunk)

  // The slot keeps its own list. Lists that one core makes and another frees leave gaps in the
  // heap.
  stretch = gauge.stretch(0, lane_count)
  @stretch.swings.copy_from(stretch.swings)
  @stretch.delivered = stretch.delivered
  for bucket, by_lane in counts { @buckets[bucket] += u32(by_lane.sum(count => Int(count))) }
}
