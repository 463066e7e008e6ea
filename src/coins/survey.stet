// Runs the bulk of a long run's launches on all cores, and finds its furthest strays exactly.
//
// The launches are cut into chunks, and a wave of those is tallied at once. Their stretches are
// then put end to end, which gives a stray that each chunk reached and a ceiling that it didn't
// pass. A chunk whose ceiling is above the furthest known stray is a suspect. Most are cleared by a
// later chunk that went further before the next reading. The rest are rolled again, with a meter.
import parallel
import ../outcome { Marbles }
import ../stray { Reading, blank_readings, next_reading, note }
import ./chunk { Chunk, ChunkOrder, max_chunk_order }
import ./flips { Flips, lane_count, min_order }
import ./gauge { Position, Stretch }
import ./roller { Roller }
import ./tally { Tally }

// These change the time and the memory that a survey takes, and never its answer.
pub data Pace {
  chunks_per_wave: Int = 32,
  max_order: Int = max_chunk_order,
  max_suspects: Int = 64,
}

type Suspect { chunk: Chunk, start: Position, ceiling: Int }

// Each of a wave's chunks goes to a slot. It adds up the buckets of all that it has had.
type Slot { stretch: Stretch, buckets: List<u32> }

pub data Survey {
  flips: Flips,  // These are for the next launch.
  position: Position,
  outlet_uses: List<Int>,
  readings: List<Reading>,
}

// Stops when the marbles that are left couldn't fill a chunk.
pub fn run(tally: Tally, marbles: Marbles, seed: u64, pace: Pace = Pace {}) -> Survey {
  design = tally.outlets.design
  var survey = Survey {
    flips: Flips(seed),
    position: Position { cups: List.filled(design.cup_count(), 0), delivered: 0 },
    outlet_uses: List.filled(design.exits.size, 0),
    readings: blank_readings(marbles),
  }

  var slots = List<Slot>(), suspects = List<Suspect>()
  while marbles - survey.position.delivered >= lane_count << min_order {
    chunks = survey.plan_wave(tally, marbles, pace)
    slots.grow_to(chunks.size, Slot.empty(tally.bucket_outlets.size))
    slots[..chunks.size].parallel_each((at, edit slot) => slot.fill(tally, chunks[at]))
    for at, chunk in chunks {
      if survey.append(tally, chunk, slots[at].stretch) is some(suspect) { suspects.push(suspect) }
    }

    suspects.retain(suspect => is_above(suspect.ceiling, suspect.start, survey.readings))
    if suspects.size >= pace.max_suspects { survey.settle(tally, replace(edit suspects, [])) }
  }

  survey.settle(tally, suspects)
  for slot in slots {
    for bucket, outlet in tally.bucket_outlets {
      survey.outlet_uses[outlet] += slot.buckets[bucket]
    }
  }

  survey
}

// A launch delivers at most one marble, so a wave never goes past the last. Chunks start small,
// since the readings are close together at first, and each has a suspect or two.
fn Survey.plan_wave(edit self, tally: Tally, marbles: Marbles, pace: Pace) -> List<Chunk> {
  left = marbles - @position.delivered
  wanted = min(@position.delivered / 16, left / 8) / lane_count
  order = ChunkOrder((wanted.bit_width() - 1).clamp(min_order, pace.max_order))
  block_order =
    ChunkOrder(min(order, (tally.outlets.design.exits.size.bit_width() + 1).clamp(min_order, 13)))
  count = min(left / (lane_count << order), pace.chunks_per_wave)

  var chunks = List<Chunk>()
  while chunks.size < count {
    starts = @flips.spread(order + 3)
    taken = min(count - chunks.size, lane_count - 1)
    for k in 0..taken {
      chunks.push(Chunk { start: starts.lane(k), order, block_order })
    }

    @flips = starts.lane(taken)
  }

  chunks
}

fn Slot.empty(bucket_count: Int) -> Slot {
  stretch = Stretch { swings: [], delivered: 0, leeway: 0 }
  Slot { stretch, buckets: List.filled(bucket_count, u32(0)) }
}

simd fn Slot.fill(edit self, tally: Tally, chunk: Chunk) {
  (gauge, counts) = tally.count(chunk)
  @stretch = gauge.stretch(0, lane_count)
  for bucket, by_lane in counts { @buckets[bucket] += u32(by_lane.sum(count => Int(count))) }
}

// Puts the chunk's stretch on the end of the run.
fn Survey.append(edit self, tally: Tally, chunk: Chunk, stretch: Stretch) -> Suspect? {
  reached = @position.furthest_in(stretch, tally.outlets.design.proportions)
  note(edit @readings, @position.delivered + stretch.delivered, reached)
  ceiling = reached + stretch.leeway
  var suspect: Suspect? = none
  if is_above(ceiling, @position, @readings) {
    suspect = Suspect { chunk, start: @position, ceiling }
  }

  @position.advance(stretch)
  suspect
}

// Could a stray this far, after this position, change any reading?
fn is_above(stray: Int, position: Position, readings: [Reading]) -> Bool {
  next_reading(readings, position.delivered) is some(next) and stray > next.furthest
}

fn Survey.settle(edit self, tally: Tally, suspects: [Suspect]) {
  for found in parallel.map(suspects, suspect => suspect.examine(tally, @readings)) {
    for at, reading in found {
      @readings[at].furthest = max(@readings[at].furthest, reading.furthest)
    }
  }
}

// Tallies the chunk again, to find the lanes that are under suspicion, and rolls those.
fn Suspect.examine(self, tally: Tally, known: [Reading]) -> List<Reading> {
  proportions = tally.outlets.design.proportions
  (gauge, _) = tally.count(@chunk)
  lanes = @chunk.lanes()
  var position = copy @start, readings = copy known
  for k in 0..lane_count {
    stretch = gauge.stretch(k, k + 1)
    if is_above(position.furthest_in(stretch, proportions) + stretch.leeway, position, readings) {
      var roller = Roller(tally.outlets, lanes.lane(k), position, readings)
      _ = roller.roll(@chunk.steps(), _ => {})
      readings = roller.readings()
    }

    position.advance(stretch)
  }

  readings
}
