// Counts launches through a design of up to eight levels, by working out their buckets in vectors.
//
// A launch's path is its eight turns as a number in base four, with the top junction's first. A
// design gives out each level's outlets before its junctions, so the higher a path, the deeper its
// outlet. Paths share a bucket if they agree as far as that outlet's level, or the fifth if that's
// deeper. So the bucket is a shift of the path less an offset, and both depend only on the level.
// Each deeper level's line is steeper, and so the right one is the highest.
import hint
import ../design { Design }
import ./chunk { Chunk, Counts }
import ./flips { Lanes, lane_count }
import ./outlets { Outlets }

const first_level = 5
const last_level = 8

// A row of packed flips has this many launches for each lane.
const steps_per_row = 4
const row_size = steps_per_row * lane_count
const rows_ahead = 4

// There's an offset for each level from the first to the last.
pub type Paths { offsets: [u16; last_level - first_level + 1] }

// Returns none if the design is too deep.
pub fn Paths.of(design: Design) -> Paths? {
  if design.levels() > last_level { return none }
  var offsets = [u16(0); last_level - first_level + 1]
  for line in 1..offsets.size {
    // This many of the level's paths have ended further up, and need a quarter as many buckets.
    paths = 1 << (2 * (first_level + line))
    ended = paths - design.exits.count(exit => exit.share * paths == design.round)
    offsets[line] = u16(offsets[line - 1] + ended - ended / 4)
  }

  Paths { offsets }
}

// Turns flips into a path, or a path into flips.
inline fn reverse_turns(turns: u16) -> u16 {
  bytes = turns.swap_bytes()
  pairs = ((bytes >> 4) & 0x0f0f) | ((bytes <<% 4) & 0xf0f0)
  ((pairs >> 2) & 0x3333) | ((pairs <<% 2) & 0xcccc)
}

// A line that would be negative isn't the highest, so it can stop at 0.
inline fn Paths.bucket(self, path: u16) -> u16 {
  fifth = path >> 6
  sixth = (path >> 4).saturating_sub(@offsets[1])
  seventh = (path >> 2).saturating_sub(@offsets[2])
  eighth = path.saturating_sub(@offsets[3])
  max(max(fifth, sixth), max(seventh, eighth))
}

pub fn Paths.bucket_outlets(self, outlets: Outlets) -> List<u16> {
  var found = List<u16>()
  for line, offset in @offsets {
    shift = 2 * (last_level - first_level - line)
    while u16.of((found.size + offset) << shift) is some(path) {
      // The line has ended if its next bucket would be split by a steeper one.
      if @bucket(path | ((u16(1) << shift) - 1)) != found.size { break }
      found.push(u16(outlets.find(reverse_turns(path))))
    }
  }

  found
}

pub inline fn Paths.count(self, chunk: Chunk, after_block: fn([Counts])) -> List<Counts> {
  var lanes = chunk.lanes(), counts = List.filled(65_536 - Int(@offsets[3]), [u16(0); lane_count])

  // Buckets are worked out a few rows ahead, so that the vector units are busy while others count.
  var ahead = [[u16(0); row_size]; rows_ahead]
  for edit buckets in ahead { buckets = @next_buckets(edit lanes) }
  for row in 0..chunk.steps() / steps_per_row {
    invariant every bucket in 0..counts.size {
      every lane in 0..lane_count { counts[bucket][lane] <= steps_per_row * row }
    }

    for at in 0..row_size {
      invariant every bucket in 0..counts.size {
        every lane in 0..lane_count {
          counts[bucket][lane] <= steps_per_row * row + (at + 7 - lane) / 8
        }
      }

      (step, k) = (at / lane_count, at % lane_count)
      counts[ahead[row % rows_ahead][steps_per_row * k + step]][k] += 1
    }

    ahead[row % rows_ahead] = @next_buckets(edit lanes)
    if chunk.ends_block(steps_per_row * (row + 1)) {
      hint.cold_path()
      after_block(counts)
    }
  }

  counts
}

// Each lane's four come together.
inline fn Paths.next_buckets(self, edit lanes: Lanes) -> [u16; row_size] {
  packed = lanes.next_packed(16)
  var flips = [u16(0); row_size], buckets = [u16(0); row_size]
  for at in 0..row_size { flips[at] = u16.wrap(packed[at / 4] >> (16 * (at % 4))) *% 9 }
  for at in 0..row_size { buckets[at] = @bucket(reverse_turns(flips[at])) }
  buckets
}
