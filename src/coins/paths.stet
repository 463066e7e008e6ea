// Counts launches through a design of up to eight levels, by working out their buckets in vectors.
//
// A launch's path is its eight turns as a number in base four, with the top junction's first. A
// design gives out each level's outlets before its junctions, so the higher a path, the deeper its
// outlet. Paths share a bucket if they agree as far as their outlet. So the bucket is a shift of
// the path less an offset, and both depend only on the outlet's level. That's a straight line for
// each level, each steeper than the last, and the right one for a path is the highest.
part proofs/paths

import ../design { Design }
import ./buckets { Buckets, Checker, trails_add_up }
import ./chunk { Counts }
import ./flips { Flips, Lanes, has_bit, is_packed, lane_count, steps_add_up }
import ./model { low_flips_decide, outlet_of }
import ./outlets { Outlets }

const max_levels = 8
const path_count = 4.pow(max_levels)

// Only these levels have lines. An outlet on another takes several buckets, on the next line down.
const lines = [3, 5, 6, 7, max_levels]

// A line shifts out the turns below its level. That leaves it this many values, before its offset.
const shifts = lines.map(level => 2 * (max_levels - level))
const heights = lines.map(level => 4.pow(level))

// A row of packed flips has this many launches for each lane.
const steps_per_row = 4
const row_size = steps_per_row * lane_count
const rows_ahead = 4

// A line ends at its height less its offset, and the first has no offset. The rule says that none
// ends above the last one.
pub type Paths { offsets: [u16; 5] }
  where Int(offsets[4]) <= path_count - heights[0]
    and Int(offsets[4]) - offsets[1] <= path_count - heights[1]
    and Int(offsets[4]) - offsets[2] <= path_count - heights[2]
    and Int(offsets[4]) - offsets[3] <= path_count - heights[3]

// Returns none if the design is too deep.
pub fn Paths.of(design: Design) -> Paths? {
  claim (result is none) == (design.round > 65_536)

  if design.round > path_count { return none }
  var offsets = [u16(0); 5]
  for line in 1..lines.size {
    // The paths that have ended by the line before would take more buckets on this one.
    paths = heights[line - 1]
    ended = paths - design.exits.count(exit => 4 * exit.share * paths == design.round) / 4
    offsets[line] = u16(offsets[line - 1] + ended * 4.pow(lines[line] - lines[line - 1]) - ended)
  }

  Paths { offsets }
}

fn Paths.bucket_count(self) -> Int { path_count - Int(@offsets[4]) }

// Turns flips into a path, or a path into flips.
inline fn reverse_turns(turns: u16) -> u16 {
  bytes = turns.swap_bytes()
  pairs = ((bytes >> 4) & 0x0f0f) | ((bytes <<% 4) & 0xf0f0)
  ((pairs >> 2) & 0x3333) | ((pairs <<% 2) & 0xcccc)
}

// A line that would be negative isn't the highest, so it can stop at 0.
inline fn Paths.bucket(self, path: u16) -> u16 {
  claim result < @bucket_count()

  above = max(path >> shifts[0], (path >> shifts[1]).saturating_sub(@offsets[1]))
  sixth = (path >> shifts[2]).saturating_sub(@offsets[2])
  seventh = (path >> shifts[3]).saturating_sub(@offsets[3])
  eighth = path.saturating_sub(@offsets[4])
  max(max(above, sixth), max(seventh, eighth))
}

// Every launch's bucket has that launch's outlet.
pub spec fn Paths.lead_to(self, outlets: [u16], design: Design) -> Bool {
  design.round <= 65_536 and outlets.size == @bucket_count() and every flips in 0..65_536 {
    outlets[@bucket_for(u16(flips))] == outlet_of(design, u64(flips))
  }
}

spec fn Paths.bucket_for(self, flips: u16) -> Int {
  opaque

  claim 0 <= result < @bucket_count()

  @bucket(reverse_turns(flips))
}

// That the lines are right isn't proved, so this checks every path.
pub fn Paths.bucket_outlets(self, outlets: Outlets) -> List<u16> {
  claim if outlets.design.round <= 65_536 { @lead_to(result, outlets.design) }

  found = @follow_lines(outlets)
  if found.size != @bucket_count() { panic("every bucket has an outlet") }
  for flips in 0..path_count {
    if found[@bucket(reverse_turns(u16(flips)))] != outlets.find(u64(flips)) {
      panic("the paths in a bucket have the same outlet")
    }
  }

  found
}

fn Paths.follow_lines(self, outlets: Outlets) -> List<u16> {
  var found = List<u16>()
  for line, offset in @offsets {
    shift = shifts[line]
    while u16.of((found.size + offset) << shift) is some(path) {
      // The line has ended if its next bucket would be split by a steeper one.
      if @bucket(path | ((u16(1) << shift) - 1)) != found.size { break }
      found.push(u16(outlets.find(reverse_turns(path))))
    }
  }

  found
}

pub inline fn Paths.count(self, edit lanes: Lanes, edit checker: Checker) -> List<Counts> {
  proved require checker.steps_done == 0 and checker.starts == lanes
  proved require @lead_to(checker.buckets.outlets, checker.buckets.design)
  claim checker.is_at(checker.chunk.steps(), old checker)
    and lanes.are_after(checker.chunk.steps(), old lanes)

  var counts = List.filled(@bucket_count(), [u16(0); lane_count])
  rows = checker.chunk.steps() / steps_per_row

  // Buckets are worked out a few rows ahead, so that the vector units are busy while others count.
  var ahead = [u16(0); rows_ahead * row_size]
  for row in 0..rows + rows_ahead {
    // These prove that no count is out of range or overflows, which leaves no guard to run.
    invariant every at in 0..ahead.size { ahead[at] < counts.size }
    invariant every bucket in 0..counts.size {
      every lane in 0..lane_count { counts[bucket][lane] <= steps_per_row * row }
    }

    spec counted = max(row - rows_ahead, 0)

    invariant checker.is_at(steps_per_row * counted, old checker)
    invariant lanes.are_after(steps_per_row * min(row, rows), old lanes)
    invariant every waiting in counted..min(row, rows) { @is_waiting(waiting, ahead, old lanes) }

    first = row % rows_ahead * row_size
    if row >= rows_ahead {
      prove @is_waiting(counted, ahead, old lanes)
      for at in 0..row_size {
        invariant every bucket in 0..counts.size {
          every lane in 0..lane_count {
            counts[bucket][lane] <= steps_per_row * row + (at + 7 - lane) / 8
          }
        }

        invariant every bucket in 0..counts.size {
          every lane in 0..lane_count {
            counts[bucket][lane] == @hits(
              bucket,
              (old lanes).lane(lane),
              steps_per_row * counted + (at + 7 - lane) / 8,
            )
          }
        }

        (step, k) = (at / lane_count, at % lane_count)
        counts[ahead[first + steps_per_row * k + step]][k] += 1
      }

      proof paths_add_up(self, checker.buckets, counts, old lanes, steps_per_row * (counted + 1))
      checker.after_steps(steps_per_row * (row - rows_ahead + 1), counts)
    }

    if row < rows { @work_out(row, edit lanes, edit ahead, checker.starts) }
  }

  counts
}

inline fn Paths.work_out(
  self,
  row: Size,
  edit lanes: Lanes,
  edit ahead: [u16; rows_ahead * row_size],
  starts: ProofOnly<Lanes>,
) {
  require every at in 0..ahead.size { ahead[at] < @bucket_count() }
  proved require lanes.are_after(steps_per_row * row, starts)
  claim every at in 0..ahead.size { ahead[at] < @bucket_count() }
  claim lanes.are_after(steps_per_row * (row + 1), starts) and @is_waiting(row, ahead, starts)
  claim every at in 0..ahead.size {
    at / row_size == row % rows_ahead or ahead[at] == (old ahead)[at]
  }

  first = row % rows_ahead * row_size
  flips = next_flips(edit lanes)
  prove every k in 0..lane_count {
    lanes.lane(k) == starts.lane(k).after(steps_per_row * (row + 1))
  } by {
    steps_add_up(starts.lane(k), steps_per_row * row, steps_per_row)
  }

  for at in 0..row_size {
    // This spares `count` a guard.
    invariant every other in 0..ahead.size { ahead[other] < @bucket_count() }
    invariant every other in 0..ahead.size {
      ahead[other]
        == if first <= other < first + at {
          @bucket_for(flips[other - first])
        } else {
          (old ahead)[other]
        }
    }

    proof unfold @bucket_for(flips[at])
    ahead[first + at] = @bucket(reverse_turns(flips[at]))
  }

  prove every at in 0..row_size {
    ahead[first + at] == @bucket_of(starts.lane(at / 4), steps_per_row * row + at % 4)
  } by {
    steps_add_up(starts.lane(at / 4), steps_per_row * row, at % 4)
  }
}

// Each lane's four launches come together.
inline fn next_flips(edit lanes: Lanes) -> [u16; row_size] {
  claim lanes.are_after(steps_per_row, old lanes)
  claim every at in 0..row_size { result[at] == u16.wrap((old lanes).lane(at / 4).at(at % 4)) }

  packed = lanes.next_packed<16>()
  var flips = [u16(0); row_size]
  for at in 0..row_size {
    proof unpacks(packed[at / 4], at % 4, (old lanes).lane(at / 4))
    flips[at] = u16.wrap(packed[at / 4] >> (16 * (at % 4))) *% 9
  }

  flips
}
