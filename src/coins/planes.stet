// Counts launches through a small design, 64 in each lane at a time.
//
// A plane is a word with one bit from each of 64 launches. The launches that take an exit are those
// that reach its junction and make its turn, which is the `and` of two planes.
import cpu/simd512
import ../design { Design }
import ./buckets { Checker }
import ./chunk { Counts }
import ./flips { Lanes, Row, lane_count }

// The time grows with the number of junctions. Past this many, it's quicker to count by paths.
const max_junctions = 48
const max_levels = 8

// A group is this many planes of one kind, from launches that follow each other.
const group_size = 4
const group_steps = 64 * group_size
type Group = [Row; group_size]
type Word = Int where 0 <= it < group_size

type Junction = u8 where it < max_junctions

// Four times a level, plus the exit that's taken there.
type Turn = u8 where it < 4 * max_levels

type Way { junction: Junction, turn: Turn }

pub type Planes {
  levels: Int,
  into_junctions: List<Way>,  // These are for junction 1 and onward.
  into_buckets: List<Way>,    // Each outlet has a bucket.
  pub readonly bucket_outlets: List<u16>,
}

// Returns none if the design is too large.
pub fn Planes.of(design: Design) -> Planes? {
  if design.levels() > max_levels or design.junction_count() > max_junctions { return none }
  var into_junctions = List<Way>(), into_buckets = List<Way>(), bucket_outlets = List<u16>()
  for at, exit in design.exits {
    level = (design.round / exit.share).trailing_zeros() / 2 - 1
    way = Way { junction: u8(at / 4), turn: u8(4 * level + at % 4) }
    if exit.route is :junction(_) {
      into_junctions.push(way)  // A design numbers its junctions in this order.
    } else {
      into_buckets.push(way)
      bucket_outlets.push(u16(at))
    }
  }

  Planes { levels: design.levels(), into_junctions, into_buckets, bucket_outlets }
}

pub inline fn Planes.count(self, edit lanes: Lanes, edit checker: Checker) -> List<Counts> {
  var counts = List.filled(@into_buckets.size, [u16(0); lane_count])
  var turns = [[[u64(0); lane_count]; group_size]; 4 * max_levels]
  var arrivals = [[[u64.max_value(); lane_count]; group_size]; max_junctions]
  for done in 0..checker.chunk.steps() / group_steps {
    invariant every bucket in 0..counts.size {
      every lane in 0..lane_count { counts[bucket][lane] <= group_steps * done }
    }

    @next_group(edit lanes, edit turns)
    for before, way in @into_junctions {
      for word in 0..group_size {
        arrivals[before + 1][word] = both(arrivals[way.junction][word], turns[way.turn][word])
      }
    }

    for bucket, way in @into_buckets {
      invariant every other in 0..counts.size {
        every lane in 0..lane_count {
          counts[other][lane] <= group_steps * (done + Int(other < bucket))
        }
      }

      counts[bucket] = plus_both(counts[bucket], arrivals[way.junction], turns[way.turn])
    }

    checker.after_steps(group_steps * (done + 1), counts)
  }

  counts
}

inline fn Planes.next_group(self, edit lanes: Lanes, edit turns: [Group; 4 * max_levels]) {
  for word in 0..group_size {
    match @levels {
      1..=2 => next_turns<4, 2>(edit lanes, word, edit turns)
      3..=4 => next_turns<8, 4>(edit lanes, word, edit turns)
      5..=6 => next_turns<16, 6>(edit lanes, word, edit turns)
      else => next_turns<16, 8>(edit lanes, word, edit turns)
    }
  }
}

inline fn both(a: Row, b: Row) -> Row {
  var row = a
  for k in 0..lane_count { row[k] &= b[k] }
  row
}

// Adds the number of launches that are in both groups.
inline fn plus_both(counts: Counts, a: Group, b: Group) -> Counts {
  require every k in 0..lane_count { counts[k] <= 65_535 - group_steps }
  claim every k in 0..lane_count { result[k] <= Int(counts[k]) + group_steps }

  var sum = counts
  for k in 0..lane_count {
    invariant every lane in 0..lane_count { sum[lane] <= Int(counts[lane]) + group_steps }

    front = (a[0][k] & b[0][k]).count_ones() + (a[1][k] & b[1][k]).count_ones()
    back = (a[2][k] & b[2][k]).count_ones() + (a[3][k] & b[3][k]).count_ones()
    sum[k] = counts[k] + u16(front + back)
  }

  sum
}

// Takes 64 launches from each lane, and makes a plane of those that would make each turn. That
// needs two bits for each level, and it takes `width`, which is a power of two.
simd fn next_turns<width, levels>(
  edit lanes: Lanes,
  word: Word,
  edit turns: [Group; 4 * max_levels],
) {
  simd512.enable()
  var own = lanes, planes = [[u64(0); lane_count]; width]
  for at in 0..width { planes[at] = own.next_packed<width>() }
  lanes = own

  transpose(edit planes)
  times_nine(edit planes)
  for level in 0..levels {
    for turn in 0..4 {
      var row = [u64(0); lane_count]
      for k in 0..lane_count {
        low = if turn % 2 == 1 { planes[2 * level][k] } else { ~planes[2 * level][k] }
        high = if turn / 2 == 1 { planes[2 * level + 1][k] } else { ~planes[2 * level + 1][k] }
        row[k] = low & high
      }

      turns[4 * level + turn][word] = row
    }
  }
}

// Turns rows of packed fields into a plane for each bit. That shuffles the launches, but it does so
// in the same way in every plane.
inline fn transpose<width>(edit rows: [Row; width]) {
  for stage in 0..4 {
    gap = 8 >> stage
    lower = u64.max_value() / ((u64(1) << gap) + 1)  // These are the bits whose place has no `gap`.
    for at in 0..width {
      if at & gap != 0 or at + gap >= width { continue }
      for k in 0..lane_count {
        (a, b) = (rows[at][k], rows[at + gap][k])
        rows[at][k] = (a & lower) | ((b <<% gap) & ~lower)
        rows[at + gap][k] = ((a >> gap) & lower) | (b & ~lower)
      }
    }
  }
}

// Adds each launch's number to eight times itself, a bit at a time.
inline fn times_nine<width>(edit planes: [Row; width]) {
  before = planes
  var carry = [u64(0); lane_count]
  for bit in 3..width {
    for k in 0..lane_count {
      (a, b) = (before[bit][k], before[bit - 3][k])
      planes[bit][k] = a ^ b ^ carry[k]
      carry[k] = (a & b) | (carry[k] & (a | b))
    }
  }
}
