// Counts launches through a small design, 64 in each lane at a time.
//
// A plane is a word with one bit from each of 64 launches. The launches that take an exit are those
// that reach its junction and make its turn, which is the `and` of two planes.
part proofs/planes

import cpu/simd512
import ../design { Design, level_of }
import ./buckets { Checker, are_uses, have_one_each, uses_add_up, uses_of }
import ./chunk { Counts }
import ./flips { Flips, Lanes, Row, has_bit, is_packed, lane_count, steps_add_up }
import ./model { outlet_of, takes, takes_just_its_outlet, turn_at }

// The time grows with the number of junctions. Past this many, it's quicker to count by paths.
const max_junctions = 48
const max_levels = 8

// A group is this many planes of one kind, from launches that follow each other.
const group_size = 4
const group_steps = 64 * group_size
type Group = [Row; group_size]
type Word = Int where 0 <= it < group_size

type Junction = u8 where it < max_junctions

// Four times a level, plus the exit that's taken there.
type Turn = u8 where it < 4 * max_levels

type Way { junction: Junction, turn: Turn }

pub type Planes {
  levels: Int,
  into_junctions: List<Way>,  // These are for junction 1 and onward.
  into_buckets: List<Way>,    // Each outlet has a bucket.
  pub readonly bucket_outlets: List<u16>,
}

// Each junction and each bucket has the way that leads to it in this design.
pub spec fn Planes.fit(self, design: Design) -> Bool {
  @into_junctions.size == design.exits.size / 4 - 1
    and (every before, way in @into_junctions {
      way.is_by(design.way_into(before + 1), design, @levels)
    })
    and are_for_outlets(@into_buckets, @bucket_outlets, design, @levels)
    and have_one_each(@bucket_outlets, design)
}

spec fn are_for_outlets(ways: [Way], outlets: [u16], design: Design, levels: Int) -> Bool {
  ways.size == outlets.size and every bucket, way in ways {
    way.is_by(outlets[bucket], design, levels)
      and design.exits[outlets[bucket]].route is not :junction(_)
  }
}

spec fn Way.is_by(self, exit: Int, design: Design, levels: Int) -> Bool {
  0 <= exit < design.exits.size
    and @junction == exit / 4
    and @turn == 4 * level_of(design, exit / 4) + exit % 4
    and @turn / 4 < levels
}

// Returns none if the design is too large.
pub fn Planes.of(design: Design) -> Planes? {
  claim if result is some(planes) { planes.fit(design) }

  if design.levels() > max_levels or design.junction_count() > max_junctions { return none }
  var into_junctions = List.filled(design.junction_count() - 1, Way { junction: 0, turn: 0 })
  var into_buckets = List<Way>(), bucket_outlets = List<u16>(), levels = 1
  for at, exit in design.exits {
    invariant into_junctions.size == design.exits.size / 4 - 1
      and every before, known in into_junctions {
        design.way_into(before + 1) >= at
          or known.is_by(design.way_into(before + 1), design, levels)
      }

    invariant are_for_outlets(into_buckets, bucket_outlets, design, levels)
    invariant every later, outlet in bucket_outlets {
      outlet < at and every sooner in 0..later { bucket_outlets[sooner] < outlet }
    }

    invariant every done in 0..at {
      if design.exits[done].route is :cup(_) {
        any outlet in bucket_outlets { outlet == done }
      }
    }

    level = if at < 4 { 0 } else { Int(into_junctions[at / 4 - 1].turn) / 4 + 1 }
    levels = max(levels, level + 1)
    way = Way { junction: u8(at / 4), turn: u8(4 * level + at % 4) }
    if exit.route is :junction(next) {
      into_junctions[next - 1] = way
    } else {
      into_buckets.push(way)
      bucket_outlets.push(u16(at))
    }
  }

  Planes { levels, into_junctions, into_buckets, bucket_outlets }
}

type Turns = [Group; 4 * max_levels]
type Arrivals = [Group; max_junctions]

pub inline fn Planes.count(self, edit lanes: Lanes, edit checker: Checker) -> List<Counts> {
  proved require checker.steps_done == 0 and checker.starts == lanes
  proved require @fit(checker.buckets.design) and checker.buckets.outlets == @bucket_outlets
  claim checker.is_at(checker.chunk.steps(), old checker)
    and lanes.are_after(checker.chunk.steps(), old lanes)

  spec design = checker.buckets.design
  spec width = width_for(@levels)
  var counts = List.filled(@into_buckets.size, [u16(0); lane_count])
  var turns = [[[u64(0); lane_count]; group_size]; 4 * max_levels]
  var arrivals = [[[u64.max_value(); lane_count]; group_size]; max_junctions]
  prove checker.chunk.steps() % group_steps == 0
  for done in 0..checker.chunk.steps() / group_steps {
    invariant every bucket in 0..counts.size {
      every lane in 0..lane_count { counts[bucket][lane] <= group_steps * done }
    }

    invariant checker.is_at(group_steps * done, old checker)
      and lanes.are_after(group_steps * done, old lanes)
    invariant are_uses(counts, @bucket_outlets, design, old lanes, group_steps * done)
    invariant is_full(arrivals[0])

    spec starts = lanes
    @next_group(edit lanes, edit turns)
    prove every k in 0..lane_count {
      lanes.lane(k) == (old lanes).lane(k).after(group_steps * (done + 1))
    } by {
      steps_add_up((old lanes).lane(k), group_steps * done, group_steps)
    }

    @follow_junctions(turns, edit arrivals, proof_only(design), proof_only(starts))
    for bucket, way in @into_buckets {
      invariant every other in 0..counts.size {
        every lane in 0..lane_count {
          counts[other][lane] <= group_steps * (done + Int(other < bucket))
        }
      }

      invariant counts.size == @bucket_outlets.size and every other in 0..counts.size {
        every lane in 0..lane_count {
          counts[other][lane] == uses_of(
            @bucket_outlets[other],
            design,
            (old lanes).lane(lane),
            group_steps * (done + Int(other < bucket)),
          )
        }
      }

      prove every k in 0..lane_count {
        uses_of(@bucket_outlets[bucket], design, (old lanes).lane(k), group_steps * (done + 1))
          == uses_of(@bucket_outlets[bucket], design, (old lanes).lane(k), group_steps * done)
            + in_both(arrivals[way.junction], turns[way.turn], k)
      } by {
        group_has_the_uses(
          arrivals[way.junction],
          turns[way.turn],
          @bucket_outlets[bucket],
          design,
          starts,
          width,
          k,
        )
        uses_go_on(
          @bucket_outlets[bucket],
          design,
          (old lanes).lane(k),
          group_steps * done,
          group_steps,
        )
      }

      counts[bucket] = plus_both(counts[bucket], arrivals[way.junction], turns[way.turn])
    }

    proof uses_add_up(checker.buckets, counts, old lanes, group_steps * (done + 1))
    checker.after_steps(group_steps * (done + 1), counts)
  }

  counts
}

// A junction comes after the one that leads to it.
inline fn Planes.follow_junctions(
  self,
  turns: Turns,
  edit arrivals: Arrivals,
  design: ProofOnly<Design>,
  starts: ProofOnly<Lanes>,
) {
  spec width = width_for(@levels)
  proved require @fit(design)
    and is_full(arrivals[0])
    and are_turns(turns, @levels, starts, group_size)
  claim is_full(arrivals[0]) and @into_junctions.size < max_junctions
  claim every junction in 0..=@into_junctions.size {
    are_arrivals(arrivals[junction], junction, design, starts, width)
  }

  proof all_get_to_the_top(arrivals[0], design, starts, width)
  for before, way in @into_junctions {
    invariant before < max_junctions and is_full(arrivals[0])

    spec was = arrivals
    for word in 0..group_size {
      arrivals[before + 1][word] = both(arrivals[way.junction][word], turns[way.turn][word])
    }

    proof arrivals_follow(
      was[way.junction],
      turns[way.turn],
      arrivals[before + 1],
      before + 1,
      design,
      starts,
      width,
    )
  }
}

inline fn Planes.next_group(self, edit lanes: Lanes, edit turns: Turns) {
  claim lanes.are_after(group_steps, old lanes) and are_turns(turns, @levels, old lanes, group_size)

  for word in 0..group_size {
    invariant lanes.are_after(64 * word, old lanes) and are_turns(turns, @levels, old lanes, word)

    spec starts = lanes
    match @levels {
      1..=2 => next_turns<4, 2>(edit lanes, word, edit turns)
      3..=4 => next_turns<8, 4>(edit lanes, word, edit turns)
      5..=6 => next_turns<16, 6>(edit lanes, word, edit turns)
      else => next_turns<16, 8>(edit lanes, word, edit turns)
    }

    prove every k in 0..lane_count {
      lanes.lane(k) == (old lanes).lane(k).after(64 * (word + 1))
    } by {
      steps_add_up((old lanes).lane(k), 64 * word, 64)
    }
  }
}

inline fn both(a: Row, b: Row) -> Row {
  claim every k in 0..lane_count { result[k] == a[k] & b[k] }

  var row = a
  for k in 0..lane_count { row[k] &= b[k] }
  row
}

// Adds the number of launches that are in both groups.
inline fn plus_both(counts: Counts, a: Group, b: Group) -> Counts {
  require every k in 0..lane_count { counts[k] <= 65_535 - group_steps }
  claim every k in 0..lane_count { result[k] <= Int(counts[k]) + group_steps }
  claim every k in 0..lane_count { result[k] == counts[k] + in_both(a, b, k) }

  var sum = counts
  for k in 0..lane_count {
    invariant every lane in 0..lane_count { sum[lane] <= Int(counts[lane]) + group_steps }

    front = (a[0][k] & b[0][k]).count_ones() + (a[1][k] & b[1][k]).count_ones()
    back = (a[2][k] & b[2][k]).count_ones() + (a[3][k] & b[3][k]).count_ones()
    sum[k] = counts[k] + u16(front + back)
  }

  sum
}

// Takes 64 launches from each lane, and makes a plane of those that would make each turn. That
// needs two bits for each level, and it takes `width`, which is a power of two.
simd fn next_turns<width, levels>(edit lanes: Lanes, word: Word, edit turns: Turns) {
  claim lanes.are_after(64, old lanes)
  claim every turn in 0..4 * levels {
    every k in 0..lane_count {
      is_plane(turns[turn][word][k], turn, (old lanes).lane(k), width)
    }
  }

  claim every turn in 0..4 * max_levels {
    every other in 0..word { turns[turn][other] == (old turns)[turn][other] }
  }

  simd512.enable()
  var own = lanes, planes = [[u64(0); lane_count]; width]
  for at in 0..width {
    invariant own.are_after(at * (64 / width), lanes)
    invariant every done in 0..at {
      every k in 0..lane_count {
        is_packed(planes[done][k], width, 64 / width, lanes.lane(k).after(done * (64 / width)))
      }
    }

    planes[at] = own.next_packed<width>()
    prove every k in 0..lane_count {
      own.lane(k) == lanes.lane(k).after((at + 1) * (64 / width))
    } by {
      steps_add_up(lanes.lane(k), at * (64 / width), 64 / width)
    }
  }

  lanes = own

  spec packed = planes
  transpose(edit planes)
  spec scrambled = planes
  times_nine(edit planes)
  prove every k in 0..lane_count {
    every place in 0..64 {
      has_bits(planes, k, place, (old lanes).lane(k).at(launch_at(place, width)))
    }
  } by {
    planes_have_the_flips(packed, scrambled, planes, k, place, (old lanes).lane(k))
  }

  for turn in 0..4 * levels {
    invariant every done in 0..turn {
      every k in 0..lane_count {
        is_plane(turns[done][word][k], done, (old lanes).lane(k), width)
      }
    }

    level = turn / 4
    var row = [u64(0); lane_count]
    for k in 0..lane_count {
      invariant every done in 0..k { is_plane(row[done], turn, (old lanes).lane(done), width) }

      low = if turn % 2 == 1 { planes[2 * level][k] } else { ~planes[2 * level][k] }
      high = if turn % 4 >= 2 { planes[2 * level + 1][k] } else { ~planes[2 * level + 1][k] }
      row[k] = low & high
      proof two_planes_make_a_turn(planes, k, turn, row[k], (old lanes).lane(k))
    }

    turns[turn][word] = row
  }
}

// Turns rows of packed fields into a plane for each bit. That shuffles the launches, but it does so
// in the same way in every plane.
inline fn transpose<width>(edit rows: [Row; width]) {
  claim every bit in 0..width {
    every k in 0..lane_count {
      every place in 0..64 {
        has_bit(rows[bit][k], place)
          == has_bit((old rows)[place % width][k], place - place % width + bit)
      }
    }
  }

  for stage in 0..4 {
    gap = 8 >> stage
    lower = u64.max_value() / ((u64(1) << gap) + 1)  // These are the bits whose place has no `gap`.
    for at in 0..width {
      if at & gap != 0 or at + gap >= width { continue }
      for k in 0..lane_count {
        (a, b) = (rows[at][k], rows[at + gap][k])
        rows[at][k] = (a & lower) | ((b <<% gap) & ~lower)
        rows[at + gap][k] = ((a >> gap) & lower) | (b & ~lower)
      }
    }
  }
}

// Adds each launch's number to eight times itself, a bit at a time.
inline fn times_nine<width>(edit planes: [Row; width]) {
  claim every bit in 0..width {
    every k in 0..lane_count { planes[bit][k] == sum_plane(old planes, k, bit) }
  }

  before = planes
  var carry = [u64(0); lane_count]
  for bit in 3..width {
    for k in 0..lane_count {
      (a, b) = (before[bit][k], before[bit - 3][k])
      planes[bit][k] = a ^ b ^ carry[k]
      carry[k] = (a & b) | (carry[k] & (a | b))
    }
  }
}
