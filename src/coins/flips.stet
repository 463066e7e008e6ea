// The coin flips: 64 for each launch, just as random.new(seed) would give them.
//
// The generator, xoshiro256**, is written out here because the library's can't skip ahead. Its
// step is linear in the bits of its state. So the state after n steps is an exclusive or of some of
// the next 256 states, and the remainder of x^n by the step's polynomial says which.
part proofs/flips

import cpu/simd512

pub const lane_order = 3
pub const lane_count = 1 << lane_order

// A number for each lane.
pub type Row = [u64; lane_count]

// Lanes can start 2^order launches apart.
pub const min_order = 8
pub const max_order = 18
pub type SpreadOrder = Int where min_order <= it <= max_order

// xoshiro calls its words s0 to s3. Keeping the next s1 in place of s2 saves an operation a step.
pub type Flips { s0: u64, s1: u64, next_s1: u64, s3: u64 }

pub fn Flips.new(seed: u64) -> Flips {
  (s0, s1, s2, s3) =
    (split_mix(seed, 1), split_mix(seed, 2), split_mix(seed, 3), split_mix(seed, 4))
  Flips { s0, s1, next_s1: s0 ^ s1 ^ s2, s3 }
}

fn split_mix(seed: u64, index: u64) -> u64 {
  var mixed = seed +% index *% 0x9e37_79b9_7f4a_7c15
  mixed = (mixed ^ (mixed >> 30)) *% 0xbf58_476d_1ce4_e5b9
  mixed = (mixed ^ (mixed >> 27)) *% 0x94d0_49bb_1331_11eb
  mixed ^ (mixed >> 31)
}

// Claims take the launches one step at a time, with no skipping.
pub spec fn Flips.after(self, launches: Int) -> Flips {
  if launches <= 0 { self } else { @after(launches - 1).stepped() }
}

pub spec fn Flips.at(self, launch: Int) -> u64 {
  opaque

  @scrambled_at(launch) *% 9
}

// The generator's last step multiplies this by 9.
pub spec fn Flips.scrambled_at(self, launch: Int) -> u64 {
  opaque

  @after(launch).scrambled()
}

pub inline fn Flips.next(edit self) -> u64 {
  claim result == (old self).at(0) and self == (old self).after(1)

  flips = @scrambled() *% 9
  self = @stepped()
  flips
}

inline fn Flips.scrambled(self) -> u64 { (@s1 *% 5).rotate_left(7) }

inline fn Flips.stepped(self) -> Flips {
  mixed = @s1 ^ @s3
  s0 = @s0 ^ mixed
  Flips { s0, s1: @next_s1, next_s1: s0 ^ @s1 ^ (@s1 <<% 17), s3: mixed.rotate_left(45) }
}

// Eight generators that step together.
pub type Lanes { s0: Row, s1: Row, next_s1: Row, s3: Row }

// Lane k starts k * 2^order launches after these flips do.
pub simd fn Flips.spread(self, order: SpreadOrder) -> Lanes {
  simd512.enable()
  var lanes = Lanes { s0: [0; 8], s1: [0; 8], next_s1: [0; 8], s3: [0; 8] }, flips = self
  for word in skips[order - min_order] {
    var terms = word
    for _ in 0..64 {
      for k in 0..lane_count {
        mask = 0 -% (terms[k] & 1)
        lanes.s0[k] ^= flips.s0 & mask
        lanes.s1[k] ^= flips.s1 & mask
        lanes.next_s1[k] ^= flips.next_s1 & mask
        lanes.s3[k] ^= flips.s3 & mask
        terms[k] >>= 1
      }

      flips = flips.stepped()
    }
  }

  lanes
}

pub inline fn Lanes.lane(self, k: Int) -> Flips {
  require 0 <= k < lane_count
  claim never panics

  Flips { s0: @s0[k], s1: @s1[k], next_s1: @next_s1[k], s3: @s3[k] }
}

// Has each lane got to where the next one started? The lanes stay in registers while they're
// counted only if nothing picks one by a variable, so this compares whole rows.
pub inline fn Lanes.lead_into(self, starts: Lanes) -> Bool {
  claim result == every k in 1..lane_count { @lane(k - 1) == starts.lane(k) }

  leads_into(@s0, starts.s0)
    and leads_into(@s1, starts.s1)
    and leads_into(@next_s1, starts.next_s1)
    and leads_into(@s3, starts.s3)
}

inline fn leads_into(ends: Row, starts: Row) -> Bool {
  claim result == every k in 1..lane_count { ends[k - 1] == starts[k] }

  [starts[0], ends[0], ends[1], ends[2], ends[3], ends[4], ends[5], ends[6]] == starts
}

pub spec fn Lanes.are_after(self, launches: Int, starts: Lanes) -> Bool {
  every k in 0..lane_count { @lane(k) == starts.lane(k).after(launches) }
}

// Takes one launch's flips from each lane.
pub inline fn Lanes.next(edit self) -> Row {
  claim @are_after(1, old self)
    and every k in 0..lane_count { result[k] == (old self).lane(k).at(0) }

  var row = [u64(0); lane_count]
  for k in 0..lane_count {
    var flips = @lane(k)
    row[k] = flips.next()
    (@s0[k], @s1[k], @next_s1[k], @s3[k]) = (flips.s0, flips.s1, flips.next_s1, flips.s3)
  }

  row
}

// Takes 64 / width launches from each lane, and packs the low `width` bits of each into a word. It
// leaves out the generator's last step, so each field has still to be multiplied by 9.
pub inline fn Lanes.next_packed<width>(edit self) -> Row {
  require width == 4 or width == 8 or width == 16
  claim @are_after(64 / width, old self)
  claim every k in 0..lane_count { is_packed(result[k], width, 64 / width, (old self).lane(k)) }

  var packed = [u64(0); lane_count]
  for field in 0..64 / width {
    invariant @are_after(field, old self)
    invariant every k in 0..lane_count { is_packed(packed[k], width, field, (old self).lane(k)) }

    spec before = packed
    mask = ((u64(1) << width) - 1) << (width * field)
    for k in 0..lane_count {
      packed[k] |= ((@s1[k] <<% 2) +% @s1[k]).rotate_left((7 + width * field) % 64) & mask
    }

    prove every k in 0..lane_count {
      is_packed(packed[k], width, field + 1, (old self).lane(k))
    } by {
      one_more_field(before[k], packed[k], width, field, (old self).lane(k))
    }

    _ = @next()
  }

  packed
}

// The word has the low `width` bits of each of this many launches in turn, and nothing above them.
pub spec fn is_packed(word: u64, width: Int, launches: Int, flips: Flips) -> Bool {
  require width > 0

  every place in 0..64 {
    has_bit(word, place)
      == (place / width < launches and has_bit(flips.scrambled_at(place / width), place % width))
  }
}

pub spec fn has_bit(word: u64, place: Int) -> Bool { 0 <= place < 64 and (word >> place) & 1 == 1 }

// A bit for each power of x below 256, lowest first. Adding is exclusive or.
type Polynomial = [u64; 4]

// The characteristic polynomial of xoshiro256's step is x^256 plus this.
const modulus: Polynomial = [
  0x9d11_6f2b_b0f0_f001, 0x0280_002b_cefd_1a5e, 0x04b4_edcf_2625_9f85, 0x0003_c03c_3f3e_cb19,
]

// For each order, the words of the polynomials that take each lane to its start.
const skips = make_skips()

fn make_skips() -> [[Row; 4]; max_order - min_order + 1] {
  var table = [[[u64(0); lane_count]; 4]; max_order - min_order + 1]
  var stride: Polynomial = [2, 0, 0, 0]
  for _ in 0..min_order { stride = product(stride, stride) }
  for edit words in table {
    var skip: Polynomial = [1, 0, 0, 0]
    for k in 0..lane_count {
      for word in 0..4 { words[word][k] = skip[word] }
      skip = product(skip, stride)
    }

    stride = product(stride, stride)
  }

  table
}

fn product(a: Polynomial, b: Polynomial) -> Polynomial {
  var sum: Polynomial = [0; 4]
  for power in reverse 0..256 {
    overflow = sum[3] >> 63
    term = (b[power / 64] >> (power % 64)) & 1
    for word in reverse 0..4 {
      carry = if word > 0 { sum[word - 1] >> 63 } else { 0 }
      sum[word] = ((sum[word] <<% 1) | carry) ^ (overflow * modulus[word]) ^ (term * a[word])
    }
  }

  sum
}
