// Why counting by paths puts each launch in its own bucket, once.
part of paths

spec fn Paths.bucket_of(self, flips: Flips, launch: Int) -> Int {
  @bucket_for(u16.wrap(flips.at(launch)))
}

spec fn Paths.hits(self, bucket: Int, flips: Flips, launches: Int) -> Int {
  if launches <= 0 { return 0 }
  @hits(bucket, flips, launches - 1) + Int(@bucket_of(flips, launches - 1) == bucket)
}

spec fn Paths.have_counted(self, counts: [Counts], starts: Lanes, steps: Int) -> Bool {
  counts.size == @bucket_count() and every bucket in 0..counts.size {
    every k in 0..lane_count { counts[bucket][k] == @hits(bucket, starts.lane(k), steps) }
  }
}

// This row's buckets have been worked out.
spec fn Paths.is_waiting(
  self,
  row: Int,
  ahead: [u16; rows_ahead * row_size],
  starts: Lanes,
) -> Bool {
  row >= 0 and every at in 0..row_size {
    ahead[row % rows_ahead * row_size + at]
      == @bucket_of(starts.lane(at / 4), steps_per_row * row + at % 4)
  }
}

proof fn unpacks(word: u64, field: Int, flips: Flips) {
  require 0 <= field < 4, is_packed(word, 16, 4, flips)
  claim u16.wrap(word >> (16 * field)) *% 9 == u16.wrap(flips.at(field))

  same_bits(word, 16 * field, flips.scrambled_at(field))
}

proof fn same_bits(word: u64, first: Int, number: u64) {
  require 0 <= first <= 48,
    every place in 0..16 { has_bit(word, first + place) == has_bit(number, place) }
  claim u16.wrap(word >> first) == u16.wrap(number) by bits
}

spec fn Paths.trail(self, flips: Flips, launches: Int) -> [Int] {
  claim result.size == max(launches, 0)
  claim every launch, bucket in result { bucket == @bucket_of(flips, launch) }
  claim every bucket: Int { result.count_of(bucket) == @hits(bucket, flips, launches) }

  if launches <= 0 {
    []
  } else {
    @trail(flips, launches - 1) + [@bucket_of(flips, launches - 1)]
  }
}

proof fn is_a_trail(paths: Paths, buckets: Buckets, flips: Flips, steps: Int) {
  require paths.lead_to(buckets.outlets, buckets.design)
  claim buckets.is_trail(paths.trail(flips, steps), flips)

  prove every launch in 0..steps {
    buckets.outlets[paths.bucket_of(flips, launch)] == outlet_of(buckets.design, flips.at(launch))
  } by {
    low_flips_decide(buckets.design, flips.at(launch))
  }
}

proof fn paths_add_up(paths: Paths, buckets: Buckets, counts: [Counts], starts: Lanes, steps: Int) {
  require paths.lead_to(buckets.outlets, buckets.design), steps >= 0
  require paths.have_counted(counts, starts, steps)
  claim buckets.match_landings(counts, starts, steps)

  prove every k in 0..lane_count {
    buckets.is_trail(paths.trail(starts.lane(k), steps), starts.lane(k))
  } by {
    is_a_trail(paths, buckets, starts.lane(k), steps)
  }

  trails = range_list(0, lane_count).map(k => paths.trail(starts.lane(k), steps))
  trails_add_up(buckets, counts, starts, steps, trails)
}
