import ../proportions { Part, Proportions }
import ./flips { Flips }

fn uses_by_lane(tally: Tally, counts: [Counts]) -> List<Counts> {
  var uses = List.filled(tally.outlets.design.exits.size, [u16(0); lane_count])
  for bucket, outlet in tally.buckets.outlets {
    for k in 0..lane_count { uses[outlet][k] += counts[bucket][k] }
  }

  uses
}

test "the methods agree, at every depth that they take" (weights: [u16; 5], seed: u64) {
  chunk = Chunk { start: Flips(seed), order: 9, block_order: 8 }
  for levels in 1..=8 {
    round = 4.pow(levels)
    parts = weights.map(weight => Part(Int(weight) % (round / 8 + 1))) + [1, Part(round / 4)]
    design = Design(Proportions(parts))
    outlets = Outlets(design)
    paths = Paths.of(design) else panic("it has at most eight levels")
    planes = Planes.of(design) else panic("it has few junctions")
    by_table = Tally.with_method(outlets, :by_table)
    expected = by_table.count(chunk)
    for method in [Method.by_path(paths), :by_plane(planes)] {
      other = Tally.with_method(outlets, method)
      found = other.count(chunk)
      expect uses_by_lane(other, found.counts) == expected.counts
      expect found.gauge.stretch(0, lane_count) == expected.gauge.stretch(0, lane_count)
      expect found.end == expected.end
    }
  }
}
