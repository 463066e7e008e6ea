import ../proportions { Part, Proportions }

// Their sum needs no more than eight levels.
type ShallowPart = Int where 0 <= it <= 1600
type ShallowParts = List<ShallowPart> where it.size <= 40

fn expect_right_buckets(design: Design, stride: Int) {
  outlets = Outlets(design)
  paths = Paths.of(design) else panic("the design has at most eight levels")
  bucket_outlets = paths.bucket_outlets(outlets)
  expect bucket_outlets.size == paths.bucket(0xffff) + 1
  for path in 0..65_536 by stride {
    expect bucket_outlets[paths.bucket(u16(path))] == outlets.find(reverse_turns(u16(path)))
  }
}

test "a bucket has the outlet of the launches in it" (parts: ShallowParts) {
  expect_right_buckets(Design(Proportions(parts.map(part => Part(part)) + [1])), 61)
}

test "that holds for every path, with the most buckets and the fewest" {
  parts = each(List.filled(999, Part(63)), List.filled(1, Part(65_535)), List<Part>())
  expect_right_buckets(Design(Proportions(parts + [1])), 1)
}

test "a ninth level is too many" { expect Paths.of(Design(Proportions([65_536, 1]))) is none }
