import ./proportions { Part, Proportions }
import ./samples { Parts, SmallParts, proportions_of }

test "every way that the coins can fall, taken once, gives each cup its part" (parts: SmallParts) {
  design = Design(proportions_of(parts))
  var machine = Machine(design)
  for flips in 0..design.round { _ = machine.launch(u64(flips)) }
  expect machine.cups == design.proportions.parts.map(part => Int(part))
}

test "the largest sum needs no more flips than a launch has" {
  expect Design(Proportions(List.filled(999, Part(1_000_000)) + [999_999])).round == 4.pow(15)
}

test "every marble ends in one cup" (parts: Parts, extra: u8, seed: u64) {
  marbles = Marbles(1 + Int(extra))
  expect run(Design(Proportions(parts + [1])), marbles, seed).cups.sum() == marbles
}

test "a seed repeats its run, and another seed doesn't" {
  design = Design(Proportions([5, 3, 1]))
  expect run(design, 900, 1) == run(design, 900, 1)
  expect run(design, 900, 1) != run(design, 900, 2)
}

// With independent flips, the first cup's count is binomial. Its mean is 900 * 5/9 = 500, and its
// variance is 900 * 5/9 * 4/9 = 222. The bounds allow four standard errors over 400 runs.
test "the counts have the mean and the spread of true chance" {
  design = Design(Proportions([5, 3, 1]))
  errors = List.filled_by(400, seed => run(design, 900, u64(seed)).cups[0] - 500)
  expect errors.sum().abs() <= 3 * 400
  expect 159 <= errors.sum(error => error * error) / 400 <= 285
}
