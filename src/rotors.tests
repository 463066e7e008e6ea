import ./samples { Parts, SmallParts, proportions_of }

test "5:3:1 deals its first marbles in this order" {
  design = Design(Proportions([5, 3, 1]))
  var machine = Machine(design), order = List<Int>()
  for _ in 0..9 { order.push(machine.deliver()) }
  expect order == [0, 1, 2, 0, 1, 0, 0, 0, 1]
}

test "the spec's rules hold after every marble" (parts: SmallParts) {
  design = Design(proportions_of(parts))
  total = parts.sum()
  var machine = Machine(design), expected = List.filled(parts.size, 0)
  for delivered in 1..=3 * design.multiplier * total {
    expected[machine.deliver()] += 1
    expect machine.cups == expected
    expect Outcome { cups: [], exit_uses: machine.exit_uses, readings: [] }.widest_gap_at_end() <= 1
    if delivered % total == 0 {
      expect machine.cups == parts.map(part => part * delivered / total)
    }
  }
}

// The plain version has no counters. Of the marbles that a junction has seen, it deals every fourth
// one to the same exit, so the number of a launch, in base four, spells out its path.
fn plain_route(design: Design, junction: Int, arrival: Int) -> Int? {
  match design.exits[4 * junction + arrival % 4].route {
    :junction(next) => plain_route(design, next, arrival / 4)
    :cup(cup) => cup
    :top => none
  }
}

test "it agrees with the plain version" (parts: Parts, extra: u8) {
  design = Design(Proportions(parts + [1]))
  marbles = Marbles(1 + 3 * Int(extra))
  var cups = List.filled(design.cup_count(), 0), launches = 0
  while cups.sum() < marbles {
    if plain_route(design, 0, launches) is some(cup) { cups[cup] += 1 }
    launches += 1
  }

  outcome = run(design, marbles)
  expect outcome.cups == cups and outcome.launches() == launches
}

// This rolls every marble, however many rounds there are.
fn plain_run(design: Design, marbles: Marbles) -> Outcome {
  var machine = Machine(design)
  var meter = Meter(design.proportions, marbles)
  for _ in 0..marbles {
    cup = machine.deliver()
    meter.record(cup, machine.cups)
  }

  readings = meter.finish(machine.cups)
  Outcome { cups: machine.cups, exit_uses: machine.exit_uses, readings }
}

test "repeating the first round is the same as rolling every marble" (
  parts: SmallParts,
  extra: u8,
) {
  design = Design(proportions_of(parts))
  total = design.proportions.total
  per_round = design.marbles_per_round()
  for marbles in [total, total + 1, 3 * total, per_round, per_round + 1, 1 + 9 * Int(extra)] {
    expect run(design, marbles) == plain_run(design, marbles)
  }
}
