import ./proportions { Part }
import ./samples { Parts, SmallParts, proportions_of }

test "5:3:1 takes three junctions" {
  design = Design(Proportions([5, 3, 1]))
  expect design.round == 16
  expect design.exits.map(exit => exit.route) == [
    :cup(0),
    :top,
    :junction(1),
    :junction(2),
    :cup(1),
    :cup(1),
    :cup(0),
    :cup(1),
    :cup(2),
    :top,
    :top,
    :top,
  ]
}

test "3:2 fits in sixteenths as 9:6" {
  expect Design(Proportions([3, 2])).exits.map(exit => exit.route)
    == [:cup(0), :cup(1), :cup(0), :junction(1), :cup(1), :cup(0), :cup(1), :top]
}

test "2:3 isn't multiplied, since 6:9 would hold 5 and 5 after ten marbles" {
  expect Design(Proportions([2, 3])).multiplier == 1
  expect Design(Proportions([6, 9])) == Design(Proportions([2, 3]))
}

test "a common factor doesn't make the design larger" {
  expect Design(Proportions([700, 700, 1400])).junction_count() == 1
}

test "a lone cup gets all four exits of a junction" {
  expect Design(Proportions([3])).exits.map(exit => exit.route)
    == [:cup(0), :cup(0), :cup(0), :cup(0)]
}

// Follows the routes from a junction, without reading the shares, and counts what reaches each cup.
// Returns the number of junctions that it met.
fn pour(design: Design, junction: Int, marbles: Int, edit cups: List<Int>) -> Int {
  expect marbles % 4 == 0
  var met = 1
  for exit in design.exits[4 * junction..4 * junction + 4] {
    expect exit.share == marbles / 4
    match exit.route {
      :junction(next) => met += pour(design, next, marbles / 4, edit cups)
      :cup(cup) => cups[cup] += marbles / 4
      :top => {}
    }
  }

  met
}

fn digit_sum(n: Int) -> Int {
  if n == 0 { 0 } else { n % 4 + digit_sum(n / 4) }
}

test "the junctions form a tree that gives each cup its part" (parts: Parts) {
  asked = Proportions(parts + [1])
  design = Design(asked)
  var cups = List.filled(asked.parts.size, 0)
  expect pour(design, 0, design.round, edit cups) == design.junction_count()
  expect cups == asked.parts.map(part => design.multiplier * part)
  expect design.round <= 4 * asked.total
}

// An amount can't be made from fewer powers of four than its digits add up to.
test "each share is made of the fewest outlets" (parts: Parts) {
  asked = Proportions(parts + [1, 1])
  design = Design(asked)
  expect design.exits.count(exit => exit.route is not :junction(_))
    == asked.parts.sum(part => digit_sum(design.multiplier * part))
      + digit_sum(design.round - design.multiplier * asked.total)
}

// Rolls a round of launches, and looks at the cups at each multiple of the total.
fn rolls_exactly(exits: [Exit], proportions: Proportions, round: Int) -> Bool {
  var passes = List.filled(exits.size / 4, 0), cups = proportions.parts.map(_ => 0)
  for _ in 0..round {
    var route = Route.junction(0)
    while route is :junction(junction) {
      exit = 4 * junction + passes[junction] % 4
      passes[junction] += 1
      route = exits[exit].route
    }

    if route is :cup(cup) { cups[cup] += 1 }
    ideal = proportions.parts.map(part => cups.sum() / proportions.total * part)
    if cups.sum() % proportions.total == 0 and cups != ideal { return false }
  }

  true
}

fn expect_largest_multiplier_unless_inexact(asked: Proportions) {
  lowest = asked.in_lowest_terms()
  var round = 4, largest = 1
  while round < lowest.total { round *= 4 }
  while (largest + 1) * lowest.total <= round { largest += 1 }
  multiplier = if rolls_exactly(lay_out(lowest, largest, round), lowest, round) {
    largest
  } else {
    1
  }

  design = Design(asked)
  expect design.round == round and design.multiplier == multiplier
  expect design.exits == lay_out(lowest, multiplier, round)
  expect rolls_exactly(design.exits, lowest, round)
}

test "the multiplier is the largest that fits, unless rolling shows it to be inexact" (
  parts: SmallParts,
) {
  expect_largest_multiplier_unless_inexact(proportions_of(parts))
}

test "that holds for any three small parts, and for equal cups" {
  for a in 1..=12 {
    for b in 0..=12 {
      for c in 0..=12 {
        expect_largest_multiplier_unless_inexact(Proportions([a, b, c]))
      }
    }
  }

  for cups in 1..=32 {
    expect_largest_multiplier_unless_inexact(Proportions(List.filled(cups, Part(1))))
  }
}
