// What the claims mean by a run's strays. None of this is built into the program.
//
// A run's course is its landings: the cup of each marble so far, in order.
part proofs/course

import ./proportions { Proportions }

// The cups have just the marbles that have landed in them.
pub spec fn hold(cups: [Int], landings: [Int]) -> Bool {
  every cup in 0..cups.size { cups[cup] == landings.count_of(cup) }
}

// The claims' own version of `Proportions.surplus`. They stay apart, so that one slip can't change
// both.
pub spec fn surplus_of(landings: [Int], cup: Int, proportions: Proportions) -> Int {
  require 0 <= cup < proportions.parts.size

  landings.count_of(cup) * proportions.total - landings.size * proportions.parts[cup]
}

// The most that any cup is above or below its share, once all of these have landed.
pub spec fn stray_of(landings: [Int], proportions: Proportions) -> Int {
  opaque

  claim result >= 0 and is_within(landings, result, proportions)
  claim result == 0 or not is_within(landings, result - 1, proportions)

  var most = 0
  for cup in 0..proportions.parts.size {
    most = max(most, surplus_of(landings, cup, proportions).abs())
  }

  most
}

pub spec fn is_within(landings: [Int], limit: Int, proportions: Proportions) -> Bool {
  every cup in 0..proportions.parts.size {
    -limit <= surplus_of(landings, cup, proportions) <= limit
  }
}

// The furthest stray after any of the first `delivered` marbles.
pub spec fn furthest_by(landings: [Int], delivered: Int, proportions: Proportions) -> Int {
  claim result >= 0

  if delivered <= 0 { return 0 }
  earlier = furthest_by(landings, delivered - 1, proportions)
  if delivered > landings.size { return earlier }
  max(earlier, stray_of(landings[..delivered], proportions))
}
