// Why rotors are exact.
//
// Say that the launches so far come to between n and n + 1 rounds. The top junction's exits take
// turns, so each has been used between n and n + 1 times its share. The same then goes for the
// junctions below, and so for each cup and its part. If the cups hold a whole multiple of the
// total, they must all be at the low end or all at the high end.
part of rotors

spec fn is_in_round(amount: Int, share: Int, rounds: Int) -> Bool {
  rounds * share <= amount <= (rounds + 1) * share
}

proof fn one_more_use(exits: [Exit], used: [Int], exit: Int, to: Int) {
  require used.size == exits.size, 0 <= exit < exits.size
  claim uses_into(exits, used.with_item_at(exit, used[exit] + 1), to)
    == uses_into(exits, used, to) + Int(place(exits[exit].route) == to)
}

// A place is in a round if all the exits that lead to it are.
proof fn place_is_in_round(exits: [Exit], used: [Int], to: Int, rounds: Int) {
  require used.size == exits.size
  require every at in 0..exits.size {
    if place(exits[at].route) == to { is_in_round(used[at], exits[at].share, rounds) }
  }

  claim is_in_round(uses_into(exits, used, to), share_into(exits, to), rounds)

  if exits.size > 0 {
    last = exits.size - 1
    place_is_in_round(exits[..last], used[..last], to, rounds)
  }
}

proof fn exits_are_in_round(machine: Machine, junctions: Int, rounds: Int) {
  require 1 <= junctions <= machine.rotors.size
  require is_in_round(machine.launches(), machine.design.round, rounds)
  claim every at in 0..4 * junctions {
    is_in_round(machine.exit_uses[at], machine.design.exits[at].share, rounds)
  }

  last = junctions - 1
  if last > 0 {
    exits_are_in_round(machine, last, rounds)
    place_is_in_round(machine.design.exits, machine.exit_uses, last, rounds)
  }
}

spec fn are_in_round(cups: [Int], parts: [Part], rounds: Int) -> Bool {
  cups.size == parts.size
    and every cup in 0..cups.size { is_in_round(cups[cup], parts[cup], rounds) }
}

proof fn cups_are_in_round(machine: Machine, rounds: Int) {
  require is_in_round(machine.launches(), machine.design.round, rounds)
  claim are_in_round(machine.cups, machine.design.proportions.parts, rounds)

  exits_are_in_round(machine, machine.rotors.size, rounds)
  prove every cup in 0..machine.cups.size {
    is_in_round(machine.cups[cup], machine.design.proportions.parts[cup], rounds)
  } by {
    place_is_in_round(machine.design.exits, machine.exit_uses, cup_place(cup), rounds)
  }
}

proof fn total_is_in_round(cups: [Int], parts: [Part], rounds: Int) {
  require are_in_round(cups, parts, rounds)
  claim is_in_round(cups.sum(), parts.sum(), rounds)
  claim if cups.sum() == rounds * parts.sum() {
    every cup in 0..cups.size { cups[cup] == rounds * parts[cup] }
  }

  claim if cups.sum() == (rounds + 1) * parts.sum() {
    every cup in 0..cups.size { cups[cup] == (rounds + 1) * parts[cup] }
  }

  if cups.size > 0 {
    last = cups.size - 1
    total_is_in_round(cups[..last], parts[..last], rounds)
  }
}

proof fn cups_are_fair(machine: Machine) {
  claim is_fair(machine.cups, machine.design.proportions)

  rounds = machine.launches() / machine.design.round
  cups_are_in_round(machine, rounds)
  total_is_in_round(machine.cups, machine.design.proportions.parts, rounds)
}

// Each whole round of launches delivers something, which is why a marble can't circle forever.
proof fn launches_are_bounded(machine: Machine) {
  claim machine.launches() < (machine.cups.sum() + 1) * machine.design.round

  rounds = machine.launches() / machine.design.round
  cups_are_in_round(machine, rounds)

  // The cups hold at least the total for each whole round, and the total is at least 1.
  total_is_in_round(machine.cups, machine.design.proportions.parts, rounds)
}

proof fn whole_rounds_keep_it_fair(
  before: [Int],
  after: [Int],
  proportions: Proportions,
  rounds: Int,
) {
  require is_fair(before, proportions), before.sum() >= 0, rounds >= 0, after.size == before.size
  require every cup in 0..before.size {
    after[cup] == before[cup] + rounds * proportions.parts[cup]
  }

  claim after.sum() == before.sum() + rounds * proportions.total
  claim is_fair(after, proportions)

  prove after.sum() / proportions.total == before.sum() / proportions.total + rounds
}
