// Why rotors are exact.
//
// Say that the launches so far come to between n and n + 1 rounds. The top junction's exits take
// turns, so each has been used between n and n + 1 times its share. The same then goes for the
// junctions below, and so for each cup and its part. If the cups hold a whole multiple of the
// total, they must all be at the low end or all at the high end.
part of rotors

spec fn is_in_round(amount: Int, share: Int, round: Int) -> Bool {
  round * share <= amount <= (round + 1) * share
}

proof fn none_used(exits: [Exit], used: [Int], to: Int) {
  require used.size == exits.size, every count in used { count == 0 }
  claim uses_into(exits, used, to) == 0
}

proof fn one_more_use(exits: [Exit], used: [Int], exit: Int, to: Int) {
  require used.size == exits.size, 0 <= exit < exits.size
  claim uses_into(exits, used.with_item_at(exit, used[exit] + 1), to)
    == uses_into(exits, used, to) + Int(place(exits[exit].route) == to)
}

// A place is in a round if all the exits that lead to it are.
proof fn place_is_in_round(exits: [Exit], used: [Int], to: Int, round: Int) {
  require used.size == exits.size
  require every at in 0..exits.size {
    if place(exits[at].route) == to { is_in_round(used[at], exits[at].share, round) }
  }

  claim is_in_round(uses_into(exits, used, to), share_into(exits, to), round)

  if exits.size > 0 {
    last = exits.size - 1
    place_is_in_round(exits[..last], used[..last], to, round)
    prove share_into(exits, to)
      == share_into(exits[..last], to)
        + if place(exits[last].route) == to { exits[last].share } else { 0 }
  }
}

// So are a junction's exits, if its arrivals are.
proof fn junction_is_in_round(machine: Machine, junction: Int, round: Int) {
  require 0 <= junction < machine.rotors.size
  require is_in_round(
    passes(machine.exit_uses, junction),
    4 * machine.design.exits[4 * junction].share,
    round,
  )
  claim every at in 4 * junction..4 * junction + 4 {
    is_in_round(machine.exit_uses[at], machine.design.exits[at].share, round)
  }
}

proof fn exits_are_in_round(machine: Machine, junctions: Int, round: Int) {
  require 1 <= junctions <= machine.rotors.size
  require is_in_round(machine.launches(), machine.design.round, round)
  claim every at in 0..4 * junctions {
    is_in_round(machine.exit_uses[at], machine.design.exits[at].share, round)
  }

  last = junctions - 1
  if last > 0 {
    exits_are_in_round(machine, last, round)
    place_is_in_round(machine.design.exits, machine.exit_uses, last, round)
  }

  junction_is_in_round(machine, last, round)
}

spec fn are_in_round(cups: [Int], parts: [Part], round: Int) -> Bool {
  cups.size == parts.size
    and every cup in 0..cups.size { is_in_round(cups[cup], parts[cup], round) }
}

proof fn cups_are_in_round(machine: Machine, round: Int) {
  require is_in_round(machine.launches(), machine.design.round, round)
  claim are_in_round(machine.cups, machine.design.proportions.parts, round)

  exits_are_in_round(machine, machine.rotors.size, round)
  prove every cup in 0..machine.cups.size {
    is_in_round(machine.cups[cup], machine.design.proportions.parts[cup], round)
  } by {
    place_is_in_round(machine.design.exits, machine.exit_uses, cup_place(cup), round)
  }
}

proof fn total_is_in_round(cups: [Int], parts: [Part], round: Int) {
  require are_in_round(cups, parts, round)
  claim is_in_round(cups.sum(), parts.sum(), round)
  claim if cups.sum() == round * parts.sum() {
    every cup in 0..cups.size { cups[cup] == round * parts[cup] }
  }

  claim if cups.sum() == (round + 1) * parts.sum() {
    every cup in 0..cups.size { cups[cup] == (round + 1) * parts[cup] }
  }

  if cups.size > 0 {
    last = cups.size - 1
    total_is_in_round(cups[..last], parts[..last], round)
    prove cups.sum() == cups[..last].sum() + cups[last]
    prove parts.sum() == parts[..last].sum() + parts[last]
  }
}

proof fn cups_are_fair(machine: Machine) {
  claim is_fair(machine.cups, machine.design.proportions)

  round = machine.launches() / machine.design.round
  total = machine.design.proportions.total
  delivered = machine.cups.sum()
  cups_are_in_round(machine, round)
  total_is_in_round(machine.cups, machine.design.proportions.parts, round)
  prove delivered / total == round or delivered == (round + 1) * total
}

// Each whole round of launches delivers something, which is why a marble can't circle forever.
proof fn launches_are_bounded(machine: Machine) {
  claim machine.launches() < (machine.cups.sum() + 1) * machine.design.round

  round = machine.launches() / machine.design.round
  cups_are_in_round(machine, round)
  total_is_in_round(machine.cups, machine.design.proportions.parts, round)
  prove round <= machine.cups.sum()
}
