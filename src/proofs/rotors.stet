// Why rotors are exact.
//
// Say that the launches so far come to between n and n + 1 rounds. The top junction's exits take
// turns, so each has been used between n and n + 1 times its share. The same then goes for the
// junctions below, and so for each cup and its multiplied part.
//
// After a whole number of rounds, the launches are at the high end of one round and the low end of
// the next. So each exit has had just its share, every rotor is where it began, and the marbles
// that follow go as the first ones did.
//
// A design is only multiplied if it's exact at the multiples of the total within its first round,
// and so within every round. Cups never lose marbles, so in between they're between two multiples.
part of rotors

// The exits that a rotor has already passed are one use ahead of its last exit.
spec fn takes_turns(rotors: [Rotor], exit_uses: [Int]) -> Bool {
  every exit in 0..exit_uses.size {
    exit_uses[exit] == exit_uses[exit / 4 * 4 + 3] + Int(exit % 4 < rotors[exit / 4])
  }
}

// Counts the marbles that have been sent to a place.
spec fn uses_into(exits: [Exit], exit_uses: [Int], to: Int) -> Int {
  if exits.size == 0 or exit_uses.size != exits.size { return 0 }
  last = exits.size - 1
  uses_into(exits[..last], exit_uses[..last], to)
    + if place(exits[last].route) == to { exit_uses[last] } else { 0 }
}

// Each cup holds all that was sent to it, and each junction has passed all on, apart from a marble
// that's on its way into this one. That's 0 between launches.
spec fn Rolled.is_balanced(self, design: Design, entering: Int) -> Bool {
  @fits(design)
    and takes_turns(@rotors, @exit_uses)
    and hold(@cups, @landings)
    and @cups.sum() == @landings.size
    and (every cup in 0..@cups.size {
      @cups[cup] == uses_into(design.exits, @exit_uses, cup_place(cup))
    })
    and every junction in 1..@rotors.size {
      passes(@exit_uses, junction) + Int(junction == entering)
        == uses_into(design.exits, @exit_uses, junction)
    }
}

proof fn stays_balanced(design: Design, launches: Int) {
  require launches >= 0
  claim rolled(design, launches).is_balanced(design, 0)
  claim passes(rolled(design, launches).exit_uses, 0) == launches

  if launches > 0 {
    stays_balanced(design, launches - 1)
    rolling_keeps_the_balance(design, rolled(design, launches - 1), 0)
  } else {
    prove every to: Int {
      uses_into(design.exits, rolled(design, 0).exit_uses, to) == 0
    }
  }
}

proof fn rolling_keeps_the_balance(design: Design, run: Rolled, junction: Int) {
  require run.is_balanced(design, junction), 0 <= junction < run.rotors.size
  decreases run.rotors.size - junction
  claim run.roll_from(junction, design).is_balanced(design, 0)
  claim passes(run.roll_from(junction, design).exit_uses, 0)
    == passes(run.exit_uses, 0) + Int(junction == 0)

  exit = 4 * junction + run.rotors[junction]
  passed = run.passing(junction)
  prove every to: Int {
    uses_into(design.exits, passed.exit_uses, to)
      == uses_into(design.exits, run.exit_uses, to) + Int(place(design.exits[exit].route) == to)
  } by {
    one_more_use(design.exits, run.exit_uses, exit, to)
  }

  if design.exits[exit].route is :junction(next) { rolling_keeps_the_balance(design, passed, next) }
}

spec fn is_in_round(amount: Int, share: Int, rounds: Int) -> Bool {
  rounds * share <= amount <= (rounds + 1) * share
}

proof fn one_more_use(exits: [Exit], used: [Int], exit: Int, to: Int) {
  require used.size == exits.size, 0 <= exit < exits.size
  claim uses_into(exits, used.with_item_at(exit, used[exit] + 1), to)
    == uses_into(exits, used, to) + Int(place(exits[exit].route) == to)
}

// A place is in a round if all the exits that lead to it are.
proof fn place_is_in_round(exits: [Exit], used: [Int], to: Int, rounds: Int) {
  require used.size == exits.size
  require every at in 0..exits.size {
    if place(exits[at].route) == to { is_in_round(used[at], exits[at].share, rounds) }
  }

  claim is_in_round(uses_into(exits, used, to), share_into(exits, to), rounds)

  if exits.size > 0 {
    last = exits.size - 1
    place_is_in_round(exits[..last], used[..last], to, rounds)
  }
}

proof fn exits_are_in_round(design: Design, run: Rolled, junctions: Int, rounds: Int) {
  require run.is_balanced(design, 0), 1 <= junctions <= run.rotors.size
  require is_in_round(passes(run.exit_uses, 0), design.round, rounds)
  claim every at in 0..4 * junctions {
    is_in_round(run.exit_uses[at], design.exits[at].share, rounds)
  }

  last = junctions - 1
  if last > 0 {
    exits_are_in_round(design, run, last, rounds)
    place_is_in_round(design.exits, run.exit_uses, last, rounds)
  }
}

spec fn are_in_round(cups: [Int], parts: [Part], multiplier: Int, rounds: Int) -> Bool {
  cups.size == parts.size
    and every cup in 0..cups.size { is_in_round(cups[cup], multiplier * parts[cup], rounds) }
}

proof fn cups_are_in_round(design: Design, run: Rolled, rounds: Int) {
  require run.is_balanced(design, 0)
  require is_in_round(passes(run.exit_uses, 0), design.round, rounds)
  claim are_in_round(run.cups, design.proportions.parts, design.multiplier, rounds)

  exits_are_in_round(design, run, run.rotors.size, rounds)
  prove every cup in 0..run.cups.size {
    is_in_round(run.cups[cup], design.multiplier * design.proportions.parts[cup], rounds)
  } by {
    place_is_in_round(design.exits, run.exit_uses, cup_place(cup), rounds)
  }
}

proof fn total_is_in_round(cups: [Int], parts: [Part], multiplier: Int, rounds: Int) {
  require are_in_round(cups, parts, multiplier, rounds)
  claim is_in_round(cups.sum(), multiplier * parts.sum(), rounds)

  if cups.size > 0 {
    last = cups.size - 1
    total_is_in_round(cups[..last], parts[..last], multiplier, rounds)
  }
}

// Each whole round of launches delivers something, which is why a marble can't circle forever.
proof fn launches_are_bounded(design: Design, launches: Int) {
  require launches >= 0
  claim launches < (rolled(design, launches).landings.size + 1) * design.round

  rounds = launches / design.round
  stays_balanced(design, launches)
  cups_are_in_round(design, rolled(design, launches), rounds)

  // The cups hold at least the total for each whole round, and the total is at least 1.
  total_is_in_round(
    rolled(design, launches).cups,
    design.proportions.parts,
    design.multiplier,
    rounds,
  )
}

// One run is just some whole rounds ahead of another, and those rounds had these landings.
spec fn Rolled.is_ahead_of(self, other: Rolled, design: Design, rounds: Int, first: [Int]) -> Bool {
  @fits(design)
    and other.fits(design)
    and @rotors == other.rotors
    and @landings == first + other.landings
    and (every at in 0..@exit_uses.size {
      @exit_uses[at] == other.exit_uses[at] + rounds * design.exits[at].share
    })
    and every cup in 0..@cups.size {
      @cups[cup] == other.cups[cup] + rounds * design.multiplier * design.proportions.parts[cup]
    }
}

// Whole rounds leave every rotor where it began, and give each exit and each cup just its share.
proof fn whole_rounds_are_exact(design: Design, rounds: Int) {
  require rounds >= 0

  spec run = rolled(design, rounds * design.round)
  claim run.is_ahead_of(rolled(design, 0), design, rounds, run.landings)
  claim run.landings.size == rounds * design.marbles_per_round()

  stays_balanced(design, rounds * design.round)
  exits_are_in_round(design, run, run.rotors.size, rounds)
  exits_are_in_round(design, run, run.rotors.size, rounds - 1)

  // The cups are at the low end of one round and the high end of the one before.
  cups_are_in_round(design, run, rounds)
  cups_are_in_round(design, run, rounds - 1)
  total_is_in_round(run.cups, design.proportions.parts, design.multiplier, rounds)
  total_is_in_round(run.cups, design.proportions.parts, design.multiplier, rounds - 1)
  prove every junction in 0..run.rotors.size {
    run.exit_uses[4 * junction] == run.exit_uses[4 * junction + 3] and run.rotors[junction] == 0
  }
}

proof fn rounds_go_alike(design: Design, rounds: Int, launches: Int) {
  require rounds >= 0, launches >= 0
  decreases launches

  spec first = rolled(design, rounds * design.round).landings
  claim rolled(design, launches + rounds * design.round)
    .is_ahead_of(rolled(design, launches), design, rounds, first)

  if launches == 0 {
    whole_rounds_are_exact(design, rounds)
  } else {
    rounds_go_alike(design, rounds, launches - 1)
    marbles_go_alike(
      design,
      rolled(design, launches - 1 + rounds * design.round),
      rolled(design, launches - 1),
      0,
      rounds,
      first,
    )
  }
}

proof fn marbles_go_alike(
  design: Design,
  later: Rolled,
  sooner: Rolled,
  junction: Int,
  rounds: Int,
  first: [Int],
) {
  require later.is_ahead_of(sooner, design, rounds, first), 0 <= junction < sooner.rotors.size
  decreases sooner.rotors.size - junction
  claim later.roll_from(junction, design)
    .is_ahead_of(sooner.roll_from(junction, design), design, rounds, first)

  if design.exits[4 * junction + sooner.rotors[junction]].route is :junction(next) {
    marbles_go_alike(design, later.passing(junction), sooner.passing(junction), next, rounds, first)
  }
}

proof fn rolling_only_adds_landings(design: Design, run: Rolled, junction: Int) {
  require run.fits(design), 0 <= junction < run.rotors.size
  decreases run.rotors.size - junction
  claim run.landings.is_prefix_of(run.roll_from(junction, design).landings)

  if design.exits[4 * junction + run.rotors[junction]].route is :junction(next) {
    rolling_only_adds_landings(design, run.passing(junction), next)
  }
}

proof fn landings_are_kept(design: Design, sooner: Int, later: Int) {
  require 0 <= sooner <= later
  decreases later
  claim rolled(design, sooner).landings.is_prefix_of(rolled(design, later).landings)

  if sooner < later {
    landings_are_kept(design, sooner, later - 1)
    rolling_only_adds_landings(design, rolled(design, later - 1), 0)
  }
}

// The pass down the tree that a design is checked by gives the same counts as rolling.
proof fn is_sent_as_rolled(design: Design, run: Rolled, exits: Int) {
  require run.is_balanced(design, 0), passes(run.exit_uses, 0) >= 0, 0 <= exits <= design.exits.size
  decreases exits
  claim every to: Int {
    sent_to(design.exits[..exits], passes(run.exit_uses, 0), to)
      == uses_into(design.exits[..exits], run.exit_uses[..exits], to)
  }

  if exits > 0 {
    last = exits - 1
    is_sent_as_rolled(design, run, last)
    exits_are_in_round(design, run, run.rotors.size, passes(run.exit_uses, 0) / design.round)
    if last >= 4 {
      later_exits_send_none(design.exits, run.exit_uses, last, last / 4)
    }

    prove run.exit_uses[last] == (passes(run.exit_uses, last / 4) + 3 - last % 4) / 4
  }
}

proof fn later_exits_send_none(exits: [Exit], used: [Int], from: Int, to: Int) {
  require used.size == exits.size, 0 <= from <= exits.size
  require every at in from..exits.size { place(exits[at].route) != to }
  claim uses_into(exits, used, to) == uses_into(exits[..from], used[..from], to)

  if from < exits.size {
    last = exits.size - 1
    later_exits_send_none(exits[..last], used[..last], from, to)
  }
}

// No cup is short of this multiple of its part once that many marbles have landed, or past it
// before.
spec fn pass_together(cups: [Int], multiple: Int, proportions: Proportions) -> Bool {
  cups.size == proportions.parts.size and every cup, part in proportions.parts {
    (cups.sum() < multiple * proportions.total or cups[cup] >= multiple * part)
      and (cups.sum() > multiple * proportions.total or cups[cup] <= multiple * part)
  }
}

proof fn exact_cups_add_up(cups: [Int], parts: [Part], multiple: Int) {
  require cups.size == parts.size, every cup in 0..cups.size { cups[cup] == multiple * parts[cup] }
  claim cups.sum() == multiple * parts.sum()

  if cups.size > 0 {
    exact_cups_add_up(cups[..cups.size - 1], parts[..cups.size - 1], multiple)
  }
}

proof fn one_exact_moment_is_enough(design: Design, launches: Int, exact: Int, multiple: Int) {
  require launches >= 0, exact >= 0
  require every cup, part in design.proportions.parts {
    rolled(design, exact).cups[cup] == multiple * part
  }

  claim pass_together(rolled(design, launches).cups, multiple, design.proportions)

  stays_balanced(design, launches)
  stays_balanced(design, exact)
  exact_cups_add_up(rolled(design, exact).cups, design.proportions.parts, multiple)
  landings_are_kept(design, min(launches, exact), max(launches, exact))
}

proof fn each_multiple_is_passed_together(design: Design, launches: Int, multiple: Int) {
  require launches >= 0, multiple >= 0
  claim pass_together(rolled(design, launches).cups, multiple, design.proportions)

  rounds = multiple / design.multiplier
  rest = multiple % design.multiplier

  if rest == 0 {
    whole_rounds_are_exact(design, rounds)
    one_exact_moment_is_enough(design, launches, rounds * design.round, multiple)
  } else {
    prove every early: Int {
      if early >= 0 and deals(design.exits, early, rest, design.proportions) {
        pass_together(rolled(design, launches).cups, multiple, design.proportions)
      }
    } by {
      stays_balanced(design, early)
      is_sent_as_rolled(design, rolled(design, early), design.exits.size)
      rounds_go_alike(design, rounds, early)
      one_exact_moment_is_enough(design, launches, early + rounds * design.round, multiple)
    }
  }
}

proof fn cups_are_fair(design: Design, launches: Int) {
  require launches >= 0
  claim is_fair(rolled(design, launches).cups, design.proportions)

  stays_balanced(design, launches)
  multiples = rolled(design, launches).cups.sum() / design.proportions.total
  each_multiple_is_passed_together(design, launches, multiples)
  each_multiple_is_passed_together(design, launches, multiples + 1)
}

// A round leaves every cup with just its share, so each stray is the one from a round before.
proof fn strays_repeat(design: Design, launches: Int, time: Int) {
  spec run = rolled(design, launches).landings
  spec per_round = design.marbles_per_round()

  require launches >= 0, per_round <= time <= run.size

  claim stray_of(run[..time], design.proportions)
    == stray_of(run[..time - per_round], design.proportions)

  first = rolled(design, design.round).landings
  whole_rounds_are_exact(design, 1)
  stays_balanced(design, design.round)
  rounds_go_alike(design, 1, launches)
  landings_are_kept(design, launches, launches + design.round)
  prove run[..time] == first + run[..time - per_round]
  surpluses_add_up(first, run[..time - per_round], design.proportions)
  prove every cup in 0..design.proportions.parts.size {
    surplus_of(first, cup, design.proportions) == 0
  }
}

proof fn first_round_strays_furthest(
  design: Design,
  seen_launches: Int,
  launches: Int,
  delivered: Int,
) {
  spec seen = rolled(design, seen_launches).landings
  spec run = rolled(design, launches).landings
  spec per_round = design.marbles_per_round()

  require seen_launches >= 0, launches >= 0, seen.size == min(per_round, run.size)
  decreases delivered

  claim furthest_by(run, delivered, design.proportions)
    == furthest_by(seen, delivered, design.proportions)

  landings_are_kept(design, min(seen_launches, launches), max(seen_launches, launches))
  if delivered > 0 {
    first_round_strays_furthest(design, seen_launches, launches, delivered - 1)
    if per_round < delivered <= run.size {
      strays_repeat(design, launches, delivered)
      stray_counts(run[..delivered - per_round], run, delivered - 1, design.proportions)
    }
  }
}
