// Runs a design with a rotor in each junction.
part proofs/rotors

import ./design { Design, Exit, cup_place, place, share_into }
import ./outcome { Marbles, Outcome }
import ./proportions { Part, Proportions }
import ./stray { Meter }

// A two-bit counter, which points at the exit that the junction's next marble will take.
type Rotor = u8 where it < 4

type Machine { design: read Design, rotors: List<Rotor>, exit_uses: List<Int>, cups: List<Int> }
  claim @exit_uses.size == 4 * @rotors.size and takes_turns(@rotors, @exit_uses)
  claim @exit_uses.size == @design.exits.size and @cups.size == @design.proportions.parts.size
  claim every count in @exit_uses { count >= 0 }

  // Between launches, each cup holds all that was sent to it, and each junction has passed all on.
  claim every cup in 0..@cups.size {
    @cups[cup] == uses_into(@design.exits, @exit_uses, cup_place(cup))
  }
  claim every junction in 1..@rotors.size {
    passes(@exit_uses, junction) == uses_into(@design.exits, @exit_uses, junction)
  }

// The exits that a rotor has already passed are one use ahead of its last exit.
spec fn takes_turns(rotors: [Rotor], exit_uses: [Int]) -> Bool {
  every exit in 0..exit_uses.size {
    exit_uses[exit] == exit_uses[exit / 4 * 4 + 3] + Int(exit % 4 < rotors[exit / 4])
  }
}

spec fn passes(exit_uses: [Int], junction: Int) -> Int {
  first = 4 * junction
  exit_uses[first] + exit_uses[first + 1] + exit_uses[first + 2] + exit_uses[first + 3]
}

spec fn Machine.launches(self) -> Int { passes(@exit_uses, 0) }

// Counts the marbles that have been sent to a place.
spec fn uses_into(exits: [Exit], exit_uses: [Int], to: Int) -> Int {
  if exits.size == 0 or exit_uses.size != exits.size { return 0 }
  last = exits.size - 1
  uses_into(exits[..last], exit_uses[..last], to)
    + if place(exits[last].route) == to { exit_uses[last] } else { 0 }
}

// Each cup has its part for every whole multiple of the total that's been delivered. The marbles
// that are left over give no cup more than one part extra.
pub spec fn is_fair(cups: [Int], proportions: Proportions) -> Bool {
  multiples = cups.sum() / proportions.total
  cups.size == proportions.parts.size and every cup in 0..cups.size {
    part = proportions.parts[cup]
    if cups.sum() % proportions.total == 0 {
      cups[cup] == multiples * part
    } else {
      multiples * part <= cups[cup] <= (multiples + 1) * part
    }
  }
}

// The spec's promise, for the proportions as the user gave them.
pub proof fn is_exact_at_multiples(asked: Proportions, marbles: Marbles, multiples: Int) {
  require marbles == multiples * asked.total
  claim if Design(asked) returns design {
    if run(design, marbles) returns outcome {
      every cup in 0..asked.parts.size { outcome.cups[cup] == multiples * asked.parts[cup] }
    }
  }

  if Design(asked) returns design {
    total = design.proportions.total
    factor = asked.total / total
    prove marbles / total == multiples * factor and marbles % total == 0
  }
}

pub fn run(design: Design, marbles: Marbles) -> Outcome {
  // Every marble ends in exactly one cup.
  claim result.cups.sum() == marbles
  claim terminates

  // The cups are exact at each multiple of the total, and close in between.
  claim is_fair(result.cups, design.proportions)

  // No junction's exits differ in use by more than one.
  claim result.exit_uses.size == design.exits.size
  claim every a in 0..result.exit_uses.size {
    every b in 0..result.exit_uses.size {
      if a / 4 == b / 4 { result.exit_uses[a] - result.exit_uses[b] <= 1 }
    }
  }

  // A round of launches delivers the total, and leaves every rotor where it began. So all rounds go
  // alike, and the run ends as the first one stood after this many marbles.
  total = design.proportions.total
  earlier_rounds = (marbles - 1) / total
  in_last_round = marbles - earlier_rounds * total

  var machine = Machine(design)
  var meter = Meter(design.proportions, marbles)
  for delivered in 0..in_last_round {
    invariant machine.cups.sum() == delivered

    cup = machine.deliver()
    meter.record(cup, machine.cups)
  }

  proof cups_are_fair(machine)
  cups = List.filled_by(machine.cups.size, cup => {
    machine.cups[cup] + earlier_rounds * design.proportions.parts[cup]
  })

  proof whole_rounds_keep_it_fair(machine.cups, cups, design.proportions, earlier_rounds)
  exit_uses = List.filled_by(design.exits.size, at => {
    machine.exit_uses[at] + earlier_rounds * design.exits[at].share
  })

  // The meter has to see the rest of the first round. No later one strays further.
  for _ in in_last_round..min(total, marbles) {
    cup = machine.deliver()
    meter.record(cup, machine.cups)
  }

  Outcome { cups, exit_uses, readings: meter.finish(machine.cups) }
}

fn Machine.new(design: Design) -> Machine {
  prove every to: Int {
    uses_into(design.exits, List.filled(design.exits.size, 0), to) == 0
  }

  Machine {
    design,
    rotors: List.filled(design.junction_count(), Rotor(0)),
    exit_uses: List.filled(design.exits.size, 0),
    cups: List.filled(design.cup_count(), 0),
  }
}

// Launches one marble until it lands, and returns its cup.
fn Machine.deliver(edit self) -> Int {
  claim 0 <= result < (old @cups).size
  claim @cups == (old @cups).with_item_at(result, (old @cups)[result] + 1)

  loop {
    decreases (@cups.sum() + 1) * @design.round - @launches()

    proof launches_are_bounded(self)
    if @launch() is some(cup) { return cup }
  }
}

// Rolls a marble from the top to an outlet. Returns its cup, or none if it has to go back.
fn Machine.launch(edit self) -> Int? {
  claim @launches() == (old self).launches() + 1
  claim identical(@design, old @design)
  claim match result {
    some(cup) =>
      0 <= cup < @cups.size and @cups == (old @cups).with_item_at(cup, (old @cups)[cup] + 1)
    none => @cups == old @cups
  }

  var junction = 0
  loop {
    invariant 0 <= junction < @rotors.size and takes_turns(@rotors, @exit_uses)
    invariant every count in @exit_uses { count >= 0 }
    invariant @launches() == (old self).launches() + Int(junction > 0)
    invariant every cup in 0..@cups.size {
      @cups[cup] == uses_into(@design.exits, @exit_uses, cup_place(cup))
    }

    invariant every other in 1..@rotors.size {
      passes(@exit_uses, other) + Int(other == junction)
        == uses_into(@design.exits, @exit_uses, other)
    }

    decreases @rotors.size - junction

    turn = @rotors[junction]
    @rotors[junction] = (turn + 1) % 4
    exit = 4 * junction + turn
    spec before = @exit_uses
    @exit_uses[exit] += 1
    prove every to: Int {
      uses_into(@design.exits, @exit_uses, to)
        == uses_into(@design.exits, before, to) + Int(place(@design.exits[exit].route) == to)
    } by {
      one_more_use(@design.exits, before, exit, to)
    }

    match @design.exits[exit].route {
      :junction(next) => junction = next
      :top => return none
      :cup(cup) => {
        @cups[cup] += 1
        return cup
      }
    }
  }
}
