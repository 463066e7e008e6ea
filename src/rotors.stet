// Runs a design with a rotor in each junction.
part proofs/rotors

import ./course {
  furthest_by, furthest_grows, hold, stray_counts, stray_of, surplus_of, surpluses_add_up,
}
import ./design { Design, Exit, cup_place, place, share_into }
import ./exactness { deals, sent_to }
import ./outcome { Outcome }
import ./proportions { Part, Proportions }
import ./ranges { Marbles }
import ./stray { History, Meter, are_exact, readings_are_exact, span }

// A two-bit counter, which points at the exit that the junction's next marble will take.
type Rotor = u8 where it < 4

// The claims compare a run with this model, which rolls every marble through every junction.
pub spec data Rolled {
  rotors: List<Rotor>,
  exit_uses: List<Int>,
  cups: List<Int>,
  landings: List<Int>,
}

pub spec fn rolled(design: Design, launches: Int) -> Rolled {
  opaque

  claim result.fits(design)

  if launches > 0 { return rolled(design, launches - 1).roll_from(0, design) }
  Rolled {
    rotors: range_list(0, design.exits.size / 4).map(_ => Rotor(0)),
    exit_uses: design.exits.map(_ => 0),
    cups: design.proportions.parts.map(_ => 0),
    landings: [],
  }
}

spec fn Rolled.roll_from(self, junction: Int, design: Design) -> Rolled {
  require @fits(design), 0 <= junction < @rotors.size
  decreases @rotors.size - junction
  claim result.fits(design)

  passed = @passing(junction)
  match design.exits[4 * junction + @rotors[junction]].route {
    :junction(next) => passed.roll_from(next, design)
    :top => passed
    :cup(cup) => Rolled { ..passed, cups: one_more(@cups, cup), landings: @landings + [Int(cup)] }
  }
}

spec fn Rolled.passing(self, junction: Int) -> Rolled {
  require 0 <= junction < @rotors.size, @exit_uses.size == 4 * @rotors.size

  turn = @rotors[junction]
  rotors = @rotors.with_item_at(junction, Rotor((turn + 1) % 4))
  Rolled { ..self, rotors, exit_uses: one_more(@exit_uses, 4 * junction + turn) }
}

pub spec fn Rolled.fits(self, design: Design) -> Bool {
  @exit_uses.size == design.exits.size
    and @exit_uses.size == 4 * @rotors.size
    and @cups.size == design.proportions.parts.size
}

spec fn one_more(counts: [Int], at: Int) -> [Int] {
  require 0 <= at < counts.size

  counts.with_item_at(at, counts[at] + 1)
}

pub spec fn passes(exit_uses: [Int], junction: Int) -> Int {
  require 0 <= junction and 4 * junction + 4 <= exit_uses.size

  first = 4 * junction
  exit_uses[first] + exit_uses[first + 1] + exit_uses[first + 2] + exit_uses[first + 3]
}

type Machine { design: read Design, rotors: List<Rotor>, exit_uses: List<Int>, cups: List<Int> }
  claim @exit_uses.size == @design.exits.size and @launches() >= 0
  claim @rotors == @model().rotors and @exit_uses == @model().exit_uses and @cups == @model().cups

spec fn Machine.launches(self) -> Int {
  require @exit_uses.size >= 4

  passes(@exit_uses, 0)
}

spec fn Machine.model(self) -> Rolled {
  require @exit_uses.size >= 4

  rolled(@design, @launches())
}

// The last of these launches delivered a marble.
pub spec fn ends_in_a_cup(design: Design, launches: Int) -> Bool {
  rolled(design, launches).landings.size == rolled(design, launches - 1).landings.size + 1
}

// Each cup has its part for every whole multiple of the total that's been delivered. The marbles
// that are left over give no cup more than one part extra.
pub spec fn is_fair(cups: [Int], proportions: Proportions) -> Bool {
  multiples = cups.sum() / proportions.total
  cups.size == proportions.parts.size and every cup in 0..cups.size {
    part = proportions.parts[cup]
    if cups.sum() % proportions.total == 0 {
      cups[cup] == multiples * part
    } else {
      multiples * part <= cups[cup] <= (multiples + 1) * part
    }
  }
}

// The spec's promise, for the proportions as the user gave them.
pub proof fn is_exact_at_multiples(asked: Proportions, marbles: Marbles, multiples: Int) {
  require marbles == multiples * asked.total
  claim if Design(asked) returns design {
    if run(design, marbles) returns outcome {
      every cup in 0..asked.parts.size { outcome.cups[cup] == multiples * asked.parts[cup] }
    }
  }

  if Design(asked) returns design {
    total = design.proportions.total
    factor = asked.total / total
    prove marbles / total == multiples * factor and marbles % total == 0
  }
}

pub fn run(design: Design, marbles: Marbles) -> Outcome {
  // Every marble ends in exactly one cup.
  claim result.cups.sum() == marbles
  claim terminates

  // The cups are exact at each multiple of the total, and close in between.
  claim is_fair(result.cups, design.proportions)

  // No junction's exits differ in use by more than one.
  claim result.exit_uses.size == design.exits.size
  claim every a in 0..result.exit_uses.size {
    every b in 0..result.exit_uses.size {
      if a / 4 == b / 4 { result.exit_uses[a] - result.exit_uses[b] <= 1 }
    }
  }

  // It ends just as the model does, at the launch that delivers the last marble.
  spec launches = passes(result.exit_uses, 0)
  spec model = rolled(design, launches)
  claim result.cups == model.cups and result.exit_uses == model.exit_uses
  claim model.landings.size == marbles and ends_in_a_cup(design, launches)

  // The chart misses no moment at which the model strayed further.
  claim span(result.readings, marbles)
  claim are_exact(result.readings, model.landings, design.proportions)

  // A round of launches leaves every rotor where it began. So all rounds go alike, and the run ends
  // as the first one stood after this many marbles.
  per_round = design.marbles_per_round()
  earlier_rounds = (marbles - 1) / per_round
  in_last_round = marbles - earlier_rounds * per_round

  var machine = Machine(design)
  var meter = Meter(design.proportions, marbles)
  spec blank = meter.history.known
  machine.deliver_many(in_last_round, edit meter)

  spec early_launches = machine.launches()
  spec all_launches = early_launches + earlier_rounds * design.round
  cups = List.filled_by(machine.cups.size, cup => {
    machine.cups[cup] + earlier_rounds * design.multiplier * design.proportions.parts[cup]
  })

  exit_uses = List.filled_by(design.exits.size, at => {
    machine.exit_uses[at] + earlier_rounds * design.exits[at].share
  })

  proof {
    rounds_go_alike(design, earlier_rounds, early_launches)
    rounds_go_alike(design, earlier_rounds, early_launches - 1)
    whole_rounds_are_exact(design, earlier_rounds)
    stays_balanced(design, all_launches)
    cups_are_fair(design, all_launches)
    prove cups == rolled(design, all_launches).cups
    prove exit_uses == rolled(design, all_launches).exit_uses
    prove rolled(design, all_launches).landings.size == marbles
  }

  // The meter has to see the rest of the first round. No later one strays further.
  machine.deliver_many(min(per_round, marbles) - in_last_round, edit meter)
  proof stays_balanced(design, machine.launches())
  readings = meter.finish(machine.cups)
  proof readings_are_exact(blank, readings, machine.model().landings, marbles, design.proportions)
  prove every reading in readings {
    reading.furthest
      == furthest_by(rolled(design, all_launches).landings, reading.delivered, design.proportions)
  } by {
    first_round_strays_furthest(design, machine.launches(), all_launches, reading.delivered)
  }

  Outcome { cups, exit_uses, readings }
}

fn Machine.new(design: Design) -> Machine {
  claim result.design == design and result.model().landings == []

  Machine {
    design,
    rotors: List.filled(design.junction_count(), Rotor(0)),
    exit_uses: List.filled(design.exits.size, 0),
    cups: List.filled(design.cup_count(), 0),
  }
}

fn Machine.deliver_many(edit self, marbles: Int, edit meter: Meter) {
  proved require marbles >= 0 and meter.is_tracking() and meter.proportions == @design.proportions
  proved require meter.history.landings == @model().landings
  claim @design == old @design and meter.is_tracking() and meter.proportions == @design.proportions
  claim meter.history == History { ..old meter.history, landings: @model().landings }
  claim @model().landings.size == (old self).model().landings.size + marbles
  claim if marbles > 0 { ends_in_a_cup(@design, @launches()) }

  for done in 0..marbles {
    invariant @design == old @design
      and meter.is_tracking()
      and meter.proportions == @design.proportions
    invariant meter.history == History { ..old meter.history, landings: @model().landings }
    invariant @model().landings.size == (old self).model().landings.size + done
    invariant if done > 0 { ends_in_a_cup(@design, @launches()) }

    cup = @deliver()
    proof stays_balanced(@design, @launches())
    meter.record(cup, @cups)
  }
}

// Launches one marble until it lands, and returns its cup.
fn Machine.deliver(edit self) -> Int {
  claim @design == old @design and ends_in_a_cup(@design, @launches())
  claim @model().landings == (old self).model().landings + [result]

  loop {
    decreases (@model().landings.size + 1) * @design.round - @launches()

    proof launches_are_bounded(@design, @launches())
    if @launch() is some(cup) { return cup }
  }
}

// Rolls a marble from the top to an outlet. Returns its cup, or none if it has to go back.
fn Machine.launch(edit self) -> Int? {
  claim @launches() == (old self).launches() + 1
  claim identical(@design, old @design)
  claim @model().landings
    == (old self).model().landings + if result is some(cup) { [cup] } else { [] }

  spec landings = @model().landings
  spec after = rolled(@design, @launches() + 1)
  proof unfold rolled(@design, @launches() + 1)
  proof stays_balanced(@design, @launches() + 1)
  var junction = 0
  loop {
    invariant 0 <= junction < @rotors.size
    invariant Rolled { rotors: @rotors, exit_uses: @exit_uses, cups: @cups, landings }.fits(@design)
    invariant Rolled { rotors: @rotors, exit_uses: @exit_uses, cups: @cups, landings }.roll_from(
      junction, @design,
    ) == after
    decreases @rotors.size - junction

    turn = @rotors[junction]
    @rotors[junction] = (turn + 1) % 4
    exit = 4 * junction + turn
    @exit_uses[exit] += 1
    match @design.exits[exit].route {
      :junction(next) => junction = next
      :top => return none
      :cup(cup) => {
        @cups[cup] += 1
        return cup
      }
    }
  }
}
