// Runs a design with junctions that flip two fair coins to choose among their four exits.
import random
import ./design { Design }
import ./outcome { Marbles, Outcome }
import ./stray { Meter }

type Machine { design: read Design, exit_uses: List<Int>, cups: List<Int> }

pub fn run(design: Design, marbles: Marbles, seed: u64) -> Outcome {
  // Every marble ends in exactly one cup.
  claim result.cups.sum() == marbles

  var machine = Machine(design), rng = random.new(seed)
  var meter = Meter(design.proportions, marbles)
  for _ in 0..marbles {
    cup = machine.deliver(edit rng)
    meter.record(cup, machine.cups)
  }

  readings = meter.finish(machine.cups)
  Outcome { cups: machine.cups, exit_uses: machine.exit_uses, readings }
}

fn Machine.new(design: Design) -> Machine {
  Machine {
    design,
    exit_uses: List.filled(design.exits.size, 0),
    cups: List.filled(design.cup_count(), 0),
  }
}

// Launches one marble until it lands, and returns its cup.
fn Machine.deliver(edit self, edit rng: random.Rng) -> Int {
  claim 0 <= result < (old @cups).size
  claim @cups == (old @cups).with_item_at(result, (old @cups)[result] + 1)

  loop {
    if @launch(rng.next()) is some(cup) { return cup }
  }
}

// Rolls a marble from the top to an outlet. Returns its cup, or none if it has to go back.
// Each junction uses up two bits of `flips`. That's enough for 32 levels, and a design has at
// most 15.
fn Machine.launch(edit self, flips: u64) -> Int? {
  var junction = 0, unused = flips
  loop {
    exit = 4 * junction + Int(unused & 3)
    unused >>= 2
    @exit_uses[exit] += 1
    match @design.exits[exit].route {
      :junction(next) => junction = next
      :top => return none
      :cup(cup) => {
        @cups[cup] += 1
        return cup
      }
    }
  }
}
