// Runs a design with a rotor in each junction.
import ./design { Design }
import ./outcome { Marbles, Outcome }
import ./stray { Meter }

// A two-bit counter, which points at the exit that the junction's next marble will take.
type Rotor = u8 where it < 4

type Machine { design: read Design, rotors: List<Rotor>, exit_uses: List<Int>, cups: List<Int> }

pub fn run(design: Design, marbles: Marbles) -> Outcome {
  var machine = Machine(design)
  var meter = Meter(design.proportions, marbles)
  for _ in 0..marbles {
    cup = machine.deliver()
    meter.record(cup, machine.cups)
  }

  Outcome { cups: machine.cups, exit_uses: machine.exit_uses, readings: meter.readings }
}

fn Machine.new(design: Design) -> Machine {
  Machine {
    design,
    rotors: List.filled(design.junction_count(), Rotor(0)),
    exit_uses: List.filled(design.exits.size, 0),
    cups: List.filled(design.cup_count(), 0),
  }
}

// Launches one marble until it lands, and returns its cup.
fn Machine.deliver(edit self) -> Int {
  loop {
    if @launch() is some(cup) { return cup }
  }
}

// Rolls a marble from the top to an outlet. Returns its cup, or none if it has to go back.
fn Machine.launch(edit self) -> Int? {
  var junction = 0
  loop {
    turn = @rotors[junction]
    @rotors[junction] = (turn + 1) % 4
    exit = 4 * junction + turn
    @exit_uses[exit] += 1
    match @design.exits[exit].route {
      :junction(next) => junction = next
      :top => return none
      :cup(cup) => {
        @cups[cup] += 1
        return cup
      }
    }
  }
}
