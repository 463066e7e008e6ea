// Runs a design with a rotor in each junction.
import ./design { Design }
import ./outcome { Marbles, Outcome }
import ./stray { Meter }

// A two-bit counter, which points at the exit that the junction's next marble will take.
type Rotor = u8 where it < 4

type Machine { design: read Design, rotors: List<Rotor>, exit_uses: List<Int>, cups: List<Int> }
  claim @exit_uses.size == 4 * @rotors.size and takes_turns(@rotors, @exit_uses)

// The exits that a rotor has already passed are one use ahead of its last exit.
spec fn takes_turns(rotors: [Rotor], exit_uses: [Int]) -> Bool {
  every exit in 0..exit_uses.size {
    exit_uses[exit] == exit_uses[exit / 4 * 4 + 3] + Int(exit % 4 < rotors[exit / 4])
  }
}

pub fn run(design: Design, marbles: Marbles) -> Outcome {
  // Every marble ends in exactly one cup.
  claim result.cups.sum() == marbles

  // No junction's exits differ in use by more than one.
  claim every a in 0..result.exit_uses.size {
    every b in 0..result.exit_uses.size {
      if a / 4 == b / 4 { result.exit_uses[a] - result.exit_uses[b] <= 1 }
    }
  }

  var machine = Machine(design)
  var meter = Meter(design.proportions, marbles)
  for _ in 0..marbles {
    cup = machine.deliver()
    meter.record(cup, machine.cups)
  }

  Outcome { cups: machine.cups, exit_uses: machine.exit_uses, readings: meter.readings }
}

fn Machine.new(design: Design) -> Machine {
  Machine {
    design,
    rotors: List.filled(design.junction_count(), Rotor(0)),
    exit_uses: List.filled(design.exits.size, 0),
    cups: List.filled(design.cup_count(), 0),
  }
}

// Launches one marble until it lands, and returns its cup.
fn Machine.deliver(edit self) -> Int {
  claim 0 <= result < (old @cups).size
  claim @cups == (old @cups).with_item_at(result, (old @cups)[result] + 1)

  loop {
    if @launch() is some(cup) { return cup }
  }
}

// Rolls a marble from the top to an outlet. Returns its cup, or none if it has to go back.
fn Machine.launch(edit self) -> Int? {
  var junction = 0
  loop {
    turn = @rotors[junction]
    @rotors[junction] = (turn + 1) % 4
    exit = 4 * junction + turn
    @exit_uses[exit] += 1
    match @design.exits[exit].route {
      :junction(next) => junction = next
      :top => return none
      :cup(cup) => {
        @cups[cup] += 1
        return cup
      }
    }
  }
}
