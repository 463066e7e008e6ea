// Runs a design with junctions that flip two fair coins to choose among their four exits.
import ./coins/flips { Flips }
import ./coins/outlets { Outlets, add_up_junctions }
import ./coins/roller { Roller }
import ./design { Design }
import ./outcome { Marbles, Outcome }
import ./stray { Meter }

pub fn run(design: Design, marbles: Marbles, seed: u64) -> Outcome {
  // Every marble ends in exactly one cup.
  tested claim result.cups.sum() == marbles

  outlets = Outlets(design)
  var roller = Roller(outlets, Flips(seed), Meter(design.proportions, marbles))
  var exit_uses = List.filled(design.exits.size, 0), left = Int(marbles)

  // A launch delivers at most one marble, so this never goes past the last.
  while left > 0 {
    left -= roller.roll(left, outlet => { exit_uses[outlet] += 1 })
  }

  add_up_junctions(design, edit exit_uses)
  readings = roller.readings()
  Outcome { cups: roller.cups, exit_uses, readings }
}
