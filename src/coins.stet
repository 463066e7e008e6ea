// Runs a design with junctions that flip two fair coins to choose among their four exits.
import ./coins/outlets { Outlets, add_up_junctions }
import ./coins/roller { Roller }
import ./coins/survey { Pace }
import ./coins/tally { Tally }
import ./design { Design }
import ./outcome { Marbles, Outcome }

pub fn run(design: Design, marbles: Marbles, seed: u64, pace: Pace = Pace {}) -> Outcome {
  // Every marble ends in exactly one cup.
  tested claim result.cups.sum() == marbles

  outlets = Outlets(design)
  bulk = survey.run(Tally(outlets), marbles, seed, pace)
  var roller = Roller(outlets, bulk.flips, bulk.position, bulk.readings)
  var exit_uses = bulk.outlet_uses, left = marbles - bulk.position.delivered

  // A launch delivers at most one marble, so this never goes past the last.
  while left > 0 {
    left -= roller.roll(left, outlet => { exit_uses[outlet] += 1 })
  }

  add_up_junctions(design, edit exit_uses)
  readings = roller.readings()
  Outcome { cups: roller.cups, exit_uses, readings }
}
