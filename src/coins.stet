// Runs a design with junctions that flip two fair coins to choose among their four exits.
// src/coins/README.md has a map of the modules that do it.
import ./coins/flips { Flips }
import ./coins/model { Launches, landed, launches_add_up }
import ./coins/outlets { Outlets, add_up_junctions }
import ./coins/roller { Roller }
import ./coins/survey { Pace }
import ./coins/tally { Tally }
import ./course { cups_add_up, hold }
import ./design { Design }
import ./outcome { Outcome }
import ./ranges { Marbles }
import ./stray { are_exact, readings_are_exact, readings_stay_true, show, span }

// The outcome has just these marbles in its cups, and its chart misses no moment at which they
// strayed further.
pub spec fn is_after(outcome: Outcome, landings: [Int], design: Design) -> Bool {
  outcome.cups.size == design.proportions.parts.size
    and hold(outcome.cups, landings)
    and span(outcome.readings, landings.size)
    and are_exact(outcome.readings, landings, design.proportions)
}

pub fn run(design: Design, marbles: Marbles, seed: u64, pace: Pace = Pace {}) -> Outcome {
  // Every marble ends in exactly one cup.
  claim result.cups.sum() == marbles

  // It's the run that the seed's launches would give, rolled one at a time, whatever the pace.
  claim any launches: Launches {
    landings = landed(design, Flips(seed), launches.count)
    landings.size == marbles and is_after(result, landings, design)
  }

  outlets = Outlets(design)
  bulk = survey.run(Tally(outlets), marbles, seed, pace)
  spec surveyed = bulk.landings(design)
  spec known = bulk.readings
  spec var count = bulk.launches.count
  var roller = Roller(outlets, bulk.flips, bulk.position, bulk.readings, proof_only(surveyed))
  var exit_uses = bulk.outlet_uses, left = marbles - bulk.position.delivered

  // A launch delivers at most one marble, so this never goes past the last.
  while left > 0 {
    spec history = roller.meter.history

    invariant roller.is_tracking()
      and roller.outlets == outlets
      and history.known == known
      and history.start == surveyed.size
    invariant count >= 0
      and roller.flips == Flips(seed).after(count)
      and history.landings == landed(design, Flips(seed), count)
    invariant surveyed.is_prefix_of(history.landings)
      and left == marbles - history.landings.size
      and left >= 0

    proof launches_add_up(design, Flips(seed), count, left)
    spec count += left
    left -= roller.roll(left, outlet => { exit_uses[outlet] += 1 })
  }

  add_up_junctions(design, edit exit_uses)
  readings = roller.readings()
  spec landings = landed(design, Flips(seed), count)
  proof {
    cups_add_up(roller.cups, landings)
    readings_stay_true(known, surveyed, landings, marbles, design.proportions)
    prove every time in 0..=surveyed.size {
      landings[..time] == surveyed[..time] and show(readings, landings[..time], design.proportions)
    }

    readings_are_exact(known, readings, landings, marbles, design.proportions)
  }

  Outcome { cups: roller.cups, exit_uses, readings }
}
