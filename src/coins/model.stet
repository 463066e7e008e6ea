// What the claims mean by a run with coins. None of this is built into the program.
//
// Each launch takes the next 64 flips, and uses up two of them at each junction, from the lowest.
part proofs/model

import ../design { Design, level_of }
import ./flips { Flips, steps_add_up }

// A run may take any number of launches.
pub spec data Launches { count: Int }

pub spec fn turn_at(flips: u64, level: Int) -> Int {
  claim 0 <= result < 4

  if 0 <= level < 32 { Int((flips >> (2 * level)) & 3) } else { 0 }
}

// The last exit that a launch takes within this many levels.
pub spec fn exit_within(design: Design, flips: u64, levels: Int) -> Int {
  claim 0 <= result < design.exits.size

  if levels <= 1 { return turn_at(flips, 0) }
  exit = exit_within(design, flips, levels - 1)
  if design.exits[exit].route is :junction(next) {
    4 * next + turn_at(flips, levels - 1)
  } else {
    exit
  }
}

pub spec fn outlet_of(design: Design, flips: u64) -> Int {
  opaque

  claim 0 <= result < design.exits.size

  exit_within(design, flips, 32)
}

// This is the number of cups if the exit doesn't lead to one.
pub spec fn cup_at(design: Design, exit: Int) -> Int {
  require 0 <= exit < design.exits.size

  if design.exits[exit].route is :cup(cup) { Int(cup) } else { design.proportions.parts.size }
}

// The cups that this many launches deliver to, in order.
pub spec fn landed(design: Design, flips: Flips, launches: Int) -> [Int] {
  claim result.size <= max(launches, 0)
  claim every cup in result { 0 <= cup < design.proportions.parts.size }

  if launches <= 0 { return [] }
  cup = cup_at(design, outlet_of(design, flips.at(launches - 1)))
  landed(design, flips, launches - 1) + if cup < design.proportions.parts.size { [cup] } else { [] }
}
