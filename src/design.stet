// Designs the tree of junctions.
//
// A round is a number of launches from the top: the least power of four that's enough for the
// proportions' sum. Each exit of the top junction takes a quarter of a round, each exit one level
// down takes a sixteenth, and so on. A cup is given outlets whose shares add up to its part, and
// the rest of the round goes back to the top.
//
// A cup's outlets come out as the digits of its part in base four, which is Knuth and Yao's tree
// for rolling a loaded die. The parts are never scaled up to use the spare outlets. 2:3 would fit
// 16 better as 6:9, but then it would only be sure to be exact after 15 marbles, and not after 5.
import ./proportions { Proportions, Total }

// Where an exit leads. Junctions and cups are numbered from 0.
pub type Route = junction(u32) | cup(u32) | top

// `share` is how many of a round's launches leave by this exit.
pub data Exit { route: Route, share: Int }

pub type Design {
  pub readonly proportions: Proportions,  // These are in lowest terms.
  pub readonly round: Int,
  pub readonly exits: List<Exit>,  // Junction j has the four from 4 * j. Junction 0 is at the top.
}
  claim @exits.size >= 4 and @exits.size % 4 == 0

pub fn Design.new(asked: Proportions) -> Design {
  proportions = asked.in_lowest_terms()
  round = round_for(proportions.total)
  var owed = proportions.parts.map(part => Int(part)), spare = round - proportions.total
  var exits = List<Exit>(), at = 0
  add_junction(edit exits, round)

  // New exits go at the end, so the larger shares are always handed out first.
  while at < exits.size {
    share = exits[at].share
    cup = most_owed(owed)
    if owed[cup] >= share {
      owed[cup] -= share
      exits[at].route = :cup(u32(cup))
    } else if spare >= share {
      spare -= share
    } else {
      exits[at].route = :junction(u32(exits.size / 4))
      add_junction(edit exits, share)
    }

    at += 1
  }

  Design { proportions, round, exits }
}

pub fn Design.junction_count(self) -> Int { @exits.size / 4 }

pub fn Design.cup_count(self) -> Int { @proportions.parts.size }

fn round_for(total: Total) -> Int {
  var round = 4
  while round < total { round *= 4 }
  round
}

// The new junction's exits lead back to the top until they're given another route.
fn add_junction(edit exits: List<Exit>, arrivals: Int) {
  exits.grow_by(4, Exit { route: :top, share: arrivals / 4 })
}

fn most_owed(owed: [Int]) -> Int {
  require owed.size > 0

  var most = 0
  for cup in 1..owed.size {
    if owed[cup] > owed[most] { most = cup }
  }

  most
}
