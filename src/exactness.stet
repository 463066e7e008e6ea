// Finds out whether rotors would hold the proportions partway through a round.
//
// A round can have a billion launches, so no marble is rolled. A junction's exits take turns, so
// what each has taken follows from how many have arrived, and one pass down the tree gives the cups
// after any number of launches. A binary search finds the launches that deliver a multiple.
import ./design { Exit }
import ./proportions { Proportions }

// The exits deal `scale` times the proportions in a round. Are the cups exact at each multiple of
// the total on the way there?
pub fn is_exact_within_round(exits: [Exit], proportions: Proportions, scale: Int) -> Bool {
  for multiple in 1..scale {
    launches = launches_to_deliver(exits, proportions.parts.size, multiple * proportions.total)
    cups = cups_after(exits, proportions.parts.size, launches)
    if cups != proportions.parts.map(part => multiple * part) { return false }
  }

  true
}

// Returns the fewest launches that deliver this many marbles, which a round has to be enough for.
fn launches_to_deliver(exits: [Exit], cup_count: Int, marbles: Int) -> Int {
  var low = 0, high = 4 * exits[0].share
  while low < high {
    middle = (low + high) / 2
    if cups_after(exits, cup_count, middle).sum() < marbles {
      low = middle + 1
    } else {
      high = middle
    }
  }

  low
}

fn cups_after(exits: [Exit], cup_count: Int, launches: Int) -> List<Int> {
  var cups = List.filled(cup_count, 0), arrivals = List.filled(exits.size / 4, 0)
  arrivals[0] = launches
  for at, exit in exits {
    uses = (arrivals[at / 4] + 3 - at % 4) / 4
    match exit.route {
      :junction(next) => arrivals[next] += uses
      :cup(cup) => cups[cup] += uses
      :top => {}
    }
  }

  cups
}
