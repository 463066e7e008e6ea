// Finds out whether rotors would hold the proportions partway through a round.
//
// A round can have a billion launches, so no marble is rolled. A junction's exits take turns, so
// what each has taken follows from how many have arrived, and one pass down the tree gives the cups
// after any number of launches. A binary search finds the launches that deliver a multiple.
import ./design { Exit, cup_place, is_wired, place }
import ./proportions { Proportions }

// How many marbles these exits have sent to a place, after this many launches with rotors.
pub spec fn sent_to(exits: [Exit], launches: Int, to: Int) -> Int {
  if exits.size == 0 { return 0 }
  last = exits.size - 1
  arrivals = if last < 4 { launches } else { sent_to(exits[..last], launches, last / 4) }
  sent_to(exits[..last], launches, to)
    + if place(exits[last].route) == to { (arrivals + 3 - last % 4) / 4 } else { 0 }
}

// These launches give each cup just this multiple of its part.
pub spec fn deals(exits: [Exit], launches: Int, multiple: Int, proportions: Proportions) -> Bool {
  every cup, part in proportions.parts {
    sent_to(exits, launches, cup_place(cup)) == multiple * part
  }
}

pub spec fn ever_deals(exits: [Exit], multiple: Int, proportions: Proportions) -> Bool {
  any launches: Int {
    launches >= 0 and deals(exits, launches, multiple, proportions)
  }
}

// The exits deal `multiplier` times the proportions in a round. Are the cups exact at each multiple
// of the total on the way there?
pub fn is_exact_within_round(exits: [Exit], proportions: Proportions, multiplier: Int) -> Bool {
  proved require is_wired(exits, proportions.parts.size)
  claim if result {
    every multiple in 1..multiplier { ever_deals(exits, multiple, proportions) }
  }

  for multiple in 1..multiplier {
    launches = launches_to_deliver(exits, proportions.parts.size, multiple * proportions.total)
    cups = cups_after(exits, proportions.parts.size, launches)
    if cups != proportions.parts.map(part => multiple * part) { return false }
  }

  true
}

// Returns the fewest launches that deliver this many marbles, which a round has to be enough for.
fn launches_to_deliver(exits: [Exit], cup_count: Int, marbles: Int) -> Int {
  proved require is_wired(exits, cup_count)
  claim result >= 0

  var low = 0, high = 4 * exits[0].share
  while low < high {
    middle = (low + high) / 2
    if cups_after(exits, cup_count, middle).sum() < marbles {
      low = middle + 1
    } else {
      high = middle
    }
  }

  low
}

fn cups_after(exits: [Exit], cup_count: Int, launches: Int) -> List<Int> {
  proved require is_wired(exits, cup_count)
  claim result.size == cup_count
  claim every cup, held in result { held == sent_to(exits, launches, cup_place(cup)) }

  var cups = List.filled(cup_count, 0), arrivals = List.filled(exits.size / 4, 0)
  arrivals[0] = launches
  for at, exit in exits {
    invariant cups.size == cup_count and arrivals.size == exits.size / 4 and arrivals[0] == launches
    invariant every cup, held in cups { held == sent_to(exits[..at], launches, cup_place(cup)) }
    invariant every junction in 1..arrivals.size {
      arrivals[junction] == sent_to(exits[..at], launches, junction)
    }

    uses = (arrivals[at / 4] + 3 - at % 4) / 4
    match exit.route {
      :junction(next) => arrivals[next] += uses
      :cup(cup) => cups[cup] += uses
      :top => {}
    }
  }

  cups
}
