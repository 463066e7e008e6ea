// Compares runs by their strays. Each list here has one stray for each run, in the order that they
// were run.

// These are positions in the list of runs.
pub data Ranking { best: Int, median: Int, worst: Int }

// The least stray is the best. Equal runs stay in order, and of two in the middle, the median is
// the earlier.
pub fn rank(strays: [Int]) -> Ranking {
  require strays.size > 0

  var order = List.filled_by(strays.size, run => run)
  order.sort_by_int(run => strays[run])
  last = order.size - 1
  Ranking { best: order[0], median: order[last / 2], worst: order[last] }
}

pub data Spread { lowest: Int, median: Int, highest: Int }

pub fn Spread.of(strays: [Int]) -> Spread {
  require strays.size > 0

  Ranking { best, median, worst } = rank(strays)
  Spread { lowest: strays[best], median: strays[median], highest: strays[worst] }
}

// How many runs strayed less than the rotors, as far, and further.
pub data Score { less: Int, as_far: Int, further: Int }

pub fn score(strays: [Int], by_rotors: Int) -> Score {
  Score {
    less: strays.count(stray => stray < by_rotors),
    as_far: strays.count(stray => stray == by_rotors),
    further: strays.count(stray => stray > by_rotors),
  }
}
