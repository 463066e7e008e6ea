// Compares runs by their strays. Each list here has one stray for each run, in the order that they
// were run.
part proofs/ranking

// These are positions in the list of runs.
pub data Ranking { best: Int, median: Int, worst: Int }

pub spec fn is_ahead(strays: [Int], run: Int, other: Int) -> Bool {
  0 <= run < strays.size
    and 0 <= other < strays.size
    and (strays[run] < strays[other] or (strays[run] == strays[other] and run < other))
}

// Just this many runs are ahead of that one.
pub spec fn has_ahead(strays: [Int], run: Int, count: Int) -> Bool {
  0 <= run < strays.size
    and range_list(0, strays.size).count(other => is_ahead(strays, other, run)) == count
}

// The least stray is the best. Equal runs stay in order, and of two in the middle, the median is
// the earlier.
pub fn rank(strays: [Int]) -> Ranking {
  require strays.size > 0
  claim has_ahead(strays, result.best, 0)
  claim has_ahead(strays, result.median, (strays.size - 1) / 2)
  claim has_ahead(strays, result.worst, strays.size - 1)

  // No run beat the best, or did worse than the worst.
  claim every stray in strays { strays[result.best] <= stray <= strays[result.worst] }

  var order = List.filled_by(strays.size, run => run)
  spec unsorted = order
  prove unsorted == range_list(0, strays.size)
  order.sort_by_int(run => strays[run])

  // The sort is stable, so each run is ahead of all those after it.
  prove every later in 0..order.size {
    every sooner in 0..later { is_ahead(strays, order[sooner], order[later]) }
  } by {
    tied_items_kept_order(order, unsorted, sooner, later, (a, b) => strays[a] < strays[b])
  }

  last = order.size - 1
  proof {
    position_is_place(strays, order, last / 2)
    position_is_place(strays, order, last)
  }

  Ranking { best: order[0], median: order[last / 2], worst: order[last] }
}

pub data Spread { lowest: Int, median: Int, highest: Int }

// All three are among the strays, and none is outside the range. Fewer than half are below the
// median, and no more than half are above it.
pub spec fn Spread.describes(self, strays: [Int]) -> Bool {
  strays.has(@lowest)
    and strays.has(@median)
    and strays.has(@highest)
    and 2 * strays.count(stray => stray < @median) < strays.size
    and 2 * strays.count(stray => stray > @median) <= strays.size
    and every stray in strays { @lowest <= stray <= @highest }
}

pub fn Spread.of(strays: [Int]) -> Spread {
  require strays.size > 0
  claim result.describes(strays)

  Ranking { best, median, worst } = rank(strays)
  proof those_ahead_strayed_no_further(strays, median, strays.size)
  Spread { lowest: strays[best], median: strays[median], highest: strays[worst] }
}

// How many runs strayed less than the rotors, as far, and further.
pub data Score { less: Int, as_far: Int, further: Int }

pub fn score(strays: [Int], by_rotors: Int) -> Score {
  // Every run is counted once.
  claim result.less + result.as_far + result.further == strays.size

  Score {
    less: strays.count(stray => stray < by_rotors),
    as_far: strays.count(stray => stray == by_rotors),
    further: strays.count(stray => stray > by_rotors),
  }
}
