// Facts about the order of runs.
part of ranking

proof fn position_is_place(strays: [Int], order: [Int], at: Int) {
  require is_permutation(order, range_list(0, strays.size)), 0 <= at < order.size
  require every later in 0..order.size {
    every sooner in 0..later { is_ahead(strays, order[sooner], order[later]) }
  }

  claim has_ahead(strays, order[at], at)

  run = order[at]
  prove order[at..].count(other => is_ahead(strays, other, run)) == 0
}

// This is about the first `size` runs.
proof fn those_ahead_strayed_no_further(strays: [Int], run: Int, size: Int) {
  require 0 <= run < strays.size, 0 <= size <= strays.size
  decreases size

  spec ahead = range_list(0, size).count(other => is_ahead(strays, other, run))
  claim strays[..size].count(stray => stray < strays[run]) <= ahead
  claim strays[..size].count(stray => stray > strays[run]) <= size - ahead - Int(run < size)

  if size > 0 { those_ahead_strayed_no_further(strays, run, size - 1) }
}
