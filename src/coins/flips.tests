import random

test "the flips are the library's" (seed: u64) {
  var flips = Flips(seed), rng = random.new(seed)
  for _ in 0..20 { expect flips.next() == rng.next() }
}

test "the lanes take up the flips at even steps" (seed: u64) {
  var lanes = Flips(seed).spread(min_order), rng = random.new(seed)
  rows = List.filled_by(1 << min_order, _ => lanes.next())
  for k in 0..lane_count {
    for row in rows { expect row[k] == rng.next() }
  }
}

test "each order's lanes are twice as far apart as the last's" (seed: u64) {
  for order in min_order..max_order {
    near = Flips(seed).spread(order)
    nearby = near.lane(4).spread(order).lane(4).spread(order)
    far = Flips(seed).spread(order + 1)
    for k in 0..4 {
      expect far.lane(k) == near.lane(2 * k) and far.lane(4 + k) == nearby.lane(2 * k)
    }
  }
}
