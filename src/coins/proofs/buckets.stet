// Why a cup's buckets add up to its marbles.
part of buckets

// A lane's trail has the bucket of each launch. One that goes back to the top needn't have any.
pub spec fn Buckets.is_trail(self, trail: [Int], flips: Flips) -> Bool {
  every launch, bucket in trail {
    outlet = outlet_of(@design, flips.at(launch))
    if 0 <= bucket < @outlets.size {
      @outlets[bucket] == outlet
    } else {
      @design.exits[outlet].route is not :cup(_)
    }
  }
}

pub proof fn trails_add_up(
  buckets: Buckets,
  counts: [Counts],
  starts: Lanes,
  steps: Int,
  trails: [List<Int>],
) {
  require trails.size == lane_count, counts.size == buckets.outlets.size
  require every k, trail in trails {
    trail.size == steps and buckets.is_trail(trail, starts.lane(k))
  }

  require every k, trail in trails {
    every bucket in 0..counts.size { counts[bucket][k] == trail.count_of(bucket) }
  }

  claim buckets.match_landings(counts, starts, steps)

  prove every k in 0..lane_count {
    every cup in 0..buckets.by_cup.size {
      total_in(counts, buckets.by_cup[cup], k)
        == landed(buckets.design, starts.lane(k), steps).count_of(cup)
    }
  } by {
    trail_adds_up(buckets, trails[k], starts.lane(k), cup)
  }
}

proof fn trail_adds_up(buckets: Buckets, trail: [Int], flips: Flips, cup: Int) {
  require buckets.is_trail(trail, flips), 0 <= cup < buckets.by_cup.size
  decreases trail.size
  claim buckets.by_cup[cup].sum(bucket => trail.count_of(bucket))
    == landed(buckets.design, flips, trail.size).count_of(cup)

  if trail.size > 0 {
    last = trail.size - 1
    trail_adds_up(buckets, trail[..last], flips, cup)
    one_more_launch(buckets.by_cup[cup], trail)
  }
}

proof fn one_more_launch(buckets: [u16], trail: [Int]) {
  require trail.size > 0

  spec last = trail.size - 1
  claim buckets.sum(bucket => trail.count_of(bucket))
    == buckets.sum(bucket => trail[..last].count_of(bucket))
      + buckets.count(bucket => bucket == trail[last])
}

spec fn trail_by_outlet(buckets: Buckets, flips: Flips, steps: Int) -> [Int] {
  require have_one_each(buckets.outlets, buckets.design)
  claim result.size == max(steps, 0) and buckets.is_trail(result, flips)
  claim every bucket, outlet in buckets.outlets {
    result.count_of(bucket) == uses_of(outlet, buckets.design, flips, steps)
  }

  if steps <= 0 { return [] }
  taken = outlet_of(buckets.design, flips.at(steps - 1))
  trail_by_outlet(buckets, flips, steps - 1)
    + [buckets.outlets.find_where(outlet => outlet == taken) else -1]
}

pub proof fn uses_add_up(buckets: Buckets, counts: [Counts], starts: Lanes, steps: Int) {
  require have_one_each(buckets.outlets, buckets.design), steps >= 0
  require are_uses(counts, buckets.outlets, buckets.design, starts, steps)
  claim buckets.match_landings(counts, starts, steps)

  trails = range_list(0, lane_count).map(k => trail_by_outlet(buckets, starts.lane(k), steps))
  trails_add_up(buckets, counts, starts, steps, trails)
}
