// Why a gauge's limits hold between its checks.
part of gauge

spec fn landed_below(landings: [Int], end_cup: Int) -> Int {
  landings.count(cup => 0 <= cup < end_cup)
}

// Between two checks, a cup has had at most all its own marbles and none of the others', or the
// other way around.
proof fn order_is_at_worst_this(
  was: [Int],
  now: [Int],
  cup: Int,
  low: Int,
  high: Int,
  lowest: Int,
  highest: Int,
  proportions: Proportions,
) {
  require 0 <= cup < proportions.parts.size, was.is_prefix_of(now)
  require stays_between(low, high, was, cup, proportions)

  spec part = proportions.parts[cup]
  spec rest = proportions.total - part

  require highest == now.count_of(cup) * rest - (was.size - was.count_of(cup)) * part
  require lowest == was.count_of(cup) * rest - (now.size - now.count_of(cup)) * part

  claim stays_between(min(low, lowest), max(high, highest), now, cup, proportions)

  prove rest >= 0
  prove every time in was.size..=now.size {
    lowest <= surplus_of(now[..time], cup, proportions) <= highest
  } by {
    counts_grow(was, now[..time], cup)
    own = now[..time].count_of(cup)
    prove (was.size - was.count_of(cup)) * part
      <= (time - own) * part
      <= (now.size - now.count_of(cup)) * part
  }
}

proof fn counts_grow(start: [Int], run: [Int], cup: Int) {
  require start.is_prefix_of(run)
  claim 0 <= run.count_of(cup) - start.count_of(cup) <= run.size - start.size
}

proof fn swings_join(
  first: [Int],
  second: [Int],
  cup: Int,
  low: Int,
  high: Int,
  next_low: Int,
  next_high: Int,
  proportions: Proportions,
) {
  require 0 <= cup < proportions.parts.size
  require stays_between(low, high, first, cup, proportions)
  require stays_between(next_low, next_high, second, cup, proportions)

  spec start = surplus_of(first, cup, proportions)
  claim stays_between(
    min(low, start + next_low),
    max(high, start + next_high),
    first + second,
    cup,
    proportions,
  )

  prove every time in first.size..=first.size + second.size {
    start + next_low <= surplus_of((first + second)[..time], cup, proportions) <= start + next_high
  } by {
    prove (first + second)[..time] == first + second[..time - first.size]
  }
}

proof fn none_passes_the_ceiling(
  run: [Int],
  start: Int,
  time: Int,
  stretch: Stretch,
  ceiling: Int,
  proportions: Proportions,
) {
  require 0 <= start <= time <= run.size, stretch.describes(run[start..], proportions), ceiling >= 0
  require every cup, swing in stretch.swings {
    swing.high <= ceiling - surplus_of(run[..start], cup, proportions)
      and swing.low >= -ceiling - surplus_of(run[..start], cup, proportions)
  }

  claim stray_of(run[..time], proportions) <= ceiling
}
