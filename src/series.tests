import ./proportions { Proportions }
import ./rotors
import ./samples { SmallParts, proportions_of }

fn expect_same_as_alone(design: Design, marbles: Marbles, first_seed: u64, count: RunCount) {
  series = run(design, marbles, first_seed, count)
  expect series.runs.size == count and series.cups.size == design.cup_count()

  // The chart's columns are labeled by the rotors' readings.
  times = rotors.run(design, marbles).readings.map(reading => reading.delivered)
  var outcomes = List<Outcome>(), seed = first_seed
  for found in series.runs {
    alone = coins.run(design, marbles, seed)
    expect found.seed == seed and found.readings == alone.readings
    expect found.summary == alone.summary()
    expect found.last_stray == alone.last_stray(design.proportions)
    expect found.readings.map(reading => reading.delivered) == times
    outcomes.push(alone)
    seed = if seed == u64.max_value() { 0 } else { seed + 1 }
  }

  for cup, counts in series.cups {
    held = outcomes.map(outcome => outcome.cups[cup]).sorted()
    expect counts == CupCounts { lowest: held[0], sum: held.sum(), highest: held[count - 1] }
  }

  spreads = series.spreads()
  expect spreads.size == 61
  for at, spread in spreads {
    strays = outcomes.map(outcome => outcome.readings[at].furthest).sorted()
    median = strays[count.ceil_div(2) - 1]
    expect spread == Spread { lowest: strays[0], median, highest: strays[count - 1] }
  }
}

test "each run is the one that its seed gives alone" (parts: SmallParts, extra: u8, seed: u64) {
  expect_same_as_alone(Design(proportions_of(parts)), Marbles(1 + Int(extra)), seed, 5)
}

test "no run is lost or repeated between batches" {
  count = each(1, runs_per_batch - 1, runs_per_batch, runs_per_batch + 1, 3 * runs_per_batch + 7)
  expect_same_as_alone(Design(Proportions([5, 3, 0, 1])), 90, 1, RunCount(count))
}

test "after the largest seed comes 0" {
  largest = u64.max_value()
  runs = run(Design(Proportions([1, 2])), 3, largest - 1, 4).runs
  expect runs.map(found => found.seed) == [largest - 1, largest, 0, 1]
}
