// Runs the coins many times on one design, and keeps what the report needs of each run.
import parallel
import ./coins
import ./design { Design }
import ./outcome { Outcome, Summary }
import ./ranges { Marbles, RunCount }
import ./ranking { Spread }
import ./stray { Reading, reading_count }

// A run has a count for every cup, so only this many runs' counts are held at once.
const runs_per_batch = 32

// What's kept of one run.
pub data Run {
  seed: u64,
  summary: Summary,
  last_stray: Int,
  readings: List<Reading>,
  cups: ProofOnly<List<Int>>,  // The program keeps only their CupCounts.
}

// One cup's final counts, over all the runs.
pub data CupCounts { lowest: Int, sum: Int, highest: Int }

const no_counts = CupCounts { lowest: Int.max_value(), sum: 0, highest: Int.min_value() }

// The runs are in the order of their seeds, from the first.
pub data Series { runs: List<Run>, cups: List<CupCounts> }

// It has the figures of the run that its seed gives alone.
pub spec fn Run.is_same_as_alone(self, design: Design, marbles: Marbles) -> Bool {
  opaque

  if not (coins.run(design, marbles, @seed) returns _) { return false }
  alone = coins.run(design, marbles, @seed)
  alone.cups.size == design.cup_count()
    and alone.summary() returns _
    and alone.last_stray(design.proportions) returns _
    and @summary == alone.summary()
    and @last_stray == alone.last_stray(design.proportions)
    and @readings == alone.readings
    and @cups == alone.cups
}

pub spec fn Series.is_from(self, design: Design, marbles: Marbles, first_seed: u64) -> Bool {
  every at, found in @runs {
    found.seed == (first_seed + at) % (1 << 64) and found.is_same_as_alone(design, marbles)
  }
}

pub spec fn CupCounts.describe(self, held: [Int]) -> Bool {
  held.has(@lowest)
    and held.has(@highest)
    and @sum == held.sum()
    and every count in held { @lowest <= count <= @highest }
}

pub spec fn held_by(cup: Int, runs: [Run]) -> [Int] {
  runs.map(found => found.cups.get(cup) else 0)
}

pub spec fn strays_at(reading: Int, runs: [Run]) -> [Int] {
  runs.map(found => found.readings.get(reading)?.furthest else 0)
}

pub spec fn Series.counts_every_run(self) -> Bool {
  every cup, counts in @cups {
    if @runs.size == 0 { counts == no_counts } else { counts.describe(held_by(cup, @runs)) }
  }
}

pub spec fn Series.delivered(self) -> Int { @cups.sum(counts => counts.sum) }

pub fn run(design: Design, marbles: Marbles, first_seed: u64, count: RunCount) -> Series {
  // Each seed is run once, in order, and gives just what it does alone.
  claim result.runs.size == count and result.is_from(design, marbles, first_seed)
  claim result.cups.size == design.cup_count() and result.counts_every_run()

  // No marble of any run is lost or counted twice.
  claim result.delivered() == count * marbles

  var series = Series { runs: [], cups: List.filled(design.cup_count(), no_counts) }
  while series.runs.size < count {
    // Between batches, the series is complete for the seeds so far.
    invariant series.runs.size <= count and series.is_from(design, marbles, first_seed)
    invariant series.cups.size == design.cup_count() and series.counts_every_run()
    invariant series.delivered() == series.runs.size * marbles

    done = series.runs.size
    batch = parallel.filled_by(min(runs_per_batch, count - done), at => {
      run_once(design, marbles, first_seed +% u64(done + at))
    })

    for at, (found, cups) in batch {
      invariant series.runs.size == done + at and series.is_from(design, marbles, first_seed)
      invariant series.delivered() == series.runs.size * marbles

      series.add(found, cups)
    }
  }

  series
}

// Returns the run and its cups. The exits' uses are dropped here, since large lists that one core
// makes and another frees leave gaps in the heap.
fn run_once(design: Design, marbles: Marbles, seed: u64) -> (Run, List<Int>) {
  claim result.0.seed == seed and result.0.is_same_as_alone(design, marbles)
  claim result.1 == result.0.cups
    and result.1.size == design.cup_count()
    and result.1.sum() == marbles

  outcome = coins.run(design, marbles, seed)
  found = Run {
    seed,
    summary: outcome.summary(),
    last_stray: outcome.last_stray(design.proportions),
    readings: outcome.readings,
    cups: proof_only(outcome.cups),
  }

  (found, outcome.cups)
}

fn Series.add(edit self, found: Run, cups: [Int]) {
  proved require @counts_every_run() and cups == found.cups and cups.size == @cups.size
  claim @delivered() == old @delivered() + cups.sum()
  claim @counts_every_run()
    and identical(@runs, old @runs + [found])
    and @cups.size == old @cups.size

  @runs.push(found)
  for cup, edit counts in @cups {
    invariant @delivered() == old @delivered() + cups[..cup].sum()

    held = cups[cup]
    counts.lowest = min(counts.lowest, held)
    counts.sum += held
    counts.highest = max(counts.highest, held)
  }
}

// Returns the spread of the runs' strays at each reading. Its median needn't follow any one run.
pub fn Series.spreads(self) -> List<Spread> {
  claim result.size == 61
  claim every at, spread in result { spread.describes(strays_at(at, @runs)) }

  List.filled_by(reading_count, at => Spread.of(@runs.map(found => found.readings[at].furthest)))
}
