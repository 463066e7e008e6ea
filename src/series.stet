// Runs the coins many times on one design, and keeps what the report needs of each run.
import parallel
import ./coins
import ./design { Design }
import ./outcome { Marbles, Outcome, Summary }
import ./ranking { Spread }
import ./stray { Reading, reading_count }

pub type RunCount = Int where 1 <= it <= 10_000, "has to be from 1 to 10000"

// A run has a count for every cup, so only this many runs' counts are held at once.
const runs_per_batch = 32

// The strays are in marbles times the proportions' total, as a Reading's is, so they're exact.
pub data Run { seed: u64, summary: Summary, last_stray: Int, readings: List<Reading> }

// One cup's final counts, over all the runs.
pub data CupCounts { lowest: Int, sum: Int, highest: Int }

// The runs are in the order of their seeds, from the first.
pub data Series { runs: List<Run>, cups: List<CupCounts> }

pub fn run(design: Design, marbles: Marbles, first_seed: u64, count: RunCount) -> Series {
  no_counts = CupCounts { lowest: Int.max_value(), sum: 0, highest: Int.min_value() }
  var series = Series { runs: [], cups: List.filled(design.cup_count(), no_counts) }
  seeds = List.filled_by(count, at => first_seed +% u64(at))
  for batch in seeds.chunks(runs_per_batch) {
    for (found, cups) in parallel.map(batch, seed => run_once(design, marbles, seed)) {
      series.add(found, cups)
    }
  }

  series
}

// Returns the run and its cups. The exits' uses are dropped here, since large lists that one core
// makes and another frees leave gaps in the heap.
fn run_once(design: Design, marbles: Marbles, seed: u64) -> (Run, List<Int>) {
  outcome = coins.run(design, marbles, seed)
  last_stray = outcome.last_stray(design.proportions)
  (Run { seed, summary: outcome.summary(), last_stray, readings: outcome.readings }, outcome.cups)
}

fn Series.add(edit self, found: Run, cups: [Int]) {
  @runs.push(found)
  for cup, edit counts in @cups {
    held = cups[cup]
    counts.lowest = min(counts.lowest, held)
    counts.sum += held
    counts.highest = max(counts.highest, held)
  }
}

// Returns the spread of the runs' strays at each reading. Its median needn't follow any one run.
pub fn Series.spreads(self) -> List<Spread> {
  List.filled_by(reading_count, at => Spread.of(@runs.map(found => found.readings[at].furthest)))
}
