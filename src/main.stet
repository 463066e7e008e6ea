// marbles [-n N] [--runs K] [--seed N] PROPORTION...
//
// Reads the command line and prints the report. No other module does any input or output.
import cli
import io
import system
import ./coins
import ./design { Design }
import ./proportions { Proportions }
import ./ranges { Marbles, RunCount, max_marbles }
import ./report
import ./rotors
import ./series

// Nothing else is left to chance, so the seed is all that it takes to repeat a report.
claim never uses Random except [fresh_seed]

// Designs a marble run that fills cups in the given proportions, such as 5:3:1, and runs it
// once with rotors and once or more with coin flips.
data Options {
  proportions: List<Text>,    // a whole number for each cup, as in 5 3 1 or 5:3:1
  marbles: Marbles = 10_000,  // how many marbles to deliver
  runs: RunCount = 1,         // how many times to run the coins, each with the next seed
  seed: u64?,                 // repeat an earlier run's coin flips
} where runs * marbles <= max_marbles, "--runs times --marbles can be at most a billion"

Options is cli.Cli {
  proportions as "PROPORTION", marbles as "-n --marbles N", runs as "--runs K", seed as "--seed N"
}

fn main() -> u8 {
  options = cli.read<Options>("marbles") catch e { return cli.report(with_range(e)) }
  asked = Proportions.parse(options.proportions) catch problem {
    return cli.report(cli.invalid("marbles", system.unquoted_line(problem.message())))
  }

  seed = options.seed else fresh_seed(options.runs)
  demonstrate(asked, options.marbles, options.runs, seed) catch e {
    return io.report(1, "marbles: output was lost: {e}")
  }

  0
}

// If a whole number was refused for being outside its option's range, this gives the range. It has
// to be done afterward, since `cli.read` never tries a type's `where` on a number that's too large
// for an Int, and its own message for that has no range.
fn with_range(refusal: cli.Error) -> cli.Error {
  at = refusal.position else return refusal
  message = ranges.complaint("{refusal.name}", Env.args()[at]) else return refusal
  cli.invalid("marbles", system.unquoted_line(message))
}

// It's short enough to type back in. Each run uses up a seed, so many runs need a wider range.
fn fresh_seed(runs: RunCount) -> u64 {
  // It's a single draw, used as it is, so every seed below the limit is equally likely.
  claim Random.below.calls.size == 1
  claim any Random.below(limit) returned drawn {
    result == drawn and limit == if runs == 1 { 1_000_000 } else { 1_000_000_000 }
  }

  // Two tries seldom share a run, since each takes at most one in 100,000 of the seeds.
  claim before Random.below(limit) { runs * 100_000 <= limit }

  u64(Random.below(if runs == 1 { 1_000_000 } else { 1_000_000_000 }))
}

// The design is printed first, so that there's something to read during a long run.
fn demonstrate(asked: Proportions, marbles: Marbles, runs: RunCount, seed: u64) {
  design = Design(asked)
  print(report.describe_design(asked, design))
  by_rotors = rotors.run(design, marbles)
  results = if runs == 1 {
    by_coins = coins.run(design, marbles, seed)
    report.describe_single(asked, design, marbles, by_rotors, by_coins, seed)
  } else {
    by_coins = series.run(design, marbles, seed, runs)
    report.describe_series(asked, design, marbles, by_rotors, by_coins, seed)
  }

  print(results)
}

fn print(text: Str) { io.with_stdout(add => add(text)) }
