// marbles [-n N] PROPORTION...
//
// Reads the command line and prints the report. No other module does any input or output.
import cli
import io
import system
import ./design { Design }
import ./outcome { Marbles }
import ./proportions { Proportions }
import ./report
import ./rotors

// Designs a marble run that fills cups in the given proportions, such as 5:3:1.
data Options {
  proportions: List<Text>,    // a whole number for each cup, as in 5 3 1 or 5:3:1
  marbles: Marbles = 10_000,  // how many marbles to deliver
}

Options is cli.Cli { proportions as "PROPORTION", marbles as "-n --marbles N" }

fn main() -> u8 {
  options = cli.read<Options>("marbles") catch e { return cli.report(e) }
  asked = Proportions.parse(options.proportions) catch problem {
    return cli.report(cli.invalid("marbles", system.unquoted_line(problem.message())))
  }

  demonstrate(asked, options.marbles) catch e {
    return io.report(1, "marbles: output was lost: {e}")
  }

  0
}

// The design is printed first, so that there's something to read during a long run.
fn demonstrate(asked: Proportions, marbles: Marbles) {
  design = Design(asked)
  print(report.describe_design(asked, design))
  print("\n" + report.compare_cups(asked, marbles, rotors.run(design, marbles)))
}

fn print(text: Str) { io.with_stdout(add => add(text)) }
