// marbles PROPORTION...
//
// Reads the command line and prints the report. No other module does any input or output.
import cli
import io
import system
import ./design { Design }
import ./proportions { Proportions }
import ./report

// Designs a marble run that fills cups in the given proportions, such as 5:3:1.
data Options {
  proportions: List<Text>,  // a whole number for each cup, as in 5 3 1 or 5:3:1
}

Options is cli.Cli { proportions as "PROPORTION" }

fn main() -> u8 {
  options = cli.read<Options>("marbles") catch e { return cli.report(e) }
  asked = Proportions.parse(options.proportions) catch problem {
    return cli.report(cli.invalid("marbles", system.unquoted_line(problem.message())))
  }

  text = report.describe_design(asked, Design(asked))
  io.with_stdout(add => add(text)) catch e { return io.report(1, "marbles: output was lost: {e}") }
  0
}
