// marbles PROPORTION...
//
// Reads the command line and prints the report. No other module does any input or output.
import cli
import system
import ./design { Design }
import ./proportions { Proportions }

// Designs a marble run that fills cups in the given proportions, such as 5:3:1.
data Options {
  proportions: List<Text>,  // a whole number for each cup, as in 5 3 1 or 5:3:1
}

Options is cli.Cli { proportions as "PROPORTION" }

fn main() -> u8 {
  options = cli.read<Options>("marbles") catch e { return cli.report(e) }
  asked = Proportions.parse(options.proportions) catch problem {
    return cli.report(cli.invalid("marbles", system.unquoted_line(problem.message())))
  }

  junctions = Design(asked).junction_count().with_noun("junction")
  Console.print("A marble run for {asked.text()}, with {junctions}")
  0
}
