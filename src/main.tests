// These tests run the real main on a simulated machine.
import server/scenarios { CommandResult, run_command }

fn with_tool(scene: fn()) { scenarios.run(main, autostart: false, scene) }

fn is_refused(arguments: Str, message: Str) -> Bool {
  outcome = run_command(arguments)
  outcome.exit_code == 2 and outcome.stdout == "" and outcome.stderr.contains(message)
}

test "it reads the proportions" with scenarios {
  with_tool(() => {
    expect run_command("50:30 10")
      == CommandResult { stdout: "A marble run for 50:30:10, with 3 junctions\n" }
  })
}

test "a bad command line is refused, with the reason" with scenarios {
  with_tool(() => {
    expect is_refused("", "give at least one proportion above 0")
    expect is_refused("5 -3", "\"-3\" isn't a whole number from 0 to 1,000,000")
    expect is_refused("1:".repeat(1000) + "1", "at most 1,000 cups")
  })
}
