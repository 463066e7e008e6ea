// These tests run the real main on a simulated machine.
import server/scenarios { run_command }

fn with_tool(scene: fn()) { scenarios.run(main, autostart: false, scene) }

fn is_refused(arguments: Str, message: Str) -> Bool {
  outcome = run_command(arguments)
  outcome.exit_code == 2 and outcome.stdout == "" and outcome.stderr.contains(message)
}

test "it prints the design" with scenarios {
  with_tool(() => {
    expect run_command("20:10 10").stdout.starts_with("""
      A marble run for 20:10:10, with 1 junction

      top ──○─┬── cup A  1/4
              ├── cup A  1/4
              ├── cup B  1/4
              └── cup C  1/4

      Each ○ is a junction with four exits. Beside each outlet is its share of the
      launches from the top. None of them go back to be launched again.
      """)
    expect run_command("5:3:1").stdout.contains("In all, 7/16 of them go back")
    expect run_command("1 ".repeat(64).trim()).stdout
      .starts_with("A marble run for 64 cups, with 21 ")
  })
}

test "rotors are exact at a multiple of the sum, and coins aren't" with scenarios {
  with_tool(() => {
    expect run_command("5:3:0:1 -n 9000 --seed 1").stdout.contains("""
      After 9,000 marbles

      cup  part  ideal  rotors  off by  coins  off by
      A       5  5,000   5,000       0  4,958     -42
      B       3  3,000   3,000       0  3,000       0
      C       0      0       0       0      0       0
      D       1  1,000   1,000       0  1,042     +42

                                                    rotors   coins
      furthest that a cup ever strayed, in marbles    0.78   50.56
      launches from the top                         15,999  16,012
      widest gap in use between a junction's exits       1      97
      """)
  })
}

test "it charts both runs" with scenarios {
  with_tool(() => {
    expect run_command("5:3:1 -n 9000 --seed 1").stdout.contains("""
      The furthest that any cup had strayed from its ideal, in marbles

           100 ┤
               │                                                            x
               │                                                        xxxx
               │                                              xxxxxxxxxx
               │                                 xxxxxxxxxxxxx
            10 ┤                               xx
               │                             xx
               │                       xxxxxx
               │                     xx
               │
             1 ┤   xxxxxxxxxxxxxxxxxx
               │       oooooooooooooooooooooooooooooooooooooooooooooooooooooo
               │***oooo
               │
               │
         ≤ 0.1 ┤
               └┬──────────────┬───────────────┬──────────────┬─────────────┬
                1              10              100            1k           9k

                o rotors   x coins   * both        marbles delivered (log scales)
      """)
  })
}

test "a common factor changes neither the strays nor the chart" with scenarios {
  with_tool(() => {
    expect run_command("50:30:10 --seed 1").stdout.cut_text("furthest").1
      == run_command("5:3:1 --seed 1").stdout.cut_text("furthest").1
  })
}

test "the seed that's printed repeats the run" with scenarios {
  with_tool(() => {
    first = run_command("5:3:1")
    seed = first.stdout.cut_text("--seed ").1 else panic("the report gives the seed")
    expect run_command("5:3:1 --seed {seed.trim()}") == first
  })
}

test "it delivers 10,000 marbles by default" with scenarios {
  with_tool(() => {
    expect run_command("5:3:1").stdout.contains("After 10,000 marbles\n")
  })
}

test "a bad command line is refused, with the reason" with scenarios {
  with_tool(() => {
    expect is_refused("", "give at least one proportion above 0")
    expect is_refused("5 -3", "\"-3\" isn't a whole number from 0 to 1,000,000")
    expect is_refused("1:".repeat(1000) + "1", "at most 1,000 cups")
    expect is_refused("1:2 -n 0", "--marbles: has to be from 1 to 1000000000")
    expect is_refused("1:2 -n 1000000001", "--marbles: has to be from 1 to 1000000000")
  })
}
