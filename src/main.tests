// These tests run the real main on a simulated machine. They're grouped by subject, in the order of
// the report, and then come the help and the refusals. Whole reports are kept in src/reports/.
import big
import server/scenarios { CommandResult, run_command }
import ./samples { SmallParts }

fn with_tool(scene: fn()) { scenarios.run(main, autostart: false, scene) }

const reports = embed "reports/"

// The command prints just what's in this file of src/reports/. Its design is the one that the
// proportions get with no options.
fn expect_report(arguments: Str, file: Str) {
  (_, bytes) = reports.first_where(((name, _)) => name == file) else panic("there's such a file")
  expected = bytes.utf8() else panic("a report is text")
  expect run_command(arguments) == CommandResult { exit_code: 0, stdout: expected }

  no_options = run_command(arguments.cut_text(" -").0)
  expect no_options.stdout.cut_text("After ").0 == expected.cut_text("After ").0
}

fn refusal(message: Str) -> CommandResult {
  CommandResult { exit_code: 2, stderr: "marbles: {message} (see --help)\n" }
}

fn printed_seed(outcome: CommandResult) -> u64 {
  outcome.stdout.cut_text("--seed ").1?.trim().to_u64() else panic("the report gives the seed")
}

// ---- The design ----

test "it prints the design" with scenarios {
  with_tool(() => {
    expect run_command("20:10 10").stdout.starts_with("""
      A marble run for 20:10:10, with 1 junction

      top ──○─┬── cup A  1/4
              ├── cup A  1/4
              ├── cup B  1/4
              └── cup C  1/4

      Each ○ is a junction with four exits. Beside each outlet is its share of the
      launches from the top. None of them go back to be launched again.
      """)
    expect run_command("5:3:1").stdout.contains("In all, 7/16 of them go back")
    expect run_command("1 ".repeat(64).trim()).stdout
      .starts_with("A marble run for 64 cups, with 21 ")
  })
}

test "27 cups are counted in the heading, and the last is named AA" with scenarios {
  with_tool(
    () => expect_report(
      "1:1:1:1:1:1:1:1:1:1:1:1:1:1:1:1:1:1:1:1:1:1:1:1:1:1:1 -n 54 --seed 3",
      "twenty-seven-cups.txt",
    )
  )
}

test "1:1 is laid out as 2:2, and nothing goes back" with scenarios {
  with_tool(() => expect_report("1:1 -n 20 --seed 7", "halves.txt"))
}

test "3:2 takes 31 launches for 30 marbles" with scenarios {
  with_tool(() => expect_report("3:2 -n 30 --seed 2", "three-to-two.txt"))
}

test "10:20:30 is laid out as 2:4:6, and listed as it was typed" with scenarios {
  with_tool(() => expect_report("10:20:30 -n 100000 --seed 4", "common-factor.txt"))
}

test "a lone cup gets all four exits" with scenarios {
  with_tool(() => expect_report("0:7 -n 5 --seed 3", "lone-cup.txt"))
}

test "six equal cups take four junctions, in many runs too" with scenarios {
  with_tool(() => expect_report("1:1:1:1:1:1 -n 60 --runs 100 --seed 5", "six-equal-cups.txt"))
}

test "7:2:1 has no room to double" with scenarios {
  with_tool(() => expect_report("7:2:1 -n 20 --seed 6", "no-room-to-double.txt"))
}

test "2:3 leaves its spare outlets unused, so that ten marbles are exact" with scenarios {
  with_tool(() => {
    text = run_command("2:3 -n 10").stdout
    expect text.contains("In all, 11/16 of them go back")
    expect text.contains("\nA       2      4       4       0 ")
    expect text.contains("\nB       3      6       6       0 ")
  })
}

test "2:3 sends 11/16 back, and takes 31 launches for ten marbles" with scenarios {
  with_tool(() => expect_report("2 3 -n 10 --seed 1", "two-to-three.txt"))
}

// ---- The tables and the chart for one run ----

test "it delivers 10,000 marbles by default" with scenarios {
  with_tool(() => {
    expect run_command("5:3:1").stdout.contains("After 10,000 marbles\n")
  })
}

test "an empty cup is listed, and spaces and colons can be mixed" with scenarios {
  with_tool(() => expect_report("5:3 0:1 --seed 0", "empty-cup.txt"))
}

test "rotors are exact at a multiple of the sum, and coins aren't" with scenarios {
  with_tool(() => {
    expect run_command("5:3:0:1 -n 9000 --seed 1").stdout.contains("""
      After 9,000 marbles

      cup  part  ideal  rotors  off by  coins  off by
      A       5  5,000   5,000       0  4,958     -42
      B       3  3,000   3,000       0  3,000       0
      C       0      0       0       0      0       0
      D       1  1,000   1,000       0  1,042     +42

                                               rotors   coins
      furthest a cup ever strayed, in marbles    0.78   50.56
      launches from the top                    15,999  16,012
      widest gap in use of exits, at the end        1      97
      """)
  })
}

test "a near miss keeps its sign and its decimals" with scenarios {
  with_tool(() => expect_report("1:999 -n 1 --seed 4", "near-miss.txt"))
}

test "the widest gap is labeled as the one at the end" with scenarios {
  with_tool(() => expect_report("1:1 -n 4 --seed 1", "gap-at-the-end.txt"))
}

test "it charts both runs" with scenarios {
  with_tool(() => {
    expect run_command("5:3:1 -n 9000 --seed 1").stdout.contains("""
      The furthest that any cup had strayed from its ideal, in marbles

           100 ┤
               │                                                            x
               │                                                        xxxx
               │                                              xxxxxxxxxx
               │                                 xxxxxxxxxxxxx
            10 ┤                               xx
               │                             xx
               │                       xxxxxx
               │                     xx
               │
             1 ┤   xxxxxxxxxxxxxxxxxx
               │       oooooooooooooooooooooooooooooooooooooooooooooooooooooo
               │***oooo
               │
               │
         ≤ 0.1 ┤
               └┬──────────────┬───────────────┬──────────────┬─────────────┬
                1              10              100            1k           9k

                o rotors   x coins   * both        marbles delivered (log scales)
      """)
  })
}

test "the chart gives 1,500,000 marbles in full" with scenarios {
  with_tool(() => expect_report("1000000:999999:1 -n 1500000 --seed 5", "deep-design.txt"))
}

test "a common factor changes neither the strays nor the chart" with scenarios {
  with_tool(() => {
    expect run_command("50:30:10 --seed 1").stdout.cut_text("furthest").1
      == run_command("5:3:1 --seed 1").stdout.cut_text("furthest").1
  })
}

test "one run gets the plain report" with scenarios {
  with_tool(() => expect_report("5:3:1 -n 90 --runs 1 --seed 1", "one-run.txt"))
}

// ---- Many runs ----

test "a thousand runs show what chance usually does" with scenarios {
  with_tool(() => expect_report("5:3:1 -n 90 --runs 1000 --seed 1", "thousand-runs.txt"))
}

test "of eight runs, the median is the fourth" with scenarios {
  with_tool(() => expect_report("1:1 -n 10 --runs 8 --seed 42", "eight-runs.txt"))
}

test "of two long runs, the median is the best" with scenarios {
  with_tool(() => expect_report("1:4:6:4:1 -n 300000 --runs 2 --seed 7", "two-long-runs.txt"))
}

test "a coin run can stray less than the rotors, or as far" with scenarios {
  with_tool(() => expect_report("20:0:30 -n 7 --runs 25 --seed 100", "less-or-as-far.txt"))
}

test "equal runs stay in order when the seed goes round to 0" with scenarios {
  with_tool(
    () => expect_report("1:2 -n 1 --runs 3 --seed 18446744073709551614", "seed-goes-round.txt")
  )
}

test "nine-digit seeds fit beside the labels" with scenarios {
  with_tool(
    () => expect_report("2:2:3:3 -n 20 --runs 1000 --seed 987654321", "nine-digit-seeds.txt")
  )
}

// ---- The advice to try more marbles ----

test "when most coin runs beat the rotors, the report says to try more marbles" with scenarios {
  with_tool(() => expect_report("2:2:3:3 -n 10 --runs 1000 --seed 1", "coins-win.txt"))
}

test "the coins win by beating the rotors more often than they lose, whatever ties" with scenarios {
  with_tool(() => expect_report("5:1 -n 5 --runs 200 --seed 1", "coins-win-with-ties.txt"))
}

test "an even score isn't a win for the coins" with scenarios {
  with_tool(() => expect_report("2:2:3:3 -n 10 --runs 5 --seed 25", "even-score.txt"))
}

// Reads the printed score, and checks all that's between it and the chart. Returns the sign of the
// coins' lead, or none if there's no score.
fn expect_advice_follows_score(arguments: Str) -> Int? {
  advice = "Chance can beat taking turns for a while. Try more marbles."
  outcome = run_command(arguments)
  expect outcome.exit_code == 0
  (_, some(from_score)) = outcome.stdout.cut_text("\nat their furthest") else {
    expect not outcome.stdout.contains(advice)
    return none
  }

  lines = from_score.cut_text("The furthest that any cup").0.lines()
  counts = lines[0].words().map(cell => cell.replace(",", "").to_int() else panic("it's a count"))
  lead = counts[0] - counts[2]
  expect lines[2..].join("|") == if lead > 0 { "|{advice}|" } else { "" }
  expect outcome.stdout.count(advice) == Int(lead > 0)
  lead.sign()
}

// The coins only have a chance in a few short runs.
test "the advice appears just when the printed score calls for it" (
  parts: SmallParts,
  marbles: u8,
  runs: u8,
  seed: u64,
) with scenarios {
  with_tool(() => {
    asked = parts.map(part => "{part}").join(":")
    _ = expect_advice_follows_score(
      "{asked} -n {1 + marbles % 12} --runs {1 + runs % 6} --seed {seed}"
    )
  })
}

test "of a win, a draw and a loss for the coins, only the win gets the advice" with scenarios {
  with_tool(() => {
    var leads = Set<Int>()
    for seed in 1..=12 {
      expect expect_advice_follows_score("2:2:3:3 -n 10 --seed {seed}") is none
      for runs in 2..=3 {
        lead = expect_advice_follows_score("2:2:3:3 -n 10 --runs {runs} --seed {seed}")
        leads.add(lead else panic("many runs have a score"))
      }
    }

    expect leads == Set.of([-1, 0, 1])
  })
}

// ---- The seed ----

test "the seed that's printed repeats the run" with scenarios {
  with_tool(() => {
    first = run_command("5:3:1")
    expect run_command("5:3:1 --seed {printed_seed(first)}") == first
  })
}

test "the seed that's printed repeats all the runs" with scenarios {
  with_tool(() => {
    first = run_command("5:3:1 -n 90 --runs 5")
    expect run_command("5:3:1 -n 90 --runs 5 --seed {printed_seed(first)}") == first
  })
}

test "a fresh seed is below a million for one run, and below a billion for more" with scenarios {
  (runs, limit) = each(("", 1_000_000), (" --runs 1", 1_000_000), (" --runs 2", 1_000_000_000))
  with_tool(() => {
    seeds = List.filled_by(30, _ => printed_seed(run_command("1:1 -n 1{runs}")))
    expect seeds.all(seed => seed < limit)
    expect seeds.any(seed => seed >= limit / 2)
  })
}

// ---- The help ----

test "the help shows each option" with scenarios {
  with_tool(() => {
    expect run_command("--help").stdout == """
      usage: marbles [options] [PROPORTION...]
      Designs a marble run that fills cups in the given proportions, such as 5:3:1, and runs it
      once with rotors and once or more with coin flips.
        PROPORTION       a whole number for each cup, as in 5 3 1 or 5:3:1
        -n, --marbles N  how many marbles to deliver (10000 by default)
        --runs K         how many times to run the coins, each with the next seed (1 by default)
        --seed N         repeat an earlier run's coin flips
        -h, --help

      """
  })
}

// ---- Refusals ----

test "a bad command line is refused, with the reason" with scenarios {
  with_tool(() => {
    expect run_command("") == refusal("give at least one proportion above 0, as in 5:3:1")
    expect run_command("5 -3") == refusal("\"-3\" isn't a whole number from 0 to 1,000,000")
    expect run_command("5:1000001")
      == refusal("\"1000001\" isn't a whole number from 0 to 1,000,000")
    expect run_command("1:1 --seed=-1")
      == refusal("--seed: has to be from 0 to 18446744073709551615")
    expect run_command("1:".repeat(1000) + "1") == refusal("a run can have at most 1,000 cups")
    expect run_command("1:2 -n 0") == refusal("--marbles: has to be from 1 to 1000000000")
    expect run_command("1:2 -n 1000000001") == refusal("--marbles: has to be from 1 to 1000000000")
  })
}

test "a bad number of runs is refused" with scenarios {
  with_tool(() => {
    for runs in ["0", "-1", "10001", "9223372036854775807"] {
      expect run_command("5:3:1 -n 9 --runs {runs}") == refusal("--runs: has to be from 1 to 10000")
    }

    for runs in ["many", "2.5", "1,000"] {
      expect run_command("5:3:1 --runs {runs}") == refusal("--runs has to be an integer")
    }

    too_many = refusal("--runs times --marbles can be at most a billion")
    expect run_command("5:3:1 -n 100001 --runs 10000") == too_many
    expect run_command("5:3:1 -n 142857143 --runs 7") == too_many  // This is one marble too many.
  })
}

// ---- An option's range ----

test "a huge number is told its range" with scenarios {
  with_tool(() => {
    expect run_command("1:1 -n 9223372036854775808")
      == refusal("--marbles: has to be from 1 to 1000000000")
    expect run_command("1:1 --runs {"9".repeat(41)}")
      == refusal("--runs: has to be from 1 to 10000")
    expect run_command("1:1 -n 0{"1".repeat(5000)}")
      == refusal("--marbles: has to be from 1 to 1000000000")
    expect run_command("1:1 --seed 18446744073709551616")
      == refusal("--seed: has to be from 0 to 18446744073709551615")
  })
}

table NumberOption | name_shown: Str | lowest: Str | highest: Str {
  marbles          | "--marbles"     | "1"         | "1000000000"
  runs             | "--runs"        | "1"         | "10000"
  seed             | "--seed"        | "0"         | "18446744073709551615"
}

fn NumberOption.spellings(self, value: Str) -> List<Text> {
  long: List<Text> = ["{@name_shown} {value}", "{@name_shown}={value}"]
  if self is :marbles { long + ["-n {value}", "-n{value}"] } else { long }
}

fn whole(text: Str) -> big.Integer {
  big.Integer.parse_decimal(text, text.size) else panic("it's a number")
}

// No proportions are given, so a number that's allowed doesn't start a long run.
fn expect_told_range_if_outside(option: NumberOption, value: Str) {
  number = whole(value.trim_prefix("+"))
  is_outside = number.compare(whole(option.lowest)) < 0 or number.compare(whole(option.highest)) > 0
  told = refusal("{option.name_shown}: has to be from {option.lowest} to {option.highest}")
  for spelling in option.spellings(value) { expect (run_command(spelling) == told) == is_outside }
}

type Sign = unsigned | plus | minus

test "any whole number is told its option's range, just if it's outside it" (
  option: NumberOption,
  sign: Sign,
  first: u64,
  more: List<u64>,
) with scenarios {
  digits = ([first] + more).map(piece => "{piece}").join("")
  with_tool(() => expect_told_range_if_outside(option, ["", "+", "-"][Int(sign)] + digits))
}

test "the range is told at the edges of each range, and of each size of integer" with scenarios {
  option = each(NumberOption.all)
  powers = [63, 64, 127].map(bits => whole("2").pow(Size(bits)))
  with_tool(() => {
    for edge in [whole("1"), whole(option.highest)] + powers {
      for step in -1..=1 {
        for sign in ["", "+", "-"] {
          expect_told_range_if_outside(option, "{sign}{edge.add_int(step)}")
        }
      }
    }
  })
}

test "a value that isn't a number outside the range keeps its message" with scenarios {
  huge = "9".repeat(50)
  with_tool(() => {
    for option in NumberOption.all {
      for value in ["many", "+", "-", "+-5", "1e30", "{huge}x", "{huge}.0", "x={huge}"] {
        for spelling in option.spellings(value) {
          expect run_command("1:1 {spelling}")
            == refusal("{option.name_shown} has to be an integer")
        }
      }
    }

    expect run_command("1:1 -n={huge}") == refusal("--marbles has to be an integer")
    expect run_command("1:1 --marbles=-n{huge}") == refusal("--marbles has to be an integer")
    expect run_command("1:1 --seed +5") == refusal("--seed has to be an integer")
    expect run_command("1:1 --seed -0") == refusal("--seed is out of range")
    expect run_command("1:1 -n {huge} --cups") == refusal("unknown option --cups")
  })
}
