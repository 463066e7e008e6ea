// These tests run the real main on a simulated machine.
import big
import server/scenarios { CommandResult, run_command }
import ./samples { SmallParts }

fn with_tool(scene: fn()) { scenarios.run(main, autostart: false, scene) }

fn is_refused(arguments: Str, message: Str) -> Bool {
  outcome = run_command(arguments)
  outcome.exit_code == 2 and outcome.stdout == "" and outcome.stderr.contains(message)
}

test "it prints the design" with scenarios {
  with_tool(() => {
    expect run_command("20:10 10").stdout.starts_with("""
      A marble run for 20:10:10, with 1 junction

      top ──○─┬── cup A  1/4
              ├── cup A  1/4
              ├── cup B  1/4
              └── cup C  1/4

      Each ○ is a junction with four exits. Beside each outlet is its share of the
      launches from the top. None of them go back to be launched again.
      """)
    expect run_command("5:3:1").stdout.contains("In all, 7/16 of them go back")
    expect run_command("1 ".repeat(64).trim()).stdout
      .starts_with("A marble run for 64 cups, with 21 ")
  })
}

test "rotors are exact at a multiple of the sum, and coins aren't" with scenarios {
  with_tool(() => {
    expect run_command("5:3:0:1 -n 9000 --seed 1").stdout.contains("""
      After 9,000 marbles

      cup  part  ideal  rotors  off by  coins  off by
      A       5  5,000   5,000       0  4,958     -42
      B       3  3,000   3,000       0  3,000       0
      C       0      0       0       0      0       0
      D       1  1,000   1,000       0  1,042     +42

                                               rotors   coins
      furthest a cup ever strayed, in marbles    0.78   50.56
      launches from the top                    15,999  16,012
      widest gap in use of exits, at the end        1      97
      """)
  })
}

test "2:3 leaves its spare outlets unused, so that ten marbles are exact" with scenarios {
  with_tool(() => {
    text = run_command("2:3 -n 10").stdout
    expect text.contains("In all, 11/16 of them go back")
    expect text.contains("\nA       2      4       4       0 ")
    expect text.contains("\nB       3      6       6       0 ")
  })
}

test "it charts both runs" with scenarios {
  with_tool(() => {
    expect run_command("5:3:1 -n 9000 --seed 1").stdout.contains("""
      The furthest that any cup had strayed from its ideal, in marbles

           100 ┤
               │                                                            x
               │                                                        xxxx
               │                                              xxxxxxxxxx
               │                                 xxxxxxxxxxxxx
            10 ┤                               xx
               │                             xx
               │                       xxxxxx
               │                     xx
               │
             1 ┤   xxxxxxxxxxxxxxxxxx
               │       oooooooooooooooooooooooooooooooooooooooooooooooooooooo
               │***oooo
               │
               │
         ≤ 0.1 ┤
               └┬──────────────┬───────────────┬──────────────┬─────────────┬
                1              10              100            1k           9k

                o rotors   x coins   * both        marbles delivered (log scales)
      """)
  })
}

test "a common factor changes neither the strays nor the chart" with scenarios {
  with_tool(() => {
    expect run_command("50:30:10 --seed 1").stdout.cut_text("furthest").1
      == run_command("5:3:1 --seed 1").stdout.cut_text("furthest").1
  })
}

test "the seed that's printed repeats the run" with scenarios {
  with_tool(() => {
    first = run_command("5:3:1")
    seed = first.stdout.cut_text("--seed ").1 else panic("the report gives the seed")
    expect run_command("5:3:1 --seed {seed.trim()}") == first
  })
}

test "the seed that's printed repeats all the runs" with scenarios {
  with_tool(() => {
    first = run_command("5:3:1 -n 90 --runs 5")
    seed = first.stdout.cut_text("--seed ").1 else panic("the report gives the seed")
    expect run_command("5:3:1 -n 90 --runs 5 --seed {seed.trim()}") == first
  })
}

// Returns the seeds that a class of 30 are given for the same command.
fn seeds_of_class(arguments: Str) -> List<Int> {
  List.filled_by(30, _ => {
    seed = run_command(arguments).stdout.cut_text("--seed ").1?.trim().to_int()
    seed else panic("the report gives the seed")
  })
}

test "a fresh seed is below a million for one run, and below a billion for more" with scenarios {
  (runs, limit) = each(("", 1_000_000), (" --runs 1", 1_000_000), (" --runs 2", 1_000_000_000))
  with_tool(() => {
    seeds = seeds_of_class("1:1 -n 1{runs}")
    expect seeds.all(seed => 0 <= seed < limit)
    expect seeds.any(seed => seed >= limit / 2)
  })
}

test "it delivers 10,000 marbles by default" with scenarios {
  with_tool(() => {
    expect run_command("5:3:1").stdout.contains("After 10,000 marbles\n")
  })
}

test "a bad command line is refused, with the reason" with scenarios {
  with_tool(() => {
    expect is_refused("", "give at least one proportion above 0")
    expect is_refused("5 -3", "\"-3\" isn't a whole number from 0 to 1,000,000")
    expect is_refused("1:".repeat(1000) + "1", "at most 1,000 cups")
    expect is_refused("1:2 -n 0", "--marbles: has to be from 1 to 1000000000")
    expect is_refused("1:2 -n 1000000001", "--marbles: has to be from 1 to 1000000000")
  })
}

test "a bad number of runs is refused" with scenarios {
  with_tool(() => {
    for runs in ["0", "-1", "10001", "9223372036854775807"] {
      expect is_refused("5:3:1 -n 9 --runs {runs}", "--runs: has to be from 1 to 10000")
    }

    for runs in ["many", "2.5", "1,000"] { expect is_refused("5:3:1 --runs {runs}", "--runs") }
    expect is_refused("5:3:1 -n 100001 --runs 10000", "billion")
    expect is_refused("5:3:1 -n 142857143 --runs 7", "billion")  // This is one marble too many.
  })
}

test "a huge number is told its range" with scenarios {
  with_tool(() => {
    expect is_refused("1:1 -n 9223372036854775808", "--marbles: has to be from 1 to 1000000000 (")
    expect is_refused("1:1 --runs {"9".repeat(41)}", "--runs: has to be from 1 to 10000 (")
    expect is_refused("1:1 -n 0{"1".repeat(5000)}", "--marbles: has to be from 1 to 1000000000 (")
    expect is_refused(
      "1:1 --seed 18446744073709551616",
      "--seed: has to be from 0 to 18446744073709551615 (",
    )
  })
}

table NumberOption | name_shown: Str | lowest: Str | highest: Str {
  marbles          | "--marbles"     | "1"         | "1000000000"
  runs             | "--runs"        | "1"         | "10000"
  seed             | "--seed"        | "0"         | "18446744073709551615"
}

fn NumberOption.spellings(self, value: Str) -> List<Text> {
  long: List<Text> = ["{@name_shown} {value}", "{@name_shown}={value}"]
  if self is :marbles { long + ["-n {value}", "-n{value}"] } else { long }
}

fn refusal(message: Str) -> CommandResult {
  CommandResult { exit_code: 2, stderr: "marbles: {message} (see --help)\n" }
}

fn whole(text: Str) -> big.Integer {
  big.Integer.parse_decimal(text, text.size) else panic("it's a number")
}

// No proportions are given, so a number that's allowed doesn't start a long run.
fn expect_told_range_if_outside(option: NumberOption, value: Str) {
  number = whole(value.trim_prefix("+"))
  is_outside = number.compare(whole(option.lowest)) < 0 or number.compare(whole(option.highest)) > 0
  told = refusal("{option.name_shown}: has to be from {option.lowest} to {option.highest}")
  for spelling in option.spellings(value) { expect (run_command(spelling) == told) == is_outside }
}

type Sign = unsigned | plus | minus

test "any whole number is told its option's range, just if it's outside it" (
  option: NumberOption,
  sign: Sign,
  first: u64,
  more: List<u64>,
) with scenarios {
  digits = ([first] + more).map(piece => "{piece}").join("")
  with_tool(() => expect_told_range_if_outside(option, ["", "+", "-"][Int(sign)] + digits))
}

test "the range is told at the edges of each range, and of each size of integer" with scenarios {
  option = each(NumberOption.all)
  powers = [63, 64, 127].map(bits => whole("2").pow(Size(bits)))
  with_tool(() => {
    for edge in [whole("1"), whole(option.highest)] + powers {
      for step in -1..=1 {
        for sign in ["", "+", "-"] {
          expect_told_range_if_outside(option, "{sign}{edge.add_int(step)}")
        }
      }
    }
  })
}

test "a value that isn't a number outside the range keeps its message" with scenarios {
  huge = "9".repeat(50)
  with_tool(() => {
    for option in NumberOption.all {
      for value in ["many", "+", "-", "+-5", "1e30", "{huge}x", "{huge}.0", "x={huge}"] {
        for spelling in option.spellings(value) {
          expect run_command("1:1 {spelling}")
            == refusal("{option.name_shown} has to be an integer")
        }
      }
    }

    expect run_command("1:1 -n={huge}") == refusal("--marbles has to be an integer")
    expect run_command("1:1 --marbles=-n{huge}") == refusal("--marbles has to be an integer")
    expect run_command("1:1 --seed +5") == refusal("--seed has to be an integer")
    expect run_command("1:1 --seed -0") == refusal("--seed is out of range")
    expect run_command("1:1 -n {huge} --cups") == refusal("unknown option --cups")
  })
}

test "the help shows each option" with scenarios {
  with_tool(() => {
    expect run_command("--help").stdout == """
      usage: marbles [options] [PROPORTION...]
      Designs a marble run that fills cups in the given proportions, such as 5:3:1, and runs it
      once with rotors and once or more with coin flips.
        PROPORTION       a whole number for each cup, as in 5 3 1 or 5:3:1
        -n, --marbles N  how many marbles to deliver (10000 by default)
        --runs K         how many times to run the coins, each with the next seed (1 by default)
        --seed N         repeat an earlier run's coin flips
        -h, --help

      """
  })
}

// The report has the design that the proportions get with no options, and then just these results.
fn expect_report(arguments: Str, results: Str) {
  plain = run_command(arguments.cut(' ').0)
  outcome = run_command(arguments)
  expect outcome.exit_code == 0 and outcome.stderr == ""
  expect outcome.stdout == plain.stdout.cut_text("After ").0 + results
}

test "a thousand runs show what chance usually does" with scenarios {
  with_tool(() => {
    expect_report(
      "5:3:1 -n 90 --runs 1000 --seed 1",
      """
        After 90 marbles, with the coins run 1,000 times

                                           coins    coins    coins
        cup  part  ideal  rotors  off by  lowest  average  highest
        A       5     50      50       0      34    49.67       64
        B       3     30      30       0      17    30.37       46
        C       1     10      10       0       2     9.96       21

                                                         coins   coins  coins
                                                 rotors   best  median  worst
        furthest a cup ever strayed, in marbles    0.78   2.11       6     16
        launches from the top                       159    148     164    174
        widest gap in use of exits, at the end        1     11       7     31
        seed                                               898     547    490

        coin runs that strayed  less than the rotors  as far  further
        at their furthest                          0       0    1,000
        at the last marble                         0      17      983

        The furthest that any cup had strayed from its ideal, in marbles

             100 ┤
                 │
                 │
                 │
                 │                                                       ······
              10 ┤                                          ···················
                 │                           ·····························xxxxx
                 │                     ·······················xxxxxxxxxxxx·····
                 │             ················xxxxxxxxxxxxxxx·················
                 │      ···············xxxxxxxx···························
               1 ┤······xxxxxxxxxxxxxxx·························
                 │·············oooooooooooooooooooooooooooooooooooooooooooooooo
                 │******ooooooo····
                 │
                 │
           ≤ 0.1 ┤
                 └┬──────────────────────────────┬────────────────────────────┬
                  1                              10                          90

                  o rotors   x coins   * both        marbles delivered (log scales)
                  The x is the coin runs' median, and the dots are their range.

        To see one run alone, give its seed and leave out --runs
        To flip the same coins again, add --seed 1

        """,
    )
  })
}

test "of eight runs, the median is the fourth" with scenarios {
  with_tool(() => {
    expect_report(
      "1:1 -n 10 --runs 8 --seed 42",
      """
        After 10 marbles, with the coins run 8 times

                                           coins    coins    coins
        cup  part  ideal  rotors  off by  lowest  average  highest
        A       1      5       5       0       3     5.50        9
        B       1      5       5       0       1     4.50        7

                                                         coins   coins  coins
                                                 rotors   best  median  worst
        furthest a cup ever strayed, in marbles    0.50      1    1.50      4
        launches from the top                        10     10      10     10
        widest gap in use of exits, at the end        1      3       1      6
        seed                                                43      47     44

        coin runs that strayed  less than the rotors  as far  further
        at their furthest                          0       0        8
        at the last marble                         0       1        7

        The furthest that any cup had strayed from its ideal, in marbles

              10 ┤
                 │
                 │
                 │                                                     ········
                 │                                             ················
                 │                                        ·····················
                 │                                 ····························
                 │                        ·························xxxxxxxxxxxx
               1 ┤           ······················xxxxxxxxxxxxxxxx············
                 │           ··········································
                 │*********************************oooooooooooooooooooooooooooo
                 │
                 │
                 │
                 │
                 │
           ≤ 0.1 ┤
                 └┬───────────────────────────────────────────────────────────┬
                  1                                                          10

                  o rotors   x coins   * both        marbles delivered (log scales)
                  The x is the coin runs' median, and the dots are their range.

        To see one run alone, give its seed and leave out --runs
        To flip the same coins again, add --seed 42

        """,
    )
  })
}

test "a coin run can stray less than the rotors, or as far" with scenarios {
  with_tool(() => {
    expect_report(
      "20:0:30 -n 7 --runs 25 --seed 100",
      """
        After 7 marbles, with the coins run 25 times

                                           coins    coins    coins
        cup  part  ideal  rotors  off by  lowest  average  highest
        A      20   2.80       2   -0.80       0     2.80        5
        B       0      0       0       0       0        0        0
        C      30   4.20       5   +0.80       2     4.20        7

                                                         coins   coins  coins
                                                 rotors   best  median  worst
        furthest a cup ever strayed, in marbles    0.80   0.60    1.80   2.80
        launches from the top                        20     19      34     19
        widest gap in use of exits, at the end        1      4       9      4
        seed                                               109     112    122

        coin runs that strayed  less than the rotors  as far  further
        at their furthest                          1       3       21
        at the last marble                         3       4       18

        The furthest that any cup had strayed from its ideal, in marbles

              10 ┤
                 │
                 │
                 │
                 │                                                          ···
                 │                                                     ········
                 │                             ·····························xxx
                 │             ··························xxxxxxxxxxxxxxxxxxx···
               1 ┤             ················································
                 │             oooooooooooooooo**********oooooooooooooooooooooo
                 │·············xxxxxxxxxxxxxxxx································
                 │*************·············································
                 │
                 │
                 │
                 │
           ≤ 0.1 ┤
                 └┬───────────────────────────────────────────────────────────┬
                  1                                                           7

                  o rotors   x coins   * both        marbles delivered (log scales)
                  The x is the coin runs' median, and the dots are their range.

        To see one run alone, give its seed and leave out --runs
        To flip the same coins again, add --seed 100

        """,
    )
  })
}

test "equal runs stay in order when the seed goes round to 0" with scenarios {
  with_tool(() => {
    expect_report(
      "1:2 -n 1 --runs 3 --seed 18446744073709551614",
      """
        After 1 marble, with the coins run 3 times

                                           coins    coins    coins
        cup  part  ideal  rotors  off by  lowest  average  highest
        A       1   0.33       0   -0.33       0     0.33        1
        B       2   0.67       1   +0.33       0     0.67        1

                                                                        coins   coins                 coins
                                                 rotors                  best  median                 worst
        furthest a cup ever strayed, in marbles    0.33                  0.33    0.33                  0.67
        launches from the top                         1                     1       1                     1
        widest gap in use of exits, at the end        1                     1       1                     1
        seed                                             18446744073709551615       0  18446744073709551614

        coin runs that strayed  less than the rotors  as far  further
        at their furthest                          0       2        1
        at the last marble                         0       2        1

        The furthest that any cup had strayed from its ideal, in marbles

               1 ┤
                 │
                 │
                 │·····························································
                 │·····························································
                 │·····························································
                 │·····························································
                 │·····························································
                 │*************************************************************
                 │
                 │
                 │
                 │
                 │
                 │
                 │
           ≤ 0.1 ┤
                 └────────────────────────────────────────────────────────────┬
                                                                              1

                  o rotors   x coins   * both        marbles delivered (log scales)
                  The x is the coin runs' median, and the dots are their range.

        To see one run alone, give its seed and leave out --runs
        To flip the same coins again, add --seed 18446744073709551614

        """,
    )
  })
}

test "of two long runs, the median is the best" with scenarios {
  with_tool(() => {
    expect_report(
      "1:4:6:4:1 -n 300000 --runs 2 --seed 7",
      """
        After 300,000 marbles, with the coins run 2 times

                                               coins       coins    coins
        cup  part    ideal   rotors  off by   lowest     average  highest
        A       1   18,750   18,750       0   18,579   18,743.50   18,908
        B       4   75,000   75,000       0   74,640      74,873   75,106
        C       6  112,500  112,500       0  112,303  112,564.50  112,826
        D       4   75,000   75,000       0   75,046      75,067   75,088
        E       1   18,750   18,750       0   18,580      18,752   18,924

                                                            coins    coins    coins
                                                  rotors     best   median    worst
        furthest a cup ever strayed, in marbles     1.13   368.63   368.63   428.25
        launches from the top                    300,000  300,000  300,000  300,000
        widest gap in use of exits, at the end         0      345      345      670
        seed                                                    8        8        7

        coin runs that strayed  less than the rotors  as far  further
        at their furthest                          0       0        2
        at the last marble                         0       0        2

        The furthest that any cup had strayed from its ideal, in marbles

           1,000 ┤
                 │                                                           ··
                 │                                                     ··xxxxxx
                 │                                          ········xxxxx
             100 ┤                                         ·······xx
                 │                                      ····xxxxxx
                 │                                 ···xxxxxx
                 │                         ··xxxxxxxxx
              10 ┤                    ·····xx
                 │                  xxxxxxx
                 │         ···xxxxxx
                 │  ····xxxxxx
               1 ┤xxxxxx  ooooooooooooooooooooooooooooooooooooooooooooooooooooo
                 │oooooooo
                 │
                 │
           ≤ 0.1 ┤
                 └┬──────────┬──────────┬──────────┬──────────┬───────────────┬
                  1          10         100        1k         10k          300k

                  o rotors   x coins   * both        marbles delivered (log scales)
                  The x is the coin runs' median, and the dots are their range.

        To see one run alone, give its seed and leave out --runs
        To flip the same coins again, add --seed 7

        """,
    )
  })
}

test "one run gets the plain report" with scenarios {
  with_tool(() => {
    expect_report(
      "5:3:1 -n 90 --runs 1 --seed 1",
      """
        After 90 marbles

        cup  part  ideal  rotors  off by  coins  off by
        A       5     50      50       0     46      -4
        B       3     30      30       0     35      +5
        C       1     10      10       0      9      -1

                                                 rotors  coins
        furthest a cup ever strayed, in marbles    0.78   6.33
        launches from the top                       159    175
        widest gap in use of exits, at the end        1     19

        The furthest that any cup had strayed from its ideal, in marbles

              10 ┤
                 │
                 │                                                          xxx
                 │                                                      xxxx
                 │                                              xxxxxxxx
                 │                                             x
                 │                                          xxx
                 │                                         x
               1 ┤      xxxxxxxxxxxxxxxxxxxxxxxxxxxxxxxxxxx
                 │             oooooooooooooooooooooooooooooooooooooooooooooooo
                 │
                 │******ooooooo
                 │
                 │
                 │
                 │
           ≤ 0.1 ┤
                 └┬──────────────────────────────┬────────────────────────────┬
                  1                              10                          90

                  o rotors   x coins   * both        marbles delivered (log scales)

        To flip the same coins again, add --seed 1

        """,
    )
  })
}

fn expect_whole_report(arguments: Str, expected: Str) {
  outcome = run_command(arguments)
  expect outcome.exit_code == 0 and outcome.stderr == ""
  expect outcome.stdout == expected
}

test "1:1 is laid out as 2:2, and nothing goes back" with scenarios {
  with_tool(() => {
    expect_whole_report(
      "1:1 -n 20 --seed 7",
      """
        A marble run for 1:1, with 1 junction

        top ──○─┬── cup A  1/4
                ├── cup B  1/4
                ├── cup A  1/4
                └── cup B  1/4

        Each ○ is a junction with four exits. Beside each outlet is its share of the
        launches from the top. None of them go back to be launched again.

        After 20 marbles

        cup  part  ideal  rotors  off by  coins  off by
        A       1     10      10       0     11      +1
        B       1     10      10       0      9      -1

                                                 rotors  coins
        furthest a cup ever strayed, in marbles    0.50   3.50
        launches from the top                        20     20
        widest gap in use of exits, at the end        0      3

        The furthest that any cup had strayed from its ideal, in marbles

              10 ┤
                 │
                 │
                 │
                 │                                         xxxxxxxxxxxxxxxxxxxx
                 │                               xxxxxxxxxx
                 │                          xxxxx
                 │                   xxxxxxx
               1 ┤         xxxxxxxxxx
                 │
                 │*********oooooooooooooooooooooooooooooooooooooooooooooooooooo
                 │
                 │
                 │
                 │
                 │
           ≤ 0.1 ┤
                 └┬─────────────────────────────────────────────┬─────────────┬
                  1                                             10           20

                  o rotors   x coins   * both        marbles delivered (log scales)

        To flip the same coins again, add --seed 7

        """,
    )
  })
}

test "3:2 takes 31 launches for 30 marbles" with scenarios {
  with_tool(() => {
    expect_whole_report(
      "3:2 -n 30 --seed 2",
      """
        A marble run for 3:2, with 2 junctions

        top ──○─┬── cup A            4/16
                ├── cup B            4/16
                ├── cup A            4/16
                └─○─┬── cup B        1/16
                    ├── cup A        1/16
                    ├── cup B        1/16
                    └── back to top  1/16

        Each ○ is a junction with four exits. Beside each outlet is its share of the
        launches from the top. In all, 1/16 of them go back to be launched again.

        After 30 marbles

        cup  part  ideal  rotors  off by  coins  off by
        A       3     18      18       0     18       0
        B       2     12      12       0     12       0

                                                 rotors  coins
        furthest a cup ever strayed, in marbles    0.60   2.20
        launches from the top                        31     30
        widest gap in use of exits, at the end        1      5

        The furthest that any cup had strayed from its ideal, in marbles

              10 ┤
                 │
                 │
                 │
                 │
                 │                                             xxxxxxxxxxxxxxxx
                 │                                            x
                 │                                          xx
               1 ┤                                        xx
                 │        xxxxxxxxxxxxxxxxxxxxxxxxxxxxxxxx
                 │                               oooooooooooooooooooooooooooooo
                 │********ooooooooooooooooooooooo
                 │
                 │
                 │
                 │
           ≤ 0.1 ┤
                 └┬───────────────────────────────────────┬───────────────────┬
                  1                                       10                 30

                  o rotors   x coins   * both        marbles delivered (log scales)

        To flip the same coins again, add --seed 2

        """,
    )
  })
}

test "a lone cup gets all four exits" with scenarios {
  with_tool(() => {
    expect_whole_report(
      "0:7 -n 5 --seed 3",
      """
        A marble run for 0:7, with 1 junction

        top ──○─┬── cup B  1/4
                ├── cup B  1/4
                ├── cup B  1/4
                └── cup B  1/4

        Each ○ is a junction with four exits. Beside each outlet is its share of the
        launches from the top. None of them go back to be launched again.

        After 5 marbles

        cup  part  ideal  rotors  off by  coins  off by
        A       0      0       0       0      0       0
        B       7      5       5       0      5       0

                                                 rotors  coins
        furthest a cup ever strayed, in marbles       0      0
        launches from the top                         5      5
        widest gap in use of exits, at the end        1      3

        The furthest that any cup had strayed from its ideal, in marbles

               1 ┤
                 │
                 │
                 │
                 │
                 │
                 │
                 │
                 │
                 │
                 │
                 │
                 │
                 │
                 │
                 │
           ≤ 0.1 ┤*************************************************************
                 └┬───────────────────────────────────────────────────────────┬
                  1                                                           5

                  o rotors   x coins   * both        marbles delivered (log scales)

        To flip the same coins again, add --seed 3

        """,
    )
  })
}

test "10:20:30 is laid out as 2:4:6, and listed as it was typed" with scenarios {
  with_tool(() => {
    expect_whole_report(
      "10:20:30 -n 100000 --seed 4",
      """
        A marble run for 10:20:30, with 2 junctions

        top ──○─┬── cup C        4/16
                ├── cup B        4/16
                ├── back to top  4/16
                └─○─┬── cup A    1/16
                    ├── cup C    1/16
                    ├── cup A    1/16
                    └── cup C    1/16

        Each ○ is a junction with four exits. Beside each outlet is its share of the
        launches from the top. In all, 4/16 of them go back to be launched again.

        After 100,000 marbles

        cup  part      ideal  rotors  off by   coins   off by
        A      10  16,666.67  16,667   +0.33  16,651   -15.67
        B      20  33,333.33  33,333   -0.33  33,483  +149.67
        C      30     50,000  50,000       0  49,866     -134

                                                  rotors    coins
        furthest a cup ever strayed, in marbles     0.50   154.67
        launches from the top                    133,333  132,798
        widest gap in use of exits, at the end         1      685

        The furthest that any cup had strayed from its ideal, in marbles

           1,000 ┤
                 │
                 │
                 │                                                            x
             100 ┤                                                  xxxxxxxxxx
                 │                                           xxxxxxx
                 │                                          x
                 │                                  xxxxxxxx
              10 ┤                                xx
                 │                   xxxxxxxxxxxxx
                 │            xxxxxxx
                 │        xxxx
               1 ┤xxxxxxxx
                 │ooooooooooooooooooooooooooooooooooooooooooooooooooooooooooooo
                 │
                 │
           ≤ 0.1 ┤
                 └┬───────────┬───────────┬───────────┬───────────┬───────────┬
                  1           10          100         1k          10k      100k

                  o rotors   x coins   * both        marbles delivered (log scales)

        To flip the same coins again, add --seed 4

        """,
    )
  })
}

test "six equal cups take four junctions, in many runs too" with scenarios {
  with_tool(() => {
    expect_whole_report(
      "1:1:1:1:1:1 -n 60 --runs 100 --seed 5",
      """
        A marble run for 1:1:1:1:1:1, with 4 junctions

        top ──○─┬── back to top  4/16
                ├─○─┬── cup A    1/16
                │   ├── cup B    1/16
                │   ├── cup C    1/16
                │   └── cup D    1/16
                ├─○─┬── cup E    1/16
                │   ├── cup F    1/16
                │   ├── cup A    1/16
                │   └── cup B    1/16
                └─○─┬── cup C    1/16
                    ├── cup D    1/16
                    ├── cup E    1/16
                    └── cup F    1/16

        Each ○ is a junction with four exits. Beside each outlet is its share of the
        launches from the top. In all, 4/16 of them go back to be launched again.

        After 60 marbles, with the coins run 100 times

                                           coins    coins    coins
        cup  part  ideal  rotors  off by  lowest  average  highest
        A       1     10      10       0       3     9.91       17
        B       1     10      10       0       4    10.03       20
        C       1     10      10       0       4    10.59       20
        D       1     10      10       0       3     9.93       20
        E       1     10      10       0       4     9.88       18
        F       1     10      10       0       3     9.66       17

                                                         coins   coins  coins
                                                 rotors   best  median  worst
        furthest a cup ever strayed, in marbles    0.83   2.50       5  10.33
        launches from the top                        80     85      76    104
        widest gap in use of exits, at the end        0     12      10     29
        seed                                                36      45     71

        coin runs that strayed  less than the rotors  as far  further
        at their furthest                          0       0      100
        at the last marble                         0       0      100

        The furthest that any cup had strayed from its ideal, in marbles

             100 ┤
                 │
                 │
                 │
                 │
              10 ┤                                                      ·······
                 │                                          ···················
                 │                       ························xxxxxxxxxxxxxx
                 │              ·····················xxxxxxxxxxxx··············
                 │      ·············xxxxxxxxxxxxxxxx··················
               1 ┤*******************oooooooooooooooooooooooooooooooooooooooooo
                 │
                 │
                 │
                 │
           ≤ 0.1 ┤
                 └┬────────────────────────────────┬──────────────────────────┬
                  1                                10                        60

                  o rotors   x coins   * both        marbles delivered (log scales)
                  The x is the coin runs' median, and the dots are their range.

        To see one run alone, give its seed and leave out --runs
        To flip the same coins again, add --seed 5

        """,
    )
  })
}

test "7:2:1 has no room to double" with scenarios {
  with_tool(() => {
    expect_whole_report(
      "7:2:1 -n 20 --seed 6",
      """
        A marble run for 7:2:1, with 3 junctions

        top ──○─┬── cup A            4/16
                ├── back to top      4/16
                ├─○─┬── cup A        1/16
                │   ├── cup A        1/16
                │   ├── cup B        1/16
                │   └── cup A        1/16
                └─○─┬── cup B        1/16
                    ├── cup C        1/16
                    ├── back to top  1/16
                    └── back to top  1/16

        Each ○ is a junction with four exits. Beside each outlet is its share of the
        launches from the top. In all, 6/16 of them go back to be launched again.

        After 20 marbles

        cup  part  ideal  rotors  off by  coins  off by
        A       7     14      14       0     14       0
        B       2      4       4       0      4       0
        C       1      2       2       0      2       0

                                                 rotors  coins
        furthest a cup ever strayed, in marbles    0.60   1.80
        launches from the top                        31     26
        widest gap in use of exits, at the end        1      4

        The furthest that any cup had strayed from its ideal, in marbles

              10 ┤
                 │
                 │
                 │
                 │
                 │
                 │                                                xxxxxxxxxxxxx
                 │                          xxxxxxxxxxxxxxxxxxxxxx
               1 ┤
                 │
                 │         *****************ooooooooooooooooooooooooooooooooooo
                 │
                 │*********
                 │
                 │
                 │
           ≤ 0.1 ┤
                 └┬─────────────────────────────────────────────┬─────────────┬
                  1                                             10           20

                  o rotors   x coins   * both        marbles delivered (log scales)

        To flip the same coins again, add --seed 6

        """,
    )
  })
}

test "the widest gap is labeled as the one at the end" with scenarios {
  with_tool(() => {
    expect_whole_report(
      "1:1 -n 4 --seed 1",
      """
        A marble run for 1:1, with 1 junction

        top ──○─┬── cup A  1/4
                ├── cup B  1/4
                ├── cup A  1/4
                └── cup B  1/4

        Each ○ is a junction with four exits. Beside each outlet is its share of the
        launches from the top. None of them go back to be launched again.

        After 4 marbles

        cup  part  ideal  rotors  off by  coins  off by
        A       1      2       2       0      2       0
        B       1      2       2       0      2       0

                                                 rotors  coins
        furthest a cup ever strayed, in marbles    0.50   0.50
        launches from the top                         4      4
        widest gap in use of exits, at the end        0      0

        The furthest that any cup had strayed from its ideal, in marbles

               1 ┤
                 │
                 │
                 │
                 │
                 │*************************************************************
                 │
                 │
                 │
                 │
                 │
                 │
                 │
                 │
                 │
                 │
           ≤ 0.1 ┤
                 └┬───────────────────────────────────────────────────────────┬
                  1                                                           4

                  o rotors   x coins   * both        marbles delivered (log scales)

        To flip the same coins again, add --seed 1

        """,
    )
  })
}

test "nine-digit seeds fit beside the labels" with scenarios {
  with_tool(() => {
    expect_report(
      "2:2:3:3 -n 20 --runs 1000 --seed 987654321",
      """
        After 20 marbles, with the coins run 1,000 times

                                           coins    coins    coins
        cup  part  ideal  rotors  off by  lowest  average  highest
        A       2      4       4       0       0     3.97       10
        B       2      4       4       0       0     4.12       12
        C       3      6       6       0       0     5.84       13
        D       3      6       6       0       0     6.07       12

                                                             coins      coins      coins
                                                 rotors       best     median      worst
        furthest a cup ever strayed, in marbles    2.10          1          3       8.40
        launches from the top                        31         33         36         29
        widest gap in use of exits, at the end        1          3          7         11
        seed                                             987654560  987654879  987654495

        coin runs that strayed  less than the rotors  as far  further
        at their furthest                        139      25      836
        at the last marble                         0      12      988

        The furthest that any cup had strayed from its ideal, in marbles

              10 ┤
                 │                                                      ·······
                 │                                              ···············
                 │                                   ··························
                 │                          ·····························xxxxxx
                 │                   ooooooooooooooooooooooooooooo*******oooooo
                 │         ··························xxxxxxxxxxxxx·············
                 │         oooooooooo·······xxxxxxxxx··························
               1 ┤         ··········xxxxxxx···································
                 │*********xxxxxxxxxx·········································
                 │
                 │
                 │
                 │
                 │
                 │
           ≤ 0.1 ┤
                 └┬─────────────────────────────────────────────┬─────────────┬
                  1                                             10           20

                  o rotors   x coins   * both        marbles delivered (log scales)
                  The x is the coin runs' median, and the dots are their range.

        To see one run alone, give its seed and leave out --runs
        To flip the same coins again, add --seed 987654321

        """,
    )
  })
}

test "when most coin runs beat the rotors, the report says to try more marbles" with scenarios {
  with_tool(() => {
    expect_report(
      "2:2:3:3 -n 10 --runs 1000 --seed 1",
      """
        After 10 marbles, with the coins run 1,000 times

                                           coins    coins    coins
        cup  part  ideal  rotors  off by  lowest  average  highest
        A       2      2       2       0       0     2.03        6
        B       2      2       2       0       0     1.99        7
        C       3      3       3       0       0     3.08        8
        D       3      3       3       0       0     2.91        8

                                                         coins   coins  coins
                                                 rotors   best  median  worst
        furthest a cup ever strayed, in marbles    2.10   0.80       2   5.30
        launches from the top                        15     13      20     17
        widest gap in use of exits, at the end        1      6       4      4
        seed                                               652     956    908

        coin runs that strayed  less than the rotors  as far  further
        at their furthest                        506      28      466
        at the last marble                         0      24      976

        Chance can beat taking turns for a while. Try more marbles.

        The furthest that any cup had strayed from its ideal, in marbles

              10 ┤
                 │
                 │                                                 ············
                 │                                             ················
                 │                                 ····························
                 │                        ooooooooooooooooooooooooooooooooooooo
                 │           ··································xxxxxxxxxxxxxxxx
                 │           ooooooooooooo·········xxxxxxxxxxxx················
               1 ┤           ·············xxxxxxxxx····························
                 │***********xxxxxxxxxxxxx·····································
                 │
                 │
                 │
                 │
                 │
                 │
           ≤ 0.1 ┤
                 └┬───────────────────────────────────────────────────────────┬
                  1                                                          10

                  o rotors   x coins   * both        marbles delivered (log scales)
                  The x is the coin runs' median, and the dots are their range.

        To see one run alone, give its seed and leave out --runs
        To flip the same coins again, add --seed 1

        """,
    )
  })
}

test "the coins win by beating the rotors more often than they lose, whatever ties" with scenarios {
  with_tool(() => {
    expect_report(
      "5:1 -n 5 --runs 200 --seed 1",
      """
        After 5 marbles, with the coins run 200 times

                                           coins    coins    coins
        cup  part  ideal  rotors  off by  lowest  average  highest
        A       5   4.17       5   +0.83       2     4.19        5
        B       1   0.83       0   -0.83       0     0.81        3

                                                         coins   coins  coins
                                                 rotors   best  median  worst
        furthest a cup ever strayed, in marbles    0.83   0.50    0.83   2.50
        launches from the top                         6      8       6      5
        widest gap in use of exits, at the end        1      2       4      3
        seed                                                 1      79     78

        coin runs that strayed  less than the rotors  as far  further
        at their furthest                         61     102       37
        at the last marble                        79      84       37

        Chance can beat taking turns for a while. Try more marbles.

        The furthest that any cup had strayed from its ideal, in marbles

              10 ┤
                 │
                 │
                 │
                 │
                 │                                   ··························
                 │                ·············································
                 │                ·············································
               1 ┤                ·············································
                 │···············································**************
                 │···································************··············
                 │···································
                 │················*******************
                 │················
                 │****************
                 │
           ≤ 0.1 ┤
                 └┬───────────────────────────────────────────────────────────┬
                  1                                                           5

                  o rotors   x coins   * both        marbles delivered (log scales)
                  The x is the coin runs' median, and the dots are their range.

        To see one run alone, give its seed and leave out --runs
        To flip the same coins again, add --seed 1

        """,
    )
  })
}

test "an even score isn't a win for the coins" with scenarios {
  with_tool(() => {
    expect_report(
      "2:2:3:3 -n 10 --runs 5 --seed 25",
      """
        After 10 marbles, with the coins run 5 times

                                           coins    coins    coins
        cup  part  ideal  rotors  off by  lowest  average  highest
        A       2      2       2       0       2     2.80        4
        B       2      2       2       0       0     1.60        3
        C       3      3       3       0       1        2        3
        D       3      3       3       0       3     3.60        5

                                                         coins   coins  coins
                                                 rotors   best  median  worst
        furthest a cup ever strayed, in marbles    2.10   1.10    2.10   2.30
        launches from the top                        15     22      17     13
        widest gap in use of exits, at the end        1      6       3      8
        seed                                                28      29     27

        coin runs that strayed  less than the rotors  as far  further
        at their furthest                          2       1        2
        at the last marble                         0       0        5

        The furthest that any cup had strayed from its ideal, in marbles

              10 ┤
                 │
                 │
                 │
                 │
                 │                        oooooooooooooooooooooooooooooooo*****
                 │           ··················································
                 │           ooooooooooooo················xxxxxxxxxxxxxxxx·····
               1 ┤           ·············xxxxxxxxxxxxxxxx·····················
                 │***********xxxxxxxxxxxxx·························
                 │
                 │
                 │
                 │
                 │
                 │
           ≤ 0.1 ┤
                 └┬───────────────────────────────────────────────────────────┬
                  1                                                          10

                  o rotors   x coins   * both        marbles delivered (log scales)
                  The x is the coin runs' median, and the dots are their range.

        To see one run alone, give its seed and leave out --runs
        To flip the same coins again, add --seed 25

        """,
    )
  })
}

// Reads the printed score, and checks all that's between it and the chart. Returns the sign of the
// coins' lead, or none if there's no score.
fn expect_advice_follows_score(arguments: Str) -> Int? {
  advice = "Chance can beat taking turns for a while. Try more marbles."
  outcome = run_command(arguments)
  expect outcome.exit_code == 0
  (_, some(from_score)) = outcome.stdout.cut_text("\nat their furthest") else {
    expect not outcome.stdout.contains(advice)
    return none
  }

  lines = from_score.cut_text("The furthest that any cup").0.lines()
  counts = lines[0].words().map(cell => cell.replace(",", "").to_int() else panic("it's a count"))
  lead = counts[0] - counts[2]
  expect lines[2..].join("|") == if lead > 0 { "|{advice}|" } else { "" }
  expect outcome.stdout.count(advice) == Int(lead > 0)
  lead.sign()
}

// The coins only have a chance in a few short runs.
test "the advice appears just when the printed score calls for it" (
  parts: SmallParts,
  marbles: u8,
  runs: u8,
  seed: u64,
) with scenarios {
  with_tool(() => {
    asked = parts.map(part => "{part}").join(":")
    _ = expect_advice_follows_score(
      "{asked} -n {1 + marbles % 12} --runs {1 + runs % 6} --seed {seed}"
    )
  })
}

test "of a win, a draw and a loss for the coins, only the win gets the advice" with scenarios {
  with_tool(() => {
    var leads = Set<Int>()
    for seed in 1..=12 {
      expect expect_advice_follows_score("2:2:3:3 -n 10 --seed {seed}") is none
      for runs in 2..=3 {
        lead = expect_advice_follows_score("2:2:3:3 -n 10 --runs {runs} --seed {seed}")
        leads.add(lead else panic("many runs have a score"))
      }
    }

    expect leads == Set.of([-1, 0, 1])
  })
}
