# marbles

This command is for teachers who want to show a class that taking turns beats chance. Give it
whole-number proportions, such as five to three to one, and it designs a marble run that deals marbles
into cups in those proportions.

The marble run is a tree of *junctions*, each with four exits. The command tries it in two ways. With
*rotors*, each junction sends marbles to its four exits in turn. With *coins*, it flips two fair coins
for each marble, so that each exit is equally likely. The report draws the design, and then compares how
close the two came to the proportions.

These words appear in the report and on this page:
- A *launch* is one trip of a marble down from the top.
- An *outlet* is an exit that leaves the tree. It leads to a cup, or else it's spare and leads back to
  the top. A marble that goes back is launched again at once, and counts as delivered only when it lands
  in a cup.
- A cup's *part* is its number in the proportions, and its *ideal* is its exact share of the marbles
  delivered so far.
- A *stray* is the number of marbles by which a cup is above or below its ideal.
- A *seed* is a number that decides all the coin flips, so that a run can be repeated.

## Running it
Build it with `stet build`, which writes tmp/main. This deals 9,000 marbles into three cups:

```
$ tmp/main 5:3:1 -n 9000 --seed 1
A marble run for 5:3:1, with 3 junctions

top ──○─┬── cup A            4/16
        ├── back to top      4/16
        ├─○─┬── cup B        1/16
        │   ├── cup B        1/16
        │   ├── cup A        1/16
        │   └── cup B        1/16
        └─○─┬── cup C        1/16
            ├── back to top  1/16
            ├── back to top  1/16
            └── back to top  1/16

Each ○ is a junction with four exits. Beside each outlet is its share of the
launches from the top. In all, 7/16 of them go back to be launched again.

After 9,000 marbles

cup  part  ideal  rotors  off by  coins  off by
A       5  5,000   5,000       0  4,958     -42
B       3  3,000   3,000       0  3,000       0
C       1  1,000   1,000       0  1,042     +42

                                         rotors   coins
furthest a cup ever strayed, in marbles    0.78   50.56
launches from the top                    15,999  16,012
widest gap in use of exits, at the end        1      97

The furthest that any cup had strayed from its ideal, in marbles

     100 ┤
         │                                                            x
         │                                                        xxxx
         │                                              xxxxxxxxxx
         │                                 xxxxxxxxxxxxx
      10 ┤                               xx
         │                             xx
         │                       xxxxxx
         │                     xx
         │
       1 ┤   xxxxxxxxxxxxxxxxxx
         │       oooooooooooooooooooooooooooooooooooooooooooooooooooooo
         │***oooo
         │
         │
   ≤ 0.1 ┤
         └┬──────────────┬───────────────┬──────────────┬─────────────┬
          1              10              100            1k           9k

          o rotors   x coins   * both        marbles delivered (log scales)

To flip the same coins again, add --seed 1
```

Here the rotors ended exact, and never left a cup as much as one marble from its ideal. The coins were
once 50 marbles out. The "widest gap" is the largest difference between how often two exits of one
junction were used. The chart shows the furthest stray so far, so its lines never fall.

- Write the proportions as `5:3:1` or `5 3 1`. There can be up to 1,000, each from 0 to 1,000,000.
- `-n` is how many marbles to deliver, up to a billion. It's 10,000 by default. Choose a multiple of
  the proportions' sum to see the rotors come out exact.
- `--seed` repeats an earlier run's coin flips. It can be from 0 to 18446744073709551615. Without it, a
  fresh seed is drawn at random: below a million for one run, and below a billion for more.
- `--runs` is how many times to run the coins, from 1 to 10,000. The runs times the marbles can be up
  to a billion.

## How the spare outlets are used
The proportions are put in lowest terms, and their shares are in the coarsest of quarters, sixteenths
and so on that fit their sum. The parts are then multiplied by the largest whole number with which they
still fit, and only what's left goes back to the top. So 1:1 is laid out as 2:2, 10:20:30 as 2:4:6, and
3:2 as 9:6, while 5:3:1 has no room to double. That can take more junctions, but never a longer way down.

```
$ tmp/main 3:2 -n 30
A marble run for 3:2, with 2 junctions

top ──○─┬── cup A            4/16
        ├── cup B            4/16
        ├── cup A            4/16
        └─○─┬── cup B        1/16
            ├── cup A        1/16
            ├── cup B        1/16
            └── back to top  1/16

Each ○ is a junction with four exits. Beside each outlet is its share of the
launches from the top. In all, 1/16 of them go back to be launched again.
…
```

**The parts aren't multiplied if the rotors would no longer be exact** at every multiple of the sum in
lowest terms. Laid out as 6:9, 2:3 would hold 5 and 5 after ten marbles, so it stays as 2:3 and sends
11/16 back. That's common with many cups. If a design sends a lot back, another order of the cups may
send less.

## For a class: were the coins just unlucky?
One coin run is an anecdote. Run them a thousand times to see what chance usually does, and the best
that it does:

```
$ tmp/main 1:1 -n 10 --runs 1000 --seed 1
…
After 10 marbles, with the coins run 1,000 times

                                   coins    coins    coins
cup  part  ideal  rotors  off by  lowest  average  highest
A       1      5       5       0       0     5.07       10
B       1      5       5       0       0     4.93       10

                                                 coins   coins  coins
                                         rotors   best  median  worst
furthest a cup ever strayed, in marbles    0.50   0.50    1.50      5
launches from the top                        10     10      10     10
widest gap in use of exits, at the end        1      1       3      6
seed                                                 1     792    807

coin runs that strayed  less than the rotors  as far  further
at their furthest                          0      25      975
at the last marble                         0     247      753

The furthest that any cup had strayed from its ideal, in marbles

      10 ┤
         │
         │                                                           ··
         │                                                     ········
         │                                             ················
         │                                        ·····················
         │                                 ····························
         │                        ·························xxxxxxxxxxxx
       1 ┤           ······················xxxxxxxxxxxxxxxx············
         │           ··················································
         │*********************************oooooooooooooooooooooooooooo
         │
         │
         │
         │
         │
   ≤ 0.1 ┤
         └┬───────────────────────────────────────────────────────────┬
          1                                                          10

          o rotors   x coins   * both        marbles delivered (log scales)
          The x is the coin runs' median, and the dots are their range.

To see one run alone, give its seed and leave out --runs
To flip the same coins again, add --seed 1
```

About a quarter of the coin runs, 247, ended exact. But only 25 stayed as close as the rotors all the
way, and none did better. To look at the worst, run `tmp/main 1:1 -n 10 --seed 807`.

In a short run **the coins can win**. With `2:2:3:3 -n 10 --runs 1000 --seed 1`, 506 runs strayed less
than the rotors at their furthest, and 466 further. Whenever that row has more under "less than the
rotors" than under "further", the report adds:

```
Chance can beat taking turns for a while. Try more marbles.
```

With 20 marbles it's 126 and 858. Another order of the cups may help too: typed as 3:3:2:2, only 92
runs beat the rotors over ten marbles.

The best, median and worst runs are ranked by the furthest that a cup ever strayed. The chart's median
is worked out afresh in each column, so it needn't follow any one run.

The first run has the seed, and each later run has the next number. After the largest,
18446744073709551615, comes 0. Each is just the run that its seed gives alone, so **nearby seeds share
runs**: `--seed 2` would repeat 999 of those above. For a whole new thousand, use `--seed 1001`.

Without `--seed`, there's still a small chance that two tries of the same command share runs. Before
a class pools its results, check that the seeds are at least as far apart as the number of runs.

| Runs in each try | Two tries share some | Some two in a class of 30 do |
|-|-|-|
| 1 | 1 in a million | about 1 in 2,300 |
| 1,000 | about 1 in 500,000 | about 1 in 1,150 |
| 10,000 | about 1 in 50,000 | about 1 in 115 |

## Speed
For a large run, try `tmp/main -n 100000000 $(seq 250)`. These times are for a hundred million marbles,
on four cores with AVX-512. Without AVX-512 they're up to three times as long.

| Proportions | Junctions | Time | Memory |
|-|-|-|-|
| 1 to 250 | 497 | 50 ms | 3.3 MB |
| 1:10:45:120:210:252:210:120:45:10:1 | 18 | 14 ms | 2 MB |
| 5:3:1 | 3 | 15 ms | 2 MB |

Memory levels off by about ten million marbles, so a billion take about the same. With `--runs`, a
billion in all may take up to about 1 MB more than a hundred million. Set `STET_CORES` to use fewer
cores, which never changes the report.

A thousand runs of 10,000 marbles through those 497 junctions take 0.2 s and 5 MB. About 1 KB is kept
of each run, and each core needs room for the one that it's working on.

The most runs, `-n 100000 --runs 10000`, took up to **57 s and 61 MB**. They're slowest with thousands
of junctions that send about three launches in four back. These are the highest figures from a few
tries of each, on a machine whose times varied by up to half. The first two rows are the heaviest
inputs found, and there may be heavier ones.

| Proportions | Junctions | Time | Memory |
|-|-|-|-|
| 998 parts of 65535, then 983039 and 786431 | 8,012 | 57 s | 52 MB |
| 987 parts of 262143, then 13 of 786431 | 9,017 | 50 s | 61 MB |
| 999 parts of 983039, then 786431 | 9,673 | 27 s | 58 MB |

- The rotors are rolled for one round, which delivers the sum of the parts as they're laid out, and
  leaves every rotor where it began. Later rounds go just the same way, so they're added on. A large sum
  is therefore slow, and one run of a billion marbles took up to 71 s and 11 MB, for the table's last row.
- Every launch has its own coin flips. They're counted on all cores, and only the parts of the run that
  could hold a furthest stray are gone over marble by marble. src/coins/README.md explains how.

## What's proved
These hold for any proportions, seed and number of marbles within the limits, in a run that finishes.
They're about the design, its drawing and the counts that each run works out, before those counts are
put into sentences, tables and a chart.

**The design**
- The junctions form a tree with four exits each, and the cups' shares of the launches are in the
  requested proportions.
- The drawing shows that tree. It has one line for each outlet, in order, with its branches, its cup and
  its share.
- The share of the launches that goes back is what the "back to top" outlets add up to.
- Multiplying the parts never sends a larger share back. The shares stay in the coarsest of quarters,
  sixteenths and so on that fit the sum before it's multiplied, and no way down is longer than those
  need: one junction for quarters, two for sixteenths.
- If the parts are multiplied at all, it's by the largest number that fits.

**With rotors**
- Every marble ends in exactly one cup, and none can circle forever.
- The cups hold precisely the requested proportions whenever the number delivered is a multiple of
  their sum. In between, each cup holds no less than at the multiple before, and no more than at the
  next.
- No junction's exits ever differ in use by more than one.
- The cups, and how often each exit was taken, are just what rolling every marble would give, though
  only the first round is rolled.

**With coins**
- Every marble ends in exactly one cup. The cups hold just what they would if the marbles were rolled
  one at a time with the seed's flips, however the work is shared among the cores.
- If the flips are fair, a launch's chance of landing in a cup is exactly that cup's share in the
  drawing. So each cup gets its proportion on average.

**With both**
- The chart has 61 readings, one for each column, from the first marble to the last. Each is exactly
  the furthest that any cup had strayed from its ideal, after any marble up to then.

**With many coin runs**
- Each seed is run once, in order, and has the cups, strays, launches and widest gap that it gives alone.
- Each cup's lowest count, highest count and sum are over just those runs, and the sums add up to all
  their marbles.
- At each of the 61 readings, the lowest, median and highest are those of all the runs' strays, so no
  run is outside the range.
- Given a stray for each run, the ranking picks the first, middle and last as the best, median and worst.
  Runs that tie stay in the order in which they were run.
- The counts of runs that strayed less than the rotors, as far and further add up to all the runs.
- The stray at the last marble is that of the cup that's furthest from its ideal, above or below.

**Without `--seed`**
- The fresh seed is one random draw by Stet's library, below a million if it's for one run and below a
  billion if it's for more. Nothing else in the program is random.

To see what these mean exactly, read the claims on `Design`, `draw`, `rotors.run` and `coins.run`, and
their models in src/course.stet, src/rotors.stet and src/coins/model.stet. Those for many runs are in
src/series.stet, src/ranking.stet and src/outcome.stet, and those for the seed in src/main.stet.
src/proofs/rotors.stet explains why rotors are exact, and src/coins/fairness.stet why the coins are fair.

## What's checked as it runs
The proofs rely on three checks. If one failed, the program would stop without printing the results.
- The flips skip ahead correctly, so that each core's work starts where the work before it ended.
- Where launches are counted in groups by their paths, all the paths in a group lead to its outlet.
- The readings' times, which come from floating point, are in order from the first marble to the last.

## What's only tested
Tests try these on examples and generated inputs, and no proof covers them.

**The design**
- A design is always found, it's for the proportions in lowest terms, and each share is made of the
  fewest outlets. It isn't always the smallest exact design, since other shares may need fewer. For
  example, 2:3 gets three junctions, though two can do it.
- The parts are multiplied whenever the largest multiplier leaves the rotors exact. src/design.tests
  compares that choice with rolling the marbles.

**The runs**
- The flips are the library's xoshiro256** and behave like fair coins, and a run with coins ends.
- The launches from the top and the widest gap at the end are right, for rotors and coins alike. Both
  runs are compared in full with plain versions in src/rotors.tests and src/coins.tests, and
  test/long-runs.sh checks long runs' reports.
- The chart's readings are evenly spaced, and are at the same marbles in every run.
- The three checks above pass, and the program doesn't crash. Its indexes and arithmetic are proved safe,
  or checked as it runs.

**The command line and the report**
- The command line is read correctly, and a whole number outside the range of `-n`, `--runs` or `--seed`
  is told that range. The comparison with the range is proved, in src/ranges.stet.
- A fresh seed is drawn for the number of runs that was asked for, and the report uses it and prints it.
  That the draw is even is up to Stet's library.
- The headings and the tables show the right figures, and the drawing's shares line up in a column.
- With many runs, the averages are right, the right strays are ranked and scored, and each run is
  counted in the right column. src/report.tests runs each seed alone, and works out the tables by hand.
- The advice to try more marbles appears just when the printed score calls for it.
- The chart's scale fits the highest stray, and each mark and dot is in its place.

**The built program**
- A seed gives the same report on different numbers of cores. test/cores.sh can't try more than the
  machine has.
- A seed gives the same report with AVX-512 and with AVX2. test/processors.sh needs Valgrind, and is
  skipped without it. Older processors and ARM aren't compared.
- Ten million marbles take seconds at most, in test/ten-million.sh. slow/billion.sh runs the largest
  inputs, but doesn't time them.
- A billion marbles take no more memory than a hundred million, give or take 300 KB of noise, in one run
  or in four. test/memory.sh needs GNU time, and is skipped without it.

To run the proofs and the tests, use `stet prove --thorough` and then `stet test --thorough --scripts`.
