# marbles

Give this command whole-number proportions, and it designs a marble run that deals into cups
accordingly. It runs the design twice: with rotors, which send marbles to their four exits in turn,
and with junctions that flip coins. The chart shows how taking turns beats chance.

Build it with `stet build`, which writes tmp/main, and run it:

```
$ tmp/main 5:3:1 -n 9000 --seed 1
A marble run for 5:3:1, with 3 junctions

top ──○─┬── cup A            4/16
        ├── back to top      4/16
        ├─○─┬── cup B        1/16
        │   ├── cup B        1/16
        │   ├── cup A        1/16
        │   └── cup B        1/16
        └─○─┬── cup C        1/16
            ├── back to top  1/16
            ├── back to top  1/16
            └── back to top  1/16

Each ○ is a junction with four exits. Beside each outlet is its share of the
launches from the top. In all, 7/16 of them go back to be launched again.

After 9,000 marbles

cup  part  ideal  rotors  off by  coins  off by
A       5  5,000   5,000       0  4,958     -42
B       3  3,000   3,000       0  3,000       0
C       1  1,000   1,000       0  1,042     +42

                                              rotors   coins
furthest that a cup ever strayed, in marbles    0.78   50.56
launches from the top                         15,999  16,012
widest gap in use between a junction's exits       1      97

The furthest that any cup had strayed from its ideal, in marbles

     100 ┤
         │                                                            x
         │                                                        xxxx
         │                                              xxxxxxxxxx
         │                                 xxxxxxxxxxxxx
      10 ┤                               xx
         │                             xx
         │                       xxxxxx
         │                     xx
         │
       1 ┤   xxxxxxxxxxxxxxxxxx
         │       oooooooooooooooooooooooooooooooooooooooooooooooooooooo
         │***oooo
         │
         │
   ≤ 0.1 ┤
         └┬──────────────┬───────────────┬──────────────┬─────────────┬
          1              10              100            1k           9k

          o rotors   x coins   * both        marbles delivered (log scales)

To flip the same coins again, add --seed 1
```

- Write the proportions as `5:3:1` or `5 3 1`. There can be up to 1,000, each from 0 to 1,000,000.
- `-n` is how many marbles to deliver, up to a billion. It's 10,000 by default. Choose a multiple of
  the proportions' sum to see the rotors come out exact.
- `--seed` repeats an earlier run's coin flips. Without it, they're new each time.

For a large run, try `tmp/main -n 10000000 $(seq 250)`. It has 497 junctions, and takes under a second
and about 1 MB. More marbles need no more memory. The largest input takes about a minute.

## What's proved
These hold for any proportions and any number of marbles within the limits, in a run that finishes.
- Every marble ends in exactly one cup, with rotors or with coins. With rotors, none can circle forever.
- With rotors, the cups hold precisely the requested proportions whenever the number delivered is a
  multiple of their sum. In between, each cup holds no less than at the multiple before, and no more
  than at the next.
- With rotors, no junction's exits ever differ in use by more than one.

src/proofs/rotors.stet explains why rotors are exact.

## What's only tested
- Reading the command line, and all that's printed: the drawing, the tables and the chart.
- That the junctions form a tree, with no more outlets than it needs.
- That the coins are fair, and that the furthest stray is measured at every marble.
- That the program doesn't crash. Its indexes and arithmetic are checked as it runs.
- Speed, in test/ten-million.sh. slow/billion.sh runs the largest input. Memory was measured by hand.
