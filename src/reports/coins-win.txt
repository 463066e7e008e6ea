A marble run for 2:2:3:3, with 4 junctions

top ──○─┬── back to top      4/16
        ├─○─┬── cup C        1/16
        │   ├── cup D        1/16
        │   ├── cup A        1/16
        │   └── cup B        1/16
        ├─○─┬── cup C        1/16
        │   ├── cup D        1/16
        │   ├── cup A        1/16
        │   └── cup B        1/16
        └─○─┬── cup C        1/16
            ├── cup D        1/16
            ├── back to top  1/16
            └── back to top  1/16

Each ○ is a junction with four exits. Beside each outlet is its share of the
launches from the top. In all, 6/16 of them go back to be launched again.

After 10 marbles, with the coins run 1,000 times

                                   coins    coins    coins
cup  part  ideal  rotors  off by  lowest  average  highest
A       2      2       2       0       0     2.03        6
B       2      2       2       0       0     1.99        7
C       3      3       3       0       0     3.08        8
D       3      3       3       0       0     2.91        8

                                                 coins   coins  coins
                                         rotors   best  median  worst
furthest a cup ever strayed, in marbles    2.10   0.80       2   5.30
launches from the top                        15     13      20     17
widest gap in use of exits, at the end        1      6       4      4
seed                                               652     956    908

coin runs that strayed  less than the rotors  as far  further
at their furthest                        506      28      466
at the last marble                         0      24      976

Chance can beat taking turns for a while. Try more marbles.

The furthest that any cup had strayed from its ideal, in marbles

      10 ┤
         │
         │                                                 ············
         │                                             ················
         │                                 ····························
         │                        ooooooooooooooooooooooooooooooooooooo
         │           ··································xxxxxxxxxxxxxxxx
         │           ooooooooooooo·········xxxxxxxxxxxx················
       1 ┤           ·············xxxxxxxxx····························
         │***********xxxxxxxxxxxxx·····································
         │
         │
         │
         │
         │
         │
   ≤ 0.1 ┤
         └┬───────────────────────────────────────────────────────────┬
          1                                                          10

          o rotors   x coins   * both        marbles delivered (log scales)
          The x is the coin runs' median, and the dots are their range.

To see one run alone, give its seed and leave out --runs
To flip the same coins again, add --seed 1
