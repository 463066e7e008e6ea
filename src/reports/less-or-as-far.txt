A marble run for 20:0:30, with 3 junctions

top ──○─┬── back to top      4/16
        ├── back to top      4/16
        ├─○─┬── cup C        1/16
        │   ├── cup A        1/16
        │   ├── cup C        1/16
        │   └── cup A        1/16
        └─○─┬── cup C        1/16
            ├── back to top  1/16
            ├── back to top  1/16
            └── back to top  1/16

Each ○ is a junction with four exits. Beside each outlet is its share of the
launches from the top. In all, 11/16 of them go back to be launched again.

After 7 marbles, with the coins run 25 times

                                   coins    coins    coins
cup  part  ideal  rotors  off by  lowest  average  highest
A      20   2.80       2   -0.80       0     2.80        5
B       0      0       0       0       0        0        0
C      30   4.20       5   +0.80       2     4.20        7

                                                 coins   coins  coins
                                         rotors   best  median  worst
furthest a cup ever strayed, in marbles    0.80   0.60    1.80   2.80
launches from the top                        20     19      34     19
widest gap in use of exits, at the end        1      4       9      4
seed                                               109     112    122

coin runs that strayed  less than the rotors  as far  further
at their furthest                          1       3       21
at the last marble                         3       4       18

The furthest that any cup had strayed from its ideal, in marbles

      10 ┤
         │
         │
         │
         │                                                          ···
         │                                                     ········
         │                             ·····························xxx
         │             ··························xxxxxxxxxxxxxxxxxxx···
       1 ┤             ················································
         │             oooooooooooooooo**********oooooooooooooooooooooo
         │·············xxxxxxxxxxxxxxxx································
         │*************·············································
         │
         │
         │
         │
   ≤ 0.1 ┤
         └┬───────────────────────────────────────────────────────────┬
          1                                                           7

          o rotors   x coins   * both        marbles delivered (log scales)
          The x is the coin runs' median, and the dots are their range.

To see one run alone, give its seed and leave out --runs
To flip the same coins again, add --seed 100
