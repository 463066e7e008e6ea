A marble run for 5:1, with 2 junctions

top ──○─┬── cup A        4/16
        ├── cup A        4/16
        ├── back to top  4/16
        └─○─┬── cup A    1/16
            ├── cup B    1/16
            ├── cup A    1/16
            └── cup B    1/16

Each ○ is a junction with four exits. Beside each outlet is its share of the
launches from the top. In all, 4/16 of them go back to be launched again.

After 5 marbles, with the coins run 200 times

                                   coins    coins    coins
cup  part  ideal  rotors  off by  lowest  average  highest
A       5   4.17       5   +0.83       2     4.19        5
B       1   0.83       0   -0.83       0     0.81        3

                                                 coins   coins  coins
                                         rotors   best  median  worst
furthest a cup ever strayed, in marbles    0.83   0.50    0.83   2.50
launches from the top                         6      8       6      5
widest gap in use of exits, at the end        1      2       4      3
seed                                                 1      79     78

coin runs that strayed  less than the rotors  as far  further
at their furthest                         61     102       37
at the last marble                        79      84       37

Chance can beat taking turns for a while. Try more marbles.

The furthest that any cup had strayed from its ideal, in marbles

      10 ┤
         │
         │
         │
         │
         │                                   ··························
         │                ·············································
         │                ·············································
       1 ┤                ·············································
         │···············································**************
         │···································************··············
         │···································
         │················*******************
         │················
         │****************
         │
   ≤ 0.1 ┤
         └┬───────────────────────────────────────────────────────────┬
          1                                                           5

          o rotors   x coins   * both        marbles delivered (log scales)
          The x is the coin runs' median, and the dots are their range.

To see one run alone, give its seed and leave out --runs
To flip the same coins again, add --seed 1
