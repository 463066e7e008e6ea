A marble run for 1:1:1:1:1:1, with 4 junctions

top ──○─┬── back to top  4/16
        ├─○─┬── cup A    1/16
        │   ├── cup B    1/16
        │   ├── cup C    1/16
        │   └── cup D    1/16
        ├─○─┬── cup E    1/16
        │   ├── cup F    1/16
        │   ├── cup A    1/16
        │   └── cup B    1/16
        └─○─┬── cup C    1/16
            ├── cup D    1/16
            ├── cup E    1/16
            └── cup F    1/16

Each ○ is a junction with four exits. Beside each outlet is its share of the
launches from the top. In all, 4/16 of them go back to be launched again.

After 60 marbles, with the coins run 100 times

                                   coins    coins    coins
cup  part  ideal  rotors  off by  lowest  average  highest
A       1     10      10       0       3     9.91       17
B       1     10      10       0       4    10.03       20
C       1     10      10       0       4    10.59       20
D       1     10      10       0       3     9.93       20
E       1     10      10       0       4     9.88       18
F       1     10      10       0       3     9.66       17

                                                 coins   coins  coins
                                         rotors   best  median  worst
furthest a cup ever strayed, in marbles    0.83   2.50       5  10.33
launches from the top                        80     85      76    104
widest gap in use of exits, at the end        0     12      10     29
seed                                                36      45     71

coin runs that strayed  less than the rotors  as far  further
at their furthest                          0       0      100
at the last marble                         0       0      100

The furthest that any cup had strayed from its ideal, in marbles

     100 ┤
         │
         │
         │
         │
      10 ┤                                                      ·······
         │                                          ···················
         │                       ························xxxxxxxxxxxxxx
         │              ·····················xxxxxxxxxxxx··············
         │      ·············xxxxxxxxxxxxxxxx··················
       1 ┤*******************oooooooooooooooooooooooooooooooooooooooooo
         │
         │
         │
         │
   ≤ 0.1 ┤
         └┬────────────────────────────────┬──────────────────────────┬
          1                                10                        60

          o rotors   x coins   * both        marbles delivered (log scales)
          The x is the coin runs' median, and the dots are their range.

To see one run alone, give its seed and leave out --runs
To flip the same coins again, add --seed 5
