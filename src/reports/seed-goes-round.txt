A marble run for 1:2, with 1 junction

top ──○─┬── cup B        1/4
        ├── cup A        1/4
        ├── cup B        1/4
        └── back to top  1/4

Each ○ is a junction with four exits. Beside each outlet is its share of the
launches from the top. In all, 1/4 of them go back to be launched again.

After 1 marble, with the coins run 3 times

                                   coins    coins    coins
cup  part  ideal  rotors  off by  lowest  average  highest
A       1   0.33       0   -0.33       0     0.33        1
B       2   0.67       1   +0.33       0     0.67        1

                                                                coins   coins                 coins
                                         rotors                  best  median                 worst
furthest a cup ever strayed, in marbles    0.33                  0.33    0.33                  0.67
launches from the top                         1                     1       1                     1
widest gap in use of exits, at the end        1                     1       1                     1
seed                                             18446744073709551615       0  18446744073709551614

coin runs that strayed  less than the rotors  as far  further
at their furthest                          0       2        1
at the last marble                         0       2        1

The furthest that any cup had strayed from its ideal, in marbles

       1 ┤
         │
         │
         │·····························································
         │·····························································
         │·····························································
         │·····························································
         │·····························································
         │*************************************************************
         │
         │
         │
         │
         │
         │
         │
   ≤ 0.1 ┤
         └────────────────────────────────────────────────────────────┬
                                                                      1

          o rotors   x coins   * both        marbles delivered (log scales)
          The x is the coin runs' median, and the dots are their range.

To see one run alone, give its seed and leave out --runs
To flip the same coins again, add --seed 18446744073709551614
