A marble run for 5:3:1, with 3 junctions

top ──○─┬── cup A            4/16
        ├── back to top      4/16
        ├─○─┬── cup B        1/16
        │   ├── cup B        1/16
        │   ├── cup A        1/16
        │   └── cup B        1/16
        └─○─┬── cup C        1/16
            ├── back to top  1/16
            ├── back to top  1/16
            └── back to top  1/16

Each ○ is a junction with four exits. Beside each outlet is its share of the
launches from the top. In all, 7/16 of them go back to be launched again.

After 90 marbles, with the coins run 1,000 times

                                   coins    coins    coins
cup  part  ideal  rotors  off by  lowest  average  highest
A       5     50      50       0      34    49.67       64
B       3     30      30       0      17    30.37       46
C       1     10      10       0       2     9.96       21

                                                 coins   coins  coins
                                         rotors   best  median  worst
furthest a cup ever strayed, in marbles    0.78   2.11       6     16
launches from the top                       159    148     164    174
widest gap in use of exits, at the end        1     11       7     31
seed                                               898     547    490

coin runs that strayed  less than the rotors  as far  further
at their furthest                          0       0    1,000
at the last marble                         0      17      983

The furthest that any cup had strayed from its ideal, in marbles

     100 ┤
         │
         │
         │
         │                                                       ······
      10 ┤                                          ···················
         │                           ·····························xxxxx
         │                     ·······················xxxxxxxxxxxx·····
         │             ················xxxxxxxxxxxxxxx·················
         │      ···············xxxxxxxx···························
       1 ┤······xxxxxxxxxxxxxxx·························
         │·············oooooooooooooooooooooooooooooooooooooooooooooooo
         │******ooooooo····
         │
         │
   ≤ 0.1 ┤
         └┬──────────────────────────────┬────────────────────────────┬
          1                              10                          90

          o rotors   x coins   * both        marbles delivered (log scales)
          The x is the coin runs' median, and the dots are their range.

To see one run alone, give its seed and leave out --runs
To flip the same coins again, add --seed 1
