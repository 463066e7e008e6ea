A marble run for 5:3:1, with 3 junctions

top ──○─┬── cup A            4/16
        ├── back to top      4/16
        ├─○─┬── cup B        1/16
        │   ├── cup B        1/16
        │   ├── cup A        1/16
        │   └── cup B        1/16
        └─○─┬── cup C        1/16
            ├── back to top  1/16
            ├── back to top  1/16
            └── back to top  1/16

Each ○ is a junction with four exits. Beside each outlet is its share of the
launches from the top. In all, 7/16 of them go back to be launched again.

After 90 marbles

cup  part  ideal  rotors  off by  coins  off by
A       5     50      50       0     46      -4
B       3     30      30       0     35      +5
C       1     10      10       0      9      -1

                                         rotors  coins
furthest a cup ever strayed, in marbles    0.78   6.33
launches from the top                       159    175
widest gap in use of exits, at the end        1     19

The furthest that any cup had strayed from its ideal, in marbles

      10 ┤
         │
         │                                                          xxx
         │                                                      xxxx
         │                                              xxxxxxxx
         │                                             x
         │                                          xxx
         │                                         x
       1 ┤      xxxxxxxxxxxxxxxxxxxxxxxxxxxxxxxxxxx
         │             oooooooooooooooooooooooooooooooooooooooooooooooo
         │
         │******ooooooo
         │
         │
         │
         │
   ≤ 0.1 ┤
         └┬──────────────────────────────┬────────────────────────────┬
          1                              10                          90

          o rotors   x coins   * both        marbles delivered (log scales)

To flip the same coins again, add --seed 1
