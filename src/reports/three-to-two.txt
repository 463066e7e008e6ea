A marble run for 3:2, with 2 junctions

top ──○─┬── cup A            4/16
        ├── cup B            4/16
        ├── cup A            4/16
        └─○─┬── cup B        1/16
            ├── cup A        1/16
            ├── cup B        1/16
            └── back to top  1/16

Each ○ is a junction with four exits. Beside each outlet is its share of the
launches from the top. In all, 1/16 of them go back to be launched again.

After 30 marbles

cup  part  ideal  rotors  off by  coins  off by
A       3     18      18       0     18       0
B       2     12      12       0     12       0

                                         rotors  coins
furthest a cup ever strayed, in marbles    0.60   2.20
launches from the top                        31     30
widest gap in use of exits, at the end        1      5

The furthest that any cup had strayed from its ideal, in marbles

      10 ┤
         │
         │
         │
         │
         │                                             xxxxxxxxxxxxxxxx
         │                                            x
         │                                          xx
       1 ┤                                        xx
         │        xxxxxxxxxxxxxxxxxxxxxxxxxxxxxxxx
         │                               oooooooooooooooooooooooooooooo
         │********ooooooooooooooooooooooo
         │
         │
         │
         │
   ≤ 0.1 ┤
         └┬───────────────────────────────────────┬───────────────────┬
          1                                       10                 30

          o rotors   x coins   * both        marbles delivered (log scales)

To flip the same coins again, add --seed 2
