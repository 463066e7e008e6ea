A marble run for 2:3, with 3 junctions

top ──○─┬── back to top      4/16
        ├── back to top      4/16
        ├─○─┬── cup B        1/16
        │   ├── cup A        1/16
        │   ├── cup B        1/16
        │   └── cup A        1/16
        └─○─┬── cup B        1/16
            ├── back to top  1/16
            ├── back to top  1/16
            └── back to top  1/16

Each ○ is a junction with four exits. Beside each outlet is its share of the
launches from the top. In all, 11/16 of them go back to be launched again.

After 10 marbles

cup  part  ideal  rotors  off by  coins  off by
A       2      4       4       0      4       0
B       3      6       6       0      6       0

                                         rotors  coins
furthest a cup ever strayed, in marbles    0.80   1.20
launches from the top                        31     38
widest gap in use of exits, at the end        1      5

The furthest that any cup had strayed from its ideal, in marbles

      10 ┤
         │
         │
         │
         │
         │
         │
         │                        xxxxxxxxxxxxxxxxxxxxxxxxxxxxxxxxxxxxx
       1 ┤
         │           *************ooooooooooooooooooooooooooooooooooooo
         │
         │***********
         │
         │
         │
         │
   ≤ 0.1 ┤
         └┬───────────────────────────────────────────────────────────┬
          1                                                          10

          o rotors   x coins   * both        marbles delivered (log scales)

To flip the same coins again, add --seed 1
