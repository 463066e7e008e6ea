A marble run for 7:2:1, with 3 junctions

top ──○─┬── cup A            4/16
        ├── back to top      4/16
        ├─○─┬── cup A        1/16
        │   ├── cup A        1/16
        │   ├── cup B        1/16
        │   └── cup A        1/16
        └─○─┬── cup B        1/16
            ├── cup C        1/16
            ├── back to top  1/16
            └── back to top  1/16

Each ○ is a junction with four exits. Beside each outlet is its share of the
launches from the top. In all, 6/16 of them go back to be launched again.

After 20 marbles

cup  part  ideal  rotors  off by  coins  off by
A       7     14      14       0     14       0
B       2      4       4       0      4       0
C       1      2       2       0      2       0

                                         rotors  coins
furthest a cup ever strayed, in marbles    0.60   1.80
launches from the top                        31     26
widest gap in use of exits, at the end        1      4

The furthest that any cup had strayed from its ideal, in marbles

      10 ┤
         │
         │
         │
         │
         │
         │                                                xxxxxxxxxxxxx
         │                          xxxxxxxxxxxxxxxxxxxxxx
       1 ┤
         │
         │         *****************ooooooooooooooooooooooooooooooooooo
         │
         │*********
         │
         │
         │
   ≤ 0.1 ┤
         └┬─────────────────────────────────────────────┬─────────────┬
          1                                             10           20

          o rotors   x coins   * both        marbles delivered (log scales)

To flip the same coins again, add --seed 6
