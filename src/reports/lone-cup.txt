A marble run for 0:7, with 1 junction

top ──○─┬── cup B  1/4
        ├── cup B  1/4
        ├── cup B  1/4
        └── cup B  1/4

Each ○ is a junction with four exits. Beside each outlet is its share of the
launches from the top. None of them go back to be launched again.

After 5 marbles

cup  part  ideal  rotors  off by  coins  off by
A       0      0       0       0      0       0
B       7      5       5       0      5       0

                                         rotors  coins
furthest a cup ever strayed, in marbles       0      0
launches from the top                         5      5
widest gap in use of exits, at the end        1      3

The furthest that any cup had strayed from its ideal, in marbles

       1 ┤
         │
         │
         │
         │
         │
         │
         │
         │
         │
         │
         │
         │
         │
         │
         │
   ≤ 0.1 ┤*************************************************************
         └┬───────────────────────────────────────────────────────────┬
          1                                                           5

          o rotors   x coins   * both        marbles delivered (log scales)

To flip the same coins again, add --seed 3
