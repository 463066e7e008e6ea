A marble run for 1:1, with 1 junction

top ──○─┬── cup A  1/4
        ├── cup B  1/4
        ├── cup A  1/4
        └── cup B  1/4

Each ○ is a junction with four exits. Beside each outlet is its share of the
launches from the top. None of them go back to be launched again.

After 20 marbles

cup  part  ideal  rotors  off by  coins  off by
A       1     10      10       0     11      +1
B       1     10      10       0      9      -1

                                         rotors  coins
furthest a cup ever strayed, in marbles    0.50   3.50
launches from the top                        20     20
widest gap in use of exits, at the end        0      3

The furthest that any cup had strayed from its ideal, in marbles

      10 ┤
         │
         │
         │
         │                                         xxxxxxxxxxxxxxxxxxxx
         │                               xxxxxxxxxx
         │                          xxxxx
         │                   xxxxxxx
       1 ┤         xxxxxxxxxx
         │
         │*********oooooooooooooooooooooooooooooooooooooooooooooooooooo
         │
         │
         │
         │
         │
   ≤ 0.1 ┤
         └┬─────────────────────────────────────────────┬─────────────┬
          1                                             10           20

          o rotors   x coins   * both        marbles delivered (log scales)

To flip the same coins again, add --seed 7
