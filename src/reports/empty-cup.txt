A marble run for 5:3:0:1, with 3 junctions

top ──○─┬── cup A            4/16
        ├── back to top      4/16
        ├─○─┬── cup B        1/16
        │   ├── cup B        1/16
        │   ├── cup A        1/16
        │   └── cup B        1/16
        └─○─┬── cup D        1/16
            ├── back to top  1/16
            ├── back to top  1/16
            └── back to top  1/16

Each ○ is a junction with four exits. Beside each outlet is its share of the
launches from the top. In all, 7/16 of them go back to be launched again.

After 10,000 marbles

cup  part     ideal  rotors  off by  coins  off by
A       5  5,555.56   5,556   +0.44  5,554   -1.56
B       3  3,333.33   3,333   -0.33  3,302  -31.33
C       0         0       0       0      0       0
D       1  1,111.11   1,111   -0.11  1,144  +32.89

                                         rotors   coins
furthest a cup ever strayed, in marbles    0.78   60.67
launches from the top                    17,777  17,728
widest gap in use of exits, at the end        1      64

The furthest that any cup had strayed from its ideal, in marbles

     100 ┤
         │                                                    xxxxxxxxx
         │                                               xxxxx
         │                                             xx
         │                             xxxxxxxxxxxxxxxx
      10 ┤                           xx
         │                xxxxxxxxxxx
         │              xx
         │          xxxx
         │      xxxx
       1 ┤   xxx
         │      ooooooooooooooooooooooooooooooooooooooooooooooooooooooo
         │***ooo
         │
         │
   ≤ 0.1 ┤
         └┬──────────────┬──────────────┬──────────────┬──────────────┬
          1              10             100            1k           10k

          o rotors   x coins   * both        marbles delivered (log scales)

To flip the same coins again, add --seed 0
