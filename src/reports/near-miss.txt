A marble run for 1:999, with 5 junctions

top ──○─┬── cup B                    256/1024
        ├── cup B                    256/1024
        ├── cup B                    256/1024
        └─○─┬── cup B                 64/1024
            ├── cup B                 64/1024
            ├── cup B                 64/1024
            └─○─┬── cup B             16/1024
                ├── cup B             16/1024
                ├── back to top       16/1024
                └─○─┬── cup B          4/1024
                    ├── back to top    4/1024
                    ├── back to top    4/1024
                    └─○─┬── cup B      1/1024
                        ├── cup B      1/1024
                        ├── cup A      1/1024
                        └── cup B      1/1024

Each ○ is a junction with four exits. Beside each outlet is its share of the
launches from the top. In all, 24/1024 of them go back to be launched again.

After 1 marble

cup  part  ideal  rotors  off by  coins  off by
A       1   0.00       0   -0.00      0   -0.00
B     999   1.00       1   +0.00      1   +0.00

                                         rotors  coins
furthest a cup ever strayed, in marbles    0.00   0.00
launches from the top                         1      1
widest gap in use of exits, at the end        1      1

The furthest that any cup had strayed from its ideal, in marbles

       1 ┤
         │
         │
         │
         │
         │
         │
         │
         │
         │
         │
         │
         │
         │
         │
         │
   ≤ 0.1 ┤*************************************************************
         └────────────────────────────────────────────────────────────┬
                                                                      1

          o rotors   x coins   * both        marbles delivered (log scales)

To flip the same coins again, add --seed 4
