A marble run for 10:20:30, with 2 junctions

top ──○─┬── cup C        4/16
        ├── cup B        4/16
        ├── back to top  4/16
        └─○─┬── cup A    1/16
            ├── cup C    1/16
            ├── cup A    1/16
            └── cup C    1/16

Each ○ is a junction with four exits. Beside each outlet is its share of the
launches from the top. In all, 4/16 of them go back to be launched again.

After 100,000 marbles

cup  part      ideal  rotors  off by   coins   off by
A      10  16,666.67  16,667   +0.33  16,651   -15.67
B      20  33,333.33  33,333   -0.33  33,483  +149.67
C      30     50,000  50,000       0  49,866     -134

                                          rotors    coins
furthest a cup ever strayed, in marbles     0.50   154.67
launches from the top                    133,333  132,798
widest gap in use of exits, at the end         1      685

The furthest that any cup had strayed from its ideal, in marbles

   1,000 ┤
         │
         │
         │                                                            x
     100 ┤                                                  xxxxxxxxxx
         │                                           xxxxxxx
         │                                          x
         │                                  xxxxxxxx
      10 ┤                                xx
         │                   xxxxxxxxxxxxx
         │            xxxxxxx
         │        xxxx
       1 ┤xxxxxxxx
         │ooooooooooooooooooooooooooooooooooooooooooooooooooooooooooooo
         │
         │
   ≤ 0.1 ┤
         └┬───────────┬───────────┬───────────┬───────────┬───────────┬
          1           10          100         1k          10k      100k

          o rotors   x coins   * both        marbles delivered (log scales)

To flip the same coins again, add --seed 4
