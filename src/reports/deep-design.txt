A marble run for 1000000:999999:1, with 14 junctions

top ──○─┬── cup A                                          1048576/4194304
        ├── cup B                                          1048576/4194304
        ├─○─┬── cup A                                       262144/4194304
        │   ├── cup B                                       262144/4194304
        │   ├── cup A                                       262144/4194304
        │   └── cup B                                       262144/4194304
        └─○─┬── cup A                                       262144/4194304
            ├── cup B                                       262144/4194304
            ├─○─┬── cup A                                    65536/4194304
            │   ├── cup B                                    65536/4194304
            │   ├── cup A                                    65536/4194304
            │   └── cup B                                    65536/4194304
            └─○─┬── back to top                              65536/4194304
                ├── back to top                              65536/4194304
                ├─○─┬── cup A                                16384/4194304
                │   ├── cup B                                16384/4194304
                │   ├── cup A                                16384/4194304
                │   └── cup B                                16384/4194304
                └─○─┬── back to top                          16384/4194304
                    ├── back to top                          16384/4194304
                    ├── back to top                          16384/4194304
                    └─○─┬── back to top                       4096/4194304
                        ├── back to top                       4096/4194304
                        ├── back to top                       4096/4194304
                        └─○─┬── cup A                         1024/4194304
                            ├── cup B                         1024/4194304
                            ├── back to top                   1024/4194304
                            └─○─┬── back to top                256/4194304
                                ├── back to top                256/4194304
                                ├── back to top                256/4194304
                                └─○─┬── cup A                   64/4194304
                                    ├── cup B                   64/4194304
                                    ├── cup A                   64/4194304
                                    └─○─┬── cup B               16/4194304
                                        ├── cup B               16/4194304
                                        ├── cup B               16/4194304
                                        └─○─┬── cup B            4/4194304
                                            ├── cup B            4/4194304
                                            ├── cup B            4/4194304
                                            └─○─┬── cup B        1/4194304
                                                ├── cup C        1/4194304
                                                ├── cup B        1/4194304
                                                └── cup C        1/4194304

Each ○ is a junction with four exits. Beside each outlet is its share of the
launches from the top. In all, 194304/4194304 of them go back to be launched again.

After 1,500,000 marbles

cup       part       ideal   rotors  off by    coins   off by
A    1,000,000     750,000  750,000       0  750,356     +356
B      999,999  749,999.25  750,000   +0.75  749,643  -356.25
C            1        0.75        0   -0.75        1    +0.25

                                            rotors      coins
furthest a cup ever strayed, in marbles       3.50     679.32
launches from the top                    1,572,864  1,573,299
widest gap in use of exits, at the end           1      1,095

The furthest that any cup had strayed from its ideal, in marbles

   1,000 ┤
         │                                                     xxxxxxxx
         │                                                    x
         │                                               xxxxx
     100 ┤
         │                                       xxxxxxxx
         │                                 xxxxxx
         │                              xxx
      10 ┤                      xxxxxxxx
         │                     x
         │                 oo**oooooooooooooooooooooooooooooooooooooooo
         │       **********xx
       1 ┤      *
         │******
         │
         │
   ≤ 0.1 ┤
         └┬─────────┬─────────┬─────────┬────────┬────────────────────┬
          1         10        100       1k       10k          1,500,000

          o rotors   x coins   * both        marbles delivered (log scales)

To flip the same coins again, add --seed 5
