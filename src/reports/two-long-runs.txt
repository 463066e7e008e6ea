A marble run for 1:4:6:4:1, with 2 junctions

top ──○─┬── cup C      4/16
        ├── cup B      4/16
        ├── cup D      4/16
        └─○─┬── cup C  1/16
            ├── cup A  1/16
            ├── cup C  1/16
            └── cup E  1/16

Each ○ is a junction with four exits. Beside each outlet is its share of the
launches from the top. None of them go back to be launched again.

After 300,000 marbles, with the coins run 2 times

                                       coins       coins    coins
cup  part    ideal   rotors  off by   lowest     average  highest
A       1   18,750   18,750       0   18,579   18,743.50   18,908
B       4   75,000   75,000       0   74,640      74,873   75,106
C       6  112,500  112,500       0  112,303  112,564.50  112,826
D       4   75,000   75,000       0   75,046      75,067   75,088
E       1   18,750   18,750       0   18,580      18,752   18,924

                                                    coins    coins    coins
                                          rotors     best   median    worst
furthest a cup ever strayed, in marbles     1.13   368.63   368.63   428.25
launches from the top                    300,000  300,000  300,000  300,000
widest gap in use of exits, at the end         0      345      345      670
seed                                                    8        8        7

coin runs that strayed  less than the rotors  as far  further
at their furthest                          0       0        2
at the last marble                         0       0        2

The furthest that any cup had strayed from its ideal, in marbles

   1,000 ┤
         │                                                           ··
         │                                                     ··xxxxxx
         │                                          ········xxxxx
     100 ┤                                         ·······xx
         │                                      ····xxxxxx
         │                                 ···xxxxxx
         │                         ··xxxxxxxxx
      10 ┤                    ·····xx
         │                  xxxxxxx
         │         ···xxxxxx
         │  ····xxxxxx
       1 ┤xxxxxx  ooooooooooooooooooooooooooooooooooooooooooooooooooooo
         │oooooooo
         │
         │
   ≤ 0.1 ┤
         └┬──────────┬──────────┬──────────┬──────────┬───────────────┬
          1          10         100        1k         10k          300k

          o rotors   x coins   * both        marbles delivered (log scales)
          The x is the coin runs' median, and the dots are their range.

To see one run alone, give its seed and leave out --runs
To flip the same coins again, add --seed 7
