A marble run for 2:2:3:3, with 4 junctions

top ──○─┬── back to top      4/16
        ├─○─┬── cup C        1/16
        │   ├── cup D        1/16
        │   ├── cup A        1/16
        │   └── cup B        1/16
        ├─○─┬── cup C        1/16
        │   ├── cup D        1/16
        │   ├── cup A        1/16
        │   └── cup B        1/16
        └─○─┬── cup C        1/16
            ├── cup D        1/16
            ├── back to top  1/16
            └── back to top  1/16

Each ○ is a junction with four exits. Beside each outlet is its share of the
launches from the top. In all, 6/16 of them go back to be launched again.

After 20 marbles, with the coins run 1,000 times

                                   coins    coins    coins
cup  part  ideal  rotors  off by  lowest  average  highest
A       2      4       4       0       0     3.97       10
B       2      4       4       0       0     4.12       12
C       3      6       6       0       0     5.84       13
D       3      6       6       0       0     6.07       12

                                                     coins      coins      coins
                                         rotors       best     median      worst
furthest a cup ever strayed, in marbles    2.10          1          3       8.40
launches from the top                        31         33         36         29
widest gap in use of exits, at the end        1          3          7         11
seed                                             987654560  987654879  987654495

coin runs that strayed  less than the rotors  as far  further
at their furthest                        139      25      836
at the last marble                         0      12      988

The furthest that any cup had strayed from its ideal, in marbles

      10 ┤
         │                                                      ·······
         │                                              ···············
         │                                   ··························
         │                          ·····························xxxxxx
         │                   ooooooooooooooooooooooooooooo*******oooooo
         │         ··························xxxxxxxxxxxxx·············
         │         oooooooooo·······xxxxxxxxx··························
       1 ┤         ··········xxxxxxx···································
         │*********xxxxxxxxxx·········································
         │
         │
         │
         │
         │
         │
   ≤ 0.1 ┤
         └┬─────────────────────────────────────────────┬─────────────┬
          1                                             10           20

          o rotors   x coins   * both        marbles delivered (log scales)
          The x is the coin runs' median, and the dots are their range.

To see one run alone, give its seed and leave out --runs
To flip the same coins again, add --seed 987654321
