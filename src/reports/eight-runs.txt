A marble run for 1:1, with 1 junction

top ──○─┬── cup A  1/4
        ├── cup B  1/4
        ├── cup A  1/4
        └── cup B  1/4

Each ○ is a junction with four exits. Beside each outlet is its share of the
launches from the top. None of them go back to be launched again.

After 10 marbles, with the coins run 8 times

                                   coins    coins    coins
cup  part  ideal  rotors  off by  lowest  average  highest
A       1      5       5       0       3     5.50        9
B       1      5       5       0       1     4.50        7

                                                 coins   coins  coins
                                         rotors   best  median  worst
furthest a cup ever strayed, in marbles    0.50      1    1.50      4
launches from the top                        10     10      10     10
widest gap in use of exits, at the end        1      3       1      6
seed                                                43      47     44

coin runs that strayed  less than the rotors  as far  further
at their furthest                          0       0        8
at the last marble                         0       1        7

The furthest that any cup had strayed from its ideal, in marbles

      10 ┤
         │
         │
         │                                                     ········
         │                                             ················
         │                                        ·····················
         │                                 ····························
         │                        ·························xxxxxxxxxxxx
       1 ┤           ······················xxxxxxxxxxxxxxxx············
         │           ··········································
         │*********************************oooooooooooooooooooooooooooo
         │
         │
         │
         │
         │
   ≤ 0.1 ┤
         └┬───────────────────────────────────────────────────────────┬
          1                                                          10

          o rotors   x coins   * both        marbles delivered (log scales)
          The x is the coin runs' median, and the dots are their range.

To see one run alone, give its seed and leave out --runs
To flip the same coins again, add --seed 42
