A marble run for 27 cups, with 10 junctions

top ──○─┬── back to top          16/64
        ├── back to top          16/64
        ├─○─┬── back to top       4/64
        │   ├─○─┬── cup A         1/64
        │   │   ├── cup B         1/64
        │   │   ├── cup C         1/64
        │   │   └── cup D         1/64
        │   ├─○─┬── cup E         1/64
        │   │   ├── cup F         1/64
        │   │   ├── cup G         1/64
        │   │   └── cup H         1/64
        │   └─○─┬── cup I         1/64
        │       ├── cup J         1/64
        │       ├── cup K         1/64
        │       └── cup L         1/64
        └─○─┬─○─┬── cup M         1/64
            │   ├── cup N         1/64
            │   ├── cup O         1/64
            │   └── cup P         1/64
            ├─○─┬── cup Q         1/64
            │   ├── cup R         1/64
            │   ├── cup S         1/64
            │   └── cup T         1/64
            ├─○─┬── cup U         1/64
            │   ├── cup V         1/64
            │   ├── cup W         1/64
            │   └── cup X         1/64
            └─○─┬── cup Y         1/64
                ├── cup Z         1/64
                ├── cup AA        1/64
                └── back to top   1/64

Each ○ is a junction with four exits. Beside each outlet is its share of the
launches from the top. In all, 37/64 of them go back to be launched again.

After 54 marbles

cup  part  ideal  rotors  off by  coins  off by
A       1      2       2       0      1      -1
B       1      2       2       0      3      +1
C       1      2       2       0      2       0
D       1      2       2       0      0      -2
E       1      2       2       0      2       0
F       1      2       2       0      5      +3
G       1      2       2       0      3      +1
H       1      2       2       0      3      +1
I       1      2       2       0      0      -2
J       1      2       2       0      3      +1
K       1      2       2       0      4      +2
L       1      2       2       0      3      +1
M       1      2       2       0      1      -1
N       1      2       2       0      2       0
O       1      2       2       0      2       0
P       1      2       2       0      2       0
Q       1      2       2       0      1      -1
R       1      2       2       0      3      +1
S       1      2       2       0      2       0
T       1      2       2       0      1      -1
U       1      2       2       0      3      +1
V       1      2       2       0      1      -1
W       1      2       2       0      0      -2
X       1      2       2       0      1      -1
Y       1      2       2       0      2       0
Z       1      2       2       0      2       0
AA      1      2       2       0      2       0

                                         rotors  coins
furthest a cup ever strayed, in marbles    0.96   3.19
launches from the top                       127    123
widest gap in use of exits, at the end        1      9

The furthest that any cup had strayed from its ideal, in marbles

      10 ┤
         │
         │
         │
         │                                                           xx
         │                                                          x
         │                                                  xxxxxxxx
         │                                      xxxxxxxxxxxx
       1 ┤**************************************ooooooooooooooooooooooo
         │
         │
         │
         │
         │
         │
         │
   ≤ 0.1 ┤
         └┬─────────────────────────────────┬─────────────────────────┬
          1                                 10                       54

          o rotors   x coins   * both        marbles delivered (log scales)

To flip the same coins again, add --seed 3
