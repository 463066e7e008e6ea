# Reviews

## 2027-01-07, after "Send fewer marbles back to the top"
No wrong count, design or chart was found, and no crash. There are two small bugs in wording.

### What was tried
- About 5,000 reports were compared with an independent model that reads the printed drawing and rolls
  every marble through it. The shares, the share that goes back, every cell of the tables and every
  mark on the chart matched. So did the choice of multiplier, for sums up to four million.
- Those had 1 to 1,000 cups, zeros, common factors, lopsided parts, every three parts up to 10, 1 to
  129 equal cups, and sums at the edges of each power of four and of each multiplier. They went up to
  a billion marbles and 10,000 runs, on one to four cores, with seeds that go round to 0.
- 18 designs were timed, at seven sizes each. Ten million marbles took 0.3 s at most, and memory was
  level from a hundred million to a billion. The largest input took 52 s and 10 MB.
- About 40 odd command lines, a full or closed output, five reports without AVX-512, and README.md's
  examples.

### Bugs
1. **A huge `-n` or `--runs` isn't told its range.** `tmp/main 1:1 -n 9223372036854775808` should say
   "has to be from 1 to 1000000000", as it does for one less. NOTES.md says that the message gives the
   range. It says only "--marbles is out of range", and `--runs 10000000000000000000` does likewise.
   Both are rightly refused, with exit code 2.
2. **The chart's last label isn't always shortened.** NOTES.md says that a label of a million or more
   is shortened, as in 1M. `tmp/main 1:1 -n 1500000` ends its axis with "1,500,000". That's correct and
   readable, so it may be the note that's wrong.

### For the owner to decide
The first three are NOTES.md's open questions, as a class would meet them.
- **Many proportions get nothing from the ticket.** `2:3 -n 30` still takes 95 launches, where 3:2
  takes 31. Eight equal cups still send half back. The clash is real: laid out as 6:9, 2:3 holds 5 and
  5 after ten marbles. The report doesn't say why the room is unused.
- **A smaller multiplier would sometimes help.** 2:3 is exact as 4:6, and would take 46 launches.
- **A typed 6:9 is held back, though SPEC.md as written doesn't need it.** `6:9 -n 30` takes 95
  launches. The ticket's layout would take 31, and is exact at every multiple of the typed sum, 15.
- **The "widest gap" is the one at the last marble,** while the stray two rows above it is the furthest
  ever. For the rotors, `1:1 -n 3` gives 1 and `1:1 -n 4` gives 0. Nothing tells the reader this, so the
  coins' gap could be taken for the widest that they ever had.
