# Reviews

## 2027-01-07, after "Send fewer marbles back to the top"
No wrong count, design or chart was found, and no crash. There are two small bugs in wording.

### What was tried
- About 5,000 reports were compared with an independent model that reads the printed drawing and rolls
  every marble through it. The shares, the share that goes back, every cell of the tables and every
  mark on the chart matched. So did the choice of multiplier, for sums up to four million.
- Those had 1 to 1,000 cups, zeros, common factors, lopsided parts, every three parts up to 10, 1 to
  129 equal cups, and sums at the edges of each power of four and of each multiplier. They went up to
  a billion marbles and 10,000 runs, on one to four cores, with seeds that go round to 0.
- 18 designs were timed, at seven sizes each. Ten million marbles took 0.3 s at most, and memory was
  level from a hundred million to a billion. The largest input took 52 s and 10 MB.
- About 40 odd command lines, a full or closed output, five reports without AVX-512, and README.md's
  examples.

### Bugs
1. **A huge `-n` or `--runs` isn't told its range.** `tmp/main 1:1 -n 9223372036854775808` should say
   "has to be from 1 to 1000000000", as it does for one less. NOTES.md says that the message gives the
   range. It says only "--marbles is out of range", and `--runs 10000000000000000000` does likewise.
   Both are rightly refused, with exit code 2.
2. **The chart's last label isn't always shortened.** NOTES.md says that a label of a million or more
   is shortened, as in 1M. `tmp/main 1:1 -n 1500000` ends its axis with "1,500,000". That's correct and
   readable, so it may be the note that's wrong.

### For the owner to decide
The first three are NOTES.md's open questions, as a class would meet them.
- **Many proportions get nothing from the ticket.** `2:3 -n 30` still takes 95 launches, where 3:2
  takes 31. Eight equal cups still send half back. The clash is real: laid out as 6:9, 2:3 holds 5 and
  5 after ten marbles. The report doesn't say why the room is unused.
- **A smaller multiplier would sometimes help.** 2:3 is exact as 4:6, and would take 46 launches.
- **A typed 6:9 is held back, though SPEC.md as written doesn't need it.** `6:9 -n 30` takes 95
  launches. The ticket's layout would take 31, and is exact at every multiple of the typed sum, 15.
- **The "widest gap" is the one at the last marble,** while the stray two rows above it is the furthest
  ever. For the rotors, `1:1 -n 3` gives 1 and `1:1 -n 4` gives 0. Nothing tells the reader this, so the
  coins' gap could be taken for the widest that they ever had.

## 2027-01-07, a second look, where the first didn't
Again no wrong count, design or chart was found, and no crash. There's one very small bug, in memory.
The two bugs above are still there.

### What was tried
- 4,475 proportions were run before and after the ticket. None sends more back, goes deeper or took more
  launches, and each report that isn't multiplied is the same to the byte.
- 2,229 whole reports matched the build from before the tuning, which rolls every marble. They had up to
  four million marbles, each count at or beside a power of two.
- The coins were compared with the exact odds, over 24 million runs with consecutive seeds, and cup by
  cup in four long runs. They're fair.
- 20,000 designs were run, many near where the way of counting changes. No run-time check failed, and
  the shares always lined up.
- 16 awkward designs were timed, with up to 9,672 junctions, or 998 empty cups, and 1 to 10,000 runs.
  Ten million marbles took 2.5 s at most.
- A reader that waits 70 s, a non-blocking pipe, signals, other locales, a small stack, Valgrind's memory
  check, about 50 more command lines, and 1,200 repeats on a crowded machine.

### Bugs
1. **With `--runs`, memory still creeps up past ten million marbles in a run.** Take
   `tmp/main 1000000 $(yes 1 | head -999) --runs 10 --seed 1`, on four cores. NOTES.md's rule 6 says that
   `-n 100000000` should take no more than `-n 10000000`, give or take noise. In 15 tries each, it took
   12,032 to 12,440 KB, against 11,248 to 11,632. So it isn't noise, but it's only 7%, and it may be the
   rule's wording that should give. A single run stays within the noise.

### For the owner to decide
- **In a short run, the coins can usually beat the rotors.** With `2:2:3:3 -n 10 --runs 1000 --seed 1`,
  506 coin runs strayed less than the rotors at their furthest, and 466 further. The counts are right:
  the design deals C C C D D D A A B B. That's the opposite of the lesson, and nothing warns a teacher.
  It's rare, at 10 of 4,347 small proportions run to their sum, and it fades with more marbles. Typed
  as 3:3:2:2, only 92 beat the rotors.
- **The ticket makes some rotors stray further.** For `21:11 -n 32 --runs 1000 --seed 1`, their stray
  went from 1.13 to 1.94, and the coin runs that beat them from 3 to 167. The ticket doesn't rule it out.
- **Without `--seed`, many runs aren't always new.** README.md says that the flips are "new each time",
  and warns only of nearby seeds that are typed. But a fresh seed is below a million. With
  `--runs 10000`, 14 of 1,000 tries shared runs with the try before, once 9,732 of them. Of 40 classes
  of 30 who each ran `--runs 1000`, 28 had two pupils who shared some. Longer seeds are harder to type.
- **README.md's figures for the largest inputs aren't the worst.** It gives about 12 s and 40 MB for the
  most runs. `$(yes 983039 | head -999) 786431 -n 100000 --runs 10000` took 17 to 20 s and about 55 MB,
  where the proportions in slow/billion.sh took 14 s and 40 MB.
